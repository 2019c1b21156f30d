// A chain drawn as a row of desks, with an arrow from each person's old desk to their new one.
import ../../src/results { Step }
import ./progress { Progress }

pub view ChainDiagram(steps: List<Step>, progress: Progress) {
  live route = (steps.reversed().map(step => step.from) + [steps[0].to]).join(" to ")

  <div class="chain-summary">
    <div class="chain-diagram" role="img" aria-label={@route}>
      for step in steps.reversed() {
        <span class.made={progress.is_made(step)} class.mine={progress.is_mine(step)}>
          <span class="desk-chip">{step.from}</span>
          " → "
        </span>
      }
      <span class="desk-chip offered">{steps[0].to}</span>
    </div>
    <p class="muted">{what_it_leaves(steps, progress)}</p>
  </div>
}

// A chain that's stopped leaves the desk of whoever moved last.
fn what_it_leaves(steps: [Step], progress: Progress) -> Text {
  last_desk = steps[steps.size - 1].from
  if progress.is_moving { return "It leaves {last_desk} empty." }
  match steps.last_where(step => progress.is_made(step)) {
    some(step) => "It left {step.from} empty."
    none => "It would have left {last_desk} empty."
  }
}
