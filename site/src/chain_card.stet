// One chain's moves, in the order that they have to be made.
import ../../src/results { Step }
import ./move_list { MoveList }

pub view ChainCard(
  reshuffle_id: Str,
  number: Int,
  steps: List<Step>,
  moves_made: Int,
  is_moving: Bool,
  my_id: Str,
) {
  live made = steps.count(step => step.number <= moves_made)
  live was_called_off = not is_moving and @made == 0

  <article class="card loop chain" class.called-off={@was_called_off}>
    <div class="loop-heading">
      <h2>"Chain {number}"</h2>
      if @made == steps.size {
        <span class="badge success">"Done"</span>
      } else if not is_moving {
        <span class="badge">
          if @was_called_off { "Called off" } else { "Stopped partway" }
        </span>
      }
    </div>
    <div class="chain-summary">
      <ChainDiagram steps={steps} moves_made={moves_made} my_id={my_id}/>
      <p class="muted">{what_it_leaves(steps, @made, is_moving)}</p>
    </div>
    <MoveList
      reshuffle_id={reshuffle_id}
      steps={steps}
      is_loop={false}
      moves_made={moves_made}
      is_moving={is_moving}
      my_id={my_id}
    />
  </article>
}

// A chain that's stopped leaves the desk of whoever moved last.
fn what_it_leaves(steps: [Step], made: Int, is_moving: Bool) -> Text {
  last_desk = steps[steps.size - 1].from
  if is_moving { return "It leaves {last_desk} empty." }
  if made == 0 {
    "It would have left {last_desk} empty."
  } else {
    "It left {steps[made - 1].from} empty."
  }
}

// A row of desks, with an arrow from each person's old desk to their new one.
view ChainDiagram(steps: List<Step>, moves_made: Int, my_id: Str) {
  live route = (steps.reversed().map(step => step.from) + [steps[0].to]).join(" to ")

  <div class="chain-diagram" role="img" aria-label={@route}>
    for step in steps.reversed() {
      <span class.made={step.number <= moves_made} class.mine={step.person_id == my_id}>
        <span class="desk-chip">{step.from}</span>
        " → "
      </span>
    }
    <span class="desk-chip offered">{steps[0].to}</span>
  </div>
}
