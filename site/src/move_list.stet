// The numbered moves of one loop or chain.
import icons { Icon }
import ../../src/moving
import ../../src/results { Step }
import ./progress { Progress }

pub view MoveList(is_loop: Bool, steps: List<Step>, progress: Progress) {
  live first = steps[0].number
  live last = steps[steps.size - 1].number
  live status = progress.status(steps)

  <ol start="{@first}">
    for step in steps {
      <li
        class.is-made={progress.is_made(step)}
        aria-current={if progress.is_next(step) { "step" }}
      >
        <span class="step-number">"{step.number}"</span>
        <span class="step-person">
          {step.person} if progress.is_mine(step) { " (you)" }
        </span>
        <span class="step-desks">
          <DeskChip name={step.from} is_spare={is_loop and step.number == @last}/>
          <span aria-label="to" role="img">" → "</span>
          <DeskChip name={step.to} is_spare={is_loop and step.number == @first}/>
        </span>
        <span class="step-end">
          if progress.may_undo(step) {
            <button
              class="ghost small"
              aria-label="Undo move {step.number}"
              on.click={await Server.moving.undo(progress.reshuffle_id, step.number)}
            >
              "Undo"
            </button>
          }
          if progress.is_made(step) {
            <span role="img" aria-label="Made"><Icon name={icons.check}/></span>
          } else if @status is :stopped_partway {
            <small class="muted">"Called off"</small>
          }
        </span>
      </li>
    }
  </ol>
}

view DeskChip(name: Str, is_spare: Bool) {
  <span class="desk-chip" class.spare={is_spare}>
    {name} if is_spare { " (spare)" }
  </span>
}
