// Whose turn it is, with the button that ticks off their move.
import calls
import icons { Icon }
import ../../src/moving
import ../../src/results { Step }
import ./progress { Progress }

pub view NextMove(steps: List<Step>, progress: Progress) {
  live next = steps.get(progress.moves_made)
  live is_mine = @next is some(step) and progress.is_mine(step)

  <div class="card next-move" class.is-mine={@is_mine}>
    <div role="status">
      if @next is some(step) {
        <small>"Move {step.number} of {steps.size}"</small>
        if @is_mine {
          <strong>"It's your turn: move from {step.from} to {step.to}"</strong>
        } else {
          <strong>"{step.person} moves from {step.from} to {step.to}"</strong>
        }
      } else {
        <small>
          if steps.size == 1 { "The only move is made" } else { "All {steps.size} moves are made" }
        </small>
        <strong>"Everyone is at their new desk"</strong>
      }
    </div>
    if @next is some(step) and step.may_record {
      <TickButton reshuffle_id={progress.reshuffle_id} number={step.number} is_mine={@is_mine}/>
    }
    <progress aria-label="Moves made" value="{progress.moves_made}" max="{steps.size}"></progress>
  </div>
}

view TickButton(reshuffle_id: Str, number: Int, is_mine: Bool) {
  live decision = calls.deciding_on(number)

  <button class="primary" on.click={await Server.moving.tick(reshuffle_id, @decision.seen)}>
    <Icon name={icons.check}/>
    if is_mine { "I've moved" } else { "They've moved" }
  </button>
}
