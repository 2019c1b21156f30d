// One loop's moves, in the order that they have to be made.
import ../../src/results { Step }
import ./loop_diagram { LoopDiagram }
import ./move_list { MoveList }

pub view LoopCard(
  reshuffle_id: Str,
  number: Int,
  steps: List<Step>,
  moves_made: Int,
  is_moving: Bool,
  my_id: Str,
) {
  live first = steps[0].number
  live last = steps[steps.size - 1].number
  live was_called_off = not is_moving and moves_made < @first

  <article class="card loop" class.called-off={@was_called_off}>
    <div class="loop-heading">
      <h2>"Loop {number}"</h2>
      if @was_called_off {
        <span class="badge">"Called off"</span>
      } else if moves_made >= @last {
        <span class="badge success">"Done"</span>
      }
    </div>
    <LoopDiagram steps={steps} moves_made={moves_made} my_id={my_id}/>
    <MoveList
      reshuffle_id={reshuffle_id}
      steps={steps}
      is_loop={true}
      moves_made={moves_made}
      is_moving={is_moving}
      my_id={my_id}
    />
  </article>
}
