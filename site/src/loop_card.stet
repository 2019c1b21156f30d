// One loop's moves, in the order that they have to be made.
import icons { Icon }
import ../../src/moving
import ../../src/results { Step }
import ./loop_diagram { LoopDiagram }

pub view LoopCard(
  reshuffle_id: Str,
  number: Int,
  steps: List<Step>,
  moves_made: Int,
  is_moving: Bool,
  my_id: Str,
) {
  live first = steps[0].number
  live last = steps[steps.size - 1].number
  live was_called_off = not is_moving and moves_made < @first

  <article class="card loop" class.called-off={@was_called_off}>
    <div class="loop-heading">
      <h2>"Loop {number}"</h2>
      if @was_called_off {
        <span class="badge">"Called off"</span>
      } else if moves_made >= @last {
        <span class="badge success">"Done"</span>
      }
    </div>
    <LoopDiagram steps={steps} moves_made={moves_made} my_id={my_id}/>
    <ol start="{@first}">
      for step in steps {
        is_made = step.number <= moves_made
        <li
          class.is-made={is_made}
          aria-current={if is_moving and step.number == moves_made + 1 { "step" }}
        >
          <span class="step-number">"{step.number}"</span>
          <span class="step-person">
            {step.person} if step.person_id == my_id { " (you)" }
          </span>
          <span class="step-desks">
            <DeskChip name={step.from} is_spare={step.number == @last}/>
            <span aria-label="to" role="img">" → "</span>
            <DeskChip name={step.to} is_spare={step.number == @first}/>
          </span>
          <span class="step-end">
            if is_moving and step.number == moves_made and step.may_record {
              <button
                class="ghost small"
                aria-label="Undo move {step.number}"
                on.click={await Server.moving.undo(reshuffle_id, step.number)}
              >
                "Undo"
              </button>
            }
            if is_made {
              <span role="img" aria-label="Made"><Icon name={icons.check}/></span>
            }
          </span>
        </li>
      }
    </ol>
  </article>
}

view DeskChip(name: Str, is_spare: Bool) {
  <span class="desk-chip" class.spare={is_spare}>
    {name} if is_spare { " (spare)" }
  </span>
}
