// The numbered moves of one loop or chain.
import icons { Icon }
import ../../src/moving
import ../../src/results { Step }

pub view MoveList(
  reshuffle_id: Str,
  steps: List<Step>,
  is_loop: Bool,
  moves_made: Int,
  is_moving: Bool,
  my_id: Str,
) {
  live first = steps[0].number
  live last = steps[steps.size - 1].number

  <ol start="{@first}">
    for step in steps {
      is_made = step.number <= moves_made
      <li
        class.is-made={is_made}
        aria-current={if is_moving and step.number == moves_made + 1 { "step" }}
      >
        <span class="step-number">"{step.number}"</span>
        <span class="step-person">
          {step.person} if step.person_id == my_id { " (you)" }
        </span>
        <span class="step-desks">
          <DeskChip name={step.from} is_spare={is_loop and step.number == @last}/>
          <span aria-label="to" role="img">" → "</span>
          <DeskChip name={step.to} is_spare={is_loop and step.number == @first}/>
        </span>
        <span class="step-end">
          if is_moving and step.number == moves_made and step.may_record {
            <button
              class="ghost small"
              aria-label="Undo move {step.number}"
              on.click={await Server.moving.undo(reshuffle_id, step.number)}
            >
              "Undo"
            </button>
          }
          if not is_made and not is_moving and @first <= moves_made {
            <small class="muted">"Called off"</small>
          } else if is_made {
            <span role="img" aria-label="Made"><Icon name={icons.check}/></span>
          }
        </span>
      </li>
    }
  </ol>
}

view DeskChip(name: Str, is_spare: Bool) {
  <span class="desk-chip" class.spare={is_spare}>
    {name} if is_spare { " (spare)" }
  </span>
}
