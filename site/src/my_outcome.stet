// How a reshuffle went for the person who is looking.
import icons { Icon }
import ../../src/results { Outcome, Step }
import ./progress { Progress }

pub view MyOutcome(
  outcome: Outcome,
  my_steps: List<Step>,
  is_in_a_chain: Bool,
  had_offer: Bool,
  progress: Progress,
) {
  live status = progress.status(my_steps)
  live has_arrived = @status is :done
  live was_called_off = @status is :called_off | :stopped_partway
  live new_desk = if @was_called_off { none } else { outcome.new_desk }

  <div class="outcome" class.is-better={@new_desk is not none}>
    if @new_desk is some(desk) {
      <h2>
        if @has_arrived { "You moved" } else { "You're moving" }
        " from {outcome.old_desk} to {desk}"
      </h2>
      <p>
        if outcome.choices.find(desk) is some(at) { "That's your {ordinal(at + 1)} choice. " }
        if not @has_arrived { {when_to_move(my_steps)} }
      </p>
    } else {
      <h2>"You keep {outcome.old_desk}"</h2>
      <p>
        if not @was_called_off {
          {why_staying(outcome.was_on_hold, not outcome.choices.is_empty(), had_offer)}
        } else if is_in_a_chain {
          "Your move was called off."
        } else {
          "Your loop was called off before it began."
        }
      </p>
    }
    if not outcome.choices.is_empty() {
      <details>
        <summary><Icon name={icons.lock}/>"Your ranking, which only you can see"</summary>
        <ol>
          for choice in outcome.choices { <li>{choice}</li> }
        </ol>
      </details>
    }
  </div>
}

// None of these may say whether it was down to the draw.
table why_staying(was_on_hold: Bool, has_entered: Bool, had_offer: Bool) -> Str {
  true | _     | _     => "Your ranking was from another desk, and you hadn't confirmed it."
  _    | true  | false => "No loop led to any of the desks that you ranked."
  _    | true  | true  => "No loop or chain took you to any of the desks that you ranked."
  _    | false | _     => "You didn't rank any desk above it."
}

fn when_to_move(my_steps: [Step]) -> Text {
  match my_steps {
    [out, back] => "You go to the spare, {out.to}, at move {out.number}, and on from there at move {back.number}."
    [only] => "Yours is move {only.number}."
    else => panic("a mover has one move, or two by way of the spare")
  }
}

fn ordinal(number: Int) -> Text {
  suffix = match number % 10 {
    _ if number % 100 is 11..=13 => "th"
    1 => "st"
    2 => "nd"
    3 => "rd"
    else => "th"
  }

  "{number}{suffix}"
}

expect [1, 2, 3, 4, 11, 13, 22, 111].map(ordinal).join(" ")
  == "1st 2nd 3rd 4th 11th 13th 22nd 111th"
