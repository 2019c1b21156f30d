// A loop drawn as a ring of desks, with an arrow from each person's old desk to their new one.
import ../../src/results { Step }
import ./progress { Progress }

// A trade is made once its person has reached their new desk.
data Trade { from: Text, is_made: Bool, is_mine: Bool }

// The moves go round the loop backward, and whoever steps out to the spare arrives last.
fn trades_in(steps: [Step], progress: Progress) -> List<Trade> {
  var trades = steps[1..].reversed().map(step => Trade {
    from: step.from,
    is_made: progress.is_made(step),
    is_mine: progress.is_mine(step),
  })

  trades[0].from = steps[0].from
  trades
}

const radius = 80.0

// A ring of more desks than this has no room for their names.
const most_named = 18

pub view LoopDiagram(steps: List<Step>, progress: Progress) {
  live trades = trades_in(steps, progress)
  live angle = 360.0 / F64(@trades.size)
  live size = min(24.0, @angle * 0.45)
  live route = (@trades + @trades[..1].list()).map(trade => trade.from).join(" to ")

  <svg class="loop-diagram" viewBox="-110 -110 220 220" role="img" aria-label={@route}>
    for i, trade in @trades key i {
      <g
        transform="rotate({@angle * F64(i)})"
        class.made={trade.is_made}
        class.mine={trade.is_mine}
      >
        <Arrow angle={@angle} gap={@size * 0.85}/>
        <g transform="translate(0 {-radius}) rotate({-@angle * F64(i)})">
          <circle r="{@size}"/>
          if @trades.size <= most_named { <DeskLabel name={trade.from} room={@size}/> }
        </g>
      </g>
    }
    <text class="loop-size">"{@trades.size} people"</text>
  </svg>
}

// Goes clockwise from the top through `angle` degrees, leaving a `gap` at each end for the desks.
view Arrow(angle: F64, gap: F64) {
  live head = min(7.0, angle / 5.0)

  <path d="M {on_ring(gap)} A {radius} {radius} 0 0 1 {on_ring(angle - gap - @head / 2.0)}"/>
  <polygon
    transform="rotate({angle - gap}) translate(0 {-radius})"
    points="0,0 {-@head},{-@head * 0.6} {-@head},{@head * 0.6}"
  />
}

fn on_ring(degrees: F64) -> Text {
  radians = degrees.to_radians()
  "{(radius * radians.sin()).to_fixed(1)} {(-radius * radians.cos()).to_fixed(1)}"
}

// A long name is set smaller, and then cut short. The list beside the ring has it in full.
view DeskLabel(name: Str, room: F64) {
  live label = if name.char_count() > 8 { "{name.first_bytes(7)}…" } else { Text(name) }

  <text font-size="{min(14.0, room * 2.9 / F64(max(3, @label.char_count())))}">{@label}</text>
}
