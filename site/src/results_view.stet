// A reshuffle that has closed: how it went for the viewer, and everyone's moves.
import icons { Icon }
import locale
import ../../src/account { Me }
import ../../src/results { Results }
import ./loop_card { LoopCard }
import ./my_outcome { MyOutcome }
import ./next_move { NextMove }

pub view ResultsView(results: Results, me: Me, children: view()) {
  live steps = results.loops.flat_map(it => it.steps)
  live is_moving = results.phase is :moving

  // A loop that was called off doesn't count.
  live counted = results.loops.filter(it => @is_moving or it.steps[0].number <= results.moves_made)
  live movers = @counted.sum(it => it.steps.size - 1)

  <header>
    <hgroup>
      <h1>{results.schedule.title}</h1>
      <p>
        "Ranking closed on {locale.date_time(results.schedule.closes_at)}. "
        if @is_moving { "People are moving now." } else { "It's over." }
      </p>
    </hgroup>
    <div class="row">
      if not results.loops.is_empty() {
        <button class="ghost wide-only" on.click={Window.print()}>
          <Icon name={icons.printer}/>"Print"
        </button>
      }
      children()
    </div>
  </header>
  <div class="results-top">
    if results.mine is some(outcome) {
      <MyOutcome
        outcome={outcome}
        my_steps={@steps.filter(it => it.person_id == me.id)}
        moves_made={results.moves_made}
        is_moving={@is_moving}
      />
    }
    <dl class="stats">
      <div><dt>"Get a better desk"</dt><dd>"{@movers}"</dd></div>
      <div><dt>"Keep their desk"</dt><dd>"{results.seated - @movers}"</dd></div>
      <div><dt>"Loops"</dt><dd>"{@counted.size}"</dd></div>
    </dl>
  </div>
  if @is_moving {
    <NextMove reshuffle_id={results.id} steps={@steps} moves_made={results.moves_made} me={me}/>
  }
  if results.loops.is_empty() {
    <p class="empty">"No loops formed, so everyone keeps their desk."</p>
  }
  for index, one in results.loops key index {
    <LoopCard
      reshuffle_id={results.id}
      number={index + 1}
      steps={one.steps}
      moves_made={results.moves_made}
      is_moving={@is_moving}
      my_id={me.id}
    />
  }
}
