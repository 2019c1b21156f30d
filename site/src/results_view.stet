// A reshuffle that has closed: how it went for the viewer, and everyone's moves.
import icons { Icon }
import locale
import ../../src/account { Me }
import ../../src/results { Results }
import ./chain_card { ChainCard }
import ./loop_card { LoopCard }
import ./my_outcome { MyOutcome }
import ./next_move { NextMove }

pub view ResultsView(results: Results, me: Me, children: view()) {
  live chain_steps = results.chains.flat_map(it => it.steps)
  live steps = results.loops.flat_map(it => it.steps) + @chain_steps
  live is_moving = results.phase is :moving

  // The moves that were called off don't count.
  live last_counted = if @is_moving { @steps.size } else { results.moves_made }
  live loops = results.loops.filter(it => it.steps[0].number <= @last_counted)
  live chains = results.chains.filter(it => it.steps[0].number <= @last_counted)
  live movers =
    @loops.sum(it => it.steps.size - 1) + @chain_steps.count(it => it.number <= @last_counted)

  <header>
    <hgroup>
      <h1>{results.schedule.title}</h1>
      <p>
        "Ranking closed on {locale.date_time(results.schedule.closes_at)}. "
        if @is_moving { "People are moving now." } else { "It's over." }
      </p>
    </hgroup>
    <div class="row">
      if not @steps.is_empty() {
        <button class="ghost wide-only" on.click={Window.print()}>
          <Icon name={icons.printer}/>"Print"
        </button>
      }
      children()
    </div>
  </header>
  <div class="results-top">
    if results.mine is some(outcome) {
      <MyOutcome
        outcome={outcome}
        my_steps={@steps.filter(it => it.person_id == me.id)}
        is_in_a_chain={@chain_steps.any(it => it.person_id == me.id)}
        had_offer={results.had_offer}
        moves_made={results.moves_made}
        is_moving={@is_moving}
      />
    }
    <dl class="stats">
      <div><dt>"Get a better desk"</dt><dd>"{@movers}"</dd></div>
      <div><dt>"Keep their desk"</dt><dd>"{results.seated - @movers}"</dd></div>
      <div><dt>"Loops"</dt><dd>"{@loops.size}"</dd></div>
      if results.had_offer {
        <div><dt>"Chains"</dt><dd>"{@chains.size}"</dd></div>
      }
    </dl>
  </div>
  if @is_moving {
    <NextMove reshuffle_id={results.id} steps={@steps} moves_made={results.moves_made} me={me}/>
  }
  if @steps.is_empty() {
    kinds = if results.had_offer { "loops or chains" } else { "loops" }
    <p class="empty">"No {kinds} formed, so everyone keeps their desk."</p>
  }
  for index, one in results.loops key index {
    <LoopCard
      reshuffle_id={results.id}
      number={index + 1}
      steps={one.steps}
      moves_made={results.moves_made}
      is_moving={@is_moving}
      my_id={me.id}
    />
  }
  for index, one in results.chains key index {
    <ChainCard
      reshuffle_id={results.id}
      number={index + 1}
      steps={one.steps}
      moves_made={results.moves_made}
      is_moving={@is_moving}
      my_id={me.id}
    />
  }
}
