// A reshuffle that has closed: how it went for the viewer, and everyone's moves.
import icons { Icon }
import locale
import ../../src/results { Results }
import ./group_card { GroupCard }
import ./my_outcome { MyOutcome }
import ./next_move { NextMove }
import ./progress { Progress }

pub view ResultsView(results: Results, progress: Progress, children: view()) {
  live chain_steps = results.chains.flat_map(it => it.steps)
  live steps = results.loops.flat_map(it => it.steps) + @chain_steps

  // The moves that were called off don't count. One person in each loop moves twice.
  live loops = results.loops.filter(it => progress.status(it.steps) != :called_off)
  live chains = results.chains.filter(it => progress.status(it.steps) != :called_off)
  live movers =
    @loops.sum(it => it.steps.size - 1) + @chain_steps.count(it => not progress.is_called_off(it))

  <header>
    <hgroup>
      <h1>{results.schedule.title}</h1>
      <p>
        "Ranking closed on {locale.date_time(results.schedule.closes_at)}. "
        if progress.is_moving { "People are moving now." } else { "It's over." }
      </p>
    </hgroup>
    <div class="row">
      if not @steps.is_empty() {
        <button class="ghost wide-only" on.click={Window.print()}>
          <Icon name={icons.printer}/>"Print"
        </button>
      }
      children()
    </div>
  </header>
  <div class="results-top">
    if results.mine is some(outcome) {
      <MyOutcome
        outcome={outcome}
        my_steps={@steps.filter(it => progress.is_mine(it))}
        is_in_a_chain={@chain_steps.any(it => progress.is_mine(it))}
        had_offer={results.had_offer}
        progress={progress}
      />
    }
    <dl class="stats">
      <div><dt>"Get a better desk"</dt><dd>"{@movers}"</dd></div>
      <div><dt>"Keep their desk"</dt><dd>"{results.seated - @movers}"</dd></div>
      <div><dt>"Loops"</dt><dd>"{@loops.size}"</dd></div>
      if results.had_offer {
        <div><dt>"Chains"</dt><dd>"{@chains.size}"</dd></div>
      }
    </dl>
  </div>
  if progress.is_moving {
    <NextMove steps={@steps} progress={progress}/>
  }
  if @steps.is_empty() {
    kinds = if results.had_offer { "loops or chains" } else { "loops" }
    <p class="empty">"No {kinds} formed, so everyone keeps their desk."</p>
  }
  for index, one in results.loops key index {
    <GroupCard is_loop={true} number={index + 1} steps={one.steps} progress={progress}/>
  }
  for index, one in results.chains key index {
    <GroupCard is_loop={false} number={index + 1} steps={one.steps} progress={progress}/>
  }
}
