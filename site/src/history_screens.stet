// The reshuffles that have closed, and each one's moves.
import locale
import ../../src/account
import ../../src/results
import ./layout { Shell }
import ./progress { Progress }
import ./results_view { ResultsView }

view HistoryScreen() at "/history" in Shell {
  live past = await Server.results.history()

  <title>"History"</title>
  <h1>"History"</h1>
  if @past.is_empty() {
    <p class="empty">"Once a reshuffle has closed, its moves are kept here."</p>
  }
  <ul class="history">
    for one in @past {
      <li class="card row">
        <div>
          <a href="/history/{one.id}">{one.schedule.title}</a>
          <small>"Closed on {locale.moment_date(one.schedule.closes_at)}"</small>
        </div>
        if one.is_moving {
          <span class="badge primary">"Moving now"</span>
        } else {
          <span class="muted">"{one.movers} of {one.seated} got a better desk"</span>
        }
      </li>
    }
  </ul>
}

view PastReshuffle(id: Text) at "/history/{id}" in Shell {
  live me = await Server.account.me()
  live closed = await Server.results.of(id)

  <title>{@closed.schedule.title}</title>
  <ResultsView results={@closed} progress={Progress.of(@closed, @me.id)}>
    <a class="button" href="/history">"All reshuffles"</a>
  </ResultsView>
}
