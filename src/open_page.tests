// A page may be left open for all the days of a reshuffle.
//
// Don't test that with one long `wait` and a tab that's showing. It moves the server's clock in
// jumps but runs all of the page's timers, so an hour of the page's retries arrive at one instant.
import test_tabs { BrowserTab }
import server/scenarios { becomes_true, checkpoint, kill, start, wait }
import ./closing
import ./helpers/casts { ranked_cast }
import ./helpers/reshuffle { latest_of }
import ./helpers/studio { ranked_studio }
import ./main { play }

with scenarios, test_tabs

// A wait of up to ten minutes has no jumps.
fn wait_steadily(hours: Int) {
  for _ in 0..hours * 6 { wait(10m) }
}

// Each answer to `follow_changes` is a line.
fn answers_in_an_hour(tab: BrowserTab) -> Int {
  before = tab.received_text().lines().size
  wait_steadily(1)
  tab.received_text().lines().size - before
}

test "an idle page keeps to under three requests a minute, before closing and after" {
  set_time_limit(2m)
  play(() => {
    (admin, people) = ranked_studio()
    tab = people["a"].open_tab("/")
    wait(1m)
    since = checkpoint()
    expect 0 < answers_in_an_hour(tab) < 180
    expect since.log_lines() == []
    admin.send(Server.closing.close_now(latest_of(admin).id))
    expect 0 < answers_in_an_hour(tab) < 180
    expect tab.is_visible("You're moving from N1 to G1")
  })
}

test "a tab that's hidden for days, and then watched through the closing, shows the moves" {
  set_time_limit(2m)
  play(() => {
    tab = ranked_studio().1["a"].open_tab("/")
    tab.hide()
    wait(103h)
    tab.show()
    expect becomes_true(15s, () => tab.is_visible("Your ranking"))
    wait_steadily(1)
    expect becomes_true(15s, () => tab.is_visible("You're moving from N1 to G1"))
  })
}

test "an open page catches up if the server was down at the closing time" {
  set_time_limit(2m)
  play(() => {
    tab = ranked_cast().0.ann.open_tab("/")
    kill()
    wait_steadily(2)
    start([])
    expect becomes_true(1m, () => tab.is_visible("You're moving from A to B"))
    expect 0 < answers_in_an_hour(tab) < 180
  })
}
