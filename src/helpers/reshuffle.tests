// Taking a reshuffle through its phases, and reading how it stands.
import calls { Edit, Seen }
import test_tabs { BrowserTab, css }
import server/scenarios { TestClient }
import ../../share/schedule { Schedule }
import ../desks
import ../moving
import ../rankings
import ../reshuffles { Summary }
import ../results { Results, Step }
import ./office { desk_id, own_desk_id }

// ## Opening

pub fn closing_in(time: Duration) -> Schedule {
  Schedule { title: "Spring swap", closes_at: Clock.now() + time }
}

// Opens a reshuffle that closes in an hour, and returns its id. Each letter is a desk to offer.
pub fn open_one(admin: TestClient, offered: Str = "") -> Text {
  offered_ids = Set.of(offered.bytes.map(letter => desk_id(admin, "{Char(letter)}")))
  admin.send(Server.reshuffles.open(closing_in(1h), desk_id(admin, "S"), offered_ids))
  latest_of(admin).id
}

pub fn latest_of(client: TestClient) -> Summary {
  client.send(Server.reshuffles.latest()) else panic("there's none")
}

pub fn reschedule(admin: TestClient, make_edit: fn(edit Schedule)) {
  latest = latest_of(admin)
  var changed = copy latest.schedule
  make_edit(edit changed)
  _ = admin.send(Server.reshuffles.reschedule(latest.id, Edit.of(latest.schedule, changed)))
}

pub fn shift_closing(admin: TestClient, shift: Duration) {
  reschedule(admin, it => it.closes_at += shift)
}

// ## Ranking

// Adds desks to someone's ranking. Each letter is a desk's name.
pub fn rank(person: TestClient, letters: Str) {
  (id, own) = (latest_of(person).id, own_desk_id(person))
  for letter in letters.chars {
    person.send(Server.rankings.change(id, own, :add(desk_id(person, "{letter}"))))
  }
}

pub fn ranked_by(person: TestClient) -> Text {
  names = Map.of(person.send(Server.desks.list()), it => (it.id, it.details.name))
  (person.send(Server.rankings.mine())?.choices else []).map(id => Text(names[id])).join("")
}

// ## Moving

pub fn results_for(client: TestClient) -> Results {
  client.send(Server.results.latest()) else panic("it hasn't closed")
}

pub fn steps_of(results: Results) -> List<Step> {
  results.loops.flat_map(it => it.steps) + results.chains.flat_map(it => it.steps)
}

// Gives the moves, as in "ann A>S, bo B>A, ann S>B".
pub fn move_list(client: TestClient) -> Text {
  steps = steps_of(results_for(client))
  steps.map(step => Text("{step.person} {step.from}>{step.to}")).join(", ")
}

pub fn tick_through(admin: TestClient, id: Str, last: Int) {
  for number in 1..=last { admin.send(Server.moving.tick(id, Seen.of(number))) }
}

// Gives how many get a better desk, how many keep theirs, the number of loops, and, if desks were
// on offer, the number of chains.
pub fn figures(tab: BrowserTab) -> List<Text> { tab.texts(css(".stats dd")) }
