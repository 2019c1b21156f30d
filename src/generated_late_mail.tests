// Generated runs of several reshuffles, in which the relay is down except at each `deliver`. Each
// mail is compared with what the screens show as it's sent.
import calls { Seen }
import server/scenarios { TestClient, checkpoint, set_peer, wait }
import ../share/schedule { Phase, Schedule }
import ./closing
import ./desks
import ./helpers/accounts { account_of }
import ./helpers/casts { seated_cast }
import ./helpers/inboxes { inbox }
import ./helpers/office { desk_id, free_desk_of }
import ./helpers/reshuffle { closing_in, latest_of, rank, results_for, steps_of }
import ./main { play }
import ./moving
import ./people { Person }
import ./reshuffles
import ./results { Results, Step }
import ./seating

with scenarios

type Name = ann | bo | cy | di
type Count = Int where 1 <= it <= 3

// Each does what it needs first. So `swap` ends the reshuffle whose moves are under way, opens one,
// has those two rank each other's desks, and closes it.
type Event =
  | swap(Name, Name)
  | tick(Count)
  | undo
  | wrap_up
  | open
  | cancel
  | reseat(Name)
  | free(Name)
  | pause
  | deliver

data Months { events: List<Event> } where events.size <= 20

// The latest mail about moves that someone has had, and their latest list as it was sent.
data LastWord { mail: Text, list: Results }

type Office {
  admin: TestClient,
  clients: List<TestClient>,  // in the order of Name
  opened: Int = 0,
  last_words: Map<Name, LastWord> = Map(),
}

fn Office.phase(self) -> Phase? { @admin.send(Server.reshuffles.latest())?.phase }

fn Office.person(self, name: Name) -> Person { account_of(@admin, name.name) }

fn Office.run(edit self, event: Event) {
  match event {
    :swap(one, other) => {
      @run(:open)
      if one != other and [one, other].all(it => @person(it).desk_id is not none) {
        rank(@clients[Int(one)], @person(other).desk)
        rank(@clients[Int(other)], @person(one).desk)
      }

      @admin.send(Server.closing.close_now(latest_of(@admin).id))
    }
    :tick(count) => if @phase() == :moving {
      list = results_for(@admin)
      for number in list.moves_made + 1..=min(list.moves_made + count, 3) {
        @admin.send(Server.moving.tick(list.id, Seen.of(number)))
      }
    }
    :undo => if @phase() == :moving and results_for(@admin).moves_made > 0 {
      @admin.send(Server.moving.undo(latest_of(@admin).id, results_for(@admin).moves_made))
    }
    :wrap_up => if @phase() == :moving {
      while results_for(@admin).moves_made % 3 != 0 { @run(:undo) }
      list = results_for(@admin)
      @admin.send(Server.moving.wrap_up(list.id, Seen.of(list.moves_made)))
    }
    :open => if @phase() != :open {
      @run(:wrap_up)
      @opened += 1
      schedule = Schedule { ..closing_in(104h), title: "Swap {@opened}" }
      @admin.send(Server.reshuffles.open(schedule, desk_id(@admin, "S")))
    }
    :cancel => {
      @run(:open)
      @admin.send(Server.reshuffles.cancel(latest_of(@admin).id))
    }
    :reseat(name) => {
      @run(:wrap_up)
      empty = @admin.send(Server.desks.list())
          .first_where(it => it.owner is none and it.kept_for is none and it.details.name != "S")
        else return
      @admin.send(Server.seating.seat(empty.id, @person(name).id, @person(name).desk_id))
    }
    :free(name) => if @person(name).desk_id is not none {
      @run(:wrap_up)
      free_desk_of(@admin, @clients[Int(name)])
    }
    :pause => wait(1m)
    :deliver => {
      since = checkpoint()
      set_peer("smtp", :ok, optional: true)
      for _ in 0..2 { wait(10m) }
      set_peer("smtp", :down, optional: true)
      for name in Name.all { @check_moves(name, inbox(name.name, since)) }
    }
  }
}

// ## What's true

fn Office.latest_list_with(self, name: Name) -> Results? {
  lists = @admin.send(Server.results.history()).map(it => @admin.send(Server.results.of(it.id)))
  lists.first_where(list => steps_of(list).any(it => it.person == name.name))
}

fn next_step(list: Results, name: Name) -> Step? {
  steps_of(list).first_where(it => it.person == name.name and it.number > list.moves_made)
}

// How a true mail about someone's moves begins.
fn standing(list: Results, name: Name) -> Text {
  title = list.schedule.title
  next = next_step(list, name) else return "You have no move left to make in “{title}”"
  if list.phase != :moving { return "“{title}” was wrapped up" }
  if next.number > list.moves_made + 1 { return "It isn't your turn" }
  "Move from {next.from} to {next.to}"
}

fn Office.check_moves(edit self, name: Name, mails: [Text]) {
  about_moves = mails.filter(mail => {
    ["Move from", "isn't your turn", "wrapped up", "no move left"].any(it => mail.contains(it))
  })

  list = @latest_list_with(name) else {
    expect about_moves == []
    return
  }

  truth = standing(list, name)
  for mail in about_moves {
    expect mail.starts_with(truth)
    is_where_they_were = list.phase != :moving and next_step(list, name)?.from == @person(name).desk
    for words in ["keep your desk", "go back"] { expect mail.contains(words) == is_where_they_were }
    @last_words[name] = LastWord { mail, list }
  }

  // Someone whose turn it is, or whose move is called off, knows it.
  last = @last_words.get(name)
  if truth.starts_with("Move from") or truth.contains("wrapped up") {
    expect last?.mail.starts_with(truth) == true and last?.list.id == list.id
  }

  // Nobody is left with a move to make that isn't the next on their latest list.
  if last is some(word) and word.mail.starts_with("Move from") {
    step = next_step(word.list, name) else never
    is_made = @admin.send(Server.results.of(word.list.id)).moves_made >= step.number
    expect is_made or (word.list.id == list.id and word.mail.starts_with(truth))
  }
}

fn check_the_mail(events: [Event]) {
  cast = seated_cast()
  var office = Office { admin: cast.admin, clients: [cast.ann, cast.bo, cast.cy, cast.di] }
  set_peer("smtp", :down, optional: true)
  for event in events { office.run(event) }
  office.run(:deliver)
}

test "late mail is true, and each mover's latest says where they stand" (months: Months) {
  set_time_limit(5m)
  play(() => check_the_mail(months.events))
}

const main_events: List<Event> = [
  :swap(:ann, :bo), :swap(:bo, :cy), :tick(1), :tick(3), :wrap_up, :cancel, :reseat(:ann),
]

test "late mail is true after any three of the main events, once Ann has been told to move" {
  set_time_limit(5m)
  count = main_events.size
  (first, second) = (main_events[each(0..count)], main_events[each(0..count)])
  play(() => {
    check_the_mail(main_events.flat_map(third => [
      Event.swap(:ann, :bo),
      :deliver,
      first,
      second,
      third,
      :deliver,
    ]))
  })
}
