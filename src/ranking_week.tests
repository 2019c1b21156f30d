// Generated weeks in which a manager changes things while people rank.
import calls { Seen }
import server/scenarios { TestClient, checkpoint, set_peer, wait }
import ./closing
import ./desks { Owner }
import ./helpers/accounts { find_account }
import ./helpers/casts { open_until_friday }
import ./helpers/inboxes { inbox }
import ./helpers/office { desk_id, seat }
import ./helpers/reshuffle { closing_in, latest_of, reschedule, shift_closing }
import ./main { play, restart }
import ./people { Person }
import ./reshuffles { Summary }
import ./seating

with scenarios

// Zo and Ed have no account until they're invited, and never accept. Di and her desk are left
// alone.
type Name = zo | ann | xi | bo | ed | cy

table Desk | letter: Str {
  e        | "E"
  a        | "A"
  b        | "B"
  f        | "F"
  c        | "C"
}

type Event =
  | seat(Name, Desk)
  | invite(Name, Desk)
  | free(Name)
  | withdraw(Name)
  | set_disabled(Name, Bool)
  | bring_forward
  | put_back
  | retitle
  | cancel
  | close
  | open
  | crash
  | deliver

data Week { events: List<Event> } where events.size <= 60

// Returns whether the server took it.
fn attempt(admin: TestClient, event: Event) -> Bool {
  send(admin, event) catch e {
    expect e.kind is :invalid | :not_found
    return false
  }

  true
}

fn send(admin: TestClient, event: Event) {
  match event {
    :seat(name, desk) => {
      person = find_account(admin, name.name)
      admin.send(
        Server.seating.seat(desk_id(admin, desk.letter), person?.id else "", person?.desk_id)
      )
    }
    :invite(name, desk) => admin.send(
      Server.people.invite(
        name.name,
        "{name.name}@example.com",
        :employee,
        desk_id(admin, desk.letter),
      )
    )
    :free(name) => if find_account(admin, name.name) is some(person)
        and person.desk_id is some(own) {
      admin.send(Server.seating.free(own, Seen.of(Owner { id: person.id, name: person.name })))
    }
    :withdraw(name) =>
      admin.send(Server.people.withdraw(find_account(admin, name.name)?.id else ""))
    :set_disabled(name, is_disabled) => admin.send(
      Server.people.set_disabled(find_account(admin, name.name)?.id else "", is_disabled)
    )
    :bring_forward => shift_closing(admin, -10h)
    :put_back => shift_closing(admin, 15h)
    :retitle => reschedule(admin, it => it.title = "Summer swap")
    :cancel => admin.send(Server.reshuffles.cancel(latest_of(admin).id))
    :close => admin.send(Server.closing.close_now(latest_of(admin).id))
    :open => admin.send(Server.reshuffles.open(closing_in(104h), desk_id(admin, "S")))
    :crash => restart()
    :deliver => {
      set_peer("smtp", :ok, optional: true)
      wait(2m)
      set_peer("smtp", :down, optional: true)
    }
  }
}

// ## Desks

// Says whether an event that gives out a desk should work, and gives none for any other.
fn may_be_given(admin: TestClient, event: Event, first_owners: Map<Text, Owner>) -> Bool? {
  :seat(name, desk) | :invite(name, desk) = event else return none
  person = find_account(admin, name.name)
  has_route = if event is :seat(_, _) { person is not none } else { person?.is_invited else true }
  owner = admin.send(Server.desks.list()).first_where(it => it.details.name == desk.letter)?.owner
  has_route
    and person?.is_disabled != true
    and (owner is none or owner?.id == person?.id)
    and (not first_owners.has(desk.letter) or first_owners[desk.letter].id == person?.id)
}

// Drawn events alone seldom give out a desk that was freed. So a week ends with these, which free
// every desk, and then try each person at each.
fn every_seating() -> List<Event> {
  var events = [Event.open] + Name.all.map(name => Event.free(name))
  for name in Name.all {
    for desk in Desk.all {
      events += [:invite(name, desk), :seat(name, desk), :free(name)]
    }

    events.push(:withdraw(name))
  }

  events
}

test "no desk has a second owner while ranking is open, and any other seating works" (week: Week) {
  set_time_limit(5m)
  play(() => {
    admin = open_until_friday().0.admin
    var first_owners = Map<Text, Owner>()
    note_owners(admin, edit first_owners)
    for event in week.events + every_seating() {
      expected = may_be_given(admin, event, first_owners)
      worked = attempt(admin, event)
      expect expected is none or expected == worked
      if worked and event is :withdraw(name) {
        first_owners.retain((_, owner) => owner.name != name.name)
      }

      note_owners(admin, edit first_owners)
    }
  })
}

// This goes only by who is seen at each desk, so it doesn't matter how they got there.
fn note_owners(admin: TestClient, edit first_owners: Map<Text, Owner>) {
  if latest_of(admin).phase != :open { return first_owners.clear() }
  for listed in admin.send(Server.desks.list()) {
    owner = listed.owner else continue
    expect first_owners.get_or_insert(listed.details.name, owner) == owner
  }
}

// ## Mail

// All that the mail may depend on. It has nothing of who ranked what, though Ann has a ranking.
data Snapshot {
  reshuffle: Summary,
  people: List<Person>,
  have_had_a_desk: Set<Text>,  // The ids of those who have been seen at one since the opening.
}

fn snapshot(admin: TestClient, before: Snapshot? = none) -> Snapshot {
  (reshuffle, everyone) = (latest_of(admin), admin.send(Server.people.list()))
  var ids = everyone.filter(it => it.desk_id is not none).map(it => copy it.id)
  if before is some(last) and last.reshuffle.id == reshuffle.id {
    ids += last.have_had_a_desk.keys()
  }

  Snapshot { reshuffle, people: everyone, have_had_a_desk: Set.of(ids) }
}

// What someone has yet to be told. If it was untrue for a while, a try may have dropped it then.
type Change = opened | seated | earlier(than: Moment) | canceled(title: Text) | closed | left_out

// `person` is as they were just after the change.
data Owed { person: Person, reshuffle_id: Text, change: Change, was_untrue: Bool = false }

// This goes only by what's different, so it doesn't matter which event did it.
fn owed_for(before: Snapshot, after: Snapshot) -> List<Owed> {
  (was, now) = (before.reshuffle, after.reshuffle)
  if was.phase != :open and was.id == now.id { return [] }

  var owed = List<Owed>()
  for person in after.people {
    change: Change = if person.desk_id is none {
      if now.phase is :open | :canceled or not after.have_had_a_desk.has(person.id) { continue }
      :left_out
    } else if now.id != was.id {
      :opened
    } else if now.phase is :canceled {
      :canceled(was.schedule.title)
    } else if now.phase != :open {
      :closed
    } else if now.schedule.closes_at < was.schedule.closes_at {
      :earlier(was.schedule.closes_at)
    } else if not before.people.any(it => it.id == person.id and it.desk_id == person.desk_id) {
      :seated
    } else {
      continue
    }

    owed.push(Owed { person, reshuffle_id: now.id, change })
  }

  owed
}

// Gives the mail's first sentence, or none if it isn't true.
fn Owed.mail(self, office: Snapshot) -> Text? {
  person = try office.people.first_where(it => it.id == @person.id and not it.is_disabled)
  now = office.reshuffle
  is_open = now.id == @reshuffle_id and now.phase is :open
  has_same_desk = person.desk_id == @person.desk_id
  match @change {
    :left_out if now.id == @reshuffle_id =>
      "You were left out of “{now.schedule.title}”, because you had no desk when ranking closed"
    _ if person.desk_id is none => none
    :opened if is_open => "Rank the desks that you'd rather have in “{now.schedule.title}”"
    :seated if is_open and has_same_desk => "Your desk is now {person.desk}"
    :earlier(than) if is_open and now.schedule.closes_at < than =>
      "The closing time of “{now.schedule.title}” is now earlier"
    :canceled(title) if has_same_desk => "“{title}” was canceled, so you keep your desk"
    :canceled(title) => "“{title}” was canceled"
    :closed if now.id == @reshuffle_id and has_same_desk => "You keep your desk"
    else => none
  }
}

// Invitations have their own tests.
fn is_about_a_change(mail: Str) -> Bool { not mail.starts_with("https://") }

// The relay is down except at each `deliver`.
fn check_the_mail(events: [Event]) {
  admin = open_until_friday().0.admin
  set_peer("smtp", :down, optional: true)
  var owed = List<Owed>(), office = snapshot(admin)
  for event in events {
    since = checkpoint()
    _ = attempt(admin, event)
    before = replace(edit office, snapshot(admin, copy office))
    for item in owed_for(before, office) {
      // A cancellation takes the place of one with the same title.
      if item.change is :canceled(_) {
        owed.retain(it => it.person.id != item.person.id or it.change != item.change)
      }

      owed.push(item)
    }

    for edit item in owed {
      if item.mail(office) is none { item.was_untrue = true }
    }

    if event is not :deliver { continue }
    for name in Name.all {
      got = inbox(name.name, since).filter(is_about_a_change).map(it => Text(it.cut('.').0))
      due = owed.filter(it => it.person.name == name.name).filter_map(item => {
        mail = try item.mail(office)
        if item.was_untrue and not got.has(mail) { none } else { some(mail) }
      })

      expect got.sorted() == Set.of(due).into_list().sorted()
    }

    owed.clear()
  }
}

test "people are told once of each change that still affects them, and of no other" (week: Week) {
  set_time_limit(5m)
  play(() => check_the_mail(week.events + [:deliver]))
}

const main_events: List<Event> = [
  :bring_forward, :put_back, :seat(:ann, :e), :free(:ann), :cancel, :close, :open,
]

test "the mail is right after any three of the main events in one outage" {
  set_time_limit(5m)
  first = main_events[each(0..main_events.size)]
  var events = List<Event>()
  for second in main_events {
    for third in main_events {
      events += [first, second, third, :deliver]
      events += [:close, :seat(:ann, :a), :open]  // This starts afresh.
    }
  }

  play(() => check_the_mail(events))
}
