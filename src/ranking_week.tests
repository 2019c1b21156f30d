// Generated weeks in which a manager changes things while people rank.
import calls { Seen }
import server/scenarios { TestClient, kill, start }
import ./desks { Owner }
import ./kept_desks { open_office }
import ./main { play }
import ./people { Person }
import ./reshuffles { closing_in, latest_of }
import ./seating { desk_id }
import ./closing

with scenarios

// Di and Ed have no account until they're invited, and never accept.
type Name = di | ann | xi | bo | ed | cy

table Desk | letter: Str {
  d        | "D"
  a        | "A"
  b        | "B"
  e        | "E"
  c        | "C"
}

type Event =
  | seat(Name, Desk)
  | invite(Name, Desk)
  | free(Name)
  | withdraw(Name)
  | set_disabled(Name, Bool)
  | cancel
  | close
  | open
  | crash

data Week { events: List<Event> } where events.size <= 60

fn account_of(admin: TestClient, name: Name) -> Person? {
  admin.send(Server.people.list()).first_where(it => it.name == name.name)
}

// Returns whether the server took it.
fn attempt(admin: TestClient, event: Event) -> Bool {
  send(admin, event) catch e {
    expect e.kind is :invalid | :not_found
    return false
  }

  true
}

fn send(admin: TestClient, event: Event) {
  match event {
    :seat(name, desk) => {
      person = account_of(admin, name)
      admin.send(
        Server.seating.seat(desk_id(admin, desk.letter), person?.id else "", person?.desk_id)
      )
    }
    :invite(name, desk) => admin.send(
      Server.people.invite(
        name.name,
        "{name.name}@example.com",
        :employee,
        desk_id(admin, desk.letter),
      )
    )
    :free(name) => if account_of(admin, name) is some(person) and person.desk_id is some(own) {
      admin.send(Server.seating.free(own, Seen.of(Owner { id: person.id, name: person.name })))
    }
    :withdraw(name) => admin.send(Server.people.withdraw(account_of(admin, name)?.id else ""))
    :set_disabled(name, is_disabled) =>
      admin.send(Server.people.set_disabled(account_of(admin, name)?.id else "", is_disabled))
    :cancel => admin.send(Server.reshuffles.cancel(latest_of(admin).id))
    :close => admin.send(Server.closing.close_now(latest_of(admin).id))
    :open => admin.send(Server.reshuffles.open(closing_in(104h), desk_id(admin, "S")))
    :crash => {
      kill()
      start([])
    }
  }
}

// ## Desks

// Says whether an event that gives out a desk should work, and gives none for any other.
fn may_be_given(admin: TestClient, event: Event, first_owners: Map<Text, Owner>) -> Bool? {
  :seat(name, desk) | :invite(name, desk) = event else return none
  person = account_of(admin, name)
  has_route = if event is :seat(_, _) { person is not none } else { person?.is_invited else true }
  owner = admin.send(Server.desks.list()).first_where(it => it.details.name == desk.letter)?.owner
  has_route
    and person?.is_disabled != true
    and (owner is none or owner?.id == person?.id)
    and (not first_owners.has(desk.letter) or first_owners[desk.letter].id == person?.id)
}

// Drawn events alone seldom give out a desk that was freed. So a week ends with these, which free
// every desk, and then try each person at each.
fn every_seating() -> List<Event> {
  var events = [Event.open] + Name.all.map(name => Event.free(name))
  for name in Name.all {
    for desk in Desk.all {
      events += [:invite(name, desk), :seat(name, desk), :free(name)]
    }

    events.push(:withdraw(name))
  }

  events
}

test "no desk has a second owner while ranking is open, and any other seating works" (week: Week) {
  set_time_limit(5m)
  play(() => {
    admin = open_office().admin
    var first_owners = Map<Text, Owner>()
    note_owners(admin, edit first_owners)
    for event in week.events + every_seating() {
      expected = may_be_given(admin, event, first_owners)
      worked = attempt(admin, event)
      expect expected is none or expected == worked
      if worked and event is :withdraw(name) {
        first_owners.retain((_, owner) => owner.name != name.name)
      }

      note_owners(admin, edit first_owners)
    }
  })
}

// This goes only by who is seen at each desk, so it doesn't matter how they got there.
fn note_owners(admin: TestClient, edit first_owners: Map<Text, Owner>) {
  if latest_of(admin).phase != :open { return first_owners.clear() }
  for listed in admin.send(Server.desks.list()) {
    owner = listed.owner else continue
    expect first_owners.get_or_insert(listed.details.name, owner) == owner
  }
}
