// While ranking is open, a desk is kept for the first person who has it.
import tasks
import test_tabs { css }
import server/scenarios { TestClient, checkpoint, wait }
import ./closing
import ./desks { Owner }
import ./helpers/accounts { find_account, id_of, signed_in }
import ./helpers/casts { Cast, open_until_friday }
import ./helpers/inboxes { inbox }
import ./helpers/office { desk_id, free_desk_of, invite_to, seat, seating_chart }
import ./helpers/reshuffle { latest_of, move_list, open_one, rank }
import ./helpers/weeks { Desk, Event, Name, Week, attempt }
import ./main { play, restart }
import ./people
import ./reshuffles
import ./seating

with scenarios

fn refusal(desk: Str, name: Str) -> Text {
  "{desk} is kept for {name}, since a desk can't change hands while ranking is open."
}

test "a manager can't learn a first choice by putting their own accounts at the ranked desks" {
  play(() => {
    (Cast { admin, bo, cy, xi, yu, .. }, id) = open_until_friday()
    seat(admin, bo, "E")
    seat(admin, cy, "F")
    if not (seat(admin, xi, "B") fails _) { rank(xi, "A") }
    if not (seat(admin, yu, "C") fails _) { rank(yu, "A") }
    admin.send(Server.closing.close_now(id))
    expect move_list(admin) == ""
  })
}

test "a freed desk goes to nobody else, by any route or after a restart, until ranking closes" {
  play(() => {
    (Cast { admin, bo, cy, xi, .. }, id) = open_until_friday()
    seat(admin, bo, "E")
    seat(admin, cy, "F")
    (everyone, since) = (admin.send(Server.people.list()), checkpoint())
    for _ in 0..2 {
      expect seat(admin, xi, "B") fails e and e.message == refusal("B", "bo")
      expect seat(admin, bo, "C") fails e and e.message == refusal("C", "cy")
      expect invite_to(admin, "zo", "C") fails e and e.message == refusal("C", "cy")
      wait(1m)
      expect admin.send(Server.people.list()) == everyone and inbox("zo", since) == []
      restart()
    }

    admin.send(Server.closing.close_now(id))
    expect move_list(admin) == ""
    seat(admin, xi, "B")
    expect seating_chart(admin) == "A ann, B xi, D di, E bo, F cy"
  })
}

test "someone who is disabled and enabled again can have their desk back, and trade it" {
  play(() => {
    (Cast { admin, cy, xi, .. }, id) = open_until_friday()
    cy_id = id_of(cy)
    admin.send(Server.people.set_disabled(cy_id, true))
    expect seat(admin, xi, "C") fails e and e.message == refusal("C", "cy")
    expect admin.send(Server.people.withdraw(cy_id)) fails _
    admin.send(Server.people.set_disabled(cy_id, false))
    cy_again = signed_in("cy")
    seat(admin, cy_again, "C")
    rank(cy_again, "A")
    admin.send(Server.closing.close_now(id))
    expect move_list(admin) == "ann A>S, cy C>A, ann S>C"
  })
}

test "a desk that's first given out after the opening is kept too, until a cancellation" {
  play(() => {
    (Cast { admin, xi, yu, .. }, id) = open_until_friday()
    seat(admin, xi, "E")
    free_desk_of(admin, xi)
    expect seat(admin, yu, "E") fails e and e.message == refusal("E", "xi")
    admin.send(Server.reshuffles.cancel(id))
    if each(false, true) { _ = open_one(admin) }
    seat(admin, yu, "E")
  })
}

test "withdrawing an invitation ends it for each of that person's desks, and for no other" {
  play(() => {
    (Cast { admin, cy, xi, yu, .. }, _) = open_until_friday()
    free_desk_of(admin, cy)
    _ = invite_to(admin, "zp", "F")
    admin.send(Server.people.withdraw(invite_to(admin, "zp", "E")))
    _ = invite_to(admin, "zo", "E")
    seat(admin, xi, "F")
    expect seat(admin, yu, "C") fails e and e.message == refusal("C", "cy")
    expect seating_chart(admin) == "A ann, B bo, D di, E zo, F xi"
  })
}

test "nobody gets a desk by being seated just as its owner is moved" {
  play(() => {
    (Cast { admin, bo, xi, yu, .. }, _) = open_until_friday()
    b = desk_id(admin, "B")
    seatings = [
      Server.seating.seat(desk_id(admin, "E"), id_of(bo), b),
      Server.seating.seat(b, id_of(xi), none),
      Server.seating.seat(b, id_of(yu), none),
    ]
    simulate(only: [], () => { _ = tasks.map_index(3, i => admin.post_call(seatings[i])) })
    expect seating_chart(admin) == "A ann, C cy, D di, E bo"
  })
}

test "a manager sees whom a desk is kept for, wherever they could give it out" with test_tabs {
  play(() => {
    (Cast { admin, ann, bo, cy, .. }, id) = open_until_friday()
    seat(admin, bo, "E")
    admin.send(Server.people.set_disabled(id_of(cy), true))
    expect ann.send(Server.desks.list()).all(it => it.kept_for is none)

    tab = admin.open_tab("/people")
    tab.click("Invite someone")
    expect tab.texts(css("[name=desk_id] option"))
      == ["None yet", "B, East (kept for bo)", "C, East (kept for cy)", "F, East", "S, East"]
    tab.click("Done")
    tab.click("Office")
    tiles = css(".desk-owner-name")
    expect tab.texts(tiles) == ["ann", "Kept for bo", "Kept for cy", "di", "bo", "Empty", "Empty"]

    tab.click("Manage B")
    expect tab.has_text(css("dialog .alert"), "This desk is kept for bo")
    tab.type("Who sits here", "example")
    expect tab.texts(css("[role=option]")) == ["bo (bo@example.com), now at E"]
    tab.click("bo (bo@example.com), now at E")
    tab.click("Seat")
    expect tab.texts(tiles) == ["ann", "bo", "Kept for cy", "di", "Kept for bo", "Empty", "Empty"]
    tab.type("Find a desk or a person", "bo")
    expect tab.texts(css(".desk-name")) == ["B", "E"]

    admin.send(Server.reshuffles.cancel(id))
    expect admin.send(Server.desks.list()).all(it => it.kept_for is none)
  })
}

// ## Generated weeks

// Says whether an event that gives out a desk should work, and gives none for any other.
fn may_be_given(admin: TestClient, event: Event, first_owners: Map<Text, Owner>) -> Bool? {
  :seat(name, desk) | :invite(name, desk) = event else return none
  person = find_account(admin, name.name)
  has_route = if event is :seat(_, _) { person is not none } else { person?.is_invited else true }
  owner = admin.send(Server.desks.list()).first_where(it => it.details.name == desk.letter)?.owner
  has_route
    and person?.is_disabled != true
    and (owner is none or owner?.id == person?.id)
    and (not first_owners.has(desk.letter) or first_owners[desk.letter].id == person?.id)
}

// Drawn events alone seldom give out a desk that was freed. So a week ends with these, which free
// every desk, and then try each person at each.
fn every_seating() -> List<Event> {
  var events = [Event.open] + Name.all.map(name => Event.free(name))
  for name in Name.all {
    for desk in Desk.all {
      events += [:invite(name, desk), :seat(name, desk), :free(name)]
    }

    events.push(:withdraw(name))
  }

  events
}

test "no desk has a second owner while ranking is open, and any other seating works" (week: Week) {
  set_time_limit(5m)
  play(() => {
    admin = open_until_friday().0.admin
    var first_owners = Map<Text, Owner>()
    note_owners(admin, edit first_owners)
    for event in week.events + every_seating() {
      expected = may_be_given(admin, event, first_owners)
      worked = attempt(admin, event)
      expect expected is none or expected == worked
      if worked and event is :withdraw(name) {
        first_owners.retain((_, owner) => owner.name != name.name)
      }

      note_owners(admin, edit first_owners)
    }
  })
}

// This goes only by who is seen at each desk, so it doesn't matter how they got there.
fn note_owners(admin: TestClient, edit first_owners: Map<Text, Owner>) {
  if latest_of(admin).phase != :open { return first_owners.clear() }
  for listed in admin.send(Server.desks.list()) {
    owner = listed.owner else continue
    expect first_owners.get_or_insert(listed.details.name, owner) == owner
  }
}
