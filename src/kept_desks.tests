// While ranking is open, a desk is kept for the first person who has it.
import tasks
import test_tabs { css }
import server/scenarios { TestClient, checkpoint, wait }
import ./closing
import ./desks
import ./helpers/accounts { id_of, joined, signed_in }
import ./helpers/inboxes { inbox }
import ./helpers/office { admin_with_desks, desk_id, free_desk_of, invite_to, joined_at, seat, seating_chart }
import ./helpers/reshuffle { closing_in, latest_of, move_list, open_one, rank }
import ./main { play, restart }
import ./people
import ./reshuffles
import ./seating

with scenarios

// Ann, Bo and Cy sit at A, B and C, and Xi and Yu have no desk. D, E and the spare, S, are empty.
// Ranking is open until Friday, its mail has gone, and Ann has ranked C and then B.
pub data OpenOffice {
  id: Text,
  admin: TestClient,
  ann: TestClient,
  bo: TestClient,
  cy: TestClient,
  xi: TestClient,
  yu: TestClient,
}

pub fn open_office() -> OpenOffice {
  admin = admin_with_desks("A, B, C, D, E, S")
  (ann, bo, cy) =
    (joined_at(admin, "ann", "A"), joined_at(admin, "bo", "B"), joined_at(admin, "cy", "C"))
  (xi, yu) = (joined("xi"), joined("yu"))
  admin.send(Server.reshuffles.open(closing_in(104h), desk_id(admin, "S")))
  rank(ann, "CB")
  wait(1m)
  OpenOffice { id: latest_of(admin).id, admin, ann, bo, cy, xi, yu }
}

fn refusal(desk: Str, name: Str) -> Text {
  "{desk} is kept for {name}, since a desk can't change hands while ranking is open."
}

test "a manager can't learn a first choice by putting their own accounts at the ranked desks" {
  play(() => {
    OpenOffice { id, admin, bo, cy, xi, yu, .. } = open_office()
    seat(admin, bo, "D")
    seat(admin, cy, "E")
    if not (seat(admin, xi, "B") fails _) { rank(xi, "A") }
    if not (seat(admin, yu, "C") fails _) { rank(yu, "A") }
    admin.send(Server.closing.close_now(id))
    expect move_list(admin) == ""
  })
}

test "a freed desk goes to nobody else, by any route or after a restart, until ranking closes" {
  play(() => {
    OpenOffice { id, admin, bo, cy, xi, .. } = open_office()
    seat(admin, bo, "D")
    seat(admin, cy, "E")
    (everyone, since) = (admin.send(Server.people.list()), checkpoint())
    for _ in 0..2 {
      expect seat(admin, xi, "B") fails e and e.message == refusal("B", "bo")
      expect seat(admin, bo, "C") fails e and e.message == refusal("C", "cy")
      expect invite_to(admin, "di", "C") fails e and e.message == refusal("C", "cy")
      wait(1m)
      expect admin.send(Server.people.list()) == everyone and inbox("di", since) == []
      restart()
    }

    admin.send(Server.closing.close_now(id))
    expect move_list(admin) == ""
    seat(admin, xi, "B")
    expect seating_chart(admin) == "A ann, B xi, D bo, E cy"
  })
}

test "someone who is disabled and enabled again can have their desk back, and trade it" {
  play(() => {
    OpenOffice { id, admin, cy, xi, .. } = open_office()
    cy_id = id_of(cy)
    admin.send(Server.people.set_disabled(cy_id, true))
    expect seat(admin, xi, "C") fails e and e.message == refusal("C", "cy")
    expect admin.send(Server.people.withdraw(cy_id)) fails _
    admin.send(Server.people.set_disabled(cy_id, false))
    cy_again = signed_in("cy")
    seat(admin, cy_again, "C")
    rank(cy_again, "A")
    admin.send(Server.closing.close_now(id))
    expect move_list(admin) == "ann A>S, cy C>A, ann S>C"
  })
}

test "a desk that's first given out after the opening is kept too, until a cancellation" {
  play(() => {
    OpenOffice { id, admin, xi, yu, .. } = open_office()
    seat(admin, xi, "D")
    free_desk_of(admin, xi)
    expect seat(admin, yu, "D") fails e and e.message == refusal("D", "xi")
    admin.send(Server.reshuffles.cancel(id))
    if each(false, true) { _ = open_one(admin) }
    seat(admin, yu, "D")
  })
}

test "withdrawing an invitation ends it for each of that person's desks, and for no other" {
  play(() => {
    OpenOffice { admin, cy, xi, yu, .. } = open_office()
    free_desk_of(admin, cy)
    _ = invite_to(admin, "dj", "E")
    admin.send(Server.people.withdraw(invite_to(admin, "dj", "D")))
    _ = invite_to(admin, "di", "D")
    seat(admin, xi, "E")
    expect seat(admin, yu, "C") fails e and e.message == refusal("C", "cy")
    expect seating_chart(admin) == "A ann, B bo, D di, E xi"
  })
}

test "nobody gets a desk by being seated just as its owner is moved" {
  play(() => {
    OpenOffice { admin, bo, xi, yu, .. } = open_office()
    b = desk_id(admin, "B")
    seatings = [
      Server.seating.seat(desk_id(admin, "D"), id_of(bo), b),
      Server.seating.seat(b, id_of(xi), none),
      Server.seating.seat(b, id_of(yu), none),
    ]
    simulate(only: [], () => { _ = tasks.map_index(3, i => admin.post_call(seatings[i])) })
    expect seating_chart(admin) == "A ann, C cy, D bo"
  })
}

test "a manager sees whom a desk is kept for, wherever they could give it out" with test_tabs {
  play(() => {
    OpenOffice { id, admin, ann, bo, cy, .. } = open_office()
    seat(admin, bo, "D")
    admin.send(Server.people.set_disabled(id_of(cy), true))
    expect ann.send(Server.desks.list()).all(it => it.kept_for is none)

    tab = admin.open_tab("/people")
    tab.click("Invite someone")
    expect tab.texts(css("[name=desk_id] option"))
      == ["None yet", "B, East (kept for bo)", "C, East (kept for cy)", "E, East", "S, East"]
    tab.click("Done")
    tab.click("Office")
    tiles = css(".desk-owner-name")
    expect tab.texts(tiles) == ["ann", "Kept for bo", "Kept for cy", "bo", "Empty", "Empty"]

    tab.click("Manage B")
    expect tab.has_text(css("dialog .alert"), "This desk is kept for bo")
    tab.type("Who sits here", "example")
    expect tab.texts(css("[role=option]")) == ["bo (bo@example.com), now at D"]
    tab.click("bo (bo@example.com), now at D")
    tab.click("Seat")
    expect tab.texts(tiles) == ["ann", "bo", "Kept for cy", "Kept for bo", "Empty", "Empty"]
    tab.type("Find a desk or a person", "bo")
    expect tab.texts(css(".desk-name")) == ["B", "D"]

    admin.send(Server.reshuffles.cancel(id))
    expect admin.send(Server.desks.list()).all(it => it.kept_for is none)
  })
}
