// While people are moving, a manager can seat those who had no desk when ranking closed.
import calls { Seen }
import tasks
import test_tabs { css }
import server/scenarios { becomes_true, checkpoint, wait }
import ./closing
import ./desks
import ./helpers/accounts { account_of, id_of, joined }
import ./helpers/casts { Cast, offering_cast, one_chain }
import ./helpers/inboxes { inbox, mail_to, opened_mail }
import ./helpers/office { desk_id, free_desk_of, invite_to, on_offer, seat, seating_chart }
import ./helpers/reshuffle { figures, move_list, open_one, rank, results_for, tick_through }
import ./main { play, restart }
import ./moving
import ./people
import ./results
import ./seating

with scenarios

const swap = "ann A>S, bo B>A, ann S>B"

// Ann and Bo are about to swap, and the closing's mail has gone. E was on offer, and is still
// empty.
fn one_swap() -> (Cast, Text) {
  one_swap_after(_ => {})
}

fn one_swap_after(before_closing: fn(Cast)) -> (Cast, Text) {
  (cast, id) = offering_cast()
  rank(cast.ann, "B")
  rank(cast.bo, "A")
  before_closing(cast)
  cast.admin.send(Server.closing.close_now(id))
  wait(1m)
  (cast, id)
}

fn locked(name: Str) -> Text {
  "People are moving, and {name} had a desk when ranking closed, so their seat is locked until the wrap-up."
}

// Gives the name of each person who has been mailed, once for each mail.
fn mailed(since: scenarios.Checkpoint) -> List<Text> {
  wait(1m)
  names: List<Text> = ["admin", "ann", "bo", "cy", "di", "xi", "yu", "zo"]
  names.flat_map(name => inbox(name, since).map(_ => copy name))
}

test "a newcomer is seated with no mail, sees the moves, and isn't counted" {
  play(() => {
    ((Cast { admin, xi, .. }, id), since) = (one_swap(), checkpoint())
    seat(admin, xi, "F")
    expect mailed(since) == []
    expect move_list(xi) == swap and results_for(xi).mine is none and results_for(xi).seated == 4

    tick_through(admin, id, 3)
    admin.send(Server.moving.wrap_up(id, Seen.of(3)))
    expect seating_chart(xi) == "A bo, B ann, C cy, D di, F xi"
    expect xi.send(Server.results.history()).map(it => (it.movers, it.seated)) == [(2, 4)]
  })
}

test "a newcomer is invited to a desk that was on offer, partway through a loop" {
  play(() => {
    (Cast { admin, bo, .. }, id) = one_swap()
    tick_through(admin, id, 1)
    wait(1m)
    since = checkpoint()
    _ = invite_to(admin, "zo", "E")
    expect mailed(since) == ["zo"] and inbox("zo", since)[0].contains("/reset#")
    restart()
    expect seating_chart(bo) == "B bo, C cy, D di, E zo, S ann" and on_offer(bo) == ""
    expect move_list(bo) == swap and results_for(bo).moves_made == 1
    bo.send(Server.moving.tick(id, Seen.of(2)))
  })
}

test "a newcomer isn't given an occupied desk, or any desk by someone who isn't a manager" {
  play(() => {
    (Cast { admin, cy, xi, yu, .. }, _) = one_swap()
    seat(admin, xi, "F")
    (everyone, since) = (admin.send(Server.people.list()), checkpoint())
    expect seat(admin, yu, "F") fails e and e.message == "xi already sits at F."
    expect seat(admin, yu, "C") fails e and e.message == "cy already sits at C."
    expect invite_to(admin, "zo", "F") fails e and e.message == "xi already sits at F."
    expect seat(cy, yu, "E") fails e and e.kind is :forbidden
    expect free_desk_of(cy, xi) fails e and e.kind is :forbidden
    expect seat(xi, xi, "E") fails e and e.kind is :forbidden
    expect admin.send(Server.people.list()) == everyone and mailed(since) == []
  })
}

test "a newcomer can be moved, and loses their desk if it's freed, or they're withdrawn or disabled" {
  play(() => {
    (Cast { admin, xi, yu, .. }, _) = one_swap()
    others = "A ann, B bo, C cy, D di"
    seat(admin, xi, "F")
    seat(admin, xi, "E")
    expect seating_chart(admin) == "{others}, E xi"
    free_desk_of(admin, xi)
    expect xi.send(Server.desks.list()) fails e and e.code == "needs_desk"
    expect xi.send(Server.results.latest()) fails e and e.code == "needs_desk"

    admin.send(Server.people.withdraw(invite_to(admin, "zo", "F")))
    expect seating_chart(admin) == others
    seat(admin, yu, "F")
    admin.send(Server.people.set_disabled(id_of(yu), true))
    expect seating_chart(admin) == others
  })
}

test "those who had a desk at the closing stay locked, even if they don't move or are only invited" {
  play(() => {
    (Cast { admin, cy, di, .. }, _) = one_swap_after(it => { _ = invite_to(it.admin, "zo", "F") })

    zo = account_of(admin, "zo").id
    expect seat(admin, cy, "E") fails e and e.message == locked("cy")
    expect free_desk_of(admin, di) fails e and e.message == locked("di")
    expect invite_to(admin, "zo", "E") fails e and e.message == locked("zo")
    expect admin.send(Server.people.withdraw(zo)) fails e and e.message == locked("zo")
    admin.send(Server.people.set_disabled(id_of(cy), true))
    expect seating_chart(admin) == "A ann, B bo, C cy, D di, F zo"
  })
}

test "someone whose desk was freed before the closing is a newcomer, and that desk can be given out" {
  play(() => {
    (Cast { admin, di, xi, .. }, _) = one_swap_after(it => {
      rank(it.cy, "D")
      rank(it.di, "C")
      free_desk_of(it.admin, it.di)
    })

    seat(admin, xi, "D")
    seat(admin, di, "F")
    expect seating_chart(di) == "A ann, B bo, C cy, D xi, F di"
    expect move_list(di) == swap and results_for(di).mine is none and results_for(di).seated == 3
    free_desk_of(admin, di)
    expect seating_chart(admin) == "A ann, B bo, C cy, D xi"
  })
}

test "a newcomer keeps their desk after an early wrap-up, and takes part in the next reshuffle" {
  play(() => {
    ((Cast { admin, cy, xi, .. }, id), since) = (one_swap(), checkpoint())
    seat(admin, xi, "F")
    admin.send(Server.moving.wrap_up(id, Seen.of(0)))
    expect mailed(since) == ["ann", "bo"]

    next = open_one(admin)
    expect mail_to("xi", since) == [opened_mail]
    rank(xi, "C")
    rank(cy, "F")
    admin.send(Server.closing.close_now(next))
    expect move_list(xi) == "cy C>S, xi F>C, cy S>F"
    expect free_desk_of(admin, xi) fails e and e.message == locked("xi")
  })
}

// Ann moves to E, Bo to A and Cy to B. No move goes to C, but an undo would.
test "a desk on the move list isn't given out until the wrap-up, and nor is a spare that no move uses" {
  play(() => {
    (Cast { admin, xi, .. }, id) = one_chain()
    (made, desk) = each((0, "E"), (1, "A"), (2, "B"), (3, "C"))
    tick_through(admin, id, made)
    refusal = "{desk} is on the move list, so it can't be given out until the wrap-up."
    expect seat(admin, xi, desk) fails e and e.message == refusal
    expect invite_to(admin, "zo", desk) fails e and e.message == refusal
    expect seat(admin, xi, "S") fails e and e.message == "S is the spare, so it has to stay empty."

    admin.send(Server.desks.add("G", "East", []))
    seat(admin, xi, "G")
    expect seat(admin, xi, desk) fails e and e.message == refusal
    admin.send(Server.moving.wrap_up(id, Seen.of(made)))
    seat(admin, xi, desk)
  })
}

test "a seating that's refused for several reasons names the lock first, and then who sits there" {
  play(() => {
    (Cast { admin, cy, xi, .. }, id) = one_swap()
    tick_through(admin, id, 1)
    for desk in ["C", "D"] {
      expect seat(admin, cy, desk) fails e and e.message == locked("cy")
    }

    expect seat(admin, xi, "S") fails e and e.message == "ann already sits at S."
    expect seat(admin, xi, "B") fails e and e.message == "bo already sits at B."
    expect seat(admin, xi, "A") fails e
      and e.message == "A is on the move list, so it can't be given out until the wrap-up."
    tick_through(admin, id, 3)
    expect seat(admin, xi, "S") fails e and e.message == "S is the spare, so it has to stay empty."
  })
}

test "if two newcomers are given one desk during a move, one gets it and the move is made" {
  play(() => {
    (Cast { admin, xi, yu, .. }, id) = one_swap()
    (a, f) = (desk_id(admin, "A"), desk_id(admin, "F"))
    racing = [
      Server.seating.seat(f, id_of(xi), none),
      Server.seating.seat(f, id_of(yu), none),
      Server.moving.tick(id, Seen.of(1)),
      Server.seating.seat(a, id_of(joined("zo")), none),
    ]
    simulate(only: [], () => {
      statuses = tasks.map_index(4, i => admin.post_call(racing[i]).status())
      expect statuses.count(it => it < 300) == 2 and statuses.all(it => it < 500)
    })

    expect seating_chart(admin) is "B bo, C cy, D di, F xi, S ann" | "B bo, C cy, D di, F yu, S ann"
  })
}

// ## Through the page

test "a manager seats a newcomer from the Office screen, moves them and frees their desk"
    with test_tabs {
  play(() => {
    (Cast { admin, xi, .. }, id) = one_swap()
    (office, xis) = (admin.open_tab("/office"), xi.open_tab("/", browser: "xi"))
    office.click("Manage F")
    office.type("Who sits here", "example")
    expect office.texts(css("[role=option]"))
      == ["Admin (admin@example.com)", "xi (xi@example.com)", "yu (yu@example.com)"]
    office.click("xi (xi@example.com)")
    office.click("Seat")
    expect becomes_true(15s, () => xis.is_visible("ann moves from A to S"))
    expect xis.texts(css(".step-desks")) == ["A → S (spare)", "B → A", "S (spare) → B"]
    expect figures(xis) == ["2", "2", "1", "0"] and xis.count(css(".outcome")) == 0

    office.click("Manage E")
    office.type("Who sits here", "xi")
    office.click("xi (xi@example.com), now at F")
    office.click("Seat")
    tick_through(admin, id, 3)
    xis.click("Office")
    expect xis.texts(css(".desk-owner-name")) == ["bo", "ann", "cy", "di", "xi", "Empty", "Empty"]

    office.click("Manage E")
    office.click("Free this desk")
    expect becomes_true(15s, () => xis.is_visible("Welcome, xi")) and on_offer(admin) == "E"
  })
}

test "a manager invites a newcomer from the People screen, to a desk that the moves don't need"
    with test_tabs {
  play(() => {
    (Cast { admin, .. }, id) = one_swap()
    tick_through(admin, id, each(0, 1))
    tab = admin.open_tab("/people")
    tab.click("Invite someone")
    expect tab.texts(css("[name=desk_id] option")) == ["None yet", "E, East (on offer)", "F, East"]
    tab.type("Their name", "zo")
    tab.type("Their email", "zo@example.com")
    tab.type("Their desk", "E, East (on offer)")
    tab.click("Invite")
    tab.click("Done")
    tab.click("Office")
    expect tab.texts(css(".desk-owner-name"))[4] == "zo"
  })
}

test "a locked desk's dialog says why, and has nothing to change it with" with test_tabs {
  play(() => {
    (Cast { admin, .. }, id) = one_chain()
    tick_through(admin, id, 1)
    tab = admin.open_tab("/office")
    seat_is_locked = "had a desk when ranking closed, so their seat is locked until you wrap up."
    for (desk, reason) in [
      ("A", Text("This desk is on the move list, so it can't be given out until you wrap up.")),
      ("D", Text("People are moving, and di {seat_is_locked}")),
      ("E", Text("People are moving, and ann {seat_is_locked}")),
      ("S", Text("This is the spare, so it has to stay empty.")),
    ] {
      tab.click("Manage {desk}")
      expect tab.texts(css("dialog .alert")) == [reason]
      expect tab.texts(css("dialog button")) == ["Close"]
      tab.click("Close")
    }
  })
}

test "before disabling someone, a manager is told whether that frees their desk" with test_tabs {
  play(() => {
    (Cast { admin, xi, .. }, _) = one_swap()
    seat(admin, xi, "F")
    tab = admin.open_tab("/people")
    for (name, warning) in [("cy", "can't be freed until you wrap up"), ("xi", "will be freed")] {
      tab.click("Change {name}@example.com")
      tab.click("Disable…")
      expect tab.has_text(css("dialog"), warning)
      tab.click("Disable")
    }

    expect seating_chart(admin) == "A ann, B bo, C cy, D di"
  })
}
