import calls { Edit, Seen }
import test_tabs { css, role }
import server/scenarios { becomes_true, wait }
import ../share/desk { Details }
import ./closing
import ./desks
import ./helpers/accounts { invited, joined }
import ./helpers/casts { Cast, loop_of_three, ranked_cast, seated_cast, two_loops }
import ./helpers/office { admin_with_desks, desk_id, invite_to, own_desk_id, seat, seating_chart }
import ./helpers/reshuffle { figures, latest_of, open_one, rank, tick_through }
import ./helpers/studio { ranked_studio }
import ./main { play }
import ./moving
import ./people
import ./rankings
import ./reshuffles

with scenarios, test_tabs

test "an open screen turns into the move list at the closing time" {
  play(() => {
    tab = ranked_cast().0.ann.open_tab("/")
    wait(61m)
    expect tab.is_visible("You're moving from A to B")
    expect tab.is_visible(
      "That's your 2nd choice. You go to the spare, S, at move 1, and on from there at move 4."
    )
    expect tab.texts(css(".step-person")) == ["ann (you)", "cy", "bo", "ann (you)"]
    expect tab.texts(css(".step-desks")) == ["A → S (spare)", "C → A", "B → C", "S (spare) → B"]
    expect figures(tab) == ["3", "1", "1"]
    tab.click("Your ranking, which only you can see")
    expect tab.texts(css(".outcome li")) == ["D", "B"]
  })
}

test "people take turns, and each is offered only their own move" {
  play(() => {
    (Cast { ann, cy, .. }, _) = loop_of_three()
    (anns, cys) = (ann.open_tab("/", browser: "ann"), cy.open_tab("/", browser: "cy"))
    expect cys.is_visible("ann moves from A to S") and cys.count(css(".next-move button")) == 0
    expect cys.is_visible("That's your 1st choice. Yours is move 2.")
    anns.click("I've moved")
    expect becomes_true(15s, () => cys.is_visible("It's your turn: move from C to A"))
    expect not cys.is_visible("Undo move 1") and not cys.is_visible("Wrap up early…")

    cys.set_network(:lost_reply(1))
    cys.click("I've moved")
    wait(30s)
    expect cys.is_visible("You moved from C to A") and cys.is_visible("Move 3 of 4")
    expect cys.texts(css(".is-made .step-number")) == ["1", "2"]
    expect cys.value(css("progress")) == "2" and cys.attribute(css("progress"), "max") == "4"
    cys.click("Undo move 2")
    expect cys.texts(css("[aria-current=step] .step-number")) == ["2"]
  })
}

test "a manager closes early, ticks off every move and wraps up" {
  play(() => {
    (Cast { admin, di, .. }, _) = ranked_cast()
    tab = admin.open_tab("/")
    tab.click("Manage")
    tab.click("Close ranking now…")
    tab.click("Close and swap")
    expect tab.has_text(css("hgroup"), "Ranking closed on Mar 1, 2027, 9:0")
    tab.click("They've moved")
    expect tab.is_disabled("Wrap up early…") and tab.is_visible("Finish this loop first")
    for _ in 2..=4 { tab.click("They've moved") }
    expect tab.is_visible("Everyone is at their new desk")
    tab.click("Wrap up")
    expect tab.is_visible("Open a reshuffle") and seating_chart(di) == "A cy, B ann, C bo, D di"
    expect di.open_tab("/", browser: "di").is_visible("You didn't rank any desk above it.")
  })
}

test "a manager who is about to tick one move doesn't tick the next by accident" {
  play(() => {
    (Cast { admin, ann, .. }, id) = loop_of_three()
    tab = admin.open_tab("/")
    ann.send(Server.moving.tick(id, Seen.of(1)))
    expect becomes_true(15s, () => tab.is_visible("Move 2 of 4"))
    tab.click("They've moved")
    expect tab.is_visible("Move 2 of 4") and tab.has_text(css("body"), "has changed since")
    tab.click("They've moved")
    expect tab.is_visible("Move 3 of 4")
  })
}

test "a loop that's called off isn't counted, and its people are told" {
  play(() => {
    (Cast { admin, cy, .. }, id) = two_loops()
    tick_through(admin, id, 3)
    tab = admin.open_tab("/")
    expect figures(tab) == ["4", "0", "2"]
    tab.click("Wrap up early…")
    expect tab.is_visible("Call off 1 loop?")
    tab.click("Call off and wrap up")
    expect figures(tab) == ["2", "2", "1"]
      and tab.texts(css(".move-group .badge")) == ["Done", "Called off"]
    cys = cy.open_tab("/", browser: "cy")
    expect cys.is_visible("You keep C")
      and cys.is_visible("Your loop was called off before it began.")
  })
}

test "if no loop forms, everyone is told that they stay" {
  play(() => {
    Cast { admin, ann, .. } = seated_cast()
    id = open_one(admin)
    rank(ann, "B")
    admin.send(Server.closing.close_now(id))
    tab = ann.open_tab("/")
    expect tab.is_visible("No loop led to any of the desks that you ranked.")
    expect tab.is_visible("No loops formed, so everyone keeps their desk.")
      and figures(tab) == ["0", "4", "0"]
  })
}

// Her ranking then has nothing left in it, so she's never asked to confirm it.
test "someone who was reseated at their first choice isn't told that they failed to confirm" {
  play(() => {
    Cast { admin, ann, .. } = seated_cast()
    (invitee, id) = (invite_to(admin, "eve", "E"), open_one(admin))
    rank(ann, "EC")
    admin.send(Server.people.withdraw(invitee))
    seat(admin, ann, "E")
    admin.send(Server.closing.close_now(id))
    tab = ann.open_tab("/")
    expect tab.texts(css(".outcome")) == ["You keep E You didn't rank any desk above it."]
  })
}

// Ben and Grace have each other as first choices. Without them, Amara points at Felix's G1, he at
// Keiko's S2, and she at Amara's N1. Chloé and Jonas stay, which leaves Elif pointing at S4.
test "in a whole office, each ring has the same trades as its moves" {
  play(() => {
    (admin, people) = ranked_studio()
    id = latest_of(admin).id
    admin.send(Server.closing.close_now(id))
    tick_through(admin, id, 2)
    tab = people["f"].open_tab("/")
    expect figures(tab) == ["10", "3", "3"]
    expect tab.texts(css(".loop-size")) == ["3 people", "2 people", "5 people"]
    expect tab.texts(css(".loop-diagram g text")).join(" ") == "N1 G1 S2 N2 G2 N4 G4 S3 N5 S4"
    expect tab.is_visible(role(:img, "N1 to G1 to S2 to N1"))
    expect tab.texts(css(".loop-diagram .made text")) == ["S2"]
      and tab.texts(css(".loop-diagram .mine text")) == ["G1"]
  })
}

test "a ring names up to 18 desks, and none if it has more" {
  play(() => {
    (admin, size) = (admin_with_desks("D1 to D19, S"), each(18, 19))
    ring = List.filled_by(size, i => Text("D{i + 1}"))
    everyone = ring.map(desk => invited("at-{desk.lower_ascii()}").0)
    for i, person in everyone { seat(admin, person, ring[i]) }
    id = open_one(admin)
    for i, person in everyone {
      next = desk_id(person, ring[(i + 1) % size])
      person.send(Server.rankings.change(id, own_desk_id(person), :add(next)))
    }

    admin.send(Server.closing.close_now(id))
    tab = admin.open_tab("/")
    expect tab.texts(css(".loop-size")) == ["{size} people"]
    expect tab.texts(css(".loop-diagram g text")) == if size == 18 { ring } else { [] }
    expect tab.count(css(".step-number")) == size + 1
  })
}

test "the history keeps each year's moves, under the names that the desks had then" {
  play(() => {
    (Cast { admin, ann, cy, .. }, first) = two_loops()
    tick_through(admin, first, 3)
    admin.send(Server.moving.wrap_up(first, Seen.of(3)))
    a = copy admin.send(Server.desks.list())[0]
    _ = admin.send(Server.desks.update(a.id, Edit.of(a.details, Details {
      ..a.details,
      name: "Z",
    })))

    admin.send(Server.reshuffles.cancel(open_one(admin)))

    second = open_one(admin)
    rank(ann, "C")
    rank(cy, "B")
    admin.send(Server.closing.close_now(second))

    tab = ann.open_tab("/history")
    expect tab.texts(css(".history li > span")) == ["Moving now", "2 of 4 got a better desk"]
    tab.click(css(".history li:last-child a"))
    expect tab.is_visible("You moved from A to B") and tab.texts(css(".step-desks"))[1] == "B → A"
    expect joined("mal").send(Server.results.of(first)) fails e and e.kind is :forbidden
  })
}

// A keyboard or a finger can't hover. The floor's filters name each feature's icon.
test "no screen says anything only in a tooltip" {
  play(() => {
    (admin, _) = ranked_studio()
    id = latest_of(admin).id
    if each(none, some(0), some(1), some(3)) is some(moves_made) {
      admin.send(Server.closing.close_now(id))
      tick_through(admin, id, moves_made)
    }

    tab = admin.open_tab("/")
    for address in ["/", "/office", "/history", "/people", "/account"] {
      tab.visit(address)
      expect tab.texts(css("[title]:not(.desk-features > span, time)")) == []
    }
  })
}
