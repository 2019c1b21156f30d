// Who gets the desks on offer, and how people move there.
import calls { Seen }
import test_tabs { css, role }
import server/scenarios { TestClient, checkpoint, wait }
import ./closing
import ./helpers/accounts { id_of }
import ./helpers/casts { Cast, loop_and_chain, offering_cast, one_chain, seated_cast }
import ./helpers/inboxes { mail_to }
import ./helpers/office { on_offer, seat, seating_chart }
import ./helpers/reshuffle { figures, move_list, open_one, rank, results_for, tick_through }
import ./main { play }
import ./moving
import ./people
import ./reshuffles
import ./results

with scenarios

// Gives the number of moves in each loop, and in each chain.
fn shape(client: TestClient) -> (List<Int>, List<Int>) {
  results = results_for(client)
  (results.loops.map(it => Int(it.steps.size)), results.chains.map(it => Int(it.steps.size)))
}

test "a desk on offer can be ranked, and no other empty one" {
  play(() => {
    (Cast { admin, ann, .. }, id) = offering_cast()
    desk = each("F", "S")
    expect rank(ann, desk) fails e and e.message == "{desk} is empty, and isn't on offer."
    rank(ann, "E")
    admin.send(Server.reshuffles.cancel(id))
    _ = open_one(admin)
    expect rank(ann, "E") fails e and e.message == "E is empty, and isn't on offer."
  })
}

test "each person in a chain takes the desk that the last one left" {
  play(() => {
    (Cast { admin, di, .. }, id) = one_chain()
    expect move_list(di) == "ann A>E, bo B>A, cy C>B" and shape(di) == ([], [3])
    expect admin.send(Server.moving.tick(id, Seen.of(2))) fails e
      and e.message.contains("Move 1 comes first")
    expect on_offer(di) == "E"
    tick_through(admin, id, 3)
    expect on_offer(di) == "" and seating_chart(di) == "A bo, B cy, D di, E ann"
    expect di.send(Server.results.history())[0].movers == 3
  })
}

test "if a chain is wrapped up partway, those who moved stay and the rest are told" {
  play(() => {
    (Cast { admin, di, .. }, id) = one_chain()
    tick_through(admin, id, 1)
    wait(1m)
    since = checkpoint()
    admin.send(Server.moving.wrap_up(id, Seen.of(1)))
    expect seating_chart(di) == "B bo, C cy, D di, E ann"
    expect mail_to(each("bo", "cy"), since)
      == ["“Spring swap” was wrapped up before your move was ticked off, so you keep your desk"]
    expect mail_to("ann", since) == [] and di.send(Server.results.history())[0].movers == 1
  })
}

test "a loop comes before a chain, and only the loop has to be finished" {
  play(() => {
    ((Cast { admin, .. }, id), made) = (loop_and_chain(), each(1..=4))
    expect move_list(admin) == "ann A>S, bo B>A, ann S>B, cy C>E, di D>C"
    expect shape(admin) == ([3], [2])
    tick_through(admin, id, made)
    expect (admin.send(Server.moving.wrap_up(id, Seen.of(made))) fails _) == (made < 3)
  })
}

test "undoing a move to a desk on offer leaves that empty again" {
  play(() => {
    (Cast { admin, cy, .. }, id) = loop_and_chain()
    tick_through(admin, id, 4)
    expect seating_chart(cy) == "A bo, B ann, D di, E cy"
    cy.send(Server.moving.undo(id, 4))
    expect seating_chart(cy) == "A bo, B ann, C cy, D di"
  })
}

test "a chain may be a single move, and two chains stay apart" {
  play(() => {
    Cast { admin, ann, bo, cy, .. } = seated_cast()
    id = open_one(admin, "EF")
    rank(ann, "C")
    rank(bo, "E")
    rank(cy, "F")
    admin.send(Server.closing.close_now(id))
    expect move_list(admin) == "cy C>F, ann A>C, bo B>E" and shape(admin) == ([], [2, 1])
  })
}

test "a desk that was freed while ranking was open isn't on offer, and is skipped" {
  play(() => {
    (Cast { admin, ann, bo, cy, di, .. }, id) = offering_cast()
    rank(ann, "DE")
    rank(bo, "E")
    rank(cy, "B")
    admin.send(Server.people.set_disabled(id_of(di), true))
    seat(admin, bo, "F")
    expect rank(cy, "D") fails e and e.message == "D is empty, and isn't on offer."
    admin.send(Server.closing.close_now(id))
    expect move_list(admin) == "ann A>E"
  })
}

test "either of two people may get the desk on offer, however the reshuffle is closed" {
  set_time_limit(5m)
  play(() => {
    (Cast { admin, ann, bo, .. }, is_closed_early) = (seated_cast(), each(true, false))
    var counts = Map<Text, Int>()
    for _ in 0..200 {
      id = open_one(admin, "E")
      rank(ann, "EB")
      rank(bo, "EA")
      if is_closed_early { admin.send(Server.closing.close_now(id)) } else { wait(61m, jumps: 5) }
      counts.get_or_insert(move_list(admin), 0) += 1
      admin.send(Server.moving.wrap_up(id, Seen.of(0)))
    }

    expect counts.keys().sorted() == ["ann A>E, bo B>A", "bo B>E, ann A>B"]
    expect counts.all((_, count) => 70 <= count <= 130)
  })
}

// ## Through the page

test "the page shows a chain, and the desk that it leaves empty" with test_tabs {
  play(() => {
    (Cast { admin, bo, .. }, id) = one_chain()
    tab = bo.open_tab("/")
    expect tab.texts(css(".move-group h2")) == ["Chain 1"] and figures(tab) == ["3", "1", "0", "1"]
    expect tab.texts(css(".step-desks")) == ["A → E", "B → A", "C → B"]
    expect tab.is_visible(role(:img, "C to B to A to E")) and tab.is_visible("It leaves C empty.")
    expect tab.is_visible("That's your 1st choice. Yours is move 2.") and tab.is_visible("Print")

    tick_through(admin, id, 3)
    admin.send(Server.moving.wrap_up(id, Seen.of(3)))
    tab.visit("/history")
    tab.click("Spring swap")
    expect tab.is_visible("You moved from B to A") and tab.is_visible("It left C empty.")
    expect tab.texts(css(".move-group .badge")) == ["Done"] and figures(tab) == ["3", "1", "0", "1"]
  })
}

test "a chain that's stopped partway counts only those who moved" with test_tabs {
  play(() => {
    (Cast { admin, ann, bo, .. }, _) = one_chain()
    tab = admin.open_tab("/")
    tab.click("They've moved")
    tab.click("Wrap up early…")
    expect tab.is_visible("Call off 2 moves?")
    tab.click("Call off and wrap up")
    expect figures(tab) == ["1", "3", "0", "1"] and tab.is_visible("It left A empty.")
    expect tab.texts(css(".move-group .badge")) == ["Stopped partway"]
    expect tab.texts(css(".step-end")) == ["", "Called off", "Called off"]
    tab.click("History")
    expect tab.is_visible("1 of 4 got a better desk")
    expect ann.open_tab("/", browser: "ann").is_visible("You moved from A to E")
    expect bo.open_tab("/", browser: "bo").texts(css(".outcome > :is(h2, p)"))
      == ["You keep B", "Your move was called off."]
  })
}

test "a chain that's called off after a loop isn't counted" with test_tabs {
  play(() => {
    tab = loop_and_chain().0.admin.open_tab("/")
    expect tab.texts(css(".move-group h2")) == ["Loop 1", "Chain 1"]
    expect figures(tab) == ["4", "0", "1", "1"]
    for _ in 0..2 {
      tab.click("They've moved")
      expect tab.is_disabled("Wrap up early…")
    }

    tab.click("They've moved")
    expect tab.is_visible("Move 4 of 5") and tab.is_visible("cy moves from C to E")
    tab.click("Wrap up early…")
    tab.click("Call off and wrap up")
    expect tab.texts(css(".move-group .badge")) == ["Done", "Called off"]
    expect figures(tab) == ["2", "2", "1", "0"] and tab.is_visible("It would have left D empty.")
  })
}

test "a chain that's stopped partway after a loop is counted with it" with test_tabs {
  play(() => {
    tab = loop_and_chain().0.admin.open_tab("/")
    tab.click("Wrap up early…")
    expect tab.is_visible("Call off 5 moves?")
    tab.click("Keep going")
    for _ in 0..4 { tab.click("They've moved") }
    tab.click("Wrap up early…")
    expect tab.is_visible("Call off 1 move?")
    tab.click("Call off and wrap up")
    expect tab.texts(css(".move-group .badge")) == ["Done", "Stopped partway"]
    expect tab.is_visible("It left C empty.") and figures(tab) == ["3", "1", "1", "1"]
    tab.click("History")
    expect tab.is_visible("3 of 4 got a better desk")
    tab.click("Spring swap")
    expect tab.address().starts_with("/history/")
    expect tab.texts(css("nav a[aria-current=page]")) == ["History"]
  })
}

test "someone makes the only move, and undoes it" with test_tabs {
  play(() => {
    (Cast { admin, ann, .. }, id) = offering_cast()
    rank(ann, "E")
    admin.send(Server.closing.close_now(id))
    tab = ann.open_tab("/")
    tab.click("I've moved")
    expect tab.is_visible("The only move is made") and tab.is_visible("It leaves A empty.")
    tab.click("Undo move 1")
    expect tab.is_visible("It's your turn: move from A to E")
  })
}

test "if nobody moves though desks were on offer, the page speaks of chains too" with test_tabs {
  play(() => {
    (Cast { admin, ann, .. }, id) = offering_cast()
    rank(ann, "B")
    admin.send(Server.closing.close_now(id))
    tab = ann.open_tab("/")
    expect tab.is_visible("No loop or chain took you to any of the desks that you ranked.")
    expect tab.is_visible("No loops or chains formed, so everyone keeps their desk.")
  })
}
