// Who gets the desks on offer, and how people move there.
import calls { Seen }
import server/scenarios { TestClient, checkpoint, wait }
import ./closing { move_list, results_for }
import ./main { play }
import ./moving { tick_through }
import ./notices { mail_to }
import ./offers { offering_cast, on_offer, roomy_cast }
import ./rankings { rank, reseat }
import ./reshuffles { Cast, open_one }
import ./seating { id_of, seating_chart }
import ./people
import ./results

with scenarios

// Ann moves to E, Bo to A and Cy to B.
pub fn one_chain() -> (Cast, Text) {
  (cast, id) = offering_cast()
  rank(cast.ann, "E")
  rank(cast.bo, "A")
  rank(cast.cy, "B")
  cast.admin.send(Server.closing.close_now(id))
  (cast, id)
}

// Ann swaps with Bo. Then Cy moves to E, and Di to C.
pub fn loop_and_chain() -> (Cast, Text) {
  (cast, id) = offering_cast()
  rank(cast.ann, "BE")
  rank(cast.bo, "A")
  rank(cast.cy, "E")
  rank(cast.di, "C")
  cast.admin.send(Server.closing.close_now(id))
  (cast, id)
}

// Gives the number of moves in each loop, and in each chain.
fn shape(client: TestClient) -> (List<Int>, List<Int>) {
  results = results_for(client)
  (results.loops.map(it => Int(it.steps.size)), results.chains.map(it => Int(it.steps.size)))
}

test "a desk on offer can be ranked, and no other empty one" {
  play(() => {
    (Cast { admin, ann, .. }, id) = offering_cast()
    desk = each("F", "S")
    expect rank(ann, desk) fails e and e.message == "{desk} is empty, and isn't on offer."
    rank(ann, "E")
    admin.send(Server.reshuffles.cancel(id))
    _ = open_one(admin)
    expect rank(ann, "E") fails e and e.message == "E is empty, and isn't on offer."
  })
}

test "each person in a chain takes the desk that the last one left" {
  play(() => {
    (Cast { admin, di, .. }, id) = one_chain()
    expect move_list(di) == "ann A>E, bo B>A, cy C>B" and shape(di) == ([], [3])
    expect admin.send(Server.moving.tick(id, Seen.of(2))) fails e
      and e.message.contains("Move 1 comes first")
    expect on_offer(di) == "E"
    tick_through(admin, id, 3)
    expect on_offer(di) == "" and seating_chart(di) == "A bo, B cy, D di, E ann"
    expect di.send(Server.results.history())[0].movers == 3
  })
}

test "if a chain is wrapped up partway, those who moved stay and the rest are told" {
  play(() => {
    (Cast { admin, di, .. }, id) = one_chain()
    tick_through(admin, id, 1)
    wait(1m)
    since = checkpoint()
    admin.send(Server.moving.wrap_up(id, Seen.of(1)))
    expect seating_chart(di) == "B bo, C cy, D di, E ann"
    expect mail_to(each("bo", "cy"), since)
      == ["“Spring swap” was wrapped up before your move was ticked off, so you keep your desk"]
    expect mail_to("ann", since) == [] and di.send(Server.results.history())[0].movers == 1
  })
}

test "a loop comes before a chain, and only the loop has to be finished" {
  play(() => {
    ((Cast { admin, .. }, id), made) = (loop_and_chain(), each(1..=4))
    expect move_list(admin) == "ann A>S, bo B>A, ann S>B, cy C>E, di D>C"
    expect shape(admin) == ([3], [2])
    tick_through(admin, id, made)
    expect (admin.send(Server.moving.wrap_up(id, Seen.of(made))) fails _) == (made < 3)
  })
}

test "undoing a move to a desk on offer leaves that empty again" {
  play(() => {
    (Cast { admin, cy, .. }, id) = loop_and_chain()
    tick_through(admin, id, 4)
    expect seating_chart(cy) == "A bo, B ann, D di, E cy"
    cy.send(Server.moving.undo(id, 4))
    expect seating_chart(cy) == "A bo, B ann, C cy, D di"
  })
}

test "a chain may be a single move, and two chains stay apart" {
  play(() => {
    Cast { admin, ann, bo, cy, .. } = roomy_cast()
    id = open_one(admin, "EF")
    rank(ann, "C")
    rank(bo, "E")
    rank(cy, "F")
    admin.send(Server.closing.close_now(id))
    expect move_list(admin) == "cy C>F, ann A>C, bo B>E" and shape(admin) == ([], [2, 1])
  })
}

test "a desk that was freed while ranking was open isn't on offer, and is skipped" {
  play(() => {
    (Cast { admin, ann, bo, cy, di }, id) = offering_cast()
    rank(ann, "DE")
    rank(bo, "E")
    rank(cy, "B")
    admin.send(Server.people.set_disabled(id_of(di), true))
    reseat(admin, bo, "F")
    expect rank(cy, "D") fails e and e.message == "D is empty, and isn't on offer."
    admin.send(Server.closing.close_now(id))
    expect move_list(admin) == "ann A>E"
  })
}

test "either of two people may get the desk on offer, however the reshuffle is closed" {
  set_time_limit(5m)
  play(() => {
    (Cast { admin, ann, bo, .. }, is_closed_early) = (roomy_cast(), each(true, false))
    var counts = Map<Text, Int>()
    for _ in 0..200 {
      id = open_one(admin, "E")
      rank(ann, "EB")
      rank(bo, "EA")
      if is_closed_early { admin.send(Server.closing.close_now(id)) } else { wait(61m, jumps: 5) }
      counts.get_or_insert(move_list(admin), 0) += 1
      admin.send(Server.moving.wrap_up(id, Seen.of(0)))
    }

    expect counts.keys().sorted() == ["ann A>E, bo B>A", "bo B>E, ann A>B"]
    expect counts.all((_, count) => 70 <= count <= 130)
  })
}
