import tasks
import server/scenarios
import ./helpers/accounts { id_of, joined }
import ./helpers/casts { Cast, loop_of_three, two_loops }
import ./helpers/office { free_desk_of, seat, seating_chart }
import ./helpers/reshuffle { results_for, tick_through }
import ./main { play, restart }
import ./people

with scenarios

test "the seating follows each move, through a restart" {
  play(() => {
    (Cast { admin, ann, bo, cy, di, .. }, id) = loop_of_three()
    expect seating_chart(di) == "A ann, B bo, C cy, D di"
    ann.send(Server.moving.tick(id, Seen.of(1)))
    cy.send(Server.moving.tick(id, Seen.of(2)))
    restart()
    expect seating_chart(di) == "A cy, B bo, D di, S ann"
    bo.send(Server.moving.tick(id, Seen.of(3)))
    ann.send(Server.moving.tick(id, Seen.of(4)))
    admin.send(Server.moving.wrap_up(id, Seen.of(4)))
    expect seating_chart(di) == "A cy, B ann, C bo, D di"
    expect ann.send(Server.moving.undo(id, 4)) fails e and e.message.contains("wrapped up")
  })
}

test "nobody can move out of turn, or tick off a colleague's move" {
  play(() => {
    (Cast { admin, ann, bo, cy, .. }, id) = loop_of_three()
    expect cy.send(Server.moving.tick(id, Seen.of(2))) fails e
      and e.message.contains("Move 1 comes first")
    expect admin.send(Server.moving.tick(id, Seen.of(4))) fails e
      and e.message.contains("Move 1 comes first")
    expect bo.send(Server.moving.tick(id, Seen.of(1))) fails e and e.kind is :forbidden
    expect joined("mal").send(Server.moving.tick(id, Seen.of(1))) fails e and e.kind is :forbidden
    expect admin.send(Server.moving.tick(id, Seen.of(each(0, 5, Int.min_value())))) fails e
      and e.kind is :not_found
    expect ann.send(Server.moving.wrap_up(id, Seen.of(0))) fails e and e.kind is :forbidden
  })
}

test "a move can be undone until the next one is made" {
  play(() => {
    (Cast { admin, ann, cy, .. }, id) = loop_of_three()
    tick_through(admin, id, 2)
    expect ann.send(Server.moving.undo(id, 1)) fails e
      and e.message.contains("someone has moved since")
    expect ann.send(Server.moving.undo(id, 2)) fails e and e.kind is :forbidden
    for _ in 0..2 { cy.send(Server.moving.undo(id, 2)) }
    expect seating_chart(cy) == "B bo, C cy, D di, S ann"
  })
}

test "a move is made once if two people tick it, even if the server crashes" {
  play(() => {
    (Cast { admin, ann, .. }, id) = loop_of_three()
    _ = simulate(
      () => tasks.map_index(
        2,
        i => [copy admin, copy ann][i].post_call(Server.moving.tick(id, Seen.of(1))),
      )
    )
    ann.send(Server.moving.tick(id, Seen.of(1)))
    expect seating_chart(ann) == "B bo, C cy, D di, S ann" and results_for(ann).moves_made == 1
  })
}

test "a manager can wrap up between loops, but not within one" {
  play(() => {
    (Cast { admin, .. }, id) = two_loops()
    tick_through(admin, id, 2)
    expect admin.send(Server.moving.wrap_up(id, Seen.of(2))) fails e
      and e.message.starts_with("ann is still at the spare")
    tick_through(admin, id, 3)
    expect admin.send(Server.moving.wrap_up(id, Seen.of(0))) fails e
      and e.code == "changed_elsewhere"
    admin.send(Server.moving.wrap_up(id, Seen.of(3)))
    expect admin.send(Server.moving.tick(id, Seen.of(4))) fails e
      and e.message.contains("wrapped up")
    expect seating_chart(admin) == "A bo, B ann, C cy, D di"
  })
}

test "nothing else changes the seat of anyone who had a desk at the closing" {
  play(() => {
    (Cast { admin, bo, di, .. }, id) = loop_of_three()
    expect seat(admin, di, "E") fails e and e.message.contains("People are moving")
    expect free_desk_of(admin, di) fails e and e.message.contains("People are moving")

    // Someone who leaves is shut out at once, and a manager makes their move.
    admin.send(Server.people.set_disabled(id_of(bo), true))
    tick_through(admin, id, 4)
    expect seating_chart(di) == "A cy, B ann, C bo, D di"
  })
}
