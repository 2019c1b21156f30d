import calls { Edit }
import tasks
import server/private_rows { Private }
import server/scenarios { kill, start, wait }
import ../share/schedule { Schedule }
import ./helpers/accounts { id_of }
import ./helpers/casts { Cast, ranked_cast, seated_cast }
import ./helpers/office { desk_id, seat }
import ./helpers/reshuffle { closing_in, latest_of, move_list, open_one, rank, results_for }
import ./main { play }
import ./people
import ./rankings
import ./reshuffles
import ./results

with scenarios

const their_moves = "ann A>S, cy C>A, bo B>C, ann S>B"

test "a reshuffle closes by itself at its time, and takes no more changes" {
  play(() => {
    (Cast { admin, di, .. }, id) = ranked_cast()
    wait(59m)
    expect di.send(Server.results.latest()) is none
    wait(2m)
    expect move_list(di) == their_moves
    expect rank(di, "A") fails e and e.message == "Ranking has closed."
    later = Edit.of(latest_of(di).schedule, closing_in(5h))
    expect admin.send(Server.reshuffles.reschedule(id, later)) fails e
      and e.message == "Ranking has closed."
    expect admin.send(Server.reshuffles.cancel(id)) fails e and e.message == "Ranking has closed."
  })
}

test "it goes by the new time after a change, and closes even if the server was down then" {
  play(() => {
    (Cast { admin, di, .. }, id) = ranked_cast()
    _ = admin.send(
      Server.reshuffles.reschedule(id, Edit.of(latest_of(di).schedule, closing_in(3h)))
    )
    wait(2h)
    expect latest_of(di).phase is :open
    kill()
    wait(2h)
    start([])
    wait(5s)
    expect move_list(di) == their_moves
  })
}

test "only a manager can close early, and not after a cancellation" {
  play(() => {
    (Cast { admin, ann, .. }, id) = ranked_cast()
    expect ann.send(Server.closing.close_now(id)) fails e and e.kind is :forbidden
    admin.send(Server.reshuffles.cancel(id))
    expect admin.send(Server.closing.close_now(id)) fails e and e.message.contains("canceled")

    // The next one doesn't use the canceled one's rankings.
    admin.send(Server.closing.close_now(open_one(admin)))
    expect move_list(ann) == "" and latest_of(ann).phase is :finished
  })
}

test "a pick that races the closing either counts or is refused" {
  play(() => {
    (Cast { admin, di, .. }, id) = ranked_cast()
    simulate(only: [], () => {
      worked = tasks.map_index(3, i => {
        if i == 0 {
          not (rank(di, "A") fails _)
        } else {
          not (admin.send(Server.closing.close_now(id)) fails _)
        }
      })

      expect worked[1] and worked[2]
      with_di = "ann A>S, di D>A, ann S>D, bo B>S, cy C>B, bo S>C"
      expect move_list(di) == if worked[0] { with_di } else { their_moves }
    })
  })
}

test "a ranking from someone's old desk only counts once they've confirmed it" {
  play(() => {
    Cast { admin, ann, bo, .. } = seated_cast()
    (id, confirms) = (open_one(admin), each(false, true))
    rank(ann, "B")
    seat(admin, ann, "E")
    rank(bo, "E")
    if confirms { ann.send(Server.rankings.confirm(id, desk_id(ann, "E"))) }
    admin.send(Server.closing.close_now(id))
    expect move_list(ann) == if confirms { "bo B>S, ann E>B, bo S>E" } else { "" }
    expect results_for(ann).mine?.was_on_hold == not confirms
  })
}

test "someone who has left takes no part" {
  play(() => {
    (Cast { admin, bo, di, .. }, id) = ranked_cast()
    admin.send(Server.people.set_disabled(id_of(bo), true))
    admin.send(Server.closing.close_now(id))
    expect move_list(di) == ""
  })
}

// Gives the two rows that a closing saves. Bo has ranked A, and E is on offer.
fn saved_by_closing(anns_choices: List<Text>, seed: Seed) -> (Plan?, state.Reshuffle?) {
  var db = State {}, tx = saved_state.fake_tx("", Moment.epoch(), 0)
  for (desk, person) in [("a", "ann"), ("b", "bo"), ("c", "cy"), ("d", "di")] {
    db.seats.put(desk, person)
  }

  schedule = Schedule { title: "Swap", closes_at: Moment.epoch() }
  db.reshuffles.put("r", state.Reshuffle { schedule, spare_id: "s" })
  db.offers.put("r", Set.of([Text("e")]))
  db.rankings.put(("r", "ann"), Private("ann", Ranking { own_desk_id: "a", choices: anns_choices }))
  db.rankings.put(("r", "bo"), Private("bo", Ranking { own_desk_id: "b", choices: ["a"] }))
  close(edit db, edit tx, "r", seed)
  (db.plans.get("r"), db.reshuffles.get("r"))
}

test "a closing saves no trace of the draw, or of a choice that someone didn't get" {
  first = saved_by_closing(["e", "c"], Seed())
  expect first.0?.moves.map(it => Text(it.to)) == ["e", "a"]
  for _ in 0..50 { expect saved_by_closing(["e", "d"], Seed()) == first }
}
