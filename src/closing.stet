// Closing a reshuffle, which turns everyone's rankings into a list of moves.
import server/backend { After, Staff, Tx }
import server/jobs
import server/private_rows
import server/saved_state
import ./draw { Seed }
import ./moves { Seats }
import ./notices
import ./reshuffles
import ./state { Plan, Ranking, State, database }
import ./trading { Market, Rankings }

// The seed needs a port, which a transaction can't use. So Closing's `save` is the transaction.
export mutation close_now(_: Staff, id: Text) -> After<Closing, ()> {
  After(Closing { id, seed: Seed() })
}

data Closing { id: Text, seed: Seed }

Closing is backend.Change {
  // It's no mistake if the closing time, or another manager, has just got there first.
  fn save(self, _: Staff, edit db: State, edit tx: Tx) {
    if db.plans.has(@id) { return }
    _ = reshuffles.in_phase(db, @id, :open)
    close(edit db, edit tx, @id, @seed)
  }
}

// Closes each reshuffle at its time, until the server stops.
pub fn close_when_due() {
  seed = Seed()
  jobs.when_due(
    database,
    db => db.reshuffles.times(it => it.closes),
    (db, tx, id) => close(edit db, edit tx, id, seed),
  )
}

// This reads every ranking and makes the draw, and all that it keeps of them is the moves.
pub fn close(edit db: State, edit tx: saved_state.Tx, id: Str, seed: Seed) {
  claim db.plans.row(id) is some(plan) and is_planned_from(old db, id, seed, plan)

  var reshuffle = db.reshuffles.get(id) else panic("its caller has just found it")
  if reshuffle.phase != :open { panic("only one that's open is ever due") }
  seats: Seats = db.seats.all().to_map()
  if seats.has(reshuffle.spare_id) { panic("a rule keeps the spare empty while ranking is open") }
  offered = db.offer_in(id)
  if offered.has(reshuffle.spare_id) or offered.any(desk_id => seats.has(desk_id)) {
    panic("a rule keeps the desks on offer empty, and the spare out of them")
  }

  market = Market {
    rankings: counted_rankings(db, id, seats),
    offered,
    draw: draw.order(seed, id, seats.keys()),
  }

  planned = moves.plan(seats, market, reshuffle.spare_id)
  reshuffle.phase = if planned.is_empty() { :finished } else { :moving }
  reshuffle.moves_made = 0
  reshuffle.schedule.closes_at = min(reshuffle.schedule.closes_at, tx.now)
  desk_names = Map.of_pairs(db.desks.all().map(row => (row.key(), Text(row.value().details.name))))
  db.plans.insert(id, Plan { moves: planned, seats, desk_names })
  db.reshuffles.put(id, reshuffle)
  notices.tell_closed(db, edit tx, id)
  notices.tell_movers(db, edit tx, id, after: :closing)
}

fn counted_rankings(db: State, reshuffle_id: Str, seats: Seats) -> Rankings {
  claim are_as_saved(db, reshuffle_id, seats, result)

  var rankings = Rankings()
  for desk_id, person_id in seats {
    rankings[desk_id] = counted_choices(db, reshuffle_id, desk_id, person_id)
  }

  rankings
}

// A ranking that was made at another desk is on hold, since this one may be better than all of it.
fn counted_choices(db: State, reshuffle_id: Str, desk_id: Str, person_id: Str) -> List<Text> {
  stored = db.rankings.get((reshuffle_id, person_id)) else return []
  ranking = stored.read(private_rows.read_as(person_id)) else panic("it's under its author's id")
  if ranking.own_desk_id == desk_id { ranking.choices } else { [] }
}

// ## What the claims mean

// The list is the one that `moves.plan` makes from the saved seating, rankings, offer and spare,
// and from the draw of everyone with a desk.
spec fn is_planned_from(db: State, reshuffle_id: Str, seed: Seed, plan: Plan) -> Bool {
  reshuffle = db.reshuffles.row(reshuffle_id) else return false
  (every desk_id: Text { plan.seats.get(desk_id) == db.seats.row(desk_id) })
    and not plan.seats.has(reshuffle.spare_id)
    and any market: Market {
      are_as_saved(db, reshuffle_id, plan.seats, market.rankings)
        and (every desk_id: Text {
          market.offered.has(desk_id) == (db.offers.row(reshuffle_id)?.has(desk_id) == true)
        })
        and market.draw == draw.order(seed, reshuffle_id, plan.seats.keys())
        and plan.moves == moves.plan(plan.seats, market, reshuffle.spare_id)
    }
}

// Each occupied desk has the whole of its owner's ranking, in order, if they made it at that desk.
// Otherwise it has an empty one.
spec fn are_as_saved(db: State, reshuffle_id: Str, seats: Seats, rankings: Rankings) -> Bool {
  (every desk_id: Text { rankings.has(desk_id) == seats.has(desk_id) })
    and every desk_id, person_id in seats {
      if saved_ranking(db, reshuffle_id, person_id) is some(saved)
          and saved.own_desk_id == desk_id {
        rankings.get(desk_id) == saved.choices
      } else {
        rankings.get(desk_id)?.size == 0
      }
    }
}

spec fn saved_ranking(db: State, reshuffle_id: Str, person_id: Str) -> Ranking? {
  stored = try db.rankings.row((reshuffle_id, person_id))
  stored.read(private_rows.read_as(person_id))
}
