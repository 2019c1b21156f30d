// What people are shown once a reshuffle has closed. Desks go by the names that they had then.
import calls
import server/backend { User }
import ../share/schedule { Phase, Schedule }
import ./access
import ./account
import ./rankings
import ./state { Plan, Reshuffle, State }

// The moves are numbered from 1, through all the loops and then the chains.
pub data Step {
  key number: Int,
  person_id: Text,
  person: Text,
  from: Text,
  to: Text,
  may_record: Bool,
}

// The first step takes someone to the spare, and the last takes them on from there.
pub data Loop { steps: List<Step> } where steps.size >= 3

// The first step takes someone to a desk on offer, and the last leaves a desk that nobody gets.
pub data Chain { steps: List<Step> } where steps.size >= 1

pub data Results {
  id: Text,
  schedule: Schedule,
  phase: Phase,
  seated: Int,
  had_offer: Bool,
  loops: List<Loop>,
  chains: List<Chain>,
  moves_made: Int,
  mine: Outcome?,
}

// How it went for the person who is asking, if they had a desk at closing.
pub data Outcome { old_desk: Text, new_desk: Text?, choices: List<Text>, was_on_hold: Bool }

// Gives none until the latest reshuffle has closed.
export query latest(user: User, db: State) -> Results? {
  access.check_may_see_office(db, user)
  (id, reshuffle) = try db.latest()
  results(db, user, id, reshuffle, try db.plans.get(id))
}

export query of(user: User, db: State, id: Text) -> Results {
  access.check_may_see_office(db, user)
  (some(reshuffle), some(plan)) = (db.reshuffles.get(id), db.plans.get(id))
    else fail calls.not_found("That reshuffle has no results.")
  results(db, user, id, reshuffle, plan)
}

pub data Past { key id: Text, schedule: Schedule, is_moving: Bool, movers: Int, seated: Int }

// Gives the newest first.
export query history(user: User, db: State) -> List<Past> {
  access.check_may_see_office(db, user)
  var past = List<Past>()
  for (id, reshuffle) in db.reshuffles.all().reversed().to_list() {
    plan = db.plans.get(id) else continue
    past.push(Past {
      id,
      schedule: reshuffle.schedule,
      is_moving: reshuffle.phase is :moving,
      movers: plan.moves[..reshuffle.moves_made].count(move => move.to != reshuffle.spare_id),
      seated: plan.seats.size,
    })
  }

  past
}

fn results(db: State, user: User, id: Str, reshuffle: Reshuffle, plan: Plan) -> Results {
  (loops, chains) = grouped_steps(db, user, plan, reshuffle.spare_id)
  Results {
    id,
    schedule: reshuffle.schedule,
    phase: reshuffle.phase,
    seated: plan.seats.size,
    had_offer: not db.offer_in(id).is_empty(),
    loops,
    chains,
    moves_made: reshuffle.moves_made,
    mine: outcome(db, user, id, plan),
  }
}

fn grouped_steps(db: State, user: User, plan: Plan, spare_id: Str) -> (List<Loop>, List<Chain>) {
  var loops = List<Loop>(), chains = List<Chain>(), steps = List<Step>()
  for index, move in plan.moves {
    steps.push(Step {
      number: index + 1,
      person_id: move.person,
      person: account.name_of(db, move.person),
      from: plan.desk_names[move.from],
      to: plan.desk_names[move.to],
      may_record: access.may_record(user, move),
    })

    if move.from == spare_id {
      loops.push(Loop { steps: replace(edit steps, []) })
    } else if plan.moves.get(index + 1)?.to != move.from {
      chains.push(Chain { steps: replace(edit steps, []) })
    }
  }

  (loops, chains)
}

fn outcome(db: State, user: User, id: Str, plan: Plan) -> Outcome? {
  old_desk_id = try plan.seats.keys().first_where(desk_id => plan.seats[desk_id] == user.id)
  ranking = access.own_ranking(db, user, id)
  choices = rankings.above(ranking?.choices else [], old_desk_id)
  Outcome {
    old_desk: plan.desk_names[old_desk_id],
    new_desk: plan.moves
      .last_where(move => move.person == user.id)
      .map(move => plan.desk_names[move.to]),
    choices: choices.map(desk_id => plan.desk_names[desk_id]),
    was_on_hold: not choices.is_empty() and ranking?.own_desk_id != old_desk_id,
  }
}
