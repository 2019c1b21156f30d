// Runs generated reshuffles on the server, and on a plain model that's written from NOTES.md.
import calls { Seen }
import server/scenarios { TestClient, wait }
import ./closing
import ./desks
import ./helpers/accounts { account_of, id_of }
import ./helpers/casts { Cast, seated_cast }
import ./helpers/markets { plain_new_desks }
import ./helpers/office { desk_id, free_desk_of, invite_to, own_desk_id, seat }
import ./helpers/reshuffle { latest_of, open_one, rank, ranked_by, results_for, steps_of }
import ./main { play, restart }
import ./moving
import ./people
import ./rankings
import ./reshuffles
import ./seating
import ./trading { Market, Rankings }

type Person = ann | bo | cy | di

table Desk | letter: Str {
  a        | "A"
  b        | "B"
  c        | "C"
  d        | "D"
  e        | "E"
  f        | "F"
  g        | "G"
  h        | "H"
  i        | "I"
  spare    | "S"
}

type Step =
  | add(Person, Desk)
  | remove(Person, Desk)
  | put_first(Person, Desk)
  | confirm(Person)
  | seat(Person, Desk)

type Ending = closed_early | closed_on_time | closed_after_a_crash | canceled
type Newcomer = xi | yu
type MovingStep = tick | tick_two | undo | crash | seat(Newcomer, Desk) | free(Newcomer)

// Drawn steps alone seldom make a loop or put a ranking on hold. So everyone first ranks one desk,
// some are reseated, and after the steps everyone tries to add the next person's desk. Some are
// then reseated with no chance to edit their ranking again.
//
// Two desks start each year with an invitee. Withdrawing one is the only way to seat someone at a
// desk that they ranked, so everyone tries to add those too. Ann and Cy also try for those on
// offer.
data Year {
  offered: List<Desk>,
  first_choices: (Desk, Desk, Desk, Desk),
  reseated: List<Person>,
  steps: List<Step>,
  reseated_late: List<Person>,
  ending: Ending,
  moving: List<MovingStep>,
}
  where offered.size <= 4
    and reseated.size <= 2
    and steps.size <= 10
    and reseated_late.size <= 3
    and moving.size <= 10

data Model {
  desks: List<Desk> = [:a, :b, :c, :d],
  rankings: List<(Desk, List<Desk>)> = [],  // each with the desk that it was made at
  first_owners: Map<Desk, Person> = Map(),
  invitees: Map<Desk, Text> = Map(),  // their accounts' ids
  offered: List<Desk> = [],
  newcomers: Map<Newcomer, Desk> = Map(),
}

fn Model.may_have(self, person: Person, desk: Desk) -> Bool {
  desk != :spare
    and not @offered.has(desk)
    and not @invitees.has(desk)
    and (@first_owners.get(desk) else person) == person
}

// `traded` has each person's desk once all the moves are made. Returns whether this is allowed.
fn Model.seat_newcomer(edit self, newcomer: Newcomer, desk: Desk, traded: [Desk]) -> Bool {
  is_taken = @newcomers.any((other, theirs) => other != newcomer and theirs == desk)
  if is_taken or desk == :spare or @desks.has(desk) or traded.has(desk) { return false }
  @newcomers[newcomer] = desk
  true
}

fn Model.shown(self, person: Person) -> List<Desk> {
  var above = List<Desk>()
  for desk in @rankings[Int(person)].1 {
    if desk == @desks[Int(person)] { break }
    above.push(desk)
  }

  above
}

// Returns whether the step is allowed.
fn Model.take_step(edit self, step: Step) -> Bool {
  if step is :seat(person, desk) {
    if not @may_have(person, desk) { return false }
    @first_owners[desk] = person
    @desks[Int(person)] = desk
    return true
  }

  :add(person, _) | :remove(person, _) | :put_first(person, _) | :confirm(person) = step else never
  own = @desks[Int(person)]
  var choices = @shown(person)
  var made_at = if choices.is_empty() { own } else { @rankings[Int(person)].0 }
  match step {
    :add(_, desk) => {
      can_be_had = @desks.has(desk) or @invitees.has(desk) or @offered.has(desk)
      if made_at != own or desk == own or not can_be_had { return false }
      if not choices.has(desk) { choices.push(desk) }
    }
    :remove(_, desk) => choices.retain(it => it != desk)
    :put_first(_, desk) => choices.sort_by(it => it != desk)
    else => made_at = own
  }

  @rankings[Int(person)] = (made_at, choices)
  true
}

// Gives each person's desk once all the moves are made.
fn Model.traded(self, draw: [Person]) -> List<Desk> {
  var counted = Rankings()
  for i, (made_at, choices) in @rankings {
    counted[@desks[i].name] = if made_at == @desks[i] {
      choices.map(it => Text(it.name))
    } else {
      []
    }
  }

  gets = plain_new_desks(Market {
    rankings: counted,
    offered: Set.of(@offered.map(it => Text(it.name))),
    draw: draw.map(person => Text(@desks[Int(person)].name)),
  })

  @desks.map(own => Desk.from_name(gets[own.name]) else never)
}

fn every_order(people: [Person]) -> List<List<Person>> {
  if people.is_empty() { return [[]] }
  people.flat_map(
    first => every_order(people.filter(it => it != first)).map(rest => [first] + rest)
  )
}

fn client(cast: Cast, person: Person) -> TestClient {
  [copy cast.ann, copy cast.bo, copy cast.cy, copy cast.di][Int(person)]
}

fn send_step(cast: Cast, id: Str, step: Step) {
  :add(person, _)
    | :remove(person, _)
    | :put_first(person, _)
    | :confirm(person)
    | :seat(person, _) = step
  user = client(cast, person)
  own = own_desk_id(user)
  match step {
    :add(_, desk) => rank(user, desk.letter)
    :remove(_, desk) =>
      user.send(Server.rankings.change(id, own, :remove(desk_id(user, desk.letter))))
    :put_first(_, desk) => {
      first = user.send(Server.rankings.mine())?.choices.first()
      user.send(Server.rankings.change(id, own, :move(desk_id(user, desk.letter), first)))
    }
    :confirm(_) => user.send(Server.rankings.confirm(id, own))
    :seat(_, desk) => seat(cast.admin, user, desk.letter)
  }
}

// Gives each person's desk, as the server has it.
fn desks_now(cast: Cast) -> List<Desk> {
  listed = cast.admin.send(Server.desks.list())
  Person.all.map(person => {
    [own] = listed.filter(it => it.owner?.name == person.name) else panic("they have one desk")
    desk_called(own.details.name)
  })
}

fn desk_called(name: Str) -> Desk { Desk.all.first_where(it => it.letter == name) else never }

// Gives each person's desk at the end of the server's list.
fn desks_planned(cast: Cast, model: Model) -> List<Desk> {
  steps = steps_of(results_for(cast.admin))
  Person.all.map(person => {
    arrival = steps.last_where(it => it.person == person.name) else return model.desks[Int(person)]
    desk_called(arrival.to)
  })
}

fn compare_step(cast: Cast, id: Str, step: Step, edit model: Model) {
  expect (send_step(cast, id, step) fails _) == not model.take_step(step)
}

fn invite_two(cast: Cast, edit model: Model) {
  for desk in Desk.all.filter(it => not model.desks.has(it)).first_items(2) {
    model.invitees[desk] = invite_to(cast.admin, "new-{desk.name}", desk.letter)
  }
}

fn withdraw_one(cast: Cast, edit model: Model) {
  desk = model.invitees.keys().first() else return
  cast.admin.send(Server.people.withdraw(model.invitees.swap_remove(desk) else never))
}

fn reseat_each(cast: Cast, id: Str, people: [Person], edit model: Model) {
  for person in people {
    withdraw_one(cast, edit model)
    empty = Desk.all.first_where(it => not model.desks.has(it) and model.may_have(person, it))
      else continue
    compare_step(cast, id, :seat(person, empty), edit model)
  }
}

fn run_ranking(cast: Cast, id: Str, year: Year, edit model: Model) {
  model.rankings = model.desks.map(own => (own, []))
  model.first_owners = Map.of(Person.all, person => (model.desks[Int(person)], person))
  (first, second, third, fourth) = year.first_choices
  for i, person in Person.all {
    compare_step(cast, id, :add(person, [first, second, third, fourth][i]), edit model)
  }

  reseat_each(cast, id, year.reseated, edit model)
  for step in year.steps { compare_step(cast, id, step, edit model) }
  for i, person in Person.all {
    for desk in model.invitees.keys() { compare_step(cast, id, :add(person, desk), edit model) }
    if person is :ann | :cy {
      for desk in copy model.offered { compare_step(cast, id, :add(person, desk), edit model) }
    }

    compare_step(cast, id, :add(person, model.desks[(i + 1) % 4]), edit model)
  }

  reseat_each(cast, id, year.reseated_late, edit model)
  while model.invitees.size > 0 { withdraw_one(cast, edit model) }
  for person in Person.all {
    expect ranked_by(client(cast, person)) == model.shown(person).map(it => it.letter).join("")
  }

  expect latest_of(cast.admin).entered == model.rankings.count(it => not it.1.is_empty())
}

// The results give each person the ranking that they last saw, and say so if it was on hold.
fn compare_outcomes(cast: Cast, model: Model) {
  for i, person in Person.all {
    outcome = results_for(client(cast, person)).mine else panic("they had a desk at closing")
    shown = model.shown(person)
    expect outcome.choices == shown.map(it => Text(it.letter))
    expect outcome.was_on_hold == (not shown.is_empty() and model.rankings[i].0 != model.desks[i])
  }
}

fn compare_newcomers(admin: TestClient, model: Model) {
  for newcomer in Newcomer.all {
    expect account_of(admin, newcomer.name).desk == (model.newcomers.get(newcomer)?.letter else "")
  }
}

// Stops wherever the steps end, and then goes on only until the manager is allowed to wrap up.
fn run_moving(cast: Cast, id: Str, year: Year, edit model: Model) {
  (admin, traded) = (copy cast.admin, desks_planned(cast, model))
  newcomers = [copy cast.xi, copy cast.yu]

  // Nobody can see the draw, so the list has to be that of one of the 24.
  expect every_order(Person.all).any(draw => model.traded(draw) == traded)
  total = steps_of(results_for(admin)).size
  expect (total == 0) == (traded == model.desks)
  if total == 0 { return }

  var made = 0
  for step in year.moving {
    match step {
      :tick | :tick_two => for _ in 0..min(total - made, if step is :tick { 1 } else { 2 }) {
        made += 1
        admin.send(Server.moving.tick(id, Seen.of(made)))
      }
      :undo => if made > 0 {
        admin.send(Server.moving.undo(id, made))
        made -= 1
      }
      :crash => restart()
      :seat(newcomer, desk) => {
        from = model.newcomers.get(newcomer).map(it => desk_id(admin, it.letter))
        call =
          Server.seating.seat(desk_id(admin, desk.letter), id_of(newcomers[Int(newcomer)]), from)
        expect (admin.send(call) fails e and e.kind is :invalid)
          == not model.seat_newcomer(newcomer, desk, traded)
      }
      :free(newcomer) => if model.newcomers.swap_remove(newcomer) is not none {
        free_desk_of(admin, newcomers[Int(newcomer)])
      }
    }

    compare_newcomers(admin, model)
    expect results_for(admin).moves_made == made and desks_planned(cast, model) == traded
  }

  while desks_now(cast).has(:spare) {
    expect admin.send(Server.moving.wrap_up(id, Seen.of(made))) fails _
    made += 1
    admin.send(Server.moving.tick(id, Seen.of(made)))
  }

  admin.send(Server.moving.wrap_up(id, Seen.of(made)))
  reached = desks_now(cast)
  for i, desk in reached {
    expect desk == traded[i] or (made < total and desk == model.desks[i])
  }

  model.desks = reached
  compare_newcomers(admin, model)

  // The model's ranking week has just the four, so the newcomers leave before the next.
  for newcomer in model.newcomers.keys() { free_desk_of(admin, newcomers[Int(newcomer)]) }
  model.newcomers = Map()
}

test "two years of reshuffles go as a plain model says" (first: Year, second: Year) with scenarios {
  set_time_limit(5m)
  play(() => {
    cast = seated_cast()
    cast.admin.send(Server.desks.add("G, H, I", "East", []))
    var model = Model {}
    for year in [copy first, copy second] {
      invite_two(cast, edit model)
      taken = Set.of(model.desks + model.invitees.keys() + [Desk.spare])
      model.offered = year.offered.filter(it => not taken.has(it))
      id = open_one(cast.admin, model.offered.map(it => it.letter).join(""))
      run_ranking(cast, id, year, edit model)
      if year.ending is :closed_after_a_crash { restart() }
      match year.ending {
        :canceled => cast.admin.send(Server.reshuffles.cancel(id))
        :closed_early => cast.admin.send(Server.closing.close_now(id))
        :closed_on_time | :closed_after_a_crash => wait(61m, jumps: 5)
      }

      expect desks_now(cast) == model.desks
      if year.ending is :canceled { continue }
      compare_outcomes(cast, model)
      run_moving(cast, id, year, edit model)
    }
  })
}
