// These tests break each rule in `State.rules` on purpose. The mutations never do, so nothing else
// would notice if a rule were weakened or removed. They're in the rules' order, and each rule's
// first test has its words for a title.

// ## Trying a change

// Returns whether the rules let `user_id` make this edit. "fay" is the facilities manager.
fn is_allowed(
  before: State,
  user_id: Str,
  now: Moment = Moment.epoch(),
  make_edit: fn(edit State),
) -> Bool {
  first_broken(before, user_id, now, make_edit) is none
}

// An edit may break several rules, and then a test has to say which it's about.
fn first_broken(
  before: State,
  user_id: Str,
  now: Moment = Moment.epoch(),
  make_edit: fn(edit State),
) -> Text? {
  role = if user_id == "fay" { Role.manager } else { Role.employee }
  var after = copy before, tx = saved_state.fake_tx(user_id, now, role.rank())
  make_edit(edit after)
  saved_state.run_rules(before, after, edit tx)
  tx.broken_rule.map(broken => Text(broken.text()))
}

// ## Offices, and edits to them

fn desk_called(name: Str) -> Desk { Desk { details: Details { name, area: "East" } } }

fn office() -> State {
  var office = State {}
  for id in ["a", "b", "c", "spare"] { office.desks.insert(id, desk_called(id)) }
  for desk, person in Map.of_pairs([("a", "ann"), ("b", "bo"), ("c", "cy")]) {
    office.names.put(person, person)
    office.seats.put(desk, person)
  }

  office
}

fn office_with_room() -> State {
  var db = office()
  for id in ["e", "f"] { db.desks.insert(id, desk_called(id)) }
  db
}

const closing_time = Moment.epoch() + 1h

fn reshuffle_in(phase: Phase) -> Reshuffle {
  Reshuffle {
    schedule: Schedule { title: "Swap", closes_at: closing_time },
    spare_id: "spare",
    phase,
  }
}

fn office_in(phase: Phase) -> State {
  var db = office()
  db.reshuffles.put("r", reshuffle_in(phase))
  db
}

fn edit_reshuffle(edit db: State, make_edit: fn(edit Reshuffle)) {
  var reshuffle = db.reshuffles.get("r") else panic("there's none")
  make_edit(edit reshuffle)
  db.reshuffles.put("r", reshuffle)
}

fn open_with(edit db: State, offered_id: Text) {
  db.reshuffles.put("r", reshuffle_in(:open))
  db.offers.put("r", Set.of([offered_id]))
}

fn put_ranking(edit db: State, author: Str, own_desk_id: Str, choice: Str) {
  db.rankings.put(("r", author), Private(author, Ranking { own_desk_id, choices: [choice] }))
}

// Ann and Bo want each other's desks.
fn ranked_office() -> State {
  var db = office_in(:open)
  put_ranking(edit db, "ann", "a", "b")
  put_ranking(edit db, "bo", "b", "a")
  db
}

const swap = "ann a spare, bo b a, ann spare b"

fn close_with(edit db: State, move_list: Str) {
  moves = move_list.split(',').list().map(move => {
    [person, from, to] = move.trim().split(' ').list() else panic("a move has three words")
    Move { person, from, to }
  })

  db.plans.put("r", Plan { moves, seats: db.seats.all().to_map(), desk_names: Map() })
  db.reshuffles.put("r", reshuffle_in(:moving))
}

fn moving_office() -> State {
  var db = ranked_office()
  close_with(edit db, swap)
  db
}

fn shift(edit db: State, from: Str, to: Str) {
  person = db.seats.get(from) else panic("nobody sits there")
  db.seats.remove(from)
  db.seats.put(to, person)
}

fn record_move(edit db: State, from: Str, to: Str, moves_made: Size, phase: Phase = :moving) {
  shift(edit db, from, to)
  db.reshuffles.put("r", Reshuffle { ..reshuffle_in(phase), moves_made })
}

fn office_in_a_loop() -> State {
  var db = moving_office()
  record_move(edit db, "a", "spare", 1)
  db
}

// ## Names

test "only a manager can set someone else's name" {
  expect is_allowed(office(), each("ann", "fay"), db => db.names.put("ann", "Ann"))
  expect not is_allowed(office(), "bo", db => db.names.put("ann", "Ann"))
}

test "a name is only removed along with its account" {
  var before = office(), tx = saved_state.fake_tx("fay", Moment.epoch(), Role.manager.rank())
  di = members.add_account(edit tx, "di@example.com", members.no_password(), database)
  before.names.put(di.id, "Di")
  saved_state.run_rules(before, office(), edit tx)
  expect tx.broken_rule?.text() == "a name is only removed along with its account"
}

// ## Desks

test "only a manager can change the desks" {
  id = each("a", "new")
  expect is_allowed(office(), "fay", db => db.desks.put(id, desk_called("Z9")))
  expect not is_allowed(office(), "ann", db => db.desks.put(id, desk_called("Z9")))
  expect not is_allowed(office(), "ann", db => db.desks.remove("spare"))
}

test "no desk is edited or removed during a reshuffle" {
  during = office_in(each(:open, :moving))
  expect is_allowed(during, "fay", db => db.desks.put("new", desk_called("Z9")))
  expect not is_allowed(during, "fay", db => db.desks.put("a", desk_called("Z9")))
  expect not is_allowed(during, "fay", db => db.desks.remove("spare"))
  expect is_allowed(office_in(:finished), "fay", db => db.desks.put("a", desk_called("Z9")))
}

// ## Seating

test "only a manager can change who sits where, apart from a move or an undo" {
  expect is_allowed(office(), "fay", db => db.seats.put("spare", "di"))
  expect not is_allowed(office(), "di", db => db.seats.put("spare", "di"))
  expect not is_allowed(office(), "ann", db => db.seats.remove(each("a", "b")))
}

// Ann moves to e, and Bo to a. Cy stays at c, the newcomer Xi is at g, and f is empty.
fn office_with_a_newcomer() -> State {
  var db = office_with_room()
  db.desks.insert("g", desk_called("g"))
  close_with(edit db, "ann a e, bo b a")
  db.seats.put("g", "xi")
  db
}

test "only a manager can seat, move or free a newcomer" {
  (before, user_id) = (office_with_a_newcomer(), each("fay", "ann", "xi", "yu", ""))
  expect is_allowed(before, user_id, db => db.seats.put("f", "yu")) == (user_id == "fay")
  expect is_allowed(before, user_id, db => shift(edit db, "g", "f")) == (user_id == "fay")
  expect is_allowed(before, user_id, db => db.seats.remove("g")) == (user_id == "fay")
}

test "nobody is put at an occupied desk" {
  expect not is_allowed(office(), "fay", db => db.seats.put("a", "di"))
}

fn free_anns_desk(edit db: State) {
  db.seats.remove("a")
  db.freed_desks.put(("r", "a"), "ann")
}

test "while ranking is open, a desk is kept for the first person who has it" {
  expect is_allowed(office_in(:open), "fay", db => free_anns_desk(edit db))
  expect not is_allowed(office_in(:open), "fay", db => db.seats.remove("a"))

  var freed = office_in(:open)
  free_anns_desk(edit freed)
  expect is_allowed(freed, "fay", db => db.seats.put("a", "ann"))
  expect not is_allowed(freed, "fay", db => db.seats.put("a", "di"))
  expect not is_allowed(freed, "fay", db => db.freed_desks.put(("r", "a"), "di"))
  expect not is_allowed(freed, "fay", db => db.freed_desks.remove(("r", "a")))
  expect is_allowed(freed, "fay", db => {
    db.names.remove("ann")
    db.freed_desks.remove(("r", "a"))
  })

  freed.reshuffles.put("r", reshuffle_in(each(:canceled, :finished)))
  expect is_allowed(freed, "fay", db => db.seats.put("a", "di"))
}

test "the seating doesn't change as ranking closes" {
  expect not is_allowed(ranked_office(), "fay", db => {
    close_with(edit db, swap)
    if each(true, false) { db.seats.put("spare", "di") } else { db.seats.remove("b") }
  })
}

test "while people are moving, the seating follows the move list, apart from newcomers" {
  expect is_allowed(
    moving_office(),
    each("ann", "fay"),
    db => record_move(edit db, "a", "spare", 1),
  )
  expect not is_allowed(moving_office(), "bo", db => record_move(edit db, "a", "spare", 1))
  expect not is_allowed(
    moving_office(),
    "fay",
    db => record_move(edit db, "c", "spare", each(0, 1)),
  )
  expect not is_allowed(moving_office(), "fay", db => record_move(edit db, "a", "spare", 2))
  expect not is_allowed(
    moving_office(),
    "fay",
    db => record_move(edit db, "a", "spare", 1, :finished),
  )
  expect not is_allowed(moving_office(), "fay", db => {
    record_move(edit db, "a", "spare", 1)
    db.seats.remove("c")
  })
}

test "a newcomer's desk doesn't change along with a move or the wrap-up" {
  before = office_with_a_newcomer()
  expect is_allowed(before, each("ann", "fay"), db => record_move(edit db, "a", "e", 1))
  expect not is_allowed(before, each("ann", "fay"), db => {
    record_move(edit db, "a", "e", 1)
    db.seats.remove("g")
  })

  expect is_allowed(before, "fay", db => edit_reshuffle(edit db, it => it.phase = :finished))
  expect not is_allowed(before, "fay", db => {
    edit_reshuffle(edit db, it => it.phase = :finished)
    db.seats.remove("g")
  })
}

test "someone who had a desk at the closing is no newcomer, whether they move or not" {
  (before, desk) = (office_with_a_newcomer(), each("a", "c"))
  expect not is_allowed(before, "fay", db => db.seats.remove(desk))
  expect not is_allowed(before, "fay", db => shift(edit db, desk, "f"))
}

test "a newcomer isn't put at the spare, or where a move or an undo goes" {
  var before = office_with_a_newcomer()
  expect not is_allowed(before, "fay", db => db.seats.put(each("e", "spare"), "yu"))
  record_move(edit before, "a", "e", 1)
  record_move(edit before, "b", "a", 2)
  expect not is_allowed(before, "fay", db => shift(edit db, "g", "b"))
}

// ## Running a reshuffle

test "only a manager can run a reshuffle" {
  expect is_allowed(office(), "fay", db => db.reshuffles.put("r", reshuffle_in(:open)))
  expect not is_allowed(office(), "ann", db => db.reshuffles.put("r", reshuffle_in(:open)))
  expect not is_allowed(
    office_in(:open),
    "ann",
    db => db.reshuffles.put("r", reshuffle_in(:canceled)),
  )
}

test "without a manager, a reshuffle only closes when it's due" {
  expect is_allowed(ranked_office(), "", closing_time, db => close_with(edit db, swap))
  expect not is_allowed(ranked_office(), "", closing_time - 1ms, db => close_with(edit db, swap))
}

test "a reshuffle is never opened again" {
  closed = office_in(each(:moving, :finished, :canceled))
  expect not is_allowed(closed, "fay", db => db.reshuffles.put("r", reshuffle_in(:open)))
  expect not is_allowed(closed, "fay", db => db.reshuffles.remove("r"))
}

fn postpone(edit db: State) { edit_reshuffle(edit db, it => it.schedule.closes_at += 1h) }

test "the schedule only changes before the closing time" {
  expect is_allowed(office_in(:open), "fay", closing_time - 1ms, db => postpone(edit db))
  expect not is_allowed(office_in(:open), "fay", closing_time, db => postpone(edit db))
  expect not is_allowed(moving_office(), "fay", db => postpone(edit db))
}

// ## The spare and the offer

test "a reshuffle keeps its spare" {
  // Otherwise a manager could name another, and wrap up with Ann still at the first.
  var before = each(office_in(:open), office_in_a_loop())
  before.desks.insert("e", desk_called("e"))
  expect not is_allowed(before, "fay", db => edit_reshuffle(edit db, it => it.spare_id = "e"))
}

test "the spare stays empty while ranking is open" {
  expect not is_allowed(office_in(:open), "fay", db => db.seats.put("spare", "di"))
}

test "an offer is only made as its reshuffle opens, and never changes" {
  var before = office_with_room()
  expect not is_allowed(before, "fay", db => db.offers.put("r", Set()))
  before.reshuffles.put("r", reshuffle_in(:open))
  expect not is_allowed(before, "fay", db => open_with(edit db, "e"))

  open_with(edit before, "e")
  expect not is_allowed(before, "fay", db => open_with(edit db, "f"))
  expect not is_allowed(before, "fay", db => db.offers.remove("r"))
}

test "the desks on offer are there, aren't the spare, and stay empty while ranking is open" {
  var before = office_with_room()
  expect is_allowed(before, "fay", db => open_with(edit db, "e"))
  expect not is_allowed(before, "fay", db => open_with(edit db, each("a", "spare", "nowhere")))

  open_with(edit before, "e")
  expect is_allowed(before, "fay", db => db.seats.put("f", "di"))
  expect not is_allowed(before, "fay", db => db.seats.put("e", "di"))
}

// ## Rankings

test "only its author can change a ranking" {
  var ranked = office_in(:open)
  put_ranking(edit ranked, "ann", "a", "b")
  expect is_allowed(ranked, "ann", db => put_ranking(edit db, "ann", "a", "c"))
  expect not is_allowed(ranked, each("bo", "fay", ""), db => put_ranking(edit db, "ann", "a", "c"))
  expect not is_allowed(ranked, each("bo", "fay", ""), db => db.rankings.remove(("r", "ann")))
}

test "no ranking changes after the closing time" {
  expect is_allowed(
    office_in(:open),
    "ann",
    closing_time - 1ms,
    db => put_ranking(edit db, "ann", "a", "b"),
  )
  expect not is_allowed(
    office_in(:open),
    "ann",
    closing_time,
    db => put_ranking(edit db, "ann", "a", "b"),
  )
  expect not is_allowed(
    office_in(each(:moving, :canceled)),
    "ann",
    db => put_ranking(edit db, "ann", "a", "b"),
  )
}

// ## Move lists

test "a move list never changes" {
  var closed = ranked_office()
  close_with(edit closed, swap)
  other_way = "bo b spare, ann a b, bo spare a"
  expect first_broken(closed, "fay", db => close_with(edit db, other_way))
    == "a move list never changes"
}

test "ranking closes with a move list, none of which has been made" {
  expect not is_allowed(
    ranked_office(),
    "fay",
    db => db.reshuffles.put("r", reshuffle_in(each(:moving, :finished))),
  )

  expect not is_allowed(ranked_office(), "fay", db => {
    close_with(edit db, swap)
    edit_reshuffle(edit db, it => it.moves_made = each(1, 3, 4))
  })

  expect not is_allowed(ranked_office(), "fay", db => {
    close_with(edit db, swap)
    edit_reshuffle(edit db, it => it.phase = :finished)
  })
}

test "a move list only comes out as ranking closes" {
  expect not is_allowed(ranked_office(), each("ann", "fay"), closing_time, db => {
    close_with(edit db, swap)
    db.reshuffles.put("r", reshuffle_in(each(:open, :canceled)))
  })
}

test "a move list can be followed, and leaves nobody worse off" {
  expect is_allowed(ranked_office(), "fay", db => close_with(edit db, swap))
  bad_list = each(
    "ann a b, bo b a",                           // Bo is still there.
    "ann a spare, bo b a",                       // Ann is left at the spare.
    "cy a spare, bo b a, cy spare b",            // That isn't Cy's desk.
    "ann a spare, bo b a, cy c b, ann spare c",  // Neither Ann nor Cy ranked those.
  )
  expect not is_allowed(ranked_office(), "fay", db => close_with(edit db, bad_list))

  var on_hold = ranked_office()
  put_ranking(edit on_hold, "ann", "c", "b")
  expect not is_allowed(on_hold, "fay", db => close_with(edit db, swap))
}

test "a move list leaves nobody worse off if it's wrapped up early, and uses only the spare" {
  var before = ranked_office()
  before.desks.insert("e", desk_called("e"))
  put_ranking(edit before, "cy", "c", "e")
  bad_list = each(
    "ann a e, bo b a, ann e b",  // A manager could wrap up with Ann at e.
    "cy c e",  // Cy ranked it, but it isn't on offer.
    "ann a spare, cy c a, ann spare c, cy a spare, bo b a, ann c b, cy spare c",  // It ends well.
  )
  expect not is_allowed(before, "fay", db => close_with(edit db, bad_list))
}

test "a move list may send someone to a desk on offer, if they ranked it" {
  var before = office_with_room()
  open_with(edit before, "e")
  put_ranking(edit before, "ann", "a", "e")
  put_ranking(edit before, "bo", "b", "a")
  put_ranking(edit before, "cy", "c", "f")
  expect is_allowed(before, "fay", db => close_with(edit db, each("ann a e", "ann a e, bo b a")))
  bad_list = each("bo b e", "cy c f", "bo b a, ann a e", "ann a e, cy c a")
  expect not is_allowed(before, "fay", db => close_with(edit db, bad_list))
}

test "a move list is saved with the seating that it starts from" {
  expect not is_allowed(ranked_office(), "fay", db => {
    close_with(edit db, swap)
    _ = db.plans.update("r", plan => { plan.seats["c"] = "di" })
  })
}

// ## `State.invariants`

test "nobody sits at a desk that isn't there" {
  expect not is_allowed(office(), "fay", db => db.seats.put("nowhere", "di"))
  expect not is_allowed(office(), "fay", db => db.desks.remove("a"))
}
