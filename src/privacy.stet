// Proves that what someone is told doesn't depend on anyone else's ranking. Nothing calls this
// code. Each proof makes a call twice, the second time with any `others` as the saved rankings.
import calls { Edit, Seen }
import server/backend { Staff, Tx, User }
import server/private_rows { Private }
import server/store
import ../share/desk { AreaName, Details, Feature }
import ../share/ranking { Change }
import ../share/schedule { Schedule }
import ./account
import ./desks { ListedDesk, Owner }
import ./letters
import ./moving
import ./notices { Notice }
import ./people
import ./rankings
import ./reshuffles
import ./results
import ./roles { Role }
import ./seating
import ./state { Ranking, State, UserName }

pub type SavedRankings = store.Table<(Text, Text), Private<Ranking>>

// All that a user may know of the rankings is their own, and how many people have entered.
spec fn look_alike(a: SavedRankings, b: SavedRankings, user_id: Text) -> Bool {
  every id: Text {
    identical(a.row((id, user_id)), b.row((id, user_id)))
      and a.count_in(:under(id)) == b.count_in(:under(id))
  }
}

// ## Queries

// Add a case for each new query that takes `db`.
pub type Query = me | desks | my_ranking | reshuffle | results | results_of(Text) | history

pub fn no_query_shows_another_ranking(
  db: State,
  others: SavedRankings,
  user: User,
  query: Query,
) -> ProofOnly<Bool> fails nothing {
  claim result

  other = with_rankings(db, others)
  is_same = match query {
    :me => reply_alike(db, other, it => account.me(user, it))
    :desks => reply_alike(db, other, it => desks.list(user, it))
    :my_ranking => reply_alike(db, other, it => rankings.mine(user, it))
    :reshuffle => reply_alike(db, other, it => reshuffles.latest(user, it))
    :results => reply_alike(db, other, it => results.latest(user, it))
    :results_of(id) => reply_alike(db, other, it => results.of(user, it, id))
    :history => reply_alike(db, other, it => results.history(user, it))
  }

  proof_only(if look_alike(db.rankings, others, user.id) { is_same })
}

// ## Mutations

// Add a case for each new mutation that takes `db`. The closing has its own claim.
pub type Mutation =
  | rename(Edit<UserName>)
  | add_desks(names: Text, area: AreaName, features: List<Feature>)
  | update_desk(id: Text, change: Edit<Details>)
  | set_role(id: Text, role: Role)
  | tick(id: Text, number: Seen<Int>)
  | undo(id: Text, number: Int)
  | wrap_up(id: Text, moves_made: Seen<Int>)

// No ranking, not even the caller's, makes any difference to the reply or to the other tables.
pub fn other_mutations_ignore_rankings(
  db: State,
  others: SavedRankings,
  tx: Tx,
  user: User,
  staff: Staff,
  mutation: Mutation,
) -> ProofOnly<Bool> fails nothing {
  claim result

  both = Worlds { a: copy db, b: with_rankings(db, others), tx: copy tx }
  match mutation {
    :rename(change) => both.change_alike((d, _) => account.rename(user, edit d, change))
    :add_desks(names, area, features) =>
      both.change_alike((d, t) => desks.add(staff, edit d, edit t, names, area, features))
    :update_desk(id, change) => both.change_alike((d, _) => desks.update(staff, edit d, id, change))
    :set_role(id, role) =>
      both.change_alike((d, t) => people.set_role(staff, edit d, edit t, id, role))
    :tick(id, number) => both.change_alike((d, t) => moving.tick(user, edit d, edit t, id, number))
    :undo(id, number) => both.change_alike((d, t) => moving.undo(user, edit d, edit t, id, number))
    :wrap_up(id, moves_made) =>
      both.change_alike((d, t) => moving.wrap_up(staff, edit d, edit t, id, moves_made))
  }
}

// The same for removing a desk. One proof of all the mutations is too large to find.
pub fn removing_ignores_rankings(
  db: State,
  others: SavedRankings,
  tx: Tx,
  staff: Staff,
  seen: Seen<ListedDesk>,
) -> ProofOnly<Bool> fails nothing {
  claim result

  both = Worlds { a: copy db, b: with_rankings(db, others), tx: copy tx }
  both.change_alike((d, _) => desks.remove(staff, edit d, seen))
}

// The same for freeing a desk.
pub fn freeing_ignores_rankings(
  db: State,
  others: SavedRankings,
  tx: Tx,
  staff: Staff,
  desk_id: Text,
  seen: Seen<Owner>,
) -> ProofOnly<Bool> fails nothing {
  claim result

  both = Worlds { a: copy db, b: with_rankings(db, others), tx: copy tx }
  both.change_alike((d, _) => seating.free(staff, edit d, desk_id, seen))
}

// The same for withdrawing an invitation, whose proof needs steps.
pub fn withdrawing_ignores_rankings(
  db: State,
  others: SavedRankings,
  tx: Tx,
  staff: Staff,
  id: Text,
) -> ProofOnly<Bool> fails nothing {
  claim result

  other = with_rankings(db, others)
  prove db.open_id() == other.open_id()
  prove db.desk_of(id) == other.desk_of(id)
  prove identical(db.locked(), other.locked())
  a = tried(db, tx, (d, t) => people.withdraw(staff, edit d, edit t, id))
  b = tried(other, tx, (d, t) => people.withdraw(staff, edit d, edit t, id))
  prove identical(a.outcome, b.outcome)
  prove identical(a.db.seats, b.db.seats)
  prove identical(a.db.freed_desks, b.db.freed_desks)
  b_but_for_rankings = with_rankings(b.db, a.db.rankings)
  proof_only(identical(a.outcome, b.outcome) and identical(a.db, b_but_for_rankings))
}

// The same for disabling someone.
pub fn disabling_ignores_rankings(
  db: State,
  others: SavedRankings,
  tx: Tx,
  staff: Staff,
  id: Text,
  is_disabled: Bool,
) -> ProofOnly<Bool> fails nothing {
  claim result

  both = Worlds { a: copy db, b: with_rankings(db, others), tx: copy tx }
  both.change_alike((d, t) => people.set_disabled(staff, edit d, edit t, id, is_disabled))
}

// The same for changing the schedule.
pub fn rescheduling_ignores_rankings(
  db: State,
  others: SavedRankings,
  tx: Tx,
  staff: Staff,
  id: Text,
  change: Edit<Schedule>,
) -> ProofOnly<Bool> fails nothing {
  claim result

  both = Worlds { a: copy db, b: with_rankings(db, others), tx: copy tx }
  both.change_alike((d, t) => reshuffles.reschedule(staff, edit d, edit t, id, change))
}

// The same for canceling.
pub fn canceling_ignores_rankings(
  db: State,
  others: SavedRankings,
  tx: Tx,
  staff: Staff,
  id: Text,
) -> ProofOnly<Bool> fails nothing {
  claim result

  both = Worlds { a: copy db, b: with_rankings(db, others), tx: copy tx }
  both.change_alike((d, t) => reshuffles.cancel(staff, edit d, edit t, id))
}

// The same for opening a reshuffle, whose proof needs steps.
pub fn opening_ignores_rankings(
  db: State,
  others: SavedRankings,
  tx: Tx,
  staff: Staff,
  schedule: Schedule,
  spare_id: Text,
  offered_ids: Set<Text>,
) -> ProofOnly<Bool> fails nothing {
  claim result

  a = tried(
    db,
    tx,
    (d, t) => reshuffles.open(staff, edit d, edit t, schedule, spare_id, offered_ids),
  )
  b = tried(
    with_rankings(db, others),
    tx,
    (d, t) => reshuffles.open(staff, edit d, edit t, schedule, spare_id, offered_ids),
  )
  prove identical(a.outcome, b.outcome)
  prove identical(a.db.reshuffles, b.db.reshuffles)
  prove identical(a.db.offers, b.db.offers)
  b_but_for_rankings = with_rankings(b.db, a.db.rankings)
  proof_only(identical(a.outcome, b.outcome) and identical(a.db, b_but_for_rankings))
}

// The same for seating someone, whose proof also needs steps.
pub fn seating_ignores_rankings(
  db: State,
  others: SavedRankings,
  tx: Tx,
  staff: Staff,
  desk_id: Text,
  person_id: Text,
  from: Text?,
) -> ProofOnly<Bool> fails nothing {
  claim result

  other = with_rankings(db, others)
  prove db.open_id() == other.open_id()
  prove db.kept_for(desk_id) == other.kept_for(desk_id)
  prove db.desk_of(person_id) == other.desk_of(person_id)
  a = tried(db, tx, (d, t) => seating.seat(staff, edit d, edit t, desk_id, person_id, from))
  b = tried(other, tx, (d, t) => seating.seat(staff, edit d, edit t, desk_id, person_id, from))
  prove identical(a.outcome, b.outcome)
  prove identical(a.db.seats, b.db.seats)
  prove identical(a.db.freed_desks, b.db.freed_desks)
  b_but_for_rankings = with_rankings(b.db, a.db.rankings)
  proof_only(identical(a.outcome, b.outcome) and identical(a.db, b_but_for_rankings))
}

// Editing your ranking tells you nothing of anyone else's, and leaves no trace of yours elsewhere.
// With no `step`, this confirms it.
pub fn ranking_is_done_alone(
  db: State,
  others: SavedRankings,
  tx: Tx,
  user: User,
  id: Text,
  own_desk_id: Text,
  step: Change?,
) -> ProofOnly<Bool> fails nothing {
  claim result

  a = tried(db, tx, (d, t) => edit_ranking(edit d, edit t, user, id, own_desk_id, step))
  b = tried(
    with_rankings(db, others),
    tx,
    (d, t) => edit_ranking(edit d, edit t, user, id, own_desk_id, step),
  )
  a_but_for_rankings = with_rankings(a.db, db.rankings)
  proof_only(
    identical(a_but_for_rankings, db)
      and identical(a.tx, tx)
      and if tx.user_id == user.id and look_alike(db.rankings, others, user.id) {
        identical(a.outcome, b.outcome) and look_alike(a.db.rankings, b.db.rankings, user.id)
      }
  )
}

fn edit_ranking(
  edit db: State,
  edit tx: Tx,
  user: User,
  id: Text,
  own_desk_id: Text,
  step: Change?,
) {
  match step {
    some(change) => rankings.change(user, edit db, edit tx, id, own_desk_id, change)
    none => rankings.confirm(user, edit db, edit tx, id, own_desk_id)
  }
}

// ## Mail

// A letter is the same whatever the saved rankings are.
pub fn no_mail_has_a_ranking(
  db: State,
  others: SavedRankings,
  notice: Notice,
  now: Moment,
) -> ProofOnly<Bool> fails nothing {
  claim result

  reply_alike(db, with_rankings(db, others), it => letters.write(it, notice, now))
}

// ## Comparing two calls

// A refusal could give a ranking away too.
type Outcome<T, E> = replied(T) | refused(E)

fn outcome<T, E>(call: fn() -> T fails E) -> Outcome<T, E> {
  :replied(call() catch failure { return :refused(failure) })
}

fn reply_alike<T, E>(a: State, b: State, ask: fn(State) -> T fails E) -> ProofOnly<Bool> {
  (from_a, from_b) = (outcome(() => ask(a)), outcome(() => ask(b)))
  proof_only(identical(from_a, from_b))
}

data Worlds { a: State, b: State, tx: Tx }

// This doesn't compare the two Txs, since queuing mail reads the disk, which a proof can't follow.
fn Worlds.change_alike<T, E>(
  self,
  mutate: fn(edit State, edit Tx) -> T fails E,
) -> ProofOnly<Bool> {
  (a, b) = (tried(@a, @tx, mutate), tried(@b, @tx, mutate))
  b_but_for_rankings = with_rankings(b.db, a.db.rankings)
  proof_only(identical(a.outcome, b.outcome) and identical(a.db, b_but_for_rankings))
}

data Tried<T, E> { outcome: Outcome<T, E>, db: State, tx: Tx }

// Runs a mutation on copies.
fn tried<T, E>(db: State, tx: Tx, mutate: fn(edit State, edit Tx) -> T fails E) -> Tried<T, E> {
  var new_db = copy db, new_tx = copy tx
  answer = outcome(() => mutate(edit new_db, edit new_tx))
  Tried { outcome: answer, db: new_db, tx: new_tx }
}

fn with_rankings(db: State, others: SavedRankings) -> State {
  var other = copy db
  other.rankings = copy others
  other
}
