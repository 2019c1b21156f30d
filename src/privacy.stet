// Proves that what someone is told doesn't depend on anyone else's ranking. Nothing calls this
// code. Each proof makes a call twice, the second time with any other rankings as the saved ones.
//
// It covers the mail's words, and these exports:
// - account: me, rename
// - desks: list, add, update, remove
// - moving: tick, undo, wrap_up
// - people: withdraw, set_role, set_disabled
// - rankings: mine, change, confirm
// - reshuffles: latest, open, reschedule, cancel
// - results: latest, of, history
// - seating: seat, free
//
// It leaves out closing.close_now, which has its own claim, people.list and people.invite, and the
// exports for joining, signing in and passwords.
//
// Add each new export that takes `db` to that list. Give a query a case in `Query`, and a mutation
// a function under "Mutations".
import calls { Edit, Seen }
import server/backend { Staff, Tx, User }
import server/private_rows { Private }
import server/store
import ../share/desk { AreaName, Details, Feature }
import ../share/ranking { Change }
import ../share/schedule { Schedule }
import ./account
import ./desks { ListedDesk, Owner }
import ./letters
import ./moving
import ./notices { Notice }
import ./people
import ./rankings
import ./reshuffles
import ./results
import ./roles { Role }
import ./seating
import ./state { Ranking, State, UserName }

type SavedRankings = store.Table<(Text, Text), Private<Ranking>>
type Holds = ProofOnly<Bool>

// One world is `db`. The other is the same, but with `other_rankings` as its rankings.
pub data Worlds { db: State, other_rankings: SavedRankings, tx: Tx }

// All that a user may know of the rankings is their own, and how many people have entered.
spec fn look_alike(a: SavedRankings, b: SavedRankings, user_id: Text) -> Bool {
  every id: Text {
    identical(a.row((id, user_id)), b.row((id, user_id)))
      and a.count_in(:under(id)) == b.count_in(:under(id))
  }
}

// ## Queries

pub type Query = me | desks | my_ranking | reshuffle | results | results_of(Text) | history

pub fn no_query_shows_another_ranking(worlds: Worlds, user: User, query: Query) -> Holds
    fails nothing {
  claim result

  is_same = match query {
    :me => worlds.reply_alike(it => account.me(user, it))
    :desks => worlds.reply_alike(it => desks.list(user, it))
    :my_ranking => worlds.reply_alike(it => rankings.mine(user, it))
    :reshuffle => worlds.reply_alike(it => reshuffles.latest(user, it))
    :results => worlds.reply_alike(it => results.latest(user, it))
    :results_of(id) => worlds.reply_alike(it => results.of(user, it, id))
    :history => worlds.reply_alike(it => results.history(user, it))
  }

  proof_only(if look_alike(worlds.db.rankings, worlds.other_rankings, user.id) { is_same })
}

// ## Mail

pub fn no_mail_has_a_ranking(worlds: Worlds, notice: Notice, now: Moment) -> Holds fails nothing {
  claim result

  worlds.reply_alike(it => letters.write(it, notice, now))
}

// ## Mutations
// No ranking, not even the caller's, makes any difference to the reply or to the other tables. Each
// has a function that's named for it, since one proof of them all is too large to find. Where
// `change_alike` isn't proved by itself, it's written out, with steps between its two lines.

pub fn account_rename(worlds: Worlds, user: User, change: Edit<UserName>) -> Holds fails nothing {
  claim result

  worlds.change_alike((d, _) => account.rename(user, edit d, change))
}

pub fn desks_add(
  worlds: Worlds,
  staff: Staff,
  names: Text,
  area: AreaName,
  features: List<Feature>,
) -> Holds fails nothing {
  claim result

  worlds.change_alike((d, t) => desks.add(staff, edit d, edit t, names, area, features))
}

pub fn desks_update(worlds: Worlds, staff: Staff, id: Text, change: Edit<Details>) -> Holds
    fails nothing {
  claim result

  worlds.change_alike((d, _) => desks.update(staff, edit d, id, change))
}

pub fn desks_remove(worlds: Worlds, staff: Staff, seen: Seen<ListedDesk>) -> Holds fails nothing {
  claim result

  worlds.change_alike((d, _) => desks.remove(staff, edit d, seen))
}

pub fn moving_tick(worlds: Worlds, user: User, id: Text, number: Seen<Int>) -> Holds fails nothing {
  claim result

  worlds.change_alike((d, t) => moving.tick(user, edit d, edit t, id, number))
}

pub fn moving_undo(worlds: Worlds, user: User, id: Text, number: Int) -> Holds fails nothing {
  claim result

  worlds.change_alike((d, t) => moving.undo(user, edit d, edit t, id, number))
}

pub fn moving_wrap_up(worlds: Worlds, staff: Staff, id: Text, moves_made: Seen<Int>) -> Holds
    fails nothing {
  claim result

  worlds.change_alike((d, t) => moving.wrap_up(staff, edit d, edit t, id, moves_made))
}

pub fn people_withdraw(worlds: Worlds, staff: Staff, id: Text) -> Holds fails nothing {
  claim result

  other = worlds.other()
  prove worlds.db.open_id() == other.open_id()
  prove worlds.db.desk_of(id) == other.desk_of(id)
  prove identical(worlds.db.locked(), other.locked())
  (a, b) = worlds.try_in_both((d, t) => people.withdraw(staff, edit d, edit t, id))
  prove identical(a.outcome, b.outcome)
  prove identical(a.db.seats, b.db.seats)
  prove identical(a.db.freed_desks, b.db.freed_desks)
  ended_alike(a, b)
}

pub fn people_set_role(worlds: Worlds, staff: Staff, id: Text, role: Role) -> Holds fails nothing {
  claim result

  worlds.change_alike((d, t) => people.set_role(staff, edit d, edit t, id, role))
}

pub fn people_set_disabled(worlds: Worlds, staff: Staff, id: Text, is_disabled: Bool) -> Holds
    fails nothing {
  claim result

  worlds.change_alike((d, t) => people.set_disabled(staff, edit d, edit t, id, is_disabled))
}

pub fn reshuffles_open(
  worlds: Worlds,
  staff: Staff,
  schedule: Schedule,
  spare_id: Text,
  offered_ids: Set<Text>,
) -> Holds fails nothing {
  claim result

  (a, b) = worlds.try_in_both(
    (d, t) => reshuffles.open(staff, edit d, edit t, schedule, spare_id, offered_ids)
  )
  prove identical(a.outcome, b.outcome)
  prove identical(a.db.reshuffles, b.db.reshuffles)
  prove identical(a.db.offers, b.db.offers)
  ended_alike(a, b)
}

pub fn reshuffles_reschedule(
  worlds: Worlds,
  staff: Staff,
  id: Text,
  change: Edit<Schedule>,
) -> Holds fails nothing {
  claim result

  worlds.change_alike((d, t) => reshuffles.reschedule(staff, edit d, edit t, id, change))
}

pub fn reshuffles_cancel(worlds: Worlds, staff: Staff, id: Text) -> Holds fails nothing {
  claim result

  worlds.change_alike((d, t) => reshuffles.cancel(staff, edit d, edit t, id))
}

pub fn seating_seat(
  worlds: Worlds,
  staff: Staff,
  desk_id: Text,
  person_id: Text,
  from: Text?,
) -> Holds fails nothing {
  claim result

  other = worlds.other()
  prove worlds.db.open_id() == other.open_id()
  prove worlds.db.kept_for(desk_id) == other.kept_for(desk_id)
  prove worlds.db.desk_of(person_id) == other.desk_of(person_id)
  (a, b) =
    worlds.try_in_both((d, t) => seating.seat(staff, edit d, edit t, desk_id, person_id, from))
  prove identical(a.outcome, b.outcome)
  prove identical(a.db.seats, b.db.seats)
  prove identical(a.db.freed_desks, b.db.freed_desks)
  ended_alike(a, b)
}

pub fn seating_free(worlds: Worlds, staff: Staff, desk_id: Text, seen: Seen<Owner>) -> Holds
    fails nothing {
  claim result

  worlds.change_alike((d, _) => seating.free(staff, edit d, desk_id, seen))
}

// ## Editing a ranking

// Editing your ranking tells you nothing of anyone else's, and leaves no trace of yours elsewhere.
// This is rankings.change, or with no `step`, rankings.confirm.
pub fn ranking_is_done_alone(
  worlds: Worlds,
  user: User,
  id: Text,
  own_desk_id: Text,
  step: Change?,
) -> Holds fails nothing {
  claim result

  Worlds { db, other_rankings, tx } = worlds
  (a, b) = worlds.try_in_both((d, t) => edit_ranking(edit d, edit t, user, id, own_desk_id, step))
  a_but_for_rankings = with_rankings(a.db, db.rankings)
  prove identical(a_but_for_rankings, db) and identical(a.tx, tx)
  prove if tx.user_id == user.id and look_alike(db.rankings, other_rankings, user.id) {
    identical(a.outcome, b.outcome)
  }

  proof_only(
    identical(a_but_for_rankings, db)
      and identical(a.tx, tx)
      and if tx.user_id == user.id and look_alike(db.rankings, other_rankings, user.id) {
        identical(a.outcome, b.outcome) and look_alike(a.db.rankings, b.db.rankings, user.id)
      }
  )
}

fn edit_ranking(
  edit db: State,
  edit tx: Tx,
  user: User,
  id: Text,
  own_desk_id: Text,
  step: Change?,
) {
  match step {
    some(change) => rankings.change(user, edit db, edit tx, id, own_desk_id, change)
    none => rankings.confirm(user, edit db, edit tx, id, own_desk_id)
  }
}

// ## Comparing two calls

fn Worlds.other(self) -> State { with_rankings(@db, @other_rankings) }

fn with_rankings(db: State, others: SavedRankings) -> State {
  var other = copy db
  other.rankings = copy others
  other
}

// A refusal could give a ranking away too.
type Outcome<T, E> = replied(T) | refused(E)

fn outcome<T, E>(call: fn() -> T fails E) -> Outcome<T, E> {
  :replied(call() catch failure { return :refused(failure) })
}

fn Worlds.reply_alike<T, E>(self, ask: fn(State) -> T fails E) -> Holds {
  other = @other()
  (a, b) = (outcome(() => ask(@db)), outcome(() => ask(other)))
  proof_only(identical(a, b))
}

fn Worlds.change_alike<T: Owned, E>(self, mutate: fn(edit State, edit Tx) -> T fails E) -> Holds {
  (a, b) = @try_in_both(mutate)
  ended_alike(a, b)
}

data Tried<T, E> { outcome: Outcome<T, E>, db: State, tx: Tx }

fn Worlds.try_in_both<T: Owned, E>(
  self,
  mutate: fn(edit State, edit Tx) -> T fails E,
) -> (Tried<T, E>, Tried<T, E>) {
  (tried(@db, @tx, mutate), tried(@other(), @tx, mutate))
}

// Runs a mutation on copies.
fn tried<T, E>(db: State, tx: Tx, mutate: fn(edit State, edit Tx) -> T fails E) -> Tried<T, E> {
  var new_db = copy db, new_tx = copy tx
  answer = outcome(() => mutate(edit new_db, edit new_tx))
  Tried { outcome: answer, db: new_db, tx: new_tx }
}

// This doesn't compare the two Txs, since queuing mail reads the disk, which a proof can't follow.
fn ended_alike<T, E>(a: Tried<T, E>, b: Tried<T, E>) -> Holds {
  b_but_for_rankings = with_rankings(b.db, a.db.rankings)
  proof_only(identical(a.outcome, b.outcome) and identical(a.db, b_but_for_rankings))
}
