// What the server saves, and the rules that it follows. Rows are held in memory, and each change is
// synced to a log on disk before the reply is sent.
import unicode
import server/members
import server/private_rows { Private }
import server/saved_state
import server/store
import ../share/desk { Details }
import ../share/schedule { Phase, Schedule }
import ./moves { Move, Seats }
import ./roles { Role }
import ./rule

// A form shows the message that follows each `where`.
pub type UserName = Text
  where not it.is_blank() and it.char_count() <= 100, "Enter a name of up to 100 characters."

pub data Desk { details: Details }

pub data DeskIndexes { name: store.Index<Text>, area: store.Index<Text> }

pub DeskIndexes is store.Indexes<Text, Desk> {
  fn add_keys(edit self, _id: Text, row: Desk) {
    @name.add_unique(unicode.name_key(row.details.name))
    @area.add(unicode.name_key(row.details.area))
  }
}

pub data SeatIndexes { owner: store.Index<Text> }

pub SeatIndexes is store.Indexes<Text, Text> {
  fn add_keys(edit self, _desk_id: Text, owner_id: Text) { @owner.add_unique(owner_id) }
}

pub data FreedDeskIndexes { owner: store.Index<Text> }

pub FreedDeskIndexes is store.Indexes<(Text, Text), Text> {
  fn add_keys(edit self, _key: (Text, Text), owner_id: Text) { @owner.add(owner_id) }
}

pub data Reshuffle {
  schedule: Schedule,
  spare_id: Text,
  phase: Phase = :open,
  moves_made: Size = 0,
}

pub data ReshuffleIndexes { under_way: store.Index<Text>, closes: store.Due }

pub ReshuffleIndexes is store.Indexes<Text, Reshuffle> {
  fn add_keys(edit self, _id: Text, reshuffle: Reshuffle) {
    // They would share this key, so there can't be two under way.
    if reshuffle.phase is :open | :moving { @under_way.add_unique("") }
    if reshuffle.phase is :open { @closes.add(reshuffle.schedule.closes_at) }
  }
}

// The desks that someone would rather have than `own_desk_id`, best first. It says nothing about
// any other desk, so it only counts while they still sit there.
pub data Ranking { own_desk_id: Text, choices: List<Text> }

// What a closing worked out, with who sat where and what the desks were called at the time.
pub data Plan { moves: List<Move>, seats: Seats, desk_names: Map<Text, Text> }

pub type State {
  // By user id. Show these to others, and not email addresses.
  pub names: store.Table<Text, UserName> = store.Table(),
  pub desks: store.Table<Text, Desk, store.InMemory, DeskIndexes> = store.Table(),  // by id

  // The id of each occupied desk's owner, by the desk's. So a desk has room for only one owner, and
  // the index keeps anyone from having two desks.
  pub seats: store.Table<Text, Text, store.InMemory, SeatIndexes> = store.Table(),

  // Who had each desk that was freed while ranking was open, by reshuffle and desk.
  pub freed_desks: store.Table<(Text, Text), Text, store.InMemory, FreedDeskIndexes> =
    store.Table(),

  // By id, so the oldest comes first.
  pub reshuffles: store.Table<Text, Reshuffle, store.InMemory, ReshuffleIndexes> = store.Table(),

  // The ids of the empty desks that each reshuffle offers. Those of earlier releases have no row.
  pub offers: store.Table<Text, Set<Text>> = store.Table(),

  // By reshuffle and author. Only those who have ranked a desk have one.
  pub rankings: store.Table<(Text, Text), Private<Ranking>> = store.Table(),
  pub plans: store.Table<Text, Plan> = store.Table(),  // by reshuffle
}

pub State is store.Tables

pub fn State.desk_of(self, person_id: Str) -> Text? { @seats.find(it => it.owner, person_id)?.0 }

pub fn State.desk_name(self, desk_id: Str) -> Text {
  @desks.get(desk_id)?.details.name else "A removed desk"
}

pub fn State.under_way(self) -> (Text, Reshuffle)? {
  // The rules and the mutations both call this, so only these claims would notice a mistake in it.
  claim if result is some((id, found)) {
    @reshuffles.row(id) == found and found.phase is :open | :moving
  }

  claim if result is none {
    every id: Text { @reshuffles.row(id)?.phase is not some(:open | :moving) }
  }

  @reshuffles.find(it => it.under_way, "")
}

// What only a move or an undo may change, from the closing until the wrap-up.
pub data Locked {
  // Everyone who had a desk at the closing. Anyone else is a newcomer.
  people: Set<Text> = Set(),

  // Their desks, the spare, and both ends of each move, since one that's been made can be undone.
  desks: Set<Text> = Set(),
}

pub fn State.locked(self) -> Locked {
  (id, reshuffle) = @under_way() else return Locked {}
  if reshuffle.phase != :moving { return Locked {} }
  plan = @plans.get(id) else panic("ranking closes with a move list")
  in_moves = plan.moves.map(move => move.from) + plan.moves.map(move => move.to)
  Locked {
    people: Set.of(plan.seats.values()),
    desks: Set.of(plan.seats.keys() + in_moves + [reshuffle.spare_id]),
  }
}

// The id of the reshuffle that's open for ranking.
pub fn State.open_id(self) -> Text? {
  claim if result is some(id) { @reshuffles.row(id)?.phase == :open }
  claim if result is none {
    every id: Text { @reshuffles.row(id)?.phase != :open }
  }

  (id, reshuffle) = try @under_way()
  if reshuffle.phase is :open { id } else { none }
}

// While ranking is open, this is the only person who may have the desk. Otherwise a manager could
// seat accounts of their own at the desks that someone ranked, and read the move list.
pub fn State.kept_for(self, desk_id: Str) -> Text? {
  reshuffle_id = try @open_id()
  @seats.get(desk_id) else @freed_desks.get((reshuffle_id, desk_id))
}

pub fn State.offer_in(self, reshuffle_id: Str) -> Set<Text> { @offers.get(reshuffle_id) else Set() }

// The desks that are on offer in the reshuffle that's under way, if there is one.
pub fn State.current_offer(self) -> Set<Text> {
  (id, _) = @under_way() else return Set()
  @offer_in(id)
}

pub fn State.latest(self) -> (Text, Reshuffle)? {
  @reshuffles.all().reversed().limit(1).to_list().first()
}

pub const database = saved_state.Database<State>.new()

// Users sign in with an email address that they've shown is theirs. Their session is in a cookie.
pub const store_options: saved_state.Options = saved_state.Options {
  members: members.Options {
    token_transport: :cookie,
    names: :confirmed_emails,
    // So that an admin who leaves can be removed by another.
    top_role: Role.admin.rank(),
  },
}

pub State is saved_state.Stored {
  keeps_members = true
  keeps_jobs = true
  staff_role = Role.manager.rank()  // The lowest rank for an export that takes `Staff`.

  // This runs after every change, whichever mutation, job or sign-up made it. If a rule is broken,
  // nothing is saved. Those that say `keeps_rule` are also proved of every change.
  //
  // rule.stet has their checks and state.tests their tests, under these headings and in this order.
  fn rules(before: State, after: State, edit tx: saved_state.Tx) {
    // A new table won't compile until it's listed here, as a reminder to give it a rule.
    State {
      names: _,
      desks: _,
      seats: _,
      freed_desks: _,
      reshuffles: _,
      offers: _,
      rankings: _,
      plans: _,
    } = after

    is_manager = tx.role >= Role.manager.rank()

    // ## Names

    only_managers_rename_others = tx.keeps_rule(
      "only a manager can set someone else's name",
      is_manager or rule.only_own_name_changes(before, after, tx.user_id),
    )
    proved require only_managers_rename_others

    tx.guard_rule(
      "a name is only removed along with its account",
      rule.names_go_with_accounts(before, after, tx),
    )

    // ## Desks

    only_managers_change_desks = tx.keeps_rule(
      "only a manager can change the desks",
      is_manager or rule.desks_are_unchanged(before, after),
    )
    proved require only_managers_change_desks

    desks_stay_as_ranked = tx.keeps_rule(
      "no desk is edited or removed during a reshuffle",
      rule.desks_stay_as_ranked(before, after),
    )
    proved require desks_stay_as_ranked

    // ## Seating

    only_managers_change_seats = tx.keeps_rule(
      "only a manager can change who sits where, apart from a move or an undo",
      is_manager
        or rule.is_a_move_or_an_undo(before, after)
        or rule.seats_are_unchanged(before, after),
    )
    proved require only_managers_change_seats

    only_empty_desks_are_given = tx.keeps_rule(
      "nobody is put at an occupied desk",
      rule.only_empty_desks_are_given(before, after),
    )
    proved require only_empty_desks_are_given

    desks_stay_kept = tx.keeps_rule(
      "while ranking is open, a desk is kept for the first person who has it",
      rule.desks_stay_kept(before, after),
    )
    proved require desks_stay_kept

    closings_leave_the_seats = tx.keeps_rule(
      "the seating doesn't change as ranking closes",
      rule.closings_leave_the_seats(before, after),
    )
    proved require closings_leave_the_seats

    seats_follow_the_moves = tx.keeps_rule(
      "while people are moving, the seating follows the move list, apart from newcomers",
      rule.seats_follow_the_moves(before, after),
    )
    proved require seats_follow_the_moves

    // ## Running a reshuffle

    tx.guard_rule(
      "only a manager can run a reshuffle",
      is_manager or rule.needs_no_manager(before, after, tx.user_id, tx.now),
    )

    reshuffles_only_go_forward = tx.keeps_rule(
      "a reshuffle is never opened again",
      rule.reshuffles_only_go_forward(before, after),
    )
    proved require reshuffles_only_go_forward

    schedule_changes_in_time = tx.keeps_rule(
      "the schedule only changes before the closing time",
      rule.schedule_changes_in_time(before, after, tx.now),
    )
    proved require schedule_changes_in_time

    // ## The spare and the offer

    spare_stays_the_same =
      tx.keeps_rule("a reshuffle keeps its spare", rule.spare_stays_the_same(before, after))
    proved require spare_stays_the_same

    tx.guard_rule(
      "the spare stays empty while ranking is open",
      rule.spare_is_empty_while_open(after),
    )

    offers_come_from_openings = tx.keeps_rule(
      "an offer is only made as its reshuffle opens, and never changes",
      rule.offers_come_from_openings(before, after),
    )
    proved require offers_come_from_openings

    tx.guard_rule(
      "the desks on offer are there, aren't the spare, and stay empty while ranking is open",
      rule.offer_is_empty_while_open(before, after),
    )

    // ## Rankings

    only_own_rankings_change = tx.keeps_rule(
      "only its author can change a ranking",
      rule.only_own_rankings_change(before, after, tx.user_id),
    )
    proved require only_own_rankings_change

    rankings_change_in_time = tx.keeps_rule(
      "no ranking changes after the closing time",
      rule.rankings_change_in_time(before, after, tx.now),
    )
    proved require rankings_change_in_time

    // ## Move lists

    plans_never_change =
      tx.keeps_rule("a move list never changes", rule.plans_never_change(before, after))
    proved require plans_never_change

    closings_start_a_move_list = tx.keeps_rule(
      "ranking closes with a move list, none of which has been made",
      rule.closings_start_a_move_list(before, after),
    )
    proved require closings_start_a_move_list

    plans_come_from_closings = tx.keeps_rule(
      "a move list only comes out as ranking closes",
      rule.plans_come_from_closings(before, after),
    )
    proved require plans_come_from_closings

    // That's proved of `closing.close`. This also covers any other code that may save a list.
    tx.guard_rule(
      "a move list can be followed, and leaves nobody worse off",
      rule.new_plans_are_sound(before, after),
    )
  }

  // A release also tests these on all the rows that it starts with.
  fn invariants(before: State, after: State, edit checks: saved_state.Checks) {
    State { desks, seats, .. } = after
    seats_have_desks = seats.all_changes(
      before.seats,
      (id, _, owner) => owner is none or desks.has(id),
    ) and desks.all_changes(before.desks, (id, _, _) => desks.has(id) or not seats.has(id))
    checks.guard_rule("nobody sits at a desk that isn't there", seats_have_desks)
  }
}
