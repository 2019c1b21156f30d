// Turns the trades into a list of moves, which are made one at a time. Everyone in a loop is
// waiting for someone else's desk, so one of them steps out to the spare desk first. A chain starts
// at a desk on offer, which is empty already.
import ./groups { Group, groups_in, is_loop, is_whole }
import ./trading {
  Market, NewDesks, Rankings, could_be_had, has_no_repeats, is_given, next_in, trade,
}

// Who sits at each occupied desk.
pub type Seats = Map<Text, Text>

pub data Move { person: Text, from: Text, to: Text }

pub fn plan(seats: Seats, market: Market, spare: Str) -> List<Move> {
  proved require trading.is_valid(market) and not could_be_had(market, spare)
  proved require every desk: Text { market.rankings.has(desk) == seats.has(desk) }
  claim terminates
  claim never panics
  claim can_be_followed(seats, result)

  // Everyone ends at their own desk, or at one that they ranked.
  claim nobody_is_worse_off(seats, market.rankings, result)

  // So they are at each point at which the spare is empty, where a manager may wrap up.
  claim every made in 0..=result.size {
    if sitter(seats, result[..made], spare) is none {
      nobody_is_worse_off(seats, market.rankings, result[..made])
    }
  }

  // The moves use no empty desk but the spare and those on offer.
  claim every move in result { move.to == spare or could_be_had(market, move.to) }

  // Everyone ends at the desk that top trading cycles gives them.
  claim all_are_at_new_desks(seats, result, trade(market).gets)

  // The spare ends empty, and so does any other desk that began so and wasn't on offer.
  claim every desk: Text {
    could_be_had(market, desk) or sitter(seats, result, desk) is none
  }

  // Nobody would rather have a desk that could be had, and that ends empty.
  claim leaves_no_wanted_desk_empty(seats, market, result)

  gets = trade(market).gets
  moves = moves_for(in_desk_order(gets, seats), seats, spare)
  prove all_are_at_new_desks(seats, moves, gets) and is_safe_to_stop(seats, moves, gets, spare)
  proof nothing_is_wasted(seats, market, moves, gets)
  moves
}

// The order in which people got their desks would give away the draw, and other choices.
fn in_desk_order(gets: NewDesks, seats: Seats) -> NewDesks {
  proved require every desk: Text { seats.has(desk) == gets.has(desk) }
  claim result.keys() == seats.keys() and every desk: Text { result.get(desk) == gets.get(desk) }

  Map.of(seats.keys(), own => (own, copy gets[own]))
}

// This isn't given the rankings or the draw, so the order of the moves can't give them away.
fn moves_for(gets: NewDesks, seats: Seats, spare: Str) -> List<Move> {
  proved require trading.gives_none_twice(gets)
  proved require every desk: Text { seats.has(desk) == gets.has(desk) }
  proved require not seats.has(spare) and not is_given(gets, spare)
  claim terminates
  claim can_be_followed(seats, result) and all_are_at_new_desks(seats, result, gets)
  claim is_safe_to_stop(seats, result, gets, spare)
  claim every move in result {
    move.to == spare or seats.has(move.to) or is_given(gets, move.to)
  }

  claim every desk: Text {
    seats.has(desk) or is_given(gets, desk) or sitter(seats, result, desk) is none
  }

  all_groups = groups_in(gets, seats.keys())
  var moves = List<Move>()
  spec var moved = List<Text>()  // only for the proof

  // The first pass adds the loops. Each borrows the spare and leaves it empty again, and uses no
  // other empty desk. Someone who keeps their desk is a loop of one, which takes no move.
  for at, group in all_groups {
    invariant can_be_followed(seats, moves) and stays_within(seats, moves, spare)
    invariant is_safe_to_stop(seats, moves, gets, spare)
      and only_these_have_moved(seats, moves, gets, moved)
    invariant every desk: Text { seats.has(desk) or sitter(seats, moves, desk) is none }
    invariant every i, other in all_groups {
      every own in other { moved.has(own) == (i < at and is_loop(other, gets)) }
    }

    if not is_loop(group, gets) { continue }
    if group.size > 1 { add_loop(edit moves, group, seats, spare) }
    proof groups.share_no_desk(all_groups, gets, at)
    prove every i, own in group { gets.get(own) == next_in(group, i) }
    prove group_is_at_new_desks(seats, moves, group, gets)
    prove every own, new in gets {
      if group.has(new) { group.has(own) }
    }

    spec moved = moved + group
    prove only_these_have_moved(seats, moves, gets, moved)
    prove all_are_at_old_or_new_desks(seats, moves, gets)
  }

  // The second pass adds the chains. Each starts with a move to a desk that had no owner, and
  // that's still empty, since nobody in another group gets it.
  for at, group in all_groups {
    invariant can_be_followed(seats, moves)
    invariant is_safe_to_stop(seats, moves, gets, spare)
      and only_these_have_moved(seats, moves, gets, moved)
    invariant every move in moves {
      move.to == spare or seats.has(move.to) or is_given(gets, move.to)
    }

    invariant every desk: Text {
      seats.has(desk)
        or sitter(seats, moves, desk) is none
        or any own in moved { gets.get(own) == desk }
    }

    invariant every i, other in all_groups {
      every own in other { moved.has(own) == (i < at or is_loop(other, gets)) }
    }

    if is_loop(group, gets) { continue }
    add_chain(edit moves, group, gets, seats, spare)
    proof groups.share_no_desk(all_groups, gets, at)
    prove every own, new in gets {
      if group.has(new) { group.has(own) }
    }

    spec moved = moved + group
  }

  prove every own, _ in seats { moved.has(own) }
  moves
}

// This goes along the chain backward, since each person's new desk has to be left first.
fn add_chain(edit moves: List<Move>, chain: Group, gets: NewDesks, seats: Seats, spare: Str) {
  proved require trading.gives_none_twice(gets)
    and every desk: Text { seats.has(desk) == gets.has(desk) }
  proved require has_no_repeats(chain) and is_whole(chain, gets) and not is_loop(chain, gets)
  proved require can_be_followed(seats, moves) and group_is_at_old_desks(seats, moves, chain)
  proved require sitter(seats, moves, gets[chain[chain.size - 1]]) is none
  proved require all_are_at_old_or_new_desks(seats, moves, gets)
    and is_safe_to_stop(seats, moves, gets, spare)
  claim terminates
  claim can_be_followed(seats, moves) and group_is_at_new_desks(seats, moves, chain, gets)
  claim is_safe_to_stop(seats, moves, gets, spare)
  claim every move in moves { (old moves).has(move) or is_given(gets, move.to) }
  claim every desk: Text {
    chain.has(desk)
      or desk == gets[chain[chain.size - 1]]
      or sitter(seats, moves, desk) == sitter(seats, old moves, desk)
  }

  for i, own in reverse chain {
    invariant can_be_followed(seats, moves)
    invariant every waiting in 0..i {
      sitter(seats, moves, chain[waiting]) == seats[chain[waiting]]
    }

    invariant every moved in i..chain.size {
      sitter(seats, moves, gets[chain[moved]]) == seats[chain[moved]]
    }

    invariant i == 0 or sitter(seats, moves, gets[chain[i - 1]]) is none
    invariant every desk: Text {
      chain.has(desk)
        or desk == gets[chain[chain.size - 1]]
        or sitter(seats, moves, desk) == sitter(seats, old moves, desk)
    }

    invariant all_are_at_old_or_new_desks(seats, moves, gets)
      and is_safe_to_stop(seats, moves, gets, spare)
    invariant every move in moves { (old moves).has(move) or is_given(gets, move.to) }

    add_move(edit moves, seats, Move { person: seats[own], from: own, to: gets[own] })
  }
}

// This goes round the loop backward, since each person's new desk has to be left first.
fn add_loop(edit moves: List<Move>, swap: Group, seats: Seats, spare: Str) {
  proved require is_ready(seats, moves, swap, spare)
  claim terminates
  claim can_be_followed(seats, moves) and each_is_at_next_desk(seats, moves, swap)
  claim stays_within(seats, moves, spare) and holds_the_spare(seats, old moves, moves, spare)
  claim every desk: Text {
    swap.has(desk) or sitter(seats, moves, desk) == sitter(seats, old moves, desk)
  }

  first = seats[swap[0]]
  add_move(edit moves, seats, Move { person: first, from: swap[0], to: spare })
  var empty = copy swap[0]
  for i in reverse 1..swap.size {
    invariant can_be_followed(seats, moves) and sitter(seats, moves, spare) == first
    invariant stays_within(seats, moves, spare) and holds_the_spare(seats, old moves, moves, spare)
    invariant empty == next_in(swap, i - 1) and sitter(seats, moves, empty) is none
    invariant every waiting in 1..i { sitter(seats, moves, swap[waiting]) == seats[swap[waiting]] }
    invariant every moved in i..swap.size {
      sitter(seats, moves, next_in(swap, moved)) == seats[swap[moved]]
    }

    // Nobody outside the loop is disturbed.
    invariant every desk: Text {
      desk == spare
        or swap.has(desk)
        or sitter(seats, moves, desk) == sitter(seats, old moves, desk)
    }

    add_move(edit moves, seats, Move { person: seats[swap[i]], from: swap[i], to: empty })
    empty = swap[i]
  }

  add_move(edit moves, seats, Move { person: first, from: spare, to: empty })
}

fn add_move(edit moves: List<Move>, seats: Seats, move: Move) {
  proved require can_be_followed(seats, moves)
  proved require sitter(seats, moves, move.from) == move.person
    and sitter(seats, moves, move.to) is none
  claim can_be_followed(seats, moves) and moves == old moves + [move]
  claim sitter(seats, moves, move.to) == move.person and sitter(seats, moves, move.from) is none
  claim every desk: Text {
    desk == move.from
      or desk == move.to
      or sitter(seats, moves, desk) == sitter(seats, old moves, desk)
  }

  moves.push(move)
}

// ## Proofs

// Whatever the rankings and the draw, the list is the same if everyone gets the same desk.
pub proof fn shows_only_who_gets_which_desk(seats: Seats, a: Market, b: Market, spare: Text) {
  require trading.is_valid(a) and not could_be_had(a, spare)
  require trading.is_valid(b) and not could_be_had(b, spare)
  require every desk: Text {
    a.rankings.has(desk) == seats.has(desk) and b.rankings.has(desk) == seats.has(desk)
  }

  require every own: Text { trade(a).gets.get(own) == trade(b).gets.get(own) }
  claim plan(seats, a, spare) == plan(seats, b, spare)

  maps_go_by_entries()
  prove identical(in_desk_order(trade(a).gets, seats), in_desk_order(trade(b).gets, seats))
}

proof fn nothing_is_wasted(seats: Seats, market: Market, moves: [Move], gets: NewDesks) {
  require all_are_at_new_desks(seats, moves, gets) and trading.wastes_no_desk(market, gets)
  require every desk: Text { seats.has(desk) == gets.has(desk) }
  claim leaves_no_wanted_desk_empty(seats, market, moves)

  prove every desk: Text {
    if is_given(gets, desk) { sitter(seats, moves, desk) is not none }
  }

  prove every own, person in seats {
    sitter(seats, moves, gets[own]) == person
      and wants_no_empty_desk(seats, market, moves, own, gets[own])
  }
}

// ## What the claims mean

// Who sits at a desk once these moves have been made.
spec fn sitter(seats: Seats, moves: [Move], desk: Str) -> Text? {
  last = moves.last() else return seats.get(desk)
  if desk == last.to { return last.person }
  if desk == last.from { none } else { sitter(seats, moves[..moves.size - 1], desk) }
}

// Each move takes someone from the desk that they're at by then, to one that's empty by then.
spec fn can_be_followed(seats: Seats, moves: [Move]) -> Bool {
  last = moves.last() else return true
  earlier = moves[..moves.size - 1]
  can_be_followed(seats, earlier)
    and sitter(seats, earlier, last.from) == last.person
    and sitter(seats, earlier, last.to) is none
}

// Once these moves have been made, everyone is at their own desk or at one that they ranked.
spec fn nobody_is_worse_off(seats: Seats, rankings: Rankings, moves: [Move]) -> Bool {
  every own, person in seats {
    any desk: Text {
      sitter(seats, moves, desk) == person
        and (desk == own or (rankings.get(own) is some(ranking) and ranking.has(desk)))
    }
  }
}

spec fn leaves_no_wanted_desk_empty(seats: Seats, market: Market, moves: [Move]) -> Bool {
  every own, person in seats {
    any reached: Text {
      sitter(seats, moves, reached) == person
        and wants_no_empty_desk(seats, market, moves, own, reached)
    }
  }
}

// The owner of `own` hasn't ranked, above `reached`, an empty desk that was on offer or occupied.
spec fn wants_no_empty_desk(
  seats: Seats,
  market: Market,
  moves: [Move],
  own: Text,
  reached: Text,
) -> Bool {
  every better: Text {
    if could_be_had(market, better) and trading.prefers(market.rankings, own, better, reached) {
      sitter(seats, moves, better) is not none
    }
  }
}

spec fn stays_within(seats: Seats, moves: [Move], spare: Str) -> Bool {
  every move in moves { move.to == spare or seats.has(move.to) }
}

// Whenever the spare is empty, everyone is at their old desk or their new one.
spec fn is_safe_to_stop(seats: Seats, moves: [Move], gets: NewDesks, spare: Str) -> Bool {
  every made in 0..=moves.size {
    if sitter(seats, moves[..made], spare) is none {
      all_are_at_old_or_new_desks(seats, moves[..made], gets)
    }
  }
}

// `later` goes on from `earlier`, and someone is at the spare at each point between the two.
spec fn holds_the_spare(seats: Seats, earlier: [Move], later: [Move], spare: Str) -> Bool {
  earlier.size < later.size
    and later[..earlier.size] == earlier
    and every made in earlier.size + 1..later.size {
      sitter(seats, later[..made], spare) is not none
    }
}

// The spare is empty, and nobody in this loop has moved yet.
spec fn is_ready(seats: Seats, moves: [Move], swap: Group, spare: Str) -> Bool {
  swap.size > 1
    and has_no_repeats(swap)
    and can_be_followed(seats, moves)
    and stays_within(seats, moves, spare)
    and sitter(seats, moves, spare) is none
    and every desk in swap {
      seats.has(desk) and sitter(seats, moves, desk) == seats[desk]
    }
}

// ## Where people are, once `moves` have been made

spec fn all_are_at_new_desks(seats: Seats, moves: [Move], gets: NewDesks) -> Bool {
  every own, person in seats {
    gets.get(own) is some(new) and sitter(seats, moves, new) == person
  }
}

spec fn all_are_at_old_or_new_desks(seats: Seats, moves: [Move], gets: NewDesks) -> Bool {
  every own, person in seats {
    sitter(seats, moves, own) == person
      or (gets.get(own) is some(new) and sitter(seats, moves, new) == person)
  }
}

// Those in `moved` are at their new desks, and the others at their old ones.
spec fn only_these_have_moved(seats: Seats, moves: [Move], gets: NewDesks, moved: [Text]) -> Bool {
  every own, person in seats {
    gets.get(own) is some(new)
      and if moved.has(own) {
        sitter(seats, moves, new) == person
      } else {
        sitter(seats, moves, own) == person
      }
  }
}

spec fn group_is_at_old_desks(seats: Seats, moves: [Move], group: Group) -> Bool {
  every own in group { seats.has(own) and sitter(seats, moves, own) == seats[own] }
}

spec fn group_is_at_new_desks(seats: Seats, moves: [Move], group: Group, gets: NewDesks) -> Bool {
  every own in group {
    gets.get(own) is some(new) and sitter(seats, moves, new) == seats.get(own)
  }
}

// Each person in the loop is at the desk that the next one had.
spec fn each_is_at_next_desk(seats: Seats, moves: [Move], swap: Group) -> Bool {
  every i, own in swap { sitter(seats, moves, next_in(swap, i)) == seats.get(own) }
}
