// Turns the loops of trades into a list of moves, which are made one at a time. Everyone in a loop
// is waiting for someone else's desk, so one of them steps out to the spare desk first.
import ./trading { Loop, Market, Rankings, has_no_repeats, left_before, next_in }

// Who sits at each occupied desk.
pub type Seats = Map<Text, Text>

pub data Move { person: Text, from: Text, to: Text }

pub fn plan(seats: Seats, rankings: Rankings, spare: Str) -> List<Move> {
  proved require not seats.has(spare)
  proved require every desk: Text { rankings.has(desk) == seats.has(desk) }
  claim terminates
  claim never panics
  claim can_be_followed(seats, result)

  // Everyone ends at their own desk, or at one that they ranked.
  claim nobody_is_worse_off(seats, rankings, result)

  // So they are at each point at which the spare is empty, where a manager may wrap up.
  claim every made in 0..=result.size {
    if sitter(seats, result[..made], spare) is none {
      nobody_is_worse_off(seats, rankings, result[..made])
    }
  }

  // The moves use no empty desk but the spare.
  claim stays_within(seats, result, spare)

  // That desk is the one that top trading cycles gives them.
  claim every swap in trading.trade(Market {
    rankings,
    offered: Set(),
    draw: rankings.keys(),
  }).loops {
    has_swapped(seats, result, swap)
  }

  // The spare ends empty, and so does any other desk that began so.
  claim every desk: Text { seats.has(desk) or sitter(seats, result, desk) is none }

  loops = trading.trade(Market { rankings, offered: Set(), draw: rankings.keys() }).loops
  moves = moves_for(loops, seats, spare)
  prove every made in 0..=moves.size {
    if sitter(seats, moves[..made], spare) is none {
      nobody_is_worse_off(seats, rankings, moves[..made])
    }
  } by {
    safe_between_loops(seats, rankings, moves[..made], loops)
  }

  moves
}

// The order in which the loops formed, and the desk at which each was entered, would give away
// choices that people didn't get. So this goes by the order of the desks instead.
fn moves_for(loops: [Loop], seats: Seats, spare: Str) -> List<Move> {
  proved require trading.are_apart(loops) and not seats.has(spare)
  proved require every desk: Text { seats.has(desk) == left_before(loops, loops.size, desk) }
  claim terminates
  claim can_be_followed(seats, result)
  claim every swap in loops { has_swapped(seats, result, swap) }
  claim stops_between_loops(seats, result, loops, spare) and stays_within(seats, result, spare)
  claim every desk: Text { seats.has(desk) or sitter(seats, result, desk) is none }

  var moves = List<Move>(), done = Set<Text>()
  for start, _ in seats {
    invariant can_be_followed(seats, moves) and stays_within(seats, moves, spare)
    invariant stops_between_loops(seats, moves, loops, spare)
    invariant every desk, _ in seats { _rest.has(desk) or done.has(desk) }
    invariant every desk in done { seats.has(desk) }
    invariant every desk: Text {
      done.has(desk) or sitter(seats, moves, desk) == seats.get(desk)
    }

    invariant every swap in loops {
      every i, own in swap {
        done.has(own) == done.has(swap[0])
          and (not done.has(own) or sitter(seats, moves, next_in(swap, i)) == seats.get(own))
      }
    }

    if done.has(start) { continue }
    swap = loops.first_where(it => it.has(start)) else never
    if swap.size > 1 { add_loop_from(edit moves, swap, start, seats, spare) }
    done.extend(swap)
  }

  moves
}

fn add_loop_from(edit moves: List<Move>, swap: Loop, start: Str, seats: Seats, spare: Str) {
  proved require swap.has(start) and is_ready(seats, moves, swap, spare)
  claim terminates
  claim can_be_followed(seats, moves) and has_swapped(seats, moves, swap)
  claim stays_within(seats, moves, spare) and holds_the_spare(seats, old moves, moves, spare)
  claim every desk: Text {
    swap.has(desk) or sitter(seats, moves, desk) == sitter(seats, old moves, desk)
  }

  at = swap.find(start) else never
  turned = swap[at..] + swap[..at]
  prove every i in 0..swap.size {
    j = if i < at { i + swap.size - at } else { i - at }
    turned[j] == swap[i] and next_in(turned, j) == next_in(swap, i)
  }

  add_loop(edit moves, turned, seats, spare)
}

// This goes round the loop backward, since each person's new desk has to be left first.
fn add_loop(edit moves: List<Move>, swap: Loop, seats: Seats, spare: Str) {
  proved require is_ready(seats, moves, swap, spare)
  claim terminates
  claim can_be_followed(seats, moves) and has_swapped(seats, moves, swap)
  claim stays_within(seats, moves, spare) and holds_the_spare(seats, old moves, moves, spare)
  claim every desk: Text {
    swap.has(desk) or sitter(seats, moves, desk) == sitter(seats, old moves, desk)
  }

  first = seats[swap[0]]
  add_move(edit moves, seats, Move { person: first, from: swap[0], to: spare })
  var empty = copy swap[0]
  for i in reverse 1..swap.size {
    invariant can_be_followed(seats, moves) and sitter(seats, moves, spare) == first
    invariant stays_within(seats, moves, spare) and holds_the_spare(seats, old moves, moves, spare)
    invariant empty == next_in(swap, i - 1) and sitter(seats, moves, empty) is none
    invariant every waiting in 1..i { sitter(seats, moves, swap[waiting]) == seats[swap[waiting]] }
    invariant every moved in i..swap.size {
      sitter(seats, moves, next_in(swap, moved)) == seats[swap[moved]]
    }

    // Nobody outside the loop is disturbed.
    invariant every desk: Text {
      desk == spare
        or swap.has(desk)
        or sitter(seats, moves, desk) == sitter(seats, old moves, desk)
    }

    add_move(edit moves, seats, Move { person: seats[swap[i]], from: swap[i], to: empty })
    empty = swap[i]
  }

  add_move(edit moves, seats, Move { person: first, from: spare, to: empty })
}

fn add_move(edit moves: List<Move>, seats: Seats, move: Move) {
  proved require can_be_followed(seats, moves)
  proved require sitter(seats, moves, move.from) == move.person
    and sitter(seats, moves, move.to) is none
  claim can_be_followed(seats, moves) and moves == old moves + [move]
  claim sitter(seats, moves, move.to) == move.person and sitter(seats, moves, move.from) is none
  claim every desk: Text {
    desk == move.from
      or desk == move.to
      or sitter(seats, moves, desk) == sitter(seats, old moves, desk)
  }

  moves.push(move)
}

// ## Proofs

proof fn safe_between_loops(seats: Seats, rankings: Rankings, moves: [Move], loops: [Loop]) {
  require every desk: Text { seats.has(desk) == left_before(loops, loops.size, desk) }
  require is_between_loops(seats, moves, loops)
  claim nobody_is_worse_off(seats, rankings, moves)
}

// ## What the claims mean

// Who sits at a desk once these moves have been made.
spec fn sitter(seats: Seats, moves: [Move], desk: Str) -> Text? {
  last = moves.last() else return seats.get(desk)
  if desk == last.to { return last.person }
  if desk == last.from { none } else { sitter(seats, moves[..moves.size - 1], desk) }
}

// Each move takes someone from the desk that they're at by then, to one that's empty by then.
spec fn can_be_followed(seats: Seats, moves: [Move]) -> Bool {
  last = moves.last() else return true
  earlier = moves[..moves.size - 1]
  can_be_followed(seats, earlier)
    and sitter(seats, earlier, last.from) == last.person
    and sitter(seats, earlier, last.to) is none
}

// Once these moves have been made, everyone is at their own desk or at one that they ranked.
spec fn nobody_is_worse_off(seats: Seats, rankings: Rankings, moves: [Move]) -> Bool {
  every own, person in seats {
    any desk, _ in seats {
      sitter(seats, moves, desk) == person
        and (desk == own or (rankings.get(own) is some(ranking) and ranking.has(desk)))
    }
  }
}

spec fn stays_within(seats: Seats, moves: [Move], spare: Str) -> Bool {
  every move in moves { move.to == spare or seats.has(move.to) }
}

// Whenever the spare is empty, each loop has either swapped or not begun.
spec fn stops_between_loops(seats: Seats, moves: [Move], loops: [Loop], spare: Str) -> Bool {
  every made in 0..=moves.size {
    if sitter(seats, moves[..made], spare) is none { is_between_loops(seats, moves[..made], loops) }
  }
}

spec fn is_between_loops(seats: Seats, moves: [Move], loops: [Loop]) -> Bool {
  every swap in loops {
    has_swapped(seats, moves, swap)
      or every own in swap { sitter(seats, moves, own) == seats.get(own) }
  }
}

// `later` goes on from `earlier`, and someone is at the spare at each point between the two.
spec fn holds_the_spare(seats: Seats, earlier: [Move], later: [Move], spare: Str) -> Bool {
  earlier.size < later.size
    and later[..earlier.size] == earlier
    and every made in earlier.size + 1..later.size {
      sitter(seats, later[..made], spare) is not none
    }
}

spec fn has_swapped(seats: Seats, moves: [Move], swap: Loop) -> Bool {
  every i, own in swap { sitter(seats, moves, next_in(swap, i)) == seats.get(own) }
}

// The spare is empty, and nobody in this loop has moved yet.
spec fn is_ready(seats: Seats, moves: [Move], swap: Loop, spare: Str) -> Bool {
  swap.size > 1
    and has_no_repeats(swap)
    and can_be_followed(seats, moves)
    and stays_within(seats, moves, spare)
    and sitter(seats, moves, spare) is none
    and every desk in swap {
      seats.has(desk) and sitter(seats, moves, desk) == seats[desk]
    }
}
