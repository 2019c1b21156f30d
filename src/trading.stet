// Top trading cycles. Everyone points at their favorite remaining desk, and those who form a loop
// swap and leave. That's repeated until nobody is left. A person goes by their desk's id here.

// For each occupied desk, the desks that its owner would rather have, best first.
pub type Rankings = Map<Text, List<Text>>

// The owner of each desk gets the next one, and the last gets the first. Someone who keeps their
// desk is in a loop by themselves.
pub type Loop = List<Text>

// Returns the loops in the order that they formed.
pub fn find_loops(rankings: Rankings) -> List<Loop> {
  claim terminates
  claim has_each_desk_once(result, rankings)
  claim is_top_trading(result, rankings)
  claim leaves_nobody_worse_off(result, rankings)

  var remaining = Set.of(rankings.keys()), loops = List<Loop>()
  while not remaining.is_empty() {
    // The desks that remain are those that are in no loop yet.
    invariant every desk: Text {
      remaining.has(desk) == (rankings.has(desk) and not left_before(loops, loops.size, desk))
    }

    invariant are_apart(loops) and is_top_trading(loops, rankings)
    invariant every swap in loops {
      every desk in swap { rankings.has(desk) }
    }

    decreases remaining.size

    found = loop_from(remaining.key_at(0), rankings, remaining)
    proof still_top_trading(rankings, loops, remaining, found)
    remove_loop(edit remaining, found)
    loops.push(found)
  }

  loops
}

// Follows the pointing from `start`. It has to come back to a desk that it has passed.
fn loop_from(start: Str, rankings: Rankings, remaining: Set<Text>) -> Loop {
  proved require remaining.has(start) and every desk in remaining { rankings.has(desk) }
  claim terminates
  claim not result.is_empty() and has_no_repeats(result)
  claim every i, desk in result {
    remaining.has(desk) and next_in(result, i) == favorite(desk, rankings, remaining)
  }

  var path: List<Text> = [start], unvisited = copy remaining
  unvisited.swap_remove(start)
  loop {
    invariant not path.is_empty() and has_no_repeats(path)
    invariant every desk in path { remaining.has(desk) }
    invariant every desk: Text {
      unvisited.has(desk) == (remaining.has(desk) and not path.has(desk))
    }

    invariant every i in 1..path.size { path[i] == favorite(path[i - 1], rankings, remaining) }
    decreases unvisited.size

    wanted = favorite(path[path.size - 1], rankings, remaining)
    if not unvisited.swap_remove(wanted) { return path[(path.find(wanted) else never)..].list() }
    path.push(wanted)
  }
}

fn remove_loop(edit remaining: Set<Text>, found: [Text]) {
  claim every desk: Text {
    remaining.has(desk) == ((old remaining).has(desk) and not found.has(desk))
  }

  claim if found.first() is some(first) and (old remaining).has(first) {
    remaining.size < old remaining.size
  }

  for desk in found {
    invariant remaining.size <= old remaining.size

    remaining.swap_remove(desk)
  }
}

// Someone points at their own desk once all that they ranked have gone.
fn favorite(desk: Str, rankings: Rankings, remaining: Set<Text>) -> Text {
  proved require rankings.has(desk)

  rankings[desk].first_where(choice => remaining.has(choice)) else desk
}

// ## Proofs

proof fn still_top_trading(rankings: Rankings, loops: [Loop], remaining: Set<Text>, found: Loop) {
  require is_top_trading(loops, rankings)
  require every desk: Text {
    remaining.has(desk) == (rankings.has(desk) and not left_before(loops, loops.size, desk))
  }

  require every i, desk in found {
    remaining.has(desk) and next_in(found, i) == favorite(desk, rankings, remaining)
  }

  claim is_top_trading(loops + [found], rankings)
}

// No group of people could all have done better by trading among themselves.
pub proof fn no_group_does_better(
  rankings: Rankings,
  loops: [Loop],
  group: Set<Text>,
  member: Text,
) {
  require has_each_desk_once(loops, rankings) and is_top_trading(loops, rankings)
  require group.has(member) and every desk in group { rankings.has(desk) }
  claim not each_wants_another(group, rankings, loops)

  if each_wants_another(group, rankings, loops) { none_leaves(rankings, loops, group, loops.size) }
}

// The first of such a group to leave would want a desk that had left before, and so isn't theirs.
proof fn none_leaves(rankings: Rankings, loops: [Loop], group: Set<Text>, turn: Int) {
  require is_top_trading(loops, rankings) and each_wants_another(group, rankings, loops)
  require every desk in group { rankings.has(desk) }
  claim every desk in group { not left_before(loops, turn, desk) }

  if turn > 0 { none_leaves(rankings, loops, group, turn - 1) }
}

// ## What the claims mean

pub spec fn next_in(swap: [Text], i: Int) -> Text {
  require 0 <= i < swap.size

  if i + 1 < swap.size { swap[i + 1] } else { swap[0] }
}

pub spec fn has_no_repeats(desks: [Text]) -> Bool {
  every j in 0..desks.size {
    every i in 0..j { desks[i] != desks[j] }
  }
}

// No loop is empty, and no desk comes twice, whether in one loop or in two.
pub spec fn are_apart(loops: [Loop]) -> Bool {
  every turn, swap in loops {
    not swap.is_empty()
      and has_no_repeats(swap)
      and every desk in swap { not left_before(loops, turn, desk) }
  }
}

pub spec fn left_before(loops: [Loop], turn: Int, desk: Str) -> Bool {
  any earlier, swap in loops { earlier < turn and swap.has(desk) }
}

pub spec fn has_each_desk_once(loops: [Loop], rankings: Rankings) -> Bool {
  are_apart(loops)
    and every desk: Text { rankings.has(desk) == left_before(loops, loops.size, desk) }
}

// Whether the owner of `own` would rather have `better` than `worse`. Their own desk comes after
// all that they ranked.
pub spec fn prefers(rankings: Rankings, own: Str, better: Str, worse: Str) -> Bool {
  rankings.get(own) is some(ranking)
    and any rank, choice in ranking { choice == better and not ranking[..rank + 1].has(worse) }
}

// Each person got their favorite of the desks that were left when their loop formed.
pub spec fn is_top_trading(loops: [Loop], rankings: Rankings) -> Bool {
  every turn, swap in loops {
    every i, own in swap {
      every better, _ in rankings {
        if prefers(rankings, own, better, next_in(swap, i)) { left_before(loops, turn, better) }
      }
    }
  }
}

pub spec fn leaves_nobody_worse_off(loops: [Loop], rankings: Rankings) -> Bool {
  every swap in loops {
    every i, own in swap {
      next_in(swap, i) == own
        or (rankings.get(own) is some(ranking) and ranking.has(next_in(swap, i)))
    }
  }
}

// Each of the group would rather have one of the group's desks than the one that they got.
pub spec fn each_wants_another(group: Set<Text>, rankings: Rankings, loops: [Loop]) -> Bool {
  every swap in loops {
    every i, own in swap {
      not group.has(own) or any other in group { prefers(rankings, own, other, next_in(swap, i)) }
    }
  }
}
