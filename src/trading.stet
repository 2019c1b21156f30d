// Top trading cycles. Everyone points at their favorite remaining desk, each desk points at its
// owner, and those who form a cycle get what they point at and leave. That's repeated until nobody
// is left. A person goes by their desk's id here.
//
// A desk is free if it's on offer or its owner has left with another, until someone is given it. It
// points at the remaining person who is earliest in the draw.

// For each occupied desk, the desks that its owner would rather have, best first.
pub type Rankings = Map<Text, List<Text>>

// For each occupied desk, the one that its owner gets, which may be the same.
pub type NewDesks = Map<Text, Text>

// Each of these people points at a desk that points at the next, and the last at the first. Someone
// who keeps their desk is in a cycle by themselves. A cycle may pass through a free desk, so it
// isn't one of the loops that people see. groups.stet finds those.
pub type Cycle = List<Text>

pub data Market { rankings: Rankings, offered: Set<Text>, draw: List<Text> }

// `cycles` are in the order that they formed, which tells of the rankings and the draw.
pub data Trades { gets: NewDesks, cycles: List<Cycle> }

pub fn trade(market: Market) -> Trades {
  proved require is_valid(market)
  claim terminates
  claim has_each_desk_once(result.cycles, market.rankings)
  claim follows_the_pointing(market, result) and is_top_trading(market, result)
  claim gives_one_each(market, result.gets)
  claim leaves_nobody_worse_off(market.rankings, result.gets)
  claim wastes_no_desk(market, result.gets)

  var waiting = Set.of(market.rankings.keys()), desks = waiting.union(market.offered)
  var trades = Trades { gets: NewDesks(), cycles: [] }
  while not waiting.is_empty() {
    invariant is_partway(market, trades, waiting, desks)
    invariant follows_the_pointing(market, trades) and is_top_trading(market, trades)
    decreases waiting.size

    earliest = market.draw.first_where(own => waiting.has(own)) else never
    left = Remaining { rankings: market.rankings, waiting, desks, earliest }
    found = cycle_from(earliest, left)
    given = found.map(own => left.favorite(own))
    spec before = trades
    trades.add(found, given)

    prove every own in found { trades.gets.get(own) == left.favorite(own) }
    prove leaves_nobody_worse_off(market.rankings, trades.gets)
    prove is_next_turn(market, before, trades, waiting, desks, earliest, found)
    proof still_pointing(market, before, trades, waiting, desks, earliest, found)
    proof still_top_trading(market, before, trades, waiting, desks, earliest, found)
    proof still_one_each(market, before, trades, waiting, desks, earliest, found)
    prove every new in given { not waiting.has(new) or found.has(new) }

    remove_each(edit waiting, found)
    remove_each(edit desks, given)
    prove are_apart(trades.cycles)
    prove every own: Text {
      trades.gets.has(own) == left_before(trades.cycles, trades.cycles.size, own)
    }

    prove every own in waiting { not given.has(own) }
  }

  trades
}

fn Trades.add(edit self, found: Cycle, given: [Text]) {
  proved require has_no_repeats(found) and given.size == found.size
  proved require every own in found { not @gets.has(own) }
  claim @cycles == old @cycles + [found]
  claim every i, own in found { @gets.get(own) == given[i] }
  claim every own: Text { found.has(own) or @gets.get(own) == (old @gets).get(own) }
  claim every desk: Text {
    is_given(@gets, desk) == (is_given(old @gets, desk) or given.has(desk))
  }

  for i, own in found { @gets[own] = given[i] }
  prove every own, new in old @gets { @gets.get(own) == new }
  prove every i, new in given { @gets.get(found[i]) == new }
  @cycles.push(found)
}

// `waiting` are the people who remain, and `desks` are theirs and the free ones.
data Remaining {
  rankings: read Rankings,
  waiting: read Set<Text>,
  desks: read Set<Text>,
  earliest: Str,
}

// Someone points at their own desk once all that they ranked have gone.
fn Remaining.favorite(self, own: Str) -> Text {
  proved require @rankings.has(own)
  claim result == own or (@desks.has(result) and @rankings[own].has(result))
  claim every better in @desks { not prefers(@rankings, own, better, result) }

  @rankings[own].first_where(choice => @desks.has(choice)) else own
}

// The person whom someone's favorite desk points at.
fn Remaining.next_after(self, own: Str) -> Text {
  proved require @rankings.has(own)

  wanted = @favorite(own)
  if @waiting.has(wanted) { wanted } else { @earliest }
}

// Follows the pointing from `start`. It has to come back to someone whom it has passed.
fn cycle_from(start: Str, left: Remaining) -> Cycle {
  proved require left.waiting.has(start) and left.waiting.has(left.earliest)
  proved require every own in left.waiting { left.rankings.has(own) }
  claim terminates
  claim not result.is_empty() and has_no_repeats(result)
  claim every i, own in result {
    left.waiting.has(own) and next_in(result, i) == left.next_after(own)
  }

  var path: List<Text> = [start], unvisited = copy left.waiting
  unvisited.swap_remove(start)
  loop {
    invariant not path.is_empty() and has_no_repeats(path)
    invariant every own in path { left.waiting.has(own) }
    invariant every own: Text {
      unvisited.has(own) == (left.waiting.has(own) and not path.has(own))
    }

    invariant every i in 1..path.size { path[i] == left.next_after(path[i - 1]) }
    decreases unvisited.size

    next = left.next_after(path[path.size - 1])
    if not unvisited.swap_remove(next) { return path[(path.find(next) else never)..].list() }
    path.push(next)
  }
}

fn remove_each(edit remaining: Set<Text>, found: [Text]) {
  claim every desk: Text {
    remaining.has(desk) == ((old remaining).has(desk) and not found.has(desk))
  }

  claim if found.first() is some(first) and (old remaining).has(first) {
    remaining.size < old remaining.size
  }

  for desk in found {
    invariant remaining.size <= old remaining.size

    remaining.swap_remove(desk)
  }
}

// ## Proofs

// What's true between two cycles.
spec fn is_partway(market: Market, trades: Trades, waiting: Set<Text>, desks: Set<Text>) -> Bool {
  are_apart(trades.cycles)
    and (every own: Text {
      trades.gets.has(own) == left_before(trades.cycles, trades.cycles.size, own)
    })
    and (every own: Text {
      waiting.has(own) == (market.rankings.has(own) and not trades.gets.has(own))
    })
    and (every own, new in trades.gets { market.rankings.has(own) and could_be_had(market, new) })
    and (every desk: Text {
      desks.has(desk) == (could_be_had(market, desk) and not is_given(trades.gets, desk))
    })
    and (every own in waiting { desks.has(own) })
    and gives_none_twice(trades.gets)
    and leaves_nobody_worse_off(market.rankings, trades.gets)
}

// `after` has one more cycle than `before`, which is `found`.
spec fn is_next_turn(
  market: Market,
  before: Trades,
  after: Trades,
  waiting: Set<Text>,
  desks: Set<Text>,
  earliest: Text,
  found: Cycle,
) -> Bool {
  is_partway(market, before, waiting, desks)
    and is_earliest(market, before.cycles, before.cycles.size, earliest)
    and after.cycles == before.cycles + [found]
    and has_no_repeats(found)
    and (every own: Text {
      found.has(own) or after.gets.get(own) == before.gets.get(own)
    })
    and every i, own in found {
      waiting.has(own)
        and after.gets.get(own) is some(new)
        and desks.has(new)
        and next_in(found, i) == (if waiting.has(new) { new } else { earliest })
        and every better in desks { not prefers(market.rankings, own, better, new) }
    }
}

proof fn still_pointing(
  market: Market,
  before: Trades,
  after: Trades,
  waiting: Set<Text>,
  desks: Set<Text>,
  earliest: Text,
  found: Cycle,
) {
  require is_next_turn(market, before, after, waiting, desks, earliest, found)
  require follows_the_pointing(market, before)
  claim follows_the_pointing(market, after)
}

proof fn still_top_trading(
  market: Market,
  before: Trades,
  after: Trades,
  waiting: Set<Text>,
  desks: Set<Text>,
  earliest: Text,
  found: Cycle,
) {
  require is_next_turn(market, before, after, waiting, desks, earliest, found)
  require is_top_trading(market, before)
  claim is_top_trading(market, after)

  prove every turn in 0..=before.cycles.size {
    every desk: Text {
      if given_before(before, turn, desk) { given_before(after, turn, desk) }
    }
  }

  prove every own in found {
    after.gets.get(own) is some(new) and every better: Text {
      if could_be_had(market, better) and prefers(market.rankings, own, better, new) {
        given_before(before, before.cycles.size, better)
      }
    }
  }
}

proof fn still_one_each(
  market: Market,
  before: Trades,
  after: Trades,
  waiting: Set<Text>,
  desks: Set<Text>,
  earliest: Text,
  found: Cycle,
) {
  require is_next_turn(market, before, after, waiting, desks, earliest, found)
  claim gives_none_twice(after.gets)
}

// No group of people could all have done better by trading among themselves.
pub proof fn no_group_does_better(market: Market, trades: Trades, group: Set<Text>, member: Text) {
  require is_valid(market) and has_each_desk_once(trades.cycles, market.rankings)
  require follows_the_pointing(market, trades) and is_top_trading(market, trades)
  require group.has(member) and every own in group { market.rankings.has(own) }
  claim not each_wants_another(group, market.rankings, trades.gets)

  if each_wants_another(group, market.rankings, trades.gets) {
    none_leaves(market, trades, group, trades.cycles.size)
  }
}

// The first of such a group to leave would want a desk that had gone before, and so isn't theirs.
proof fn none_leaves(market: Market, trades: Trades, group: Set<Text>, turn: Int) {
  require is_valid(market) and follows_the_pointing(market, trades)
  require is_top_trading(market, trades) and each_wants_another(group, market.rankings, trades.gets)
  require every own in group { market.rankings.has(own) }
  claim every own in group { not left_before(trades.cycles, turn, own) }

  if turn > 0 { none_leaves(market, trades, group, turn - 1) }
}

// ## What the claims mean

pub spec fn next_in(cycle: [Text], i: Int) -> Text {
  require 0 <= i < cycle.size

  if i + 1 < cycle.size { cycle[i + 1] } else { cycle[0] }
}

pub spec fn has_no_repeats(desks: [Text]) -> Bool {
  every j in 0..desks.size {
    every i in 0..j { desks[i] != desks[j] }
  }
}

// No cycle is empty, and no desk comes twice, whether in one cycle or in two.
spec fn are_apart(cycles: [Cycle]) -> Bool {
  every turn, cycle in cycles {
    not cycle.is_empty()
      and has_no_repeats(cycle)
      and every desk in cycle { not left_before(cycles, turn, desk) }
  }
}

spec fn left_before(cycles: [Cycle], turn: Int, desk: Str) -> Bool {
  any earlier, cycle in cycles { earlier < turn and cycle.has(desk) }
}

pub spec fn has_each_desk_once(cycles: [Cycle], rankings: Rankings) -> Bool {
  are_apart(cycles)
    and every desk: Text { rankings.has(desk) == left_before(cycles, cycles.size, desk) }
}

// Whether the owner of `own` would rather have `better` than `worse`. Their own desk comes after
// all that they ranked.
pub spec fn prefers(rankings: Rankings, own: Str, better: Str, worse: Str) -> Bool {
  rankings.get(own) is some(ranking)
    and any rank, choice in ranking { choice == better and not ranking[..rank + 1].has(worse) }
}

// The desks on offer are empty, and everyone is in the draw.
pub spec fn is_valid(market: Market) -> Bool {
  every own, _ in market.rankings { not market.offered.has(own) and market.draw.has(own) }
}

pub spec fn could_be_had(market: Market, desk: Str) -> Bool {
  market.rankings.has(desk) or market.offered.has(desk)
}

pub spec fn is_given(gets: NewDesks, desk: Str) -> Bool {
  any _, new in gets { new == desk }
}

spec fn given_before(trades: Trades, turn: Int, desk: Str) -> Bool {
  any own, new in trades.gets { new == desk and left_before(trades.cycles, turn, own) }
}

spec fn is_free(market: Market, trades: Trades, turn: Int, desk: Str) -> Bool {
  (market.offered.has(desk) or left_before(trades.cycles, turn, desk))
    and not given_before(trades, turn, desk)
}

// Everyone who is ahead of them in the draw has left.
spec fn is_earliest(market: Market, cycles: [Cycle], turn: Int, own: Str) -> Bool {
  any place, drawn in market.draw {
    drawn == own and every ahead in market.draw[..place] {
      not market.rankings.has(ahead) or left_before(cycles, turn, ahead)
    }
  }
}

// In each cycle, a person gets the next one's desk, or a free desk if the next is the earliest.
pub spec fn follows_the_pointing(market: Market, trades: Trades) -> Bool {
  every turn, cycle in trades.cycles {
    every i, own in cycle {
      trades.gets.get(own) is some(new)
        and (new == next_in(cycle, i)
          or (is_free(market, trades, turn, new)
            and is_earliest(market, trades.cycles, turn, next_in(cycle, i))))
    }
  }
}

// Each person got their favorite of the desks that were left when their cycle formed.
pub spec fn is_top_trading(market: Market, trades: Trades) -> Bool {
  every turn, cycle in trades.cycles {
    every own in cycle {
      trades.gets.get(own) is some(new) and every better: Text {
        if could_be_had(market, better) and prefers(market.rankings, own, better, new) {
          given_before(trades, turn, better)
        }
      }
    }
  }
}

// Everyone gets a desk that was occupied or on offer, and no two get the same.
pub spec fn gives_one_each(market: Market, gets: NewDesks) -> Bool {
  (every own: Text { gets.has(own) == market.rankings.has(own) })
    and (every _, new in gets { could_be_had(market, new) })
    and gives_none_twice(gets)
}

pub spec fn gives_none_twice(gets: NewDesks) -> Bool {
  every own, new in gets {
    every other, theirs in gets { own == other or new != theirs }
  }
}

pub spec fn leaves_nobody_worse_off(rankings: Rankings, gets: NewDesks) -> Bool {
  every own, new in gets {
    new == own or (rankings.get(own) is some(ranking) and ranking.has(new))
  }
}

// Any desk that could be had, and that someone would rather have, went to someone else.
pub spec fn wastes_no_desk(market: Market, gets: NewDesks) -> Bool {
  every own, new in gets {
    every better: Text {
      if could_be_had(market, better) and prefers(market.rankings, own, better, new) {
        is_given(gets, better)
      }
    }
  }
}

// Each of the group would rather have one of the group's desks than the one that they got.
pub spec fn each_wants_another(group: Set<Text>, rankings: Rankings, gets: NewDesks) -> Bool {
  every own in group {
    gets.get(own) is some(new) and any other in group { prefers(rankings, own, other, new) }
  }
}
