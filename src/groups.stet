// Sorts people into the groups that have to move together, from who gets which desk and nothing
// else. The loops that formed in the trading would give away the draw, and choices that people
// didn't get. A person goes by their desk's id here.
import ./trading { NewDesks, are_apart, gives_none_twice, has_no_repeats, left_before }

// The owner of each desk gets the next one. In a loop, the last gets the first. In a chain, the
// last gets a desk that has no owner, and nobody gets the first.
pub type Group = List<Text> where not it.is_empty()

pub fn is_loop(group: Group, gets: NewDesks) -> Bool { gets.get(group[group.size - 1]) == group[0] }

// The groups come in the order of `desks`, and a loop starts at the first of its own there.
pub fn groups_in(gets: NewDesks, desks: [Text]) -> List<Group> {
  proved require gives_none_twice(gets) and every desk: Text { desks.has(desk) == gets.has(desk) }
  claim terminates
  claim are_apart(result)
  claim every desk: Text { gets.has(desk) == left_before(result, result.size, desk) }
  claim every group in result { is_whole(group, gets) }

  takers = Map.of(desks, own => (copy gets[own], copy own))
  var ungrouped = Set.of(desks), groups = List<Group>()
  for start in desks {
    if ungrouped.has(start) { groups.push(group_of(start, gets, takers, edit ungrouped)) }
  }

  groups
}

// `takers` says who gets each desk.
fn group_of(
  start: Str,
  gets: NewDesks,
  takers: Map<Text, Text>,
  edit ungrouped: Set<Text>,
) -> Group {
  var group: List<Text> = [start]
  ungrouped.swap_remove(start)
  while ungrouped.swap_remove(gets[group[group.size - 1]]) {
    group.push(copy gets[group[group.size - 1]])
  }

  // `start` may be partway along a chain.
  while takers.get(group[0]) is some(taker) and ungrouped.swap_remove(taker) {
    group.insert(0, taker)
  }

  group
}

// ## What the claims mean

pub spec fn is_whole(group: Group, gets: NewDesks) -> Bool {
  (every i in 1..group.size { gets.get(group[i - 1]) == group[i] })
    and (is_loop(group, gets) or is_chain(group, gets))
}

spec fn is_chain(group: Group, gets: NewDesks) -> Bool {
  gets.get(group[group.size - 1]) is some(end)
    and not gets.has(end)
    and every _, new in gets { new != group[0] }
}
