// Sorts people into the groups that have to move together, from who gets which desk and nothing
// else. The cycles that formed in the trading would give away the draw, and choices that people
// didn't get. A person goes by their desk's id here.
import ./trading { NewDesks, gives_none_twice, has_no_repeats }

// The owner of each desk gets the next one. In a loop, the last gets the first. In a chain, the
// last gets a desk that has no owner, and nobody gets the first.
pub type Group = List<Text> where not it.is_empty()

pub fn is_loop(group: Group, gets: NewDesks) -> Bool { gets.get(group[group.size - 1]) == group[0] }

// The groups come in the order of `desks`, and a loop starts at the first of its own there.
pub fn groups_in(gets: NewDesks, desks: [Text]) -> List<Group> {
  proved require gives_none_twice(gets) and every desk: Text { desks.has(desk) == gets.has(desk) }
  claim terminates
  claim have_no_desk_twice(result)
  claim every desk: Text { gets.has(desk) == is_in_any(result, desk) }
  claim every group in result { is_whole(group, gets) }

  takers = Map.of(desks, own => (copy gets[own], copy own))
  var ungrouped = Set.of(desks), groups = List<Group>()
  for at, start in desks {
    invariant have_no_desk_twice(groups) and every group in groups { is_whole(group, gets) }
    invariant every desk: Text {
      ungrouped.has(desk) == (gets.has(desk) and not is_in_any(groups, desk))
    }

    invariant every group in groups {
      every desk in group { gets.has(desk) }
    }

    invariant splits_no_group(ungrouped, gets)
    invariant every desk in desks[..at] { not ungrouped.has(desk) }

    if ungrouped.has(start) { groups.push(group_of(start, gets, takers, edit ungrouped)) }
  }

  groups
}

// `takers` says who gets each desk.
fn group_of(
  start: Str,
  gets: NewDesks,
  takers: Map<Text, Text>,
  edit ungrouped: Set<Text>,
) -> Group {
  proved require every own, new in gets { takers.get(new) == own }
  proved require every new, own in takers { gets.get(own) == new }
  proved require ungrouped.has(start) and splits_no_group(ungrouped, gets)
  proved require every desk in ungrouped { gets.has(desk) }
  claim terminates
  claim result.has(start) and has_no_repeats(result) and is_whole(result, gets)
  claim is_taken_from(old ungrouped, ungrouped, result) and splits_no_group(ungrouped, gets)

  var group: List<Text> = [start]
  ungrouped.swap_remove(start)
  while ungrouped.swap_remove(gets[group[group.size - 1]]) {
    invariant group.has(start) and has_no_repeats(group) and is_linked(group, gets)
    invariant is_taken_from(old ungrouped, ungrouped, group)
    decreases ungrouped.size

    group.push(copy gets[group[group.size - 1]])
  }

  // `start` may be partway along a chain.
  while takers.get(group[0]) is some(taker) and ungrouped.swap_remove(taker) {
    invariant group.has(start) and has_no_repeats(group) and is_linked(group, gets)
    invariant is_taken_from(old ungrouped, ungrouped, group)
    invariant is_loop(group, gets) or not gets.has(gets[group[group.size - 1]])
    decreases ungrouped.size

    group.insert(0, taker)
  }

  group
}

// ## Proofs

// Nobody in one group has or gets a desk that someone in another has or gets.
pub proof fn share_no_desk(groups: [Group], gets: NewDesks, at: Int) {
  require have_no_desk_twice(groups) and gives_none_twice(gets) and 0 <= at < groups.size
  require every group in groups { is_whole(group, gets) }
  claim every i, other in groups {
    i == at or every own in other {
      not groups[at].has(own) and gets.get(own) is some(new) and not groups[at].has(new)
    }
  }

  prove every i, other in groups {
    i == at or every own in other { not groups[at].has(own) }
  }

  prove every own, new in gets {
    if groups[at].has(new) { groups[at].has(own) }
  }
}

// ## What the claims mean

// No desk comes twice, whether in one group or in two.
pub spec fn have_no_desk_twice(groups: [Group]) -> Bool {
  every j, group in groups {
    has_no_repeats(group) and every i in 0..j {
      every desk in group { not groups[i].has(desk) }
    }
  }
}

spec fn is_in_any(groups: [Group], desk: Str) -> Bool {
  any group in groups { group.has(desk) }
}

pub spec fn is_whole(group: Group, gets: NewDesks) -> Bool {
  is_linked(group, gets) and (is_loop(group, gets) or is_chain(group, gets))
}

spec fn is_linked(desks: [Text], gets: NewDesks) -> Bool {
  every i in 1..desks.size { gets.get(desks[i - 1]) == desks[i] }
}

spec fn is_chain(group: Group, gets: NewDesks) -> Bool {
  gets.get(group[group.size - 1]) is some(end)
    and not gets.has(end)
    and every _, new in gets { new != group[0] }
}

spec fn splits_no_group(desks: Set<Text>, gets: NewDesks) -> Bool {
  every own, new in gets { not gets.has(new) or desks.has(own) == desks.has(new) }
}

spec fn is_taken_from(before: Set<Text>, after: Set<Text>, taken: [Text]) -> Bool {
  (every desk in taken { before.has(desk) }) and every desk: Text {
    after.has(desk) == (before.has(desk) and not taken.has(desk))
  }
}
