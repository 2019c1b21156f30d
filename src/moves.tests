import ./trading { Office, drawn_market, plain_new_desks, rankings_of }

// Each person is called by their desk's letter, in upper case.
fn seats_for(rankings: Rankings) -> Seats {
  Map.of(rankings.keys(), desk => (desk, Text(desk.upper_ascii())))
}

fn moves_of(words: [Str]) -> List<Text> {
  rankings = rankings_of(words)
  plan(seats_for(rankings), rankings, "spare").map(move => "{move.person} {move.from}>{move.to}")
}

expect moves_of(["b", ""]) == []
expect moves_of(["b", "a"]) == ["A a>spare", "B b>a", "A spare>b"]
expect moves_of(["b", "c", "a"]) == ["A a>spare", "C c>a", "B b>c", "A spare>b"]

expect moves_of(["b", "a", "", "e", "d"])
  == ["A a>spare", "B b>a", "A spare>b", "D d>spare", "E e>d", "D spare>e"]

test "following the moves takes everyone to the desk that the textbook's method gives" (
  office: Office,
) {
  market = Market { ..drawn_market(office), offered: Set() }
  rankings = market.rankings
  before = seats_for(rankings)
  var seats = copy before
  for move in plan(before, rankings, "spare") {
    expect seats.swap_remove(move.from) == move.person and not seats.has(move.to)
    seats[move.to] = move.person
  }

  expect seats
    == Map.of_pairs(plain_new_desks(market).map((own, new) => (copy new, copy before[own])))
}

test "the moves show who gets which desk, and nothing else about the rankings" (office: Office) {
  market = Market { ..drawn_market(office), offered: Set() }
  (rankings, gets) = (market.rankings, plain_new_desks(market))
  only_what_they_got: Rankings = Map.of(rankings.keys(), desk => (desk, [copy gets[desk]].list()))
  seats = seats_for(rankings)
  expect plan(seats, rankings, "spare") == plan(seats, only_what_they_got, "spare")
}

// a points at c, so that's where the loop of b and c is found.
expect moves_of(["c", "c", "b"]) == moves_of(["", "c", "b"])
