import ./helpers/markets { Office, drawn_market, every_draw_of_three, market_of, plain_new_desks }

// Each person is called by their desk's letter, in upper case.
fn seats_for(rankings: Rankings) -> Seats {
  Map.of(rankings.keys(), desk => (desk, Text(desk.upper_ascii())))
}

fn moves_of(words: [Str], offered: Str = "", draw: Str = "abcdefg") -> List<Text> {
  market = market_of(words, offered, draw)
  planned = plan(seats_for(market.rankings), market, "spare")
  planned.map(move => "{move.person} {move.from}>{move.to}")
}

expect moves_of(["b", ""]) == []
expect moves_of(["b", "a"]) == ["A a>spare", "B b>a", "A spare>b"]
expect moves_of(["b", "c", "a"]) == ["A a>spare", "C c>a", "B b>c", "A spare>b"]

expect moves_of(["b", "a", "", "e", "d"])
  == ["A a>spare", "B b>a", "A spare>b", "D d>spare", "E e>d", "D spare>e"]

test "a chain starts at the desk on offer, whatever the draw" {
  draw = every_draw_of_three[each(0..6)]
  expect moves_of(["e", "", ""], "e", draw) == ["A a>e"]
  expect moves_of(["e", "a", "b"], "e", draw) == ["A a>e", "B b>a", "C c>b"]
  expect moves_of(["c", "a", "e"], "e", draw) == ["C c>e", "A a>c", "B b>a"]
}

// The loops come first, and each chain is whole.
expect moves_of(["h", "g", "b", "a", "f", "e"], "gh", each("abcdef", "fedcba"))
  == ["E e>spare", "F f>e", "E spare>f", "A a>h", "D d>a", "B b>g", "C c>b"]

test "following the moves takes everyone to the desk that the textbook's method gives" (
  office: Office,
) {
  market = drawn_market(office)
  before = seats_for(market.rankings)
  var seats = copy before
  for move in plan(before, market, "spare") {
    expect seats.swap_remove(move.from) == move.person and not seats.has(move.to)
    seats[move.to] = move.person
  }

  expect seats
    == Map.of_pairs(plain_new_desks(market).map((own, new) => (copy new, copy before[own])))
}

test "the loops come first, and then each chain, whole" (office: Office) {
  market = drawn_market(office)
  moves = plan(seats_for(market.rankings), market, "spare")
  chains = moves[(moves.find_last_where(it => it.from == "spare") else -1) + 1..]
  expect moves.count(it => market.offered.has(it.to))
    == chains.count(it => market.offered.has(it.to))
  for i, move in chains {
    expect market.offered.has(move.to) or (i > 0 and move.to == chains[i - 1].from)
  }
}

test "the moves show who gets which desk, and nothing else of the rankings or the draw" (
  office: Office,
) {
  market = drawn_market(office)
  (gets, seats) = (plain_new_desks(market), seats_for(market.rankings))
  only_what_they_got = Market {
    rankings: Map.of(seats.keys(), desk => (desk, [copy gets[desk]].list())),
    offered: market.offered,
    draw: seats.keys(),
  }

  expect plan(seats, market, "spare") == plan(seats, only_what_they_got, "spare")
}

// a points at c, so that's where the cycle of b and c is found.
expect moves_of(["c", "c", "b"]) == moves_of(["", "c", "b"])
