import ./helpers/markets {
  Letter, Office, drawn_market, every_draw_of_three, market_of, plain_new_desks, rankings_of,
}

fn cycles_of(words: [Str]) -> List<Text> {
  trade(market_of(words)).cycles.map(cycle => cycle.join("")).sorted()
}

expect cycles_of([]) == []
expect cycles_of(["", ""]) == ["a", "b"]
expect cycles_of(["b", "c", "a"]) == ["abc"]

// Nobody can get the desk of someone who hasn't entered, or one that has no owner.
expect cycles_of(["b", ""]) == ["a", "b"]
expect cycles_of(["zb", "a"]) == ["ab"]

// a's first choice leaves with b and c, so a falls back on d.
expect cycles_of(["bd", "c", "b", "ca"]) == ["ad", "bc"]

// All three could move, but a and b each have their first choice without c.
expect cycles_of(["b", "ac", "a"]) == ["ab", "c"]

// Gives the desks that a, b and c get, with e on offer.
fn outcome_of(words: [Str], draw: Str) -> Text {
  gets = trade(market_of(words, "e", draw)).gets
  rankings_of(words).keys().map(own => copy gets[own]).join("")
}

test "a desk on offer goes to the earlier of two, whose own desk is then free" {
  expect outcome_of(["eb", "ea"], "ab") == "ea" and outcome_of(["eb", "ea"], "ba") == "be"
}

test "someone who wants your desk lends you their place in the draw" {
  draw = every_draw_of_three[each(0..6)]
  expect outcome_of(["e", "e", "a"], draw) == if draw.starts_with("b") { "aec" } else { "eba" }
}

// f is empty and isn't on offer.
expect outcome_of(["fe", "f"], each("ab", "ba")) == "eb"

test "the trades are those of the textbook's method" (office: Office) {
  market = drawn_market(office)
  expect trade(market).gets == plain_new_desks(market)
}

test "with nothing on offer, the draw makes no difference" (office: Office) {
  market = Market { ..drawn_market(office), offered: Set() }
  expect trade(market).gets == trade(Market { ..market, draw: market.rankings.keys() }).gets
}

test "nobody gains by giving a false ranking" (office: Office, lie: List<Letter>) {
  honest = drawn_market(office)
  for desk, ranking in honest.rankings {
    var told = copy honest
    told.rankings[desk] = lie.map(letter => "{Char(letter)}")
    order = ranking + [desk]
    with_lie = order.find(trade(told).gets[desk]) else continue
    expect (order.find(trade(honest).gets[desk]) else never) <= with_lie
  }
}
