// A ranking is written as a word, so `["bc", "a", ""]` says that a's owner would like b and then
// c, that b's would like a, and that c's hasn't entered.
pub fn rankings_of(words: [Str]) -> Rankings {
  var rankings = Rankings()
  for i, word in words {
    rankings[desk_at(i)] = word.bytes.map(letter => "{Char(letter)}")
  }

  rankings
}

fn desk_at(i: Int) -> Text { "{Char(u8(97 + i))}" }

// Each letter of `offered` is a desk on offer, and `draw` has a letter for each person.
pub fn market_of(words: [Str], offered: Str = "", draw: Str = "abcdefg") -> Market {
  Market {
    rankings: rankings_of(words),
    offered: Set.of(offered.bytes.map(letter => "{Char(letter)}")),
    draw: draw.bytes.map(letter => "{Char(letter)}"),
  }
}

fn loops_of(words: [Str]) -> List<Text> {
  trade(market_of(words)).loops.map(swap => swap.join("")).sorted()
}

expect loops_of([]) == []
expect loops_of(["", ""]) == ["a", "b"]
expect loops_of(["b", "c", "a"]) == ["abc"]

// Nobody can get the desk of someone who hasn't entered, or one that has no owner.
expect loops_of(["b", ""]) == ["a", "b"]
expect loops_of(["zb", "a"]) == ["ab"]

// a's first choice leaves with b and c, so a falls back on d.
expect loops_of(["bd", "c", "b", "ca"]) == ["ad", "bc"]

// All three could move, but a and b each have their first choice without c.
expect loops_of(["b", "ac", "a"]) == ["ab", "c"]

pub const every_draw_of_three: List<Text> = ["abc", "acb", "bac", "bca", "cab", "cba"]

// Gives the desks that a, b and c get, with e on offer.
fn outcome_of(words: [Str], draw: Str) -> Text {
  gets = trade(market_of(words, "e", draw)).gets
  rankings_of(words).keys().map(own => copy gets[own]).join("")
}

test "a desk on offer goes to the earlier of two, whose own desk is then free" {
  expect outcome_of(["eb", "ea"], "ab") == "ea" and outcome_of(["eb", "ea"], "ba") == "be"
}

test "someone who wants your desk lends you their place in the draw" {
  draw = every_draw_of_three[each(0..6)]
  expect outcome_of(["e", "e", "a"], draw) == if draw.starts_with("b") { "aec" } else { "eba" }
}

// f is empty and isn't on offer.
expect outcome_of(["fe", "f"], each("ab", "ba")) == "eb"

// A ranking may repeat a desk, or have the person's own or one that can't be had.
type Letter = u8 where 'a' <= it <= 'i'
data Entrant { choices: List<Letter>, ticket: u8 }
pub data Office { people: List<Entrant>, offered: List<Letter> } where people.size <= 6

pub fn drawn_market(office: Office) -> Market {
  var rankings = Rankings(), tickets = Map<Text, u8>()
  for i, person in office.people {
    rankings[desk_at(i)] = person.choices.map(letter => "{Char(letter)}")
    tickets[desk_at(i)] = person.ticket
  }

  offered =
    Set.of(office.offered.map(letter => "{Char(letter)}")).filter(it => not rankings.has(it))
  Market { offered, draw: rankings.keys().sorted_by(own => tickets[own]), rankings }
}

// The textbook's way: everyone points at once, and all the loops leave together.
pub fn plain_new_desks(market: Market) -> Map<Text, Text> {
  rankings = market.rankings
  var gets = Map<Text, Text>()
  while gets.size < rankings.size {
    people = market.draw.filter(own => not gets.has(own))
    desks = (rankings.keys() + market.offered.keys()).filter(it => not gets.values().has(it))
    points = Map.of(people, own => (own, (rankings[own] + [own]).filter(it => desks.has(it))[0]))
    points_back = Map.of(desks, desk => (desk, if people.has(desk) { desk } else { people[0] }))
    for own in people {
      var at = copy own
      for _ in people {
        at = points_back[points[at]]
        if at == own { gets[own] = points[own] }
      }
    }
  }

  gets
}

test "the trades are those of the textbook's method" (office: Office) {
  market = drawn_market(office)
  expect trade(market).gets == plain_new_desks(market)
}

test "with nothing on offer, the draw makes no difference" (office: Office) {
  market = Market { ..drawn_market(office), offered: Set() }
  expect trade(market).gets == trade(Market { ..market, draw: market.rankings.keys() }).gets
}

test "nobody gains by giving a false ranking" (office: Office, lie: List<Letter>) {
  honest = drawn_market(office)
  for desk, ranking in honest.rankings {
    var told = copy honest
    told.rankings[desk] = lie.map(letter => "{Char(letter)}")
    order = ranking + [desk]
    with_lie = order.find(trade(told).gets[desk]) else continue
    expect (order.find(trade(honest).gets[desk]) else never) <= with_lie
  }
}
