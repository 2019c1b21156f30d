// A ranking is written as a word, so `["bc", "a", ""]` says that a's owner would like b and then
// c, that b's would like a, and that c's hasn't entered.
pub fn rankings_of(words: [Str]) -> Rankings {
  var rankings = Rankings()
  for i, word in words {
    rankings[desk_at(i)] = word.bytes.map(letter => "{Char(letter)}")
  }

  rankings
}

fn desk_at(i: Int) -> Text { "{Char(u8(97 + i))}" }

fn loops_of(words: [Str]) -> List<Text> {
  find_loops(rankings_of(words)).map(swap => swap.join("")).sorted()
}

expect loops_of([]) == []
expect loops_of(["", ""]) == ["a", "b"]
expect loops_of(["b", "c", "a"]) == ["abc"]

// Nobody can get the desk of someone who hasn't entered, or one that has no owner.
expect loops_of(["b", ""]) == ["a", "b"]
expect loops_of(["zb", "a"]) == ["ab"]

// a's first choice leaves with b and c, so a falls back on d.
expect loops_of(["bd", "c", "b", "ca"]) == ["ad", "bc"]

// All three could move, but a and b each have their first choice without c.
expect loops_of(["b", "ac", "a"]) == ["ab", "c"]

// These may repeat a desk, or have the person's own or one that has no owner.
type Letter = u8 where 'a' <= it <= 'g'
pub type Office = List<List<Letter>> where it.size <= 6

pub fn drawn_rankings(office: Office) -> Rankings {
  var rankings = Rankings()
  for i, letters in office {
    rankings[desk_at(i)] = letters.map(letter => "{Char(letter)}")
  }

  rankings
}

fn new_desks(rankings: Rankings) -> Map<Text, Text> {
  var gets = Map<Text, Text>()
  for swap in find_loops(rankings) {
    for i, desk in swap { gets[desk] = swap[(i + 1) % swap.size] }
  }

  gets
}

// The textbook's way: everyone points at once, and all the loops leave together.
pub fn plain_new_desks(rankings: Rankings) -> Map<Text, Text> {
  var gets = Map<Text, Text>()
  while gets.size < rankings.size {
    left = rankings.keys().filter(desk => not gets.has(desk))
    points = Map.of(left, desk => (desk, (rankings[desk] + [desk]).filter(it => left.has(it))[0]))
    for desk in left {
      var at = copy desk
      for _ in left {
        at = points[at]
        if at == desk { gets[desk] = points[desk] }
      }
    }
  }

  gets
}

test "the trades are those of the textbook's method" (office: Office) {
  expect new_desks(drawn_rankings(office)) == plain_new_desks(drawn_rankings(office))
}

test "nobody gains by giving a false ranking" (office: Office, lie: List<Letter>) {
  honest = drawn_rankings(office)
  for desk, ranking in honest {
    var told = copy honest
    told[desk] = lie.map(letter => "{Char(letter)}")
    order = ranking + [desk]
    with_lie = order.find(new_desks(told)[desk]) else continue
    expect (order.find(new_desks(honest)[desk]) else never) <= with_lie
  }
}
