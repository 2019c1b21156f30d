// Markets for the trading, written as words or generated, and a slow model of what comes of them.
import ../trading { Market, Rankings }

// A ranking is written as a word, so `["bc", "a", ""]` says that a's owner would like b and then
// c, that b's would like a, and that c's hasn't entered.
pub fn rankings_of(words: [Str]) -> Rankings {
  var rankings = Rankings()
  for i, word in words {
    rankings[desk_at(i)] = word.bytes.map(letter => "{Char(letter)}")
  }

  rankings
}

fn desk_at(i: Int) -> Text { "{Char(u8(97 + i))}" }

// Each letter of `offered` is a desk on offer, and `draw` has a letter for each person.
pub fn market_of(words: [Str], offered: Str = "", draw: Str = "abcdefg") -> Market {
  Market {
    rankings: rankings_of(words),
    offered: Set.of(offered.bytes.map(letter => "{Char(letter)}")),
    draw: draw.bytes.map(letter => "{Char(letter)}"),
  }
}

pub const every_draw_of_three: List<Text> = ["abc", "acb", "bac", "bca", "cab", "cba"]

// A ranking may repeat a desk, or have the person's own or one that can't be had.
pub type Letter = u8 where 'a' <= it <= 'i'
data Entrant { choices: List<Letter>, ticket: u8 }
pub data Office { people: List<Entrant>, offered: List<Letter> } where people.size <= 6

pub fn drawn_market(office: Office) -> Market {
  var rankings = Rankings(), tickets = Map<Text, u8>()
  for i, person in office.people {
    rankings[desk_at(i)] = person.choices.map(letter => "{Char(letter)}")
    tickets[desk_at(i)] = person.ticket
  }

  offered =
    Set.of(office.offered.map(letter => "{Char(letter)}")).filter(it => not rankings.has(it))
  Market { offered, draw: rankings.keys().sorted_by(own => tickets[own]), rankings }
}

// The textbook's way: everyone points at once, and all the cycles leave together.
pub fn plain_new_desks(market: Market) -> Map<Text, Text> {
  rankings = market.rankings
  var gets = Map<Text, Text>()
  while gets.size < rankings.size {
    people = market.draw.filter(own => not gets.has(own))
    desks = (rankings.keys() + market.offered.keys()).filter(it => not gets.values().has(it))
    points = Map.of(people, own => (own, (rankings[own] + [own]).filter(it => desks.has(it))[0]))
    points_back = Map.of(desks, desk => (desk, if people.has(desk) { desk } else { people[0] }))
    for own in people {
      var at = copy own
      for _ in people {
        at = points_back[points[at]]
        if at == own { gets[own] = points[own] }
      }
    }
  }

  gets
}
