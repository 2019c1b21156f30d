// Reads what a manager types to add several desks at once, such as "A1 to A8, Corner".
import unicode
import ./desk { DeskName }

// This stops a slip such as "A1 to A8000" from flooding the office.
pub const most_at_once = 200

pub data BadNames { message: Text }

pub fn read(typed: Str) -> List<DeskName> {
  var names = List<DeskName>()
  for part in typed.replace("\n", ",").split(',') {
    for name in expand(unicode.trim(part)) {
      names.push(DeskName.of(name)
        else fail BadNames { message: "“{name}” is over 20 characters." })
    }
  }

  if names.is_empty() { fail BadNames { message: "Name at least one desk." } }
  if names.size > most_at_once { fail too_many() }
  names
}

fn too_many() -> BadNames {
  BadNames { message: "Add up to {most_at_once} desks at a time." }
}

// A range says "to", since a hyphen is common in a desk's own name.
fn expand(part: Str) -> List<Text> {
  if part.is_blank() { return [] }
  (from, some(to)) = part.cut_text(" to ") else return [part]
  first = numbered(from.trim()) else return [part]
  last = numbered(to.trim()) else return [part]
  if first.prefix != last.prefix or first.number > last.number {
    fail BadNames { message: "Write a range from low to high, as in “A1 to A8”." }
  }

  if last.number - first.number >= most_at_once { fail too_many() }
  var names = List<Text>()
  for number in first.number..=last.number {
    names.push("{first.prefix}{number.zero_pad(first.digits)}")
  }

  names
}

data Numbered { prefix: Text, number: Int, digits: Size }

fn numbered(name: Str) -> Numbered? {
  start = (name.bytes.find_last_where(byte => not byte.is_digit()) else -1) + 1
  Numbered { prefix: name[..start], number: try name[start..].to_int(), digits: name.size - start }
}

expect read(" A1 to A3,Corner\n2-14, ") == ["A1", "A2", "A3", "Corner", "2-14"]
expect read("3.08 to 3.10") == ["3.08", "3.09", "3.10"]
expect read("É9 to É10") == ["É9", "É10"]
expect read("Next to lift 2") == ["Next to lift 2"]
expect read("A1 to A200").size == 200
expect read(each(" , ", "A3 to A1", "A1 to B4", "A1 to A201", "A1 to A200, B1")) fails _
expect read("The one behind the big fern") fails _

test "any text is either read or refused" (typed: Text) {
  _ = read(typed) catch _ { return }
}
