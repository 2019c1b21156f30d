// One change to a ranking. The page sends these in place of the whole list, so that a screen that's
// out of date can't undo what was done on another. It also uses them to show a change at once.

// A desk that's added goes last, and so does one that's moved before none.
pub type Change = add(Text) | remove(Text) | move(desk_id: Text, before: Text?)

pub fn apply(edit choices: List<Text>, change: Change) {
  // No desk gets into a ranking unless its author adds it, and one that they remove is gone.
  claim every id in choices { (old choices).has(id) or change == :add(id) }
  claim if change is :remove(id) { not choices.has(id) }

  // One that they add or move is there, and the others all stay, in their order.
  claim if change is :add(id) { choices.has(id) }
  claim if change is :move(id, _) { choices.has(id) == (old choices).has(id) }
  claim without(choices, subject(change)) == without(old choices, subject(change))

  match change {
    :add(id) => if not choices.has(id) { choices.push(id) }
    :remove(id) => choices.retain(other => other != id)
    :move(id, before) => {
      from = choices.find(id) else return
      choices.retain(other => other != id)
      to = if before is some(next) {
        choices.find(next) else min(from, choices.size)
      } else {
        choices.size
      }

      choices.insert(to, id)
    }
  }
}

spec fn subject(change: Change) -> Text {
  match change {
    :add(id) | :remove(id) | :move(id, _) => id
  }
}

spec fn without(choices: [Text], id: Text) -> [Text] { choices.filter(other => other != id) }

fn after(change: Change) -> Text {
  var choices: List<Text> = ["a", "b", "c"]
  apply(edit choices, change)
  choices.join("")
}

expect after(:add("d")) == "abcd" and after(:add("a")) == "abc"
expect after(:remove("b")) == "ac" and after(:remove("d")) == "abc"
expect after(:move("c", "a")) == "cab" and after(:move("a", "c")) == "bac"
expect after(:move("a", none)) == "bca"

// Another screen may have removed either of the two desks.
expect after(:move("d", "a")) == "abc" and after(:move("b", "d")) == "abc"
