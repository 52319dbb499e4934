// Reads a layout from a picture of it, so that the ones in the source can be seen at a glance.
//
// A picture has a line for each row, starting at the wall, and a word for each square: `.` if it's
// empty, `ana`, `kettle`, `kettle:2` if that much is in it, or `ana+kettle` if she's holding it.
// No picture comes from the player, so a bad one is a bug.
import ./layout { Climber, Item, Layout, Person, Place, Portion, Thing }
import ./platform { Square, half_depth, half_width }

pub fn parse(picture: Str) -> Layout {
  var people = Map<Climber, Person>(), items = Map<Thing, Item>()
  for row, line in picture.lines() {
    for column, word in line.words().list() {
      if word == "." { continue }
      square = Square { right: column - half_width, out: row - half_depth }
      (first, held) = word.cut('+')
      if Climber.from_name(first) is some(climber) {
        people[climber] = Person { square }
        if held is some(name) { add_item(edit items, name, :held(climber)) }
      } else {
        add_item(edit items, word, :floor(square))
      }
    }
  }

  // Each slot of this layout is overwritten below.
  var layout = Layout {
    people: [Person { square: Square { right: 0, out: 0 } }; 2],
    items: [Item { place: :held(:ana) }; 6],
  }

  for index, climber in Climber.all {
    layout.people[index] = people.get(climber) else panic("a climber is missing")
  }

  for index, thing in Thing.all {
    layout.items[index] = items.get(thing) else panic("a thing is missing")
  }

  layout
}

fn add_item(edit items: Map<Thing, Item>, word: Str, place: Place) {
  (name, amount) = word.cut(':')
  thing = Thing.from_name(name) else panic("no such thing")
  contents = (amount else "0").to_int() else panic("the contents aren't a number")
  items[thing] = Item { place, contents: Portion(contents) }
}
