// Compares the rules with a plain model of them, which is written from the game's help. It has its
// own numbers, keeps every piece in one list by name, and calls none of the game's rules.
import random
import ./breakfasts
import ./commands
import ./layout { Climber, Thing }
import ./morning { Morning, Spill }
import ./samples { every_action, scattered_mornings }
import ./slides

// A piece that's held has its holder's position.
data Piece { name: Text, x: Int, y: Int, holder: Text?, water: Int }

// A task is its verb and the climber who has to do it, if there is one.
data Model { pieces: List<Piece>, tasks: List<(Text, Text?)> }

// A spill has what would spill, and the tilt that the player is told.
type Outcome = accepted(Model) | refused | spills(List<Text>, (Int, Int))

table weight_of(name: Str) -> Int {
  "ana"             => 6
  "ben"             => 8
  "bag"             => 4
  "stove" or "oats" => 2
  else              => 1
}

const grips =
  Map.of_pairs([("stove", 6), ("water", 9), ("kettle", 8), ("oats", 7), ("mug", 6), ("bag", 12)])

const brims = Map.of_pairs([("water", 14), ("kettle", 8), ("oats", 11), ("mug", 6)])
const ways = Map.of_pairs([("left", (-1, 0)), ("right", (1, 0)), ("in", (0, -1)), ("out", (0, 1))])

// For each verb: what's held, what it's used on, how much goes there, and the steepest floor.
table recipe(verb: Str) -> (Str, Str, Int, Int) {
  "fill" => ("water", "kettle", 2, 2)
  "boil" => ("kettle", "stove", 0, 2)
  "stir" => ("kettle", "oats", 2, 2)
  "brew" => ("kettle", "mug", 2, 2)
  "eat"  => ("oats", "self", 1, 5)
  else   => ("mug", "self", 1, 5)
}

fn Model.find(self, name: Str) -> Size {
  @pieces.find_where(piece => piece.name == name) else panic("no such piece")
}

fn Model.tilt(self) -> (Int, Int) {
  (
    @pieces.sum(piece => (weight_of(piece.name) + piece.water) * piece.x),
    @pieces.sum(piece => (weight_of(piece.name) + piece.water) * piece.y),
  )
}

fn Model.is_past(self, limit: Int) -> Bool {
  (x, y) = @tilt()
  x.abs() > limit or y.abs() > limit
}

fn Model.is_open(self, x: Int, y: Int) -> Bool {
  x.abs() <= 2 and y.abs() <= 1 and not @pieces.any(piece => piece.x == x and piece.y == y)
}

fn Model.slide_of(self, at: Size) -> (Int, Int)? {
  piece = @pieces[at]
  if piece.holder is not none or not @is_past(try grips.get(piece.name)) { return none }
  (x, y) = @tilt()
  to = if x.abs() >= y.abs() {
    (piece.x + x.sign(), piece.y)
  } else {
    (piece.x, piece.y + y.sign())
  }

  if @is_open(to.0, to.1) { to } else { none }
}

fn Model.spilled(self) -> List<Text> {
  @pieces
    .filter(piece => piece.water > 0 and brims.get(piece.name) is some(limit) and @is_past(limit))
    .map(piece => piece.name)
}

fn are_adjacent(a: Piece, b: Piece) -> Bool { (a.x - b.x).abs() + (a.y - b.y).abs() == 1 }

// Returns the model after what the line says, before any slide, or none if it can't be done.
fn Model.acted(self, line: Str) -> Model? {
  words = line.words().list()
  (verb, who) = try @tasks.first()
  me = @pieces[@find(words[0])]
  held = @pieces.find_where(piece => piece.holder == me.name)
  var next = copy self
  if ways.get(words[words.size - 1]) is some((dx, dy)) {
    (x, y) = (me.x + dx, me.y + dy)
    if not @is_open(x, y) { return none }
    if words[1] == "put" {
      at = try held
      next.pieces[at] = Piece { ..@pieces[at], x, y, holder: none }
    } else {
      for edit piece in next.pieces {
        if piece.name == me.name or piece.holder == me.name { piece = Piece { ..piece, x, y } }
      }
    }
  } else if words[1] is "take" | "pass" {
    is_taking = words[1] == "take"
    at = if is_taking { @find(words[2]) } else { try held }
    taker = if is_taking { me } else { @pieces[1 - @find(me.name)] }
    if @pieces.any(piece => piece.holder == taker.name) { return none }
    if not are_adjacent(taker, @pieces[at]) { return none }
    next.pieces[at] = Piece { ..@pieces[at], x: taker.x, y: taker.y, holder: taker.name }
  } else {
    (source, target, amount, limit) = recipe(verb)
    if words[1] != verb or (who is some(name) and name != me.name) { return none }
    if held != @find(source) or @is_past(limit) { return none }
    to = if target == "self" { @find(me.name) } else { @find(target) }
    if target != "self" and not are_adjacent(me, @pieces[to]) { return none }
    if target == "stove" and @pieces[to].holder is not none { return none }
    next.pieces[@find(source)].water -= amount
    next.pieces[to].water += amount
    _ = next.tasks.remove(0)
  }

  next
}

// Unlike the game, this looks for spills after every slide, and before the first.
fn Model.outcome(self, line: Str) -> Outcome {
  acted = @acted(line) else return :refused
  var next = copy acted, spilled = acted.spilled()
  for at in 0..@pieces.size {
    if @slide_of(at) is some(to) and next.slide_of(at) == to {
      next.pieces[at] = Piece { ..next.pieces[at], x: to.0, y: to.1 }
      for name in next.spilled() { _ = spilled.push_unique(name) }
    }
  }

  if spilled.is_empty() { return :accepted(next) }
  needs_no_slide = spilled.all(name => acted.spilled().has(name))
  :spills(spilled.sorted(), if needs_no_slide { acted.tilt() } else { next.tilt() })
}

fn model_of(morning: Morning) -> Model {
  var pieces = List<Piece>()
  for index, person in morning.layout.people {
    square = person.square
    pieces.push(Piece {
      name: Climber.all[index].name,
      x: square.right,
      y: square.out,
      holder: none,
      water: person.eaten,
    })
  }

  for index, item in morning.layout.items {
    name = Thing.all[index].name
    pieces.push(match item.place {
      :floor(square) => Piece {
        name,
        x: square.right,
        y: square.out,
        holder: none,
        water: item.contents,
      }
      :held(climber) => Piece {
        ..pieces[Int(climber)],
        name,
        holder: climber.name,
        water: item.contents,
      }
    })
  }

  tasks =
    morning.tasks_left.map(task => ("{task.chore.name}", task.climber.map(who => "{who.name}")))
  Model { pieces, tasks }
}

// Tries every action in both, and returns the mornings that the accepted ones lead to.
fn compare(morning: Morning) -> List<Morning> {
  model = model_of(morning)
  for index, thing in Thing.all {
    warning =
      slides.threat(morning.layout, thing).map(slide => (Int(slide.to.right), Int(slide.to.out)))
    expect warning == model.slide_of(2 + index)
  }

  var reached = List<Morning>()
  for action in every_action() {
    expected = model.outcome(commands.spell(action))
    next = morning.after(action) catch refusal {
      match refusal {
        Spill(spill) => {
          names = spill.things.map(thing => "{thing.name}").sorted()
          tilt = spill.blamed().tilt()
          expect expected == :spills(names, (tilt.right, tilt.out))
        }
        else => expect expected == :refused
      }

      continue
    }

    expect expected == :accepted(model_of(next))
    reached.push(next)
  }

  reached
}

// The walks begin all along the routes, since a random one would seldom get a task done.
test "every action agrees with the model, on random walks from each step of each route" {
  breakfast = breakfasts.all[each(0..breakfasts.all.size)]
  var on_route = breakfast.start, rng = random.new(1)
  for action in breakfast.route {
    var morning = on_route
    for _ in 0..40 {
      reached = compare(morning)
      morning = rng.choice(reached) else break
    }

    on_route = on_route.after(action)
  }

  expect compare(on_route).is_empty()
}

test "every action agrees with the model, wherever things are" {
  for morning in scattered_mornings() { _ = compare(morning) }
}
