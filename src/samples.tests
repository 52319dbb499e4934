// Mornings and actions for the other tests to try. Stet can't generate a Morning by itself.
import random
import ./breakfasts { Breakfast }
import ./chores { Chore, Task }
import ./commands
import ./layout { Climber, Item, Layout, Person, Place, Portion, Thing }
import ./morning { Action, Morning }
import ./platform { Direction, Square, half_depth, half_width }
import ./slides

// Scripts for breakfast 2. The last leaves plenty to do, and no way to finish.
pub const two_moves_from_losing = "ana take kettle; ana put right; ben take mug; ana in"
pub const one_move_from_losing = "{two_moves_from_losing}; ana take bag"
pub const losing_opening = "{one_move_from_losing}; ben put left"

pub fn every_action() -> List<Action> {
  var actions = List<Action>()
  for climber in Climber.all {
    actions.push(Action { climber, deed: :move(:pass) })
    for way in Direction.all {
      actions.push(Action { climber, deed: :move(:shuffle(way)) })
      actions.push(Action { climber, deed: :move(:put_down(way)) })
    }

    for thing in Thing.all {
      actions.push(Action { climber, deed: :move(:pick_up(thing)) })
    }

    for chore in Chore.all { actions.push(Action { climber, deed: :chore(chore) }) }
  }

  actions
}

pub fn action_in(line: Str) -> Action {
  :act(action) = commands.parse(line) else panic("not an action")
  action
}

// Reads a script, which has semicolons between its actions.
pub fn actions_in(script: Str) -> List<Action> { script.split(';').map(action_in) }

pub fn after_all(start: Morning, actions: [Action]) -> Morning {
  var morning = copy start
  for action in actions { morning = morning.after(action) }
  morning
}

// Returns every morning that can be reached, including this one, without any of the game's
// searches.
pub fn reachable_from(start: Morning) -> Set<Morning> {
  var reached = Set.of([start]), done = 0
  while done < reached.size {
    for action in every_action() {
      next = reached.key_at(done).after(action) catch _ { continue }
      reached.add(next)
    }

    done += 1
  }

  reached
}

// Returns the mornings before each move of the route.
pub fn stops_of(breakfast: Breakfast) -> List<Morning> {
  List.filled_by(breakfast.route.size, done => after_all(breakfast.start, breakfast.route[..done]))
}

// Tries every sequence of up to `depth` moves, and returns the least count of one that finishes, or
// that reaches one of a route's stops and follows it from there.
pub fn least_count(morning: Morning, stops: [Morning], depth: Int = 4) -> Int? {
  if morning.is_finished() { return 0 }
  var counts = List<Int>()
  if stops.find(morning) is some(done) { counts.push(stops.size - done) }
  if depth == 0 { return counts.min() }
  for action in every_action() {
    next = morning.after(action) catch _ { continue }
    if least_count(next, stops, depth - 1) is some(count) { counts.push(1 + count) }
  }

  counts.min()
}

// Returns mornings with everything anywhere, as a new breakfast might have it. Unlike the five that
// there are, these bring every thing to each of its limits, in every direction.
pub fn scattered_mornings() -> List<Morning> {
  var mornings = List<Morning>(), rng = random.new(1)
  while mornings.size < 2000 {
    task = Task {
      chore: Chore.all[rng.below(Chore.all.size)],
      climber: [none, some(Climber.ana), some(Climber.ben)][rng.below(3)],
    }

    var layout = scatter(edit rng)
    layout.items[Int(task.chore.holding)].contents += 2  // The task needs this much.
    if layout.is_tidy() and layout.spills().is_empty() {
      mornings.push(Morning.new(layout, [task]))
    }
  }

  mornings
}

fn scatter(edit rng: random.Rng) -> Layout {
  var layout = breakfasts.all[0].start.layout
  for edit person in layout.people {
    person = Person { square: any_square(edit rng), eaten: Portion(rng.below(2)) }
  }

  for index, thing in Thing.all {
    holder = Climber.all.get(rng.below(12))
    place: Place = if holder is some(climber) {
      :held(climber)
    } else {
      :floor(any_square(edit rng))
    }

    is_wet = thing.spills_past is not none and rng.below(3) == 0
    layout.items[index] = Item {
      place,
      contents: if is_wet { Portion(1 + rng.below(2)) } else { 0 },
    }
  }

  layout
}

fn any_square(edit rng: random.Rng) -> Square {
  Square {
    right: rng.below(2 * half_width + 1) - half_width,
    out: rng.below(2 * half_depth + 1) - half_depth,
  }
}

test "the scattered mornings have every thing about to slide every way" {
  var seen = Set<(Thing, Direction)>()
  for morning in scattered_mornings() {
    for thing in Thing.all {
      if slides.threat(morning.layout, thing) is some(slide) { seen.add((thing, slide.direction)) }
    }
  }

  expect seen.size == Thing.all.size * Direction.all.size
}
