import ./breakfasts
import ./picture
import ./reader { Piece, Reading, read_screen }
import ./samples { scattered_mornings }

test "the screen shows the weights, the tilt, what would slide and the next task" {
  layout = picture.parse("""
    .     .   ana+kettle:1 .       .
    stove .   bag          ben     .
    .     mug oats         water:3 .
    """)

  expect draw(Morning.new(layout, [Task { chore: :boil }])) == """
    ######################### the wall (in) ##########################
    +------------+------------+------------+------------+------------+
    |            |            | ANA 6      |            |            |
    |            |            | +kettle~ 2 |            |            |
    +------------+------------+------------+------------+------------+
    | stove 2    |            | bag 4      | BEN 8      |            |
    | >>>        |            |            |            |            |
    +------------+------------+------------+------------+------------+
    |            | mug 1      | oats 2     | water~ 4   |            |
    |            |            |            |            |            |
    +------------+------------+------------+------------+------------+
    ......................... the drop (out) .........................
    Tilt:        left ............==|==....O....... right  7° right
                   in ............=O|==............ out    1° in
    Would slide: stove right
    Can spill:   water past 14°, kettle past 8°
    Next task:   Boil the kettle (type: ana boil, or ben boil)
                 Hold the kettle next to the stove, within 2° (too steep now).
    """
}

test "a task that names a climber is shown for them alone" {
  task = Task { chore: :eat, climber: :ben }
  expect task_title(task) == "Ben eats" and task_command(task) == "ben eat"
  expect task_needs(:eat, Tilt { out: -5 }) == "Hold the oats, within 5° (level enough)."
  expect task_needs(:eat, Tilt { out: -6 }) == "Hold the oats, within 5° (too steep now)."
}

test "no tilt that doesn't spill is off the gauge" {
  expect Thing.all.filter_map(thing => thing.spills_past).max() == gauge_reach
}

fn for_each_screen(check: fn(Morning, Reading)) {
  for morning in scattered_mornings() {
    check(morning, read_screen(draw(morning)) else panic("nothing was drawn"))
  }
}

test "the weights on the screen add up to the tilt on the screen, which is the real one" {
  for_each_screen((morning, reading) => {
    tilt = morning.layout.tilt()
    expect reading.tilt == (tilt.right, tilt.out)
    expect reading.sum_of_weights() == reading.tilt
  })
}

test "everyone and everything is shown once, in its place, with what's in it" {
  for_each_screen((morning, reading) => {
    layout = morning.layout
    expect reading.pieces.size == Climber.all.size + Thing.all.size
    for climber in Climber.all {
      person = layout.person(climber)
      expect reading.piece(climber.name) == Piece {
        name: climber.name,
        right: person.square.right,
        out: person.square.out,
        weight: climber.weight + person.eaten,
        is_held: false,
        is_marked: false,
      }
    }

    for thing in Thing.all {
      item = layout.item(thing)
      expect reading.piece(thing.name) == Piece {
        name: thing.name,
        right: layout.square_of(thing).right,
        out: layout.square_of(thing).out,
        weight: thing.weight + item.contents,
        is_held: item.place is :held(_),
        is_marked: item.contents > 0,
      }
    }
  })
}

test "all that would slide is listed and has arrows, which point to where it would go" {
  for_each_screen((morning, reading) => {
    warnings = Thing.all.filter_map(thing => {
      from = morning.layout.square_of(thing)
      to = (try slides.threat(morning.layout, thing)).to
      way = match (to.right - from.right, to.out - from.out) {
        (-1, 0) => "left"
        (1, 0) => "right"
        (0, -1) => "in"
        (0, 1) => "out"
        else => panic("a slide goes one square")
      }

      "{thing.name} {way}"
    })

    expect reading.would_slide == warnings
    expect reading.arrows.sorted() == warnings.sorted()
  })
}

test "all that can spill is listed, with its limit" {
  limits = [(Thing.water, 14), (Thing.kettle, 8), (Thing.oats, 11), (Thing.mug, 6)]
  for_each_screen((morning, reading) => {
    wet = limits.filter(((thing, _)) => morning.layout.item(thing).contents > 0)
    expect reading.can_spill == wet.map(((thing, limit)) => "{thing.name} past {limit}°")
  })
}

test "the gauges mark the tilt, and they and the next task say how level it has to be" {
  for_each_screen((morning, reading) => {
    is_eating = morning.tasks_left[0].chore is :eat | :drink
    limit = if is_eating { 5 } else { 2 }
    scale = if is_eating {
      ".........=====|=====........."
    } else {
      "............==|==............"
    }

    (right, out) = reading.tilt
    expect reading.gauges.0 == "{scale[..14 + right]}O{scale[15 + right..]}"
    expect reading.gauges.1 == "{scale[..14 + out]}O{scale[15 + out..]}"
    verdict = if max(right.abs(), out.abs()) <= limit { "level enough" } else { "too steep now" }
    expect (reading.next_task else "").ends_with(", within {limit}° ({verdict}).")
  })
}

// Returns what the screen says of the first of two tasks, as far as its limit.
fn shown(task: Task) -> Text {
  morning = Morning.new(breakfasts.all[0].start.layout, [task, Task { chore: :eat }])
  text = read_screen(draw(morning))?.next_task else panic("no task is shown")
  "{text.cut_text(", within").0}"
}

test "each task is shown with what to type and what it needs" {
  expect shown(Task { chore: :fill })
    == "Fill the kettle (type: ana fill, or ben fill) Hold the water next to the kettle"
  expect shown(Task { chore: :boil })
    == "Boil the kettle (type: ana boil, or ben boil) Hold the kettle next to the stove"
  expect shown(Task { chore: :stir })
    == "Stir up the porridge (type: ana stir, or ben stir) Hold the kettle next to the oats"
  expect shown(Task { chore: :brew })
    == "Brew the tea (type: ana brew, or ben brew) Hold the kettle next to the mug"
  expect shown(Task { chore: :eat, climber: :ana }) == "Ana eats (type: ana eat) Hold the oats"
  expect shown(Task { chore: :drink, climber: :ben }) == "Ben drinks (type: ben drink) Hold the mug"
}
