// Draws a morning: the platform, its tilt, what's at risk and the next task.
import ./chores { Chore, Task }
import ./layout { Climber, Layout, Thing }
import ./morning { Morning }
import ./platform { Direction, Square, Tilt, half_depth, half_width }
import ./slides
import ./width { max_columns }

const cell_width = 12

// The gauges go as far as the steadiest thing can tilt without spilling.
const gauge_reach = 14

pub fn draw(morning: Morning) -> Text {
  layout = morning.layout
  task = morning.tasks_left.first()
  tilt = layout.tilt()
  limit = task?.chore.tilt_limit
  var lines = floor_lines(layout)
  lines.push("Tilt:        left {gauge(tilt.right, limit)} right  {lean_along(tilt)}")
  lines.push("               in {gauge(tilt.out, limit)} out    {lean_across(tilt)}")
  lines.push(listed("Would slide:", slide_warnings(layout)))
  lines.push(listed("Can spill:  ", spill_warnings(layout)))
  if task is some(next) {
    lines.push("Next task:   {task_title(next)} (type: {task_command(next)})")
    lines.push("             {task_needs(next.chore, tilt)}")
  }

  lines.join("\n")
}

fn floor_lines(layout: Layout) -> List<Text> {
  columns = 2 * half_width + 1
  border = "+" + ("-".repeat(cell_width) + "+").repeat(columns)
  var lines: List<Text> = [banner(" the wall (in) ", '#', border.size), border]
  for out in -half_depth..=half_depth {
    var upper = "|", lower = "|"
    for right in -half_width..=half_width {
      (first, second) = cell(layout, Square { right, out })
      upper.add(" {first}".pad_end(cell_width) + "|")
      lower.add(" {second}".pad_end(cell_width) + "|")
    }

    lines.extend([upper, lower, border])
  }

  lines.push(banner(" the drop (out) ", '.', border.size))
  lines
}

fn banner(text: Str, fill: u8, width: Size) -> Text {
  text.pad_start((width + text.size) / 2, fill).pad_end(width, fill)
}

// Returns a square's two lines: its occupant, and then what they hold or where it would slide.
fn cell(layout: Layout, square: Square) -> (Text, Text) {
  match layout.occupant(square) {
    none => ("", "")
    some(:climber(climber)) => (
      "{climber.title.upper_ascii()} {layout.climber_weight(climber)}",
      if layout.held_by(climber) is some(thing) { "+{label(layout, thing)}" } else { "" },
    )
    some(:thing(thing)) => (
      label(layout, thing),
      if slides.threat(layout, thing) is some(slide) { "{arrow(slide.direction)}" } else { "" },
    )
  }
}

fn label(layout: Layout, thing: Thing) -> Text {
  mark = if layout.spill_limit(thing) is none { "" } else { "~" }
  "{thing.name}{mark} {layout.thing_weight(thing)}"
}

table arrow(direction: Direction) -> Str {
  :left    => "<<<"
  :right   => ">>>"
  :inward  => "^^^"
  :outward => "vvv"
}

// Marks the tilt with an O, and the stretch that's level enough for the next task with =.
fn gauge(degrees: Int, limit: Int?) -> Text {
  var marks = ""
  for at in -gauge_reach..=gauge_reach {
    is_level_enough = limit is some(most) and at.abs() <= most
    marks.push(
      if at == degrees { 'O' } else if at == 0 { '|' } else if is_level_enough { '=' } else { '.' }
    )
  }

  marks
}

pub fn lean_along(tilt: Tilt) -> Text { lean(tilt.right, "left", "right") }
pub fn lean_across(tilt: Tilt) -> Text { lean(tilt.out, "in", "out") }

fn lean(degrees: Int, negative: Str, positive: Str) -> Text {
  if degrees == 0 { return "0°" }
  "{degrees.abs()}° {if degrees < 0 { negative } else { positive }}"
}

fn slide_warnings(layout: Layout) -> List<Text> {
  Thing.all.filter_map(thing => "{thing.name} {(try slides.threat(layout, thing)).direction.word}")
}

fn spill_warnings(layout: Layout) -> List<Text> {
  Thing.all.filter_map(thing => "{thing.name} past {try layout.spill_limit(thing)}°")
}

// A list that's too long goes on below its first item, and no item is split.
fn listed(heading: Str, items: [Text]) -> Text {
  if items.is_empty() { return "{heading} nothing" }
  var full_lines = "", line = "{heading}"
  for index, item in items {
    entry = if index + 1 < items.size { " {item}," } else { " {item}" }
    if line.char_count() + entry.char_count() > max_columns {
      full_lines.add("{line}\n")
      line = " ".repeat(heading.size)
    }

    line.add(entry)
  }

  full_lines + line
}

pub fn task_title(task: Task) -> Text {
  who = task.climber?.title else "Someone"
  match task.chore {
    :fill => "Fill the kettle"
    :boil => "Boil the kettle"
    :stir => "Stir up the porridge"
    :brew => "Brew the tea"
    :eat => "{who} eats"
    :drink => "{who} drinks"
  }
}

pub fn task_command(task: Task) -> Text {
  Climber.all
    .filter(climber => task.is_done_by(climber, task.chore))
    .map(climber => "{climber.name} {task.chore.name}")
    .join(", or ")
}

fn task_needs(chore: Chore, tilt: Tilt) -> Text {
  place = match chore.effect {
    :pour(_, target) => " next to the {target.name}"
    :heat => " next to the stove"
    :swallow(_) => ""
  }

  verdict = if tilt.steepness() > chore.tilt_limit { "too steep now" } else { "level enough" }
  "Hold the {chore.holding.name}{place}, within {chore.tilt_limit}° ({verdict})."
}
