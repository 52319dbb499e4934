// Reads the screen back as a player would, from its text alone. It shares no code with the screen.

// A climber or a thing, in lower case. What's held is on its holder's square.
pub data Piece { name: Text, right: Int, out: Int, weight: Int, is_held: Bool, is_marked: Bool }

pub data Reading {
  pieces: List<Piece>,
  arrows: List<Text>,  // such as "stove right", for each thing that has arrows under it
  tilt: (Int, Int),
  gauges: (Text, Text),
  would_slide: List<Text>,
  can_spill: List<Text>,
  next_task: Text?,
}

table way_of(arrow: Str) -> Str? {
  "<<<" => "left"
  ">>>" => "right"
  "^^^" => "in"
  "vvv" => "out"
  else  => none
}

// Returns none if the text has no picture of the platform.
pub fn read_screen(text: Str) -> Reading? {
  lines = text.lines()
  top = try lines.find_where(line => line.contains("# the wall (in) #"))
  expect lines[top + 11].contains(". the drop (out) .")
  var pieces = List<Piece>(), arrows = List<Text>()
  for row in 0..3 {
    uppers = cells(lines[top + 2 + 3 * row])
    lowers = cells(lines[top + 3 + 3 * row])
    for column, upper in uppers {
      lower = lowers[column]
      if upper == "" {
        expect lower == ""
        continue
      }

      piece = read_piece(upper, column - 2, row - 1, is_held: false)
      pieces.push(piece)
      if lower.strip_prefix("+") is some(held) {
        pieces.push(read_piece(held, column - 2, row - 1, is_held: true))
      } else if lower != "" {
        arrows.push("{piece.name} {way_of(lower) else panic("not an arrow")}")
      }
    }
  }

  along = lines[top + 12].trim_prefix("Tilt:").words().list()
  across = lines[top + 13].words().list()
  expect along[0] == "left" and along[2] == "right" and across[0] == "in" and across[2] == "out"
  Reading {
    pieces,
    arrows,
    tilt: (read_tilt(along[3..].join(" ")).0, read_tilt(across[3..].join(" ")).1),
    gauges: ("{along[1]}", "{across[1]}"),
    would_slide: items(lines, "Would slide:"),
    can_spill: items(lines, "Can spill:"),
    next_task: section(lines, "Next task:"),
  }
}

fn cells(line: Str) -> List<Text> {
  expect line.size == 66
  List.filled_by(5, column => "{line[13 * column + 1..13 * column + 13].trim()}")
}

fn read_piece(label: Str, right: Int, out: Int, is_held: Bool) -> Piece {
  (name, weight) = label.cut(' ')
  Piece {
    name: name.trim_suffix("~").lower_ascii(),
    right,
    out,
    weight: (weight else "").to_int() else panic("no weight"),
    is_held,
    is_marked: name.ends_with("~"),
  }
}

// Reads a tilt such as "0°", "3° in" or "7° right and 1° out".
pub fn read_tilt(text: Str) -> (Int, Int) {
  var right = 0, out = 0
  if text == "0°" { return (0, 0) }
  for part in text.split_text(" and ") {
    (number, way) = part.cut_text("° ")
    degrees = number.to_int() else panic("not a tilt")
    expect degrees > 0
    match way else "" {
      "left" => right -= degrees
      "right" => right += degrees
      "in" => out -= degrees
      "out" => out += degrees
      else => panic("not a direction")
    }
  }

  (right, out)
}

// Returns what follows the heading, along with the indented lines below it.
fn section(lines: [Str], heading: Str) -> Text? {
  at = try lines.find_where(line => line.starts_with(heading))
  var text = "{lines[at].trim_prefix(heading).trim()}"
  for line in lines[at + 1..] {
    if not line.starts_with(" ") { break }
    text.add(" {line.trim()}")
  }

  text
}

fn items(lines: [Str], heading: Str) -> List<Text> {
  text = section(lines, heading) else panic("a heading is missing")
  if text == "nothing" { [] } else { text.split_text(", ").map(item => "{item}") }
}

// The tilt that the weights in the picture add up to.
pub fn Reading.sum_of_weights(self) -> (Int, Int) {
  (@pieces.sum(piece => piece.weight * piece.right), @pieces.sum(piece => piece.weight * piece.out))
}

pub fn Reading.piece(self, name: Str) -> Piece {
  @pieces.first_where(piece => piece.name == name) else panic("a piece is missing")
}

// Returns the lines that are wider than 80 columns.
pub fn too_wide(text: Str) -> List<Str> { text.lines().filter(line => line.char_count() > 80) }
