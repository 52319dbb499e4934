test "every action reads back from the way that it's spelled" (action: Action) {
  expect parse(spell(action)) == :act(action)
}

test "capitals, spaces and short forms make no difference" {
  expect parse("  ANA \t Take  Kettle ") == parse("ana take kettle")
  expect parse("b put o") == parse("ben put out")
  expect parse("a up") == parse("ana in")
  expect parse(" ") == :look
}

test "each short form means what it stands for" {
  (short, full) =
    each(("l", "left"), ("r", "right"), ("i", "in"), ("o", "out"), ("up", "in"), ("down", "out"))
  expect parse("a {short}") == parse("ana {full}")
  expect parse("b put {short}") == parse("ben put {full}")
}

test "undo, help and quit have other names" {
  expect parse("u") == :undo(1) and parse("u 3") == :undo(3)
  expect parse("?") == :help and parse("exit") == :quit
}

test "hint takes just the numbers that undo takes" {
  word = each(
    "1",
    "3",
    "+3",
    "03",
    "0",
    "-1",
    "1.5",
    "1 2",
    "oats",
    "9223372036854775807",
    "9223372036854775808",
  )
  undo: Command? = parse("undo {word}") catch _ { none }
  if undo is some(:undo(count)) {
    expect parse("hint {word}") == :hint(count)
  } else {
    expect parse("hint {word}") fails :no_hint_count
  }
}

test "a mistake gets the advice that fits it" {
  expect parse(each("dance", "look left", "é")) fails :unknown
  expect parse(each("take kettle", "fill", "left")) fails :no_climber
  expect parse(each("ana", "ana dance", "ana ben")) fails :no_deed
  expect parse(each("ana take", "ana take ben", "ana take mug bag")) fails :no_thing
  expect parse(each("ben put", "ben put mug", "ben put mug left")) fails :no_direction
  expect parse(
    each("undo 0", "undo -1", "undo all", "undo 1 2", "undo 99999999999999999999")
  ) fails :no_count
  expect parse(each("play", "play tea", "play 1 2")) fails :no_breakfast
  expect parse(each("ben pass mug", "ben left left")) fails :extra_words
}

test "a line with commas reads back as its actions, in order" (first: Action, second: Action) {
  expect parse("{spell(first)}{each(",", ", ", " \t,  ")}{spell(second)}")
    == :act_in_turn([first, second])
}

test "a line's parts are counted before any is read" {
  expect parse("a l{", a l".repeat(19)}") is :act_in_turn(actions) and actions.size == 20
  expect parse(",".repeat(19)) fails :not_an_action(1)
  expect parse(each("a l{", a l".repeat(20)}", ",".repeat(20))) fails :too_many_parts
}
