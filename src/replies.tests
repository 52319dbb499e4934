import ./typing { enter, play_each }

test "a refusal, a mistake or help changes nothing" {
  var game = Game.new(1)
  _ = enter(
    edit game,
    each("ana right", "ben left", "ana boil", "ben take", "dance", "help", "look"),
  )
  expect game == Game.new(1)
}

test "a mistake gets just its advice" {
  (line, advice) = each(
    ("fill", "Say who does it first: ana or ben."),
    ("ana dance", "A climber can go left, right, in or out, or take, put, pass or do a task."),
    ("ana take the water", "Say what to take: stove, water, kettle, oats, mug or bag."),
    ("ben put mug", "Say just where to put it: left, right, in or out."),
    ("ana pass ben", "That needs just two words, as in: ana pass, ana fill or ana left."),
    ("undo 0", "Type undo by itself, or with a number of moves, as in: undo 3."),
  )
  var game = Game.new(1)
  expect enter(edit game, line) == advice
}

test "restart, play and next each begin a breakfast afresh" {
  var game = Game.new(1)
  expect play_each(edit game, "ana take water; restart").starts_with("Breakfast 1 of 5")
    and game == Game.new(1)
  expect play_each(edit game, "ana take water; next").starts_with("Breakfast 2 of 5")
    and game == Game.new(2)
  expect enter(edit game, "list").contains("5. Summit Day (par 34)")
  expect play_each(edit game, "play 5; next") == "This is the last breakfast."
  expect enter(edit game, each("play 0", "play 6")) == Mistake.no_breakfast.advice
  expect game == Game.new(5)
}

test "play begins the breakfast that it names, from any other" {
  var game = Game.new(each(1..=5))
  number = each(1..=5)
  expect enter(edit game, "play {number}").starts_with("Breakfast {number} of 5")
  expect game == Game.new(number)
}

test "any line gets a reply, unless it's quit" (lines: List<Text>) {
  var game = Game.new(1)
  for line in lines {
    is_quit = (commands.parse(line) == :quit) catch _ { false }
    reply = respond(edit game, line)
    expect (reply is none) == is_quit and reply != ""
  }

  expect respond(edit game, "quit") is none
}
