// The lines that the player types.
import ./chores { Chore }
import ./layout { Climber, Thing }
import ./morning { Action, Deed }
import ./platform { Direction }

pub const max_actions = 20  // on one line

pub type Command =
  | act(Action)
  | act_in_turn(List<Action>)
  | look
  | undo(Count)
  | hint(Count)
  | restart
  | list
  | play(Int)
  | next
  | help
  | quit

pub type Count = Int where it >= 1

pub table Mistake | advice: Str {
  unknown         | "I don't know that one. Type help to see the commands."
  no_climber      | "Say who does it first: ana or ben."
  no_deed         | "A climber can go left, right, in or out, or take, put, pass or do a task."
  no_thing        | "Say what to take: stove, water, kettle, oats, mug or bag."
  no_direction    | "Say just where to put it: left, right, in or out."
  no_count        | "Type undo by itself, or with a number of moves, as in: undo 3."
  no_hint_count   | "Type hint by itself, or with a number of moves, as in: hint 3."
  no_breakfast    | "Type play with a breakfast's number. Type list to see them."
  extra_words     | "That needs just two words, as in: ana pass, ana fill or ana left."
}

// What's wrong with a line that has commas. Its parts are numbered from 1.
pub type LineMistake = too_many_parts | not_an_action(Int)

pub fn LineMistake.advice(self) -> Text {
  match self {
    :too_many_parts => "Nothing was played: a line takes {max_actions} actions at most."
    :not_an_action(number) => "Nothing was played: part {number} isn't an action."
  }
}

pub fn parse(line: Str) -> Command {
  if line.has(',') { :act_in_turn(parse_actions(line)) } else { parse_single(line) }
}

// Reads one action, or several with commas between them.
pub fn parse_actions(line: Str) -> List<Action> {
  if line.count(",") + 1 > max_actions { fail LineMistake.too_many_parts }
  var actions = List<Action>()
  for part in line.split(',') {
    command: Command? = parse_single(part) catch _ { none }
    some(:act(action)) = command else fail LineMistake.not_an_action(actions.size + 1)
    actions.push(action)
  }

  actions
}

fn parse_single(line: Str) -> Command {
  lowered = line.lower_ascii()
  words = lowered.words().list()
  match words {
    [] | ["look"] => :look
    ["undo" | "u"] => :undo(1)
    ["undo" | "u", count] if parse_count(count) is some(moves) => :undo(moves)
    ["undo" | "u", ..] => fail Mistake.no_count
    ["hint"] => :hint(1)
    ["hint", count] if parse_count(count) is some(moves) => :hint(moves)
    ["hint", ..] => fail Mistake.no_hint_count
    ["restart"] => :restart
    ["list"] => :list
    ["play", number] => :play(number.to_int() else fail Mistake.no_breakfast)
    ["play", ..] => fail Mistake.no_breakfast
    ["next"] => :next
    ["help" | "?"] => :help
    ["quit" | "exit"] => :quit
    else => :act(parse_action(words))
  }
}

fn parse_count(word: Str) -> Count? { Count.of(try word.to_int()) }

// There has to be at least one word.
fn parse_action(words: [Str]) -> Action {
  climber = parse_climber(words[0]) else {
    is_deed = words[0] is "take" | "put" or parse_verb(words[0]) is not none
    fail if is_deed { Mistake.no_climber } else { Mistake.unknown }
  }

  Action { climber, deed: parse_deed(words[1..]) }
}

fn parse_deed(words: [Str]) -> Deed {
  match words {
    ["take", name] => :move(:pick_up(Thing.from_name(name) else fail Mistake.no_thing))
    ["take", ..] => fail Mistake.no_thing
    ["put", way] => :move(:put_down(parse_direction(way) else fail Mistake.no_direction))
    ["put", ..] => fail Mistake.no_direction
    [verb, ..] => {
      deed = parse_verb(verb) else fail Mistake.no_deed
      if words.size > 1 { fail Mistake.extra_words }
      deed
    }
    [] => fail Mistake.no_deed
  }
}

// Reads a deed that's a single word.
fn parse_verb(word: Str) -> Deed? {
  if word == "pass" { return :move(:pass) }
  if parse_direction(word) is some(direction) { return :move(:shuffle(direction)) }
  :chore(try Chore.from_name(word))
}

table parse_climber(word: Str) -> Climber? {
  "ana" or "a" => :ana
  "ben" or "b" => :ben
  else         => none
}

// The wall is at the top of the screen, so up and down are understood too.
table parse_direction(word: Str) -> Direction? {
  "left" or "l"          => :left
  "right" or "r"         => :right
  "in" or "i" or "up"    => :inward
  "out" or "o" or "down" => :outward
  else                   => none
}

// Returns what to type for the action.
pub fn spell(action: Action) -> Text {
  deed = match action.deed {
    :move(:shuffle(direction)) => "{direction.word}"
    :move(:pick_up(thing)) => "take {thing.name}"
    :move(:put_down(direction)) => "put {direction.word}"
    :move(:pass) => "pass"
    :chore(chore) => "{chore.name}"
  }

  "{action.climber.name} {deed}"
}
