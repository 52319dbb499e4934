// One sitting at the game: it takes the player's lines, and returns what to print.
import ./breakfasts { Breakfast }
import ./commands
import ./layout { Thing }
import ./morning { Action, Morning }
import ./narration
import ./screen

const help_text: Str = embed "help.txt"

// A breakfast's position in the list, from 1.
pub type Number = Int where 1 <= it <= breakfasts.all.size

pub type Game { number: Number, morning: Morning, moves_made: Int = 0 }

pub fn Game.new(number: Number) -> Game {
  Game { number, morning: breakfasts.all[number - 1].start }
}

fn Game.breakfast(self) -> read Breakfast { breakfasts.all[@number - 1] }

pub fn Game.welcome(self) -> Text {
  """
    BREAKFAST ON THE CLIFF
    Ana and Ben wake on a platform that hangs from one point, far up a wall.
    Type things like "ana left", "ben take stove", "ben put out" or "ben pass".
    Type help for the rest.

    {@introduction()}
    """
}

// Returns the reply, or none if the player has quit.
pub fn Game.respond(edit self, line: Str) -> Text? {
  command = commands.parse(line) catch mistake { return "{mistake.advice}" }
  match command {
    :act(action) => @act(action)
    :look => @view()
    :help => help()
    :quit => none
  }
}

fn Game.act(edit self, action: Action) -> Text {
  told = narration.tell(@morning, action) catch refused { return "Refused: {refused.reason}." }
  @morning = told.morning
  @moves_made += 1
  "{told.text}\n\n{@view()}"
}

fn Game.introduction(self) -> Text {
  breakfast = @breakfast()
  var text = "Breakfast {@number} of {breakfasts.all.size}: {breakfast.title}\n{breakfast.story}\n"
  for index, task in breakfast.start.tasks_left {
    text.add("  {index + 1}. {screen.task_title(task)}\n")
  }

  "{text}\n{@view()}"
}

fn Game.view(self) -> Text {
  breakfast = @breakfast()
  task_count = breakfast.start.tasks_left.size
  tasks_done = task_count - @morning.tasks_left.size
  heading = "{breakfast.title}: {tasks_done} of {task_count} tasks done, in {@moves_made.with_noun("move", "moves")} (par {breakfast.route.size})"
  drawing = "{heading}\n{screen.draw(@morning)}"
  if @morning.is_finished() { "{drawing}\n\n{@ending()}" } else { drawing }
}

fn Game.ending(self) -> Text {
  par = @breakfast().route.size
  verdict = if @moves_made < par {
    "That beats par!"
  } else if @moves_made == par {
    "That's par."
  } else {
    "It can be done in {par}."
  }

  "Breakfast is over in {@moves_made} moves, and nothing was spilled. {verdict}"
}

fn help() -> Text {
  limits = Thing.all.map(thing => "{thing.name} {thing.slides_past}°").join(", ")
  spills = Thing.all.filter_map(thing => "{thing.name} {try thing.spills_past}°").join(", ")
  "{help_text}  Slides past: {limits}\n  Spills past: {spills}, unless it's dry"
}
