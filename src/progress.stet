// Shows how a breakfast is going: the screen, with a heading above and any warning or ending below.
import ./breakfasts
import ./game { Game }
import ./screen

pub fn view(game: Game) -> Text {
  breakfast = game.breakfast()
  task_count = breakfast.start.tasks_left.size
  tasks_done = task_count - game.now.morning.tasks_left.size
  tally = "{tasks_done} of {task_count} tasks done, in {move_count_text(game.past.size)}"
  drawing =
    "{breakfast.title}: {tally} (par {breakfast.route.size})\n{screen.draw(game.now.morning)}"
  if game.now.morning.is_finished() {
    "{drawing}\n\n{ending(game)}"
  } else if game.now.outlook is :lost {
    "{drawing}\n\n{warning(game)}"
  } else {
    drawing
  }
}

fn warning(game: Game) -> Text {
  trouble = if game.now.morning.is_stuck() {
    "You're stuck: every action would be refused."
  } else {
    "This breakfast can't be finished from here."
  }

  "{trouble} Type undo {game.now.moves_since_way} or restart."
}

fn ending(game: Game) -> Text {
  par = game.breakfast().route.size
  verdict = if game.past.size < par {
    "That beats par!"
  } else if game.past.size == par {
    "That's par."
  } else {
    "It can be done in {par}."
  }

  onward = if game.number < breakfasts.all.size {
    "Type next for tomorrow's breakfast."
  } else {
    "Ana and Ben fold the platform, and climb the last pitch into the sun."
  }

  made = move_count_text(game.past.size)
  "Breakfast is over in {made}, and nothing was spilled. {verdict}\n{onward}"
}

pub fn move_count_text(count: Int) -> Text { count.with_noun("move", "moves") }
