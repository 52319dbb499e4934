// Introduces the game and its breakfasts.
import ./breakfasts
import ./game { Game }
import ./progress
import ./screen

pub fn welcome(game: Game) -> Text {
  """
    BREAKFAST ON THE CLIFF
    Ana and Ben wake on a platform that hangs from one point, far up a wall.
    Type things like "ana left", "ben take stove", "ben put out" or "ben pass".
    Type help for the rest.

    {introduction(game)}
    """
}

pub fn introduction(game: Game) -> Text {
  breakfast = game.breakfast()
  var text =
    "Breakfast {game.number} of {breakfasts.all.size}: {breakfast.title}\n{breakfast.story}\n"
  for index, task in breakfast.start.tasks_left {
    text.add("  {index + 1}. {screen.task_title(task)}\n")
  }

  "{text}\n{progress.view(game)}"
}

pub fn breakfast_list() -> Text {
  var text = "Type play and a number:"
  for index, breakfast in breakfasts.all {
    text.add("\n  {index + 1}. {breakfast.title} (par {breakfast.route.size})")
  }

  text
}
