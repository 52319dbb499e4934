// A morning with what's known about finishing it. That's worked out once, as the move is made, so a
// hint only reads it and undo brings it back as it was.
import ./breakfasts { Breakfast }
import ./morning { Action, Morning }
import ./search { Outlook }

pub type Position {
  pub readonly morning: Morning,
  pub readonly outlook: Outlook,
  pub readonly moves_since_way: Size,  // how many moves to undo to reach a known way
}

pub fn Position.first(breakfast: Breakfast) -> Position {
  Position { morning: breakfast.start, outlook: :way(breakfast.route), moves_since_way: 0 }
}

// Returns the position after the move that led to `next`.
pub fn Position.advance(
  self,
  take next: Morning,
  breakfast: Breakfast,
  limit: Int = search.max_positions,
) -> Position {
  outlook = @outlook_for(next, breakfast, limit)
  moves_since_way = if outlook is :way(_) { 0 } else { @moves_since_way + 1 }
  Position { morning: next, outlook, moves_since_way }
}

fn Position.outlook_for(self, next: Morning, breakfast: Breakfast, limit: Int) -> Outlook {
  if @outlook is :lost { return :lost }
  nearby = search.nearby_way(next, breakfast)

  // A fresh search could find a longer way, and lead a player who follows the hints in circles.
  if @rest_of_way(next) is some(rest) { return :way(search.shorter(nearby, rest)) }
  if nearby is some(way) { :way(way) } else { search.explore(next, limit) }
}

// Returns what's left of the known way, if its first move leads to `next`.
fn Position.rest_of_way(self, next: Morning) -> List<Action>? {
  :way(way) = @outlook else return none
  hinted = @morning.after(try way.first()) catch _ { panic("a way is never refused") }
  if hinted == next { way[1..] } else { none }
}
