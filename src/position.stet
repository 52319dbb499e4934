// A morning with what's known about finishing it. That's worked out once, as the move is made, so a
// hint only reads it and undo brings it back as it was.
import ./breakfasts { Breakfast }
import ./morning { Action, Morning }
import ./search { Outlook, is_true_of }
import ./ways { leads_to }

// After this many undos, the hint has this count.
pub data Shortcut { undos: Size, count: Size }

pub type Position {
  pub readonly morning: Morning,
  pub readonly outlook: Outlook,
  pub readonly moves_since_way: Size,  // how many moves to undo to reach a known way
  pub readonly shortest: Shortcut,     // the nearest of the shortest ways known here or earlier
}
  claim is_true_of(@outlook, @morning)

pub fn Position.first(breakfast: Breakfast) -> Position {
  require breakfast.is_finished_by_route()

  Position {
    morning: breakfast.start,
    outlook: :way(breakfast.route),
    moves_since_way: 0,
    shortest: Shortcut { undos: 0, count: breakfast.route.size },
  }
}

// Returns the position after the move that led to `next`.
pub fn Position.advance(
  self,
  take next: Morning,
  breakfast: Breakfast,
  limit: Int = search.max_positions,
) -> Position {
  proved require leads_to(@morning, next)

  outlook = @outlook_for(next, breakfast, limit)
  moves_since_way = if outlook is :way(_) { 0 } else { @moves_since_way + 1 }
  shortest = if outlook is :way(way) and way.size <= @shortest.count {
    Shortcut { undos: 0, count: way.size }
  } else {
    Shortcut { ..@shortest, undos: @shortest.undos + 1 }
  }

  Position { morning: next, outlook, moves_since_way, shortest }
}

fn Position.outlook_for(self, next: Morning, breakfast: Breakfast, limit: Int) -> Outlook {
  proved require leads_to(@morning, next)
  claim is_true_of(result, next)
  claim if @outlook is :way(way) and way.size > 0 and @morning.try_action(way[0]) == next {
    result is :way(rest) and rest.size < way.size
  }

  if @outlook is :lost {
    proof ways.lost_stays_lost(@morning, next)
    return :lost
  }

  nearby = search.nearby_way(next, breakfast)

  // A fresh search could find a longer way, and lead a player who follows the hints in circles.
  if @rest_of_way(next) is some(rest) { return :way(search.shorter(nearby, rest)) }
  if nearby is some(way) { :way(way) } else { search.explore(next, limit) }
}

// Returns what's left of the known way, if its first move leads to `next`.
fn Position.rest_of_way(self, next: Morning) -> List<Action>? {
  :way(way) = @outlook else return none
  hinted = @morning.try_action(try way.first()) else panic("a way is never refused")
  proof ways.way_goes_on(@morning, way)
  if hinted == next { way[1..] } else { none }
}

pub proof fn hinted_move_is_accepted(position: Position) {
  claim if position.outlook is :way(way) and way.size > 0 {
    position.morning.try_action(way[0]) is not none
  }

  if position.outlook is :way(way) and way.size > 0 { ways.way_goes_on(position.morning, way) }
}
