// A morning with what's known about finishing it. That's worked out once, as the move is made, so a
// hint only reads it and undo brings it back as it was.
import ./breakfasts { Breakfast }
import ./morning { Action, Morning }
import ./search { Outlook, is_true_of }
import ./ways { leads_to }

// Where undo can land: after this many undos, which may be none, the hint has this count.
pub data Landing { undos: Size, count: Size }

pub type Position {
  pub readonly morning: Morning,
  pub readonly outlook: Outlook,
  pub readonly moves_since_way: Size,  // how many moves to undo to reach a known way
  pub readonly best_landing: Landing,  // the nearest of the shortest ways known here or earlier
}
  claim is_true_of(@outlook, @morning)

pub fn Position.first(breakfast: Breakfast) -> Position {
  require breakfast.is_finished_by_route()

  Position {
    morning: breakfast.start,
    outlook: :way(breakfast.route),
    moves_since_way: 0,
    best_landing: Landing { undos: 0, count: breakfast.route.size },
  }
}

// Returns the position after the move that led to `next`.
pub fn Position.advance(
  self,
  take next: Morning,
  breakfast: Breakfast,
  limit: Int = search.max_positions,
) -> Position {
  proved require leads_to(@morning, next)

  outlook = @outlook_for(next, breakfast, limit)
  moves_since_way = if outlook is :way(_) { 0 } else { @moves_since_way + 1 }
  best_landing = if outlook is :way(way) and way.size <= @best_landing.count {
    Landing { undos: 0, count: way.size }
  } else {
    Landing { ..@best_landing, undos: @best_landing.undos + 1 }
  }

  Position { morning: next, outlook, moves_since_way, best_landing }
}

fn Position.outlook_for(self, next: Morning, breakfast: Breakfast, limit: Int) -> Outlook {
  proved require leads_to(@morning, next)
  claim is_true_of(result, next)
  claim if @outlook is :way(way) and way.size > 0 and @morning.try_action(way[0]) == next {
    result is :way(rest) and rest.size < way.size
  }

  if @outlook is :lost {
    proof ways.lost_stays_lost(@morning, next)
    return :lost
  }

  nearby = search.nearby_way(next, breakfast)

  // A fresh search could find a longer way, and lead a player who follows the hints in circles.
  if @rest_of_way(next) is some(rest) { return :way(search.shorter(nearby, rest)) }
  if nearby is some(way) { :way(way) } else { search.explore(next, limit) }
}

// Returns what's left of the known way, if its first move leads to `next`.
fn Position.rest_of_way(self, next: Morning) -> List<Action>? {
  :way(way) = @outlook else return none
  hinted = @morning.try_action(try way.first()) else panic("a way is never refused")
  proof ways.way_goes_on(@morning, way)
  if hinted == next { way[1..] } else { none }
}

// From the position after `made` moves, the advised undo is the fewest that reaches a known way.
pub spec fn counts_back_to_a_way(position: Position, past: [Position], made: Int) -> Bool {
  if position.outlook is :way(_) { return position.moves_since_way == 0 }
  landing = made - position.moves_since_way
  0 <= landing < made <= past.size
    and past[landing].outlook is :way(_)
    and every between in landing + 1..made { past[between].outlook is not :way(_) }
}

// The position after `made` moves points to the latest of the shortest ways known up to then.
pub spec fn points_to_the_shortest(position: Position, past: [Position], made: Int) -> Bool {
  count = position.best_landing.count
  landing = made - position.best_landing.undos
  0 <= landing <= made <= past.size
    and has_count(if landing == made { position } else { past[landing] }, count)
    and is_no_better(position, count, made > landing)
    and every index in 0..made { is_no_better(past[index], count, index > landing) }
}

pub spec fn has_count(position: Position, count: Int) -> Bool {
  position.outlook is :way(way) and way.size == count
}

// It knows no shorter way than the count, nor an equal one if it takes fewer undos to reach.
pub spec fn is_no_better(position: Position, count: Int, is_nearer: Bool) -> Bool {
  :way(way) = position.outlook else return true
  if is_nearer { way.size > count } else { way.size >= count }
}

pub proof fn hinted_move_is_accepted(position: Position) {
  claim if position.outlook is :way(way) and way.size > 0 {
    position.morning.try_action(way[0]) is not none
  }

  if position.outlook is :way(way) and way.size > 0 { ways.way_goes_on(position.morning, way) }
}
