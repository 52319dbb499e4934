import ./breakfasts
import ./samples { actions_in, losing_opening, two_moves_from_losing }

// With a limit of 0, any search past the four-move lookahead gives up at once.
fn Position.play(self, script: Str, limit: Int = search.max_positions) -> Position {
  var position = copy self
  for action in actions_in(script) {
    position = position.advance(position.morning.after(action), breakfasts.all[1], limit)
  }

  position
}

fn far_from_the_route(limit: Int = search.max_positions) -> Position {
  Position.first(breakfasts.all[1]).play(two_moves_from_losing).play("ana take bag", limit)
}

test "a move along the known way keeps the rest of it, with no new search" {
  var position = far_from_the_route()
  while position.outlook is :way(way) and way.first() is some(action) {
    next = position.advance(position.morning.after(action), breakfasts.all[1], limit: 0)
    expect next.outlook is :way(rest) and rest.size < way.size
    position = next
  }

  expect position.morning.is_finished()
}

test "a lost breakfast stays lost with no new search, and each move is one more to undo" {
  lost = Position.first(breakfasts.all[1]).play(losing_opening)
  expect lost.outlook == :lost and lost.moves_since_way == 1

  later = lost.play("ben take mug", limit: 0)
  expect later.outlook == :lost and later.moves_since_way == 2
}

test "after a search gives up, the next move gets a search of its own" {
  unsure = far_from_the_route(limit: 0)
  expect unsure.outlook == :unknown and unsure.moves_since_way == 1

  :way(way) = far_from_the_route().outlook else panic("no way was found")
  later = unsure.advance(unsure.morning.after(way[0]), breakfasts.all[1])
  expect later.outlook is :way(_) and later.moves_since_way == 0
}
