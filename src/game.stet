// One sitting at the game: which breakfast it is, and every position that its moves have led to.
import ./breakfasts { Breakfast }
import ./morning { Action, Morning }
import ./position { Position, counts_back_to_a_way, points_to_the_shortest }

// A breakfast's position in the list, from 1.
pub type Number = Int where 1 <= it <= breakfasts.all.size

// `past` has the position before each move so far, oldest first.
pub type Game {
  pub readonly number: Number,
  pub readonly now: Position,
  pub readonly past: List<Position> = [],
}
  claim counts_back_to_a_way(@now, @past, @past.size)
  claim every made, earlier in @past { counts_back_to_a_way(earlier, @past, made) }
  claim points_to_the_shortest(@now, @past, @past.size)
  claim every made, earlier in @past { points_to_the_shortest(earlier, @past, made) }

pub fn Game.new(number: Number) -> Game {
  // This is the start from which the breakfast is proved finishable.
  claim result.number == number and result.now.morning == breakfasts.all[number - 1].start
  claim result.past.is_empty()

  Game { number, now: Position.first(breakfasts.all[number - 1]) }
}

pub fn Game.breakfast(self) -> read Breakfast { breakfasts.all[@number - 1] }

// Makes a move that the rules have accepted.
pub fn Game.advance(edit self, action: Action, take next: Morning) {
  proved require @now.morning.try_action(action) == next
  claim is_played(old self, self, action)

  reached = @now.advance(next, @breakfast())
  @past.push(replace(edit @now, reached))
}

pub fn Game.undo(edit self, count: Int) {
  require 1 <= count <= @past.size

  kept = @past.size - count
  @now = @past[kept]
  @past.truncate(kept)
}

// An action that the rules accept is one more move, and one that they refuse changes nothing.
pub spec fn is_played(before: Game, after: Game, action: Action) -> Bool {
  if before.now.morning.after(action) returns next {
    after.number == before.number
      and after.now.morning == next
      and is_move(before.now, after.now, action, before.number)
      and after.past == before.past + [before.now]
  } else {
    after == before
  }
}

// This fixes the whole of the next position, with its hint, whether or not the move shares a line.
pub spec fn is_move(before: Position, after: Position, action: Action, number: Number) -> Bool {
  before.morning.try_action(action) is some(next)
    and after == before.advance(next, breakfasts.all[number - 1])
}
