// The platform's floor: five squares along the cliff and three deep, hung from its middle.

pub const half_width = 2
pub const half_depth = 1

// How many squares to the right of the middle, and how many out from it, away from the wall.
pub type Column = Int where -half_width <= it <= half_width
pub type Row = Int where -half_depth <= it <= half_depth
pub data Square { right: Column, out: Row }

type Offset = Int where -1 <= it <= 1

pub table Direction | word: Str | by_right: Offset | by_out: Offset {
  left              | "left"    | -1               | 0
  right             | "right"   | 1                | 0
  inward            | "in"      | 0                | -1
  outward           | "out"     | 0                | 1
}

// Returns the next square that way, or none at the rim.
pub fn Square.neighbor(self, direction: Direction) -> Square? {
  claim if result is some(next) { distance(self, next) == 1 }
  claim match direction {
    :left => is_square(result, @right - 1, @out)
    :right => is_square(result, @right + 1, @out)
    :inward => is_square(result, @right, @out - 1)
    :outward => is_square(result, @right, @out + 1)
  }

  Square {
    right: try Column.of(@right + direction.by_right),
    out: try Row.of(@out + direction.by_out),
  }
}

// It's the square at that position, or none if the position is off the platform.
spec fn is_square(found: Square?, right: Int, out: Int) -> Bool {
  match found {
    some(square) => square.right == right and square.out == out
    none => right.abs() > half_width or out.abs() > half_depth
  }
}

// An arm reaches the four squares that share a side with its own.
pub fn Square.reaches(self, other: Square) -> Bool {
  claim result == (distance(self, other) == 1)

  Direction.all.any(direction => @neighbor(direction) == other)
}

pub spec fn distance(a: Square, b: Square) -> Int {
  (a.right - b.right).abs() + (a.out - b.out).abs()
}

// How many degrees the right end and the outer edge hang down. They're negative if the left end or
// the wall side does.
pub data Tilt { right: Int = 0, out: Int = 0 }

// Each unit of weight tips the floor by a degree for each square that it is from the middle.
pub fn Tilt.with_weight(self, weight: Int, square: Square) -> Tilt {
  Tilt { right: @right + weight * square.right, out: @out + weight * square.out }
}

// The steeper of the two tilts, which is what every limit is compared with.
pub fn Tilt.steepness(self) -> Int { max(@right.abs(), @out.abs()) }

// Things slide down the steeper tilt, or along the wall if the two are equal.
pub fn Tilt.downhill(self) -> Direction? {
  if @out.abs() > @right.abs() {
    return if @out > 0 { :outward } else { :inward }
  }

  if @right > 0 { :right } else if @right < 0 { :left } else { none }
}

expect Square { right: 0, out: 0 }.neighbor(:inward) == Square { right: 0, out: -1 }
expect Square { right: 2, out: 0 }.neighbor(:right) is none
expect not Square { right: 0, out: 0 }.reaches(Square { right: 1, out: 1 })
expect Tilt { right: 3, out: -5 }.steepness() == 5
expect Tilt { right: 3, out: -5 }.downhill() == :inward
expect Tilt { right: -5, out: 5 }.downhill() == :left
expect Tilt {}.downhill() is none
