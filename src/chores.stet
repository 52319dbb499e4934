// The tasks that make up a breakfast, and what each one needs.
import ./layout { Climber, Layout, Portion, Thing, is_level }
import ./moves
import ./platform { distance }

// The steepest floor, in degrees, for each kind of work.
pub const cooking_limit = 2
pub const eating_limit = 5

// What happens to the contents of the thing that the climber holds.
pub type Effect = pour(Portion, into: Thing) | heat | swallow(Portion)

pub table Chore | holding: Thing | effect: Effect          | tilt_limit: Int {
  fill          | :water         | :pour(2, into: :kettle) | cooking_limit
  boil          | :kettle        | :heat                   | cooking_limit
  stir          | :kettle        | :pour(2, into: :oats)   | cooking_limit
  brew          | :kettle        | :pour(2, into: :mug)    | cooking_limit
  eat           | :oats          | :swallow(1)             | eating_limit
  drink         | :mug           | :swallow(1)             | eating_limit
}

// Either climber may do a task that names neither.
pub data Task { chore: Chore, climber: Climber? = none }

pub fn Task.is_done_by(self, climber: Climber, chore: Chore) -> Bool {
  chore == @chore and (@climber is none or @climber == climber)
}

pub type Hindrance = not_holding(Thing) | stove_is_held | too_steep(Chore)

// Returns the layout after the chore. The order of a breakfast's tasks has to ensure that there's
// enough to pour or swallow.
pub fn perform(before: Layout, climber: Climber, chore: Chore) -> Layout {
  claim if succeeds { is_level_for(before, chore) }
  claim if succeeds { is_at_hand(before, climber, chore) }
  claim if before.is_tidy() and can_perform(before, climber, chore) { succeeds }
  claim if succeeds { is_served(before, result, climber, chore) }
  claim if succeeds { keeps_places(before, result) }
  claim if succeeds { total_portions(result) == total_portions(before) }

  if before.held_by(climber) != chore.holding { fail Hindrance.not_holding(chore.holding) }

  var after = before
  match chore.effect {
    :pour(portion, target) => {
      moves.check_reach(before, climber, target)
      after.items[Int(chore.holding)].contents -= portion
      after.items[Int(target)].contents += portion
    }
    :heat => {
      moves.check_reach(before, climber, :stove)
      if before.item(:stove).place is :held(_) { fail Hindrance.stove_is_held }
    }
    :swallow(portion) => {
      after.items[Int(chore.holding)].contents -= portion
      after.people[Int(climber)].eaten += portion
    }
  }

  if before.tilt().steepness() > chore.tilt_limit { fail Hindrance.too_steep(chore) }
  after
}

pub spec fn can_perform(layout: Layout, climber: Climber, chore: Chore) -> Bool {
  is_at_hand(layout, climber, chore) and is_level_for(layout, chore)
}

// This doesn't read `cooking_limit`, `eating_limit` or the table of chores, so that a slip in those
// is caught by the claims.
pub spec fn is_level_for(layout: Layout, chore: Chore) -> Bool {
  is_level(layout, if chore is :eat | :drink { 5 } else { 2 })
}

// The climber holds what the chore needs, and is next to whatever they pour it into or heat it on.
pub spec fn is_at_hand(layout: Layout, climber: Climber, chore: Chore) -> Bool {
  seat = layout.person(climber).square
  layout.item(chore.holding).place == :held(climber) and match chore.effect {
    :pour(_, target) => distance(seat, layout.square_of(target)) == 1
    :heat => layout.item(:stove).place is :floor(square) and distance(seat, square) == 1
    :swallow(_) => true
  }
}

// The right amount has gone from the right thing to the right place, and nothing else has changed.
spec fn is_served(before: Layout, after: Layout, climber: Climber, chore: Chore) -> Bool {
  (every thing: Thing {
    after.item(thing).contents == before.item(thing).contents + gain(chore, thing)
  })
    and every who: Climber {
      swallowed = if who == climber and chore is :eat | :drink { 1 } else { 0 }
      after.person(who).eaten == before.person(who).eaten + swallowed
    }
}

// This doesn't read the table of chores, so that a slip in one is caught by the other.
spec fn gain(chore: Chore, thing: Thing) -> Int {
  match (chore, thing) {
    (:fill, :water) | (:stir, :kettle) | (:brew, :kettle) => -2
    (:fill, :kettle) | (:stir, :oats) | (:brew, :mug) => 2
    (:eat, :oats) | (:drink, :mug) => -1
    else => 0
  }
}

spec fn keeps_places(before: Layout, after: Layout) -> Bool {
  (every i in 0..2 { after.people[i].square == before.people[i].square })
    and (every i in 0..6 { after.items[i].place == before.items[i].place })
}

pub spec fn total_portions(layout: Layout) -> Int {
  layout.people.sum(person => person.eaten) + layout.items.sum(item => item.contents)
}
