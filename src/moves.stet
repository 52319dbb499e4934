// What a climber can do with their own body and arms, and why they sometimes can't.
import ./layout { Climber, Layout, Occupant, Place, Thing, is_free }
import ./platform { Direction, Square, distance }

pub type Move = shuffle(Direction) | pick_up(Thing) | put_down(Direction) | pass

pub type Obstacle =
  | rim
  | in_the_way(Occupant)
  | hands_full(Climber, Thing)
  | empty_handed
  | out_of_reach(Occupant)

// Returns the layout after the move. Whether anything spills or slides is up to the caller.
pub fn make(before: Layout, climber: Climber, move: Move) -> Layout {
  claim succeeds == can_make(before, climber, move)
  claim if succeeds and before.is_tidy() { is_made(before, result, climber, move) }
  claim if succeeds and before.is_tidy() { result.is_tidy() }
  claim if succeeds { is_within_reach(before, result, climber) }
  claim if succeeds { keeps_portions(before, result) }

  var after = before
  match move {
    :shuffle(direction) => {
      after.people[Int(climber)].square = free_square(before, climber, direction)
    }
    :pick_up(thing) => {
      check_hands_are_free(before, climber)
      check_reach(before, climber, thing)
      after.items[Int(thing)].place = :held(climber)
    }
    :put_down(direction) => {
      thing = before.held_by(climber) else fail Obstacle.empty_handed
      after.items[Int(thing)].place = :floor(free_square(before, climber, direction))
    }
    :pass => {
      thing = before.held_by(climber) else fail Obstacle.empty_handed
      partner = climber.partner()
      if not before.person(climber).square.reaches(before.person(partner).square) {
        fail Obstacle.out_of_reach(:climber(partner))
      }

      check_hands_are_free(before, partner)
      after.items[Int(thing)].place = :held(partner)
    }
  }

  after
}

pub fn check_reach(layout: Layout, climber: Climber, thing: Thing) {
  if not layout.person(climber).square.reaches(layout.square_of(thing)) {
    fail Obstacle.out_of_reach(:thing(thing))
  }
}

fn check_hands_are_free(layout: Layout, climber: Climber) {
  if layout.held_by(climber) is some(thing) { fail Obstacle.hands_full(climber, thing) }
}

fn free_square(layout: Layout, climber: Climber, direction: Direction) -> Square {
  square = layout.person(climber).square.neighbor(direction) else fail Obstacle.rim
  if layout.occupant(square) is some(occupant) { fail Obstacle.in_the_way(occupant) }
  square
}

pub spec fn can_make(layout: Layout, climber: Climber, move: Move) -> Bool {
  seat = layout.person(climber).square
  match move {
    :shuffle(direction) => has_room(layout, seat, direction)
    :pick_up(thing) =>
      is_empty_handed(layout, climber) and distance(seat, layout.square_of(thing)) == 1
    :put_down(direction) =>
      not is_empty_handed(layout, climber) and has_room(layout, seat, direction)
    :pass => not is_empty_handed(layout, climber)
      and is_empty_handed(layout, climber.partner())
      and distance(seat, layout.person(climber.partner()).square) == 1
  }
}

pub spec fn has_room(layout: Layout, from: Square, direction: Direction) -> Bool {
  from.neighbor(direction) is some(square) and is_free(layout, square)
}

spec fn is_empty_handed(layout: Layout, climber: Climber) -> Bool {
  every item in layout.items { item.place != :held(climber) }
}

// Everyone and everything is just where the move leaves it.
spec fn is_made(before: Layout, after: Layout, climber: Climber, move: Move) -> Bool {
  seat = before.person(climber).square
  (every who: Climber {
    if who == climber and move is :shuffle(direction) {
      seat.neighbor(direction) == after.person(who).square
    } else {
      after.person(who).square == before.person(who).square
    }
  })
    and every thing: Thing {
      was = before.item(thing).place
      now = after.item(thing).place
      match move {
        :pick_up(taken) if taken == thing => now == :held(climber)
        :put_down(direction) if was == :held(climber) =>
          now is :floor(square) and seat.neighbor(direction) == square
        :pass if was == :held(climber) => now == :held(climber.partner())
        else => now == was
      }
    }
}

// The climber goes a square at most, and their partner stays put.
pub spec fn goes_a_square_at_most(before: Layout, after: Layout, climber: Climber) -> Bool {
  distance(before.person(climber).square, after.person(climber).square) <= 1
    and after.person(climber.partner()).square == before.person(climber.partner()).square
}

// Nothing else changes place unless the climber handles it.
spec fn is_within_reach(before: Layout, after: Layout, climber: Climber) -> Bool {
  goes_a_square_at_most(before, after, climber) and every thing: Thing {
    before.item(thing).place == after.item(thing).place or is_handled(before, after, climber, thing)
  }
}

// The thing went between the climber's hands and a square that's next to them.
pub spec fn is_handled(before: Layout, after: Layout, climber: Climber, thing: Thing) -> Bool {
  seat = before.person(climber).square
  (after.item(thing).place == :held(climber) and distance(seat, before.square_of(thing)) == 1)
    or (before.item(thing).place == :held(climber) and distance(seat, after.square_of(thing)) == 1)
}

pub spec fn keeps_portions(before: Layout, after: Layout) -> Bool {
  (every i in 0..2 { after.people[i].eaten == before.people[i].eaten })
    and (every i in 0..6 { after.items[i].contents == before.items[i].contents })
}
