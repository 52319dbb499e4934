// Things on a steep floor slide, but only after the player has had one action to stop them.
import ./layout { Layout, Thing, is_free, is_level, tilt_out, tilt_right }
import ./moves { has_room, keeps_portions }
import ./platform { Direction, Square }

pub data Slide { direction: Direction, to: Square }

// Returns the slide that the player is warned of. A thing stays put if it's held, or if the rim,
// a climber or another thing is just downhill of it.
pub fn threat(layout: Layout, thing: Thing) -> Slide? {
  claim if result is some(slide) {
    layout.item(thing).place is :floor(square)
      and square.neighbor(slide.direction) == slide.to
      and is_free(layout, slide.to)
      and not is_level(layout, thing.slides_past)
  }

  claim every direction: Direction {
    (result?.direction == direction) == would_slide(layout, thing, direction)
  }

  :floor(square) = layout.item(thing).place else return none
  tilt = layout.tilt()
  if tilt.steepness() <= thing.slides_past { return none }
  direction = try tilt.downhill()
  to = try square.neighbor(direction)
  if layout.occupant(to) is not none { return none }
  Slide { direction, to }
}

spec fn would_slide(layout: Layout, thing: Thing, direction: Direction) -> Bool {
  layout.item(thing).place is :floor(square)
    and not is_level(layout, thing.slides_past)
    and is_downhill(layout, direction)
    and has_room(layout, square, direction)
}

spec fn is_downhill(layout: Layout, direction: Direction) -> Bool {
  right = tilt_right(layout)
  out = tilt_out(layout)
  match direction {
    :left => -right >= out.abs()
    :right => right >= out.abs()
    :inward => -out > right.abs()
    :outward => out > right.abs()
  }
}

// Slides each thing that was under threat before an action, and is under the same threat after it.
// They go one at a time, and each one's slide counts toward the tilt for the next.
pub fn settle(before: Layout, acted: Layout) -> Layout {
  claim if acted.is_tidy() { result.is_tidy() }
  claim only_warned_slid(before, acted, result)
  claim every thing: Thing { slid_in_turn(before, acted, result, thing) }

  // No slide saves a thing from spilling, so it's enough to look for spills after the last one.
  claim steepness(result) >= steepness(acted)

  var settled = acted
  for turn, thing in Thing.all {
    invariant settled == partway(acted, settled, turn)
    invariant every done: Thing {
      if Int(done) < turn { slid_in_turn(before, acted, settled, done) }
    }

    // Each slide moves weight down the steeper tilt, which makes that tilt steeper still.
    invariant steepness(settled) >= steepness(acted)

    if threat(before, thing) is some(slide) and threat(settled, thing) == slide {
      proof slide_steepens(settled, thing, slide)
      settled.items[Int(thing)].place = :floor(slide.to)
    }
  }

  settled
}

spec fn only_warned_slid(before: Layout, acted: Layout, settled: Layout) -> Bool {
  settled.people == acted.people and keeps_portions(acted, settled) and every thing: Thing {
    settled.item(thing).place == acted.item(thing).place or slid_as_warned(before, settled, thing)
  }
}

pub spec fn slid_as_warned(before: Layout, after: Layout, thing: Thing) -> Bool {
  threat(before, thing) is some(slide) and after.item(thing).place == :floor(slide.to)
}

// Something went from one square of the floor to another, which no climber does in one action.
pub spec fn anything_slid(before: Layout, after: Layout) -> Bool {
  any thing: Thing {
    before.item(thing).place is :floor(from)
      and after.item(thing).place is :floor(to)
      and from != to
  }
}

// The thing slid if its warning still stood once the things before it had settled, and else stayed.
spec fn slid_in_turn(before: Layout, acted: Layout, settled: Layout, thing: Thing) -> Bool {
  at_its_turn = partway(acted, settled, Int(thing))
  if threat(before, thing) is some(slide) and threat(at_its_turn, thing) == slide {
    settled.item(thing).place == :floor(slide.to)
  } else {
    settled.item(thing).place == acted.item(thing).place
  }
}

spec fn steepness(layout: Layout) -> Int { max(tilt_right(layout).abs(), tilt_out(layout).abs()) }

// The layout when only the first few things have settled. As a loop, this is too slow to prove.
spec fn partway(acted: Layout, settled: Layout, count: Int) -> Layout {
  var layout = acted
  if count > 0 { layout.items[0] = settled.items[0] }
  if count > 1 { layout.items[1] = settled.items[1] }
  if count > 2 { layout.items[2] = settled.items[2] }
  if count > 3 { layout.items[3] = settled.items[3] }
  if count > 4 { layout.items[4] = settled.items[4] }
  if count > 5 { layout.items[5] = settled.items[5] }
  layout
}

spec fn with_thing_on(layout: Layout, thing: Thing, square: Square) -> Layout {
  var moved = layout
  moved.items[Int(thing)].place = :floor(square)
  moved
}

proof fn slide_steepens(layout: Layout, thing: Thing, slide: Slide) {
  require threat(layout, thing) == slide
  claim steepness(with_thing_on(layout, thing, slide.to)) > steepness(layout)

  slid = with_thing_on(layout, thing, slide.to)
  weight = layout.thing_weight(thing)
  from = layout.square_of(thing)
  prove would_slide(layout, thing, slide.direction)
  prove tilt_right(slid) == tilt_right(layout) + weight * slide.to.right - weight * from.right by {
    cases thing
  }

  prove tilt_out(slid) == tilt_out(layout) + weight * slide.to.out - weight * from.out by {
    cases thing
  }

  prove steepness(slid) > steepness(layout) by { cases slide.direction }
}
