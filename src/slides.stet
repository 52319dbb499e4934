// Things on a steep floor slide, but only after the player has had one action to stop them.
import ./layout { Layout, Thing, is_free, is_level }
import ./moves { keeps_portions }
import ./platform { Direction, Square }

pub data Slide { direction: Direction, to: Square }

// Returns the slide that the player is warned of. A thing stays put if it's held, or if the rim,
// a climber or another thing is just downhill of it.
pub fn threat(layout: Layout, thing: Thing) -> Slide? {
  claim if result is some(slide) {
    layout.item(thing).place is :floor(square)
      and square.neighbor(slide.direction) == slide.to
      and is_free(layout, slide.to)
      and not is_level(layout, thing.slides_past)
  }

  :floor(square) = layout.item(thing).place else return none
  tilt = layout.tilt()
  if tilt.steepness() <= thing.slides_past { return none }
  direction = try tilt.downhill()
  to = try square.neighbor(direction)
  if layout.occupant(to) is not none { return none }
  Slide { direction, to }
}

// Slides each thing that was under threat before an action, and is under the same threat after it.
// They go one at a time, and each one's slide counts toward the tilt for the next.
pub fn settle(before: Layout, acted: Layout) -> Layout {
  claim if acted.is_tidy() { result.is_tidy() }
  claim only_warned_slid(before, acted, result)

  var settled = acted
  for thing in Thing.all {
    if threat(before, thing) is some(slide) and threat(settled, thing) == slide {
      settled.items[Int(thing)].place = :floor(slide.to)
    }
  }

  settled
}

spec fn only_warned_slid(before: Layout, acted: Layout, settled: Layout) -> Bool {
  settled.people == acted.people and keeps_portions(acted, settled) and every thing: Thing {
    settled.item(thing).place == acted.item(thing).place or slid_as_warned(before, settled, thing)
  }
}

pub spec fn slid_as_warned(before: Layout, after: Layout, thing: Thing) -> Bool {
  threat(before, thing) is some(slide) and after.item(thing).place == :floor(slide.to)
}
