// Tries an action, and gathers the facts about what it did or why it was refused. lines.stet
// decides by them, and narration.stet puts them into words.
import ./chores { Hindrance }
import ./layout { Climber, Layout, Thing }
import ./morning { Action, Morning, OutOfTurn, Spill }
import ./moves { Obstacle }
import ./platform { Direction, Tilt }
import ./slides { anything_slid, slid_as_warned }

pub data Accepted { action: Action, before: Layout, next: Morning, sliders: List<Slider> }

// A thing that slid, and the way that it went.
pub data Slider { thing: Thing, direction: Direction }

pub type Refusal =
  | obstacle(Climber, Obstacle)
  | hindrance(Climber, Hindrance, Tilt)
  | spill(List<Thing>, Tilt, List<Slider>)  // They would spill at this tilt, after these slides.
  | out_of_turn(OutOfTurn)

pub fn attempt(morning: Morning, action: Action) -> Accepted {
  claim if morning.after(action) returns next { succeeds and result.next == next } else { fails }
  claim if succeeds {
    result.sliders.is_empty() != anything_slid(morning.layout, result.next.layout)
  }

  // A refusal for a spill passes on just what the rules found, and adds no slide to blame.
  claim if morning.after(action) fails Spill(spill) {
    fails Refusal.spill(things, tilt, sliders)
      and things == spill.things
      and tilt == spill.blamed().tilt()
      and (sliders.is_empty() or anything_slid(morning.layout, spill.blamed()))
  }

  before = morning.layout
  next = morning.after(action) catch problem {
    fail match problem {
      Obstacle(obstacle) => Refusal.obstacle(action.climber, obstacle)
      Hindrance(hindrance) => Refusal.hindrance(action.climber, hindrance, before.tilt())
      Spill(spill) => {
        blamed = spill.blamed()
        Refusal.spill(spill.things, blamed.tilt(), sliders_between(before, blamed))
      }
      OutOfTurn(reason) => Refusal.out_of_turn(reason)
    }
  }

  Accepted { action, before, sliders: sliders_between(before, next.layout), next }
}

// No action takes a thing from one square of the floor to another, so one that has reached the
// square that it was warned of has slid.
fn sliders_between(before: Layout, after: Layout) -> List<Slider> {
  claim result.is_empty() == every thing: Thing { not slid_as_warned(before, after, thing) }

  Thing.all.filter_map(thing => {
    slide = try slides.threat(before, thing)
    if after.item(thing).place != :floor(slide.to) { return none }
    Slider { thing, direction: slide.direction }
  })
}
