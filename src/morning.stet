// A breakfast in progress. Every action goes through `Morning.after`.
import ./layout { Climber, Layout, Thing, would_spill }
import ./moves { Move }

pub type Morning { pub readonly layout: Layout }
  claim @layout.is_tidy()
  claim every thing: Thing { not would_spill(@layout, thing) }

// The action would have led to this layout, in which these things spill.
pub data Spill { things: List<Thing>, layout: Layout }

pub fn Morning.new(layout: Layout) -> Morning {
  require layout.is_tidy(), layout.spills().is_empty()

  Morning { layout }
}

// Returns the next morning and leaves this one alone, so a refused action can't change anything.
pub fn Morning.after(self, climber: Climber, move: Move) -> Morning {
  layout = moves.make(@layout, climber, move)
  check_for_spills(layout)
  Morning { layout }
}

fn check_for_spills(layout: Layout) {
  claim fails == any thing: Thing { would_spill(layout, thing) }
  claim if fails Spill(spill) {
    spill.layout == layout
      and every thing: Thing { spill.things.has(thing) == would_spill(layout, thing) }
  }

  things = layout.spills()
  if not things.is_empty() { fail Spill { things, layout } }
}
