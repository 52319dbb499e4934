// A breakfast in progress. Every action goes through `Morning.after`.
import ./chores { Chore, Hindrance, Task, can_perform, is_at_hand, is_level_for, total_portions }
import ./layout { Climber, Layout, Thing, would_spill }
import ./moves { Move, Obstacle, can_make, goes_a_square_at_most, is_handled }
import ./platform { Direction }
import ./slides { anything_slid, slid_as_warned }

pub type Morning { pub readonly layout: Layout, pub readonly tasks_left: List<Task> }
  claim @layout.is_tidy()
  claim every thing: Thing { not would_spill(@layout, thing) }

pub type Deed = move(Move) | chore(Chore)
pub data Action { climber: Climber, deed: Deed }
pub data Option { action: Action, next: Morning }

const all_deeds = Direction.all.map(way => Deed.move(:shuffle(way)))
  + Thing.all.map(thing => Deed.move(:pick_up(thing)))
  + Direction.all.map(way => Deed.move(:put_down(way)))
  + [Deed.move(:pass)]
  + Chore.all.map(chore => Deed.chore(chore))

const all_actions = Climber.all.flat_map(climber => all_deeds.map(deed => Action { climber, deed }))

// The action would have led to `acted`, and its slides to `settled`, in which these things spill.
pub data Spill { things: List<Thing>, acted: Layout, settled: Layout }

// Returns the layout to tell the player of. It isn't a field, since working it out for every spill
// that a search meets would slow each move.
pub fn Spill.blamed(self) -> Layout {
  spilled_anyway = @acted.spills()
  if @things.all(thing => spilled_anyway.has(thing)) { @acted } else { @settled }
}

pub type OutOfTurn = finished | next_is(Task)

pub fn Morning.new(layout: Layout, tasks: [Task]) -> Morning {
  require layout.is_tidy(), layout.spills().is_empty()

  Morning { layout, tasks_left: tasks }
}

pub fn Morning.is_finished(self) -> Bool { @tasks_left.is_empty() }

// Returns the next morning and leaves this one alone, so a refused action can't change anything.
pub fn Morning.after(self, action: Action) -> Morning {
  // An action is accepted just if it can be done and spills nothing, and then that's what happens.
  claim succeeds == (can_do(self, action) and not spills_anything(outcome(@layout, action)))
  claim if succeeds { result.layout == outcome(@layout, action) }

  // If it can be done but would spill, the refusal has all that spills in its outcome.
  claim (fails Spill(_)) == (can_do(self, action) and spills_anything(outcome(@layout, action)))
  claim if fails Spill(spill) {
    settled = outcome(@layout, action)
    not spill.things.is_empty()
      and every thing: Thing { spill.things.has(thing) == would_spill(settled, thing) }
  }

  // It blames the layout before the slides if all of that spills there, and otherwise the outcome.
  claim if fails Spill(spill) {
    if spills_all(after_deed(@layout, action), spill.things) {
      spill.blamed() == after_deed(@layout, action)
    } else {
      spill.blamed() == outcome(@layout, action)
    }
  }

  // Nobody is sent to stop a slide unless stopping the slides would save something.
  claim if fails Spill(spill) and anything_slid(@layout, spill.blamed()) {
    any thing in spill.things { not would_spill(after_deed(@layout, action), thing) }
  }

  // Nor does anything spill in the moment between the deed and the slides.
  claim if succeeds { not spills_anything(after_deed(@layout, action)) }

  claim if succeeds { total_portions(result.layout) == total_portions(@layout) }
  claim if succeeds {
    goes_a_square_at_most(@layout, result.layout, action.climber)
  }

  claim if succeeds {
    every thing: Thing {
      result.layout.item(thing).place == @layout.item(thing).place
        or is_handled(@layout, result.layout, action.climber, thing)
        or slid_as_warned(@layout, result.layout, thing)
    }
  }

  claim if succeeds and action.deed is :move(_) { result.tasks_left == @tasks_left }
  claim if succeeds and action.deed is :chore(chore) {
    @tasks_left.size > 0
      and result.tasks_left == @tasks_left[1..]
      and @tasks_left[0].chore == chore
      and @tasks_left[0].climber != action.climber.partner()
      and is_at_hand(@layout, action.climber, chore)
      and is_level_for(@layout, chore)
  }

  task = @tasks_left.first() else fail OutOfTurn.finished
  var tasks_left = copy @tasks_left
  acted = match action.deed {
    :move(move) => moves.make(@layout, action.climber, move)
    :chore(chore) => {
      if not task.is_done_by(action.climber, chore) { fail OutOfTurn.next_is(task) }
      _ = tasks_left.remove(0)
      chores.perform(@layout, action.climber, chore)
    }
  }

  prove acted.is_tidy()  // The slides only keep a layout tidy if it already is.
  layout = slides.settle(@layout, acted)
  check_for_spills(acted, layout)
  Morning { layout, tasks_left }
}

// It only looks one action ahead, so a morning that isn't stuck may still be past saving.
pub fn Morning.is_stuck(self) -> Bool {
  claim result == (not @tasks_left.is_empty() and every action: Action { @after(action) fails })

  not @is_finished() and @options().is_empty()
}

// Returns each action that would be accepted, with the morning that it leads to.
pub fn Morning.options(self) -> List<Option> {
  claim every option in result { @try_action(option.action) == option.next }
  claim every action: Action {
    if @try_action(action) is some(next) { result.has(Option { action, next }) }
  }

  prove every action: Action { all_actions.has(action) }
  all_actions.filter_map(action => Option { action, next: try @try_action(action) })
}

// Returns none if the action is refused.
pub fn Morning.try_action(self, action: Action) -> Morning? {
  claim if @after(action) returns next { result == next } else { result is none }

  @after(action) catch _ { none }
}

fn check_for_spills(acted: Layout, settled: Layout) {
  claim fails == any thing: Thing { would_spill(settled, thing) }
  claim if fails Spill(spill) {
    spill.acted == acted
      and spill.settled == settled
      and every thing: Thing { spill.things.has(thing) == would_spill(settled, thing) }
  }

  things = settled.spills()
  if not things.is_empty() { fail Spill { things, acted, settled } }
}

// It's the action's turn, and nothing is in its way or out of its reach.
spec fn can_do(morning: Morning, action: Action) -> Bool {
  morning.tasks_left.first() is some(task) and match action.deed {
    :move(move) => can_make(morning.layout, action.climber, move)
    :chore(chore) => task.chore == chore
      and task.climber != action.climber.partner()
      and can_perform(morning.layout, action.climber, chore)
  }
}

// This and `outcome` call the code, but the claims on each of those calls fix its whole result.
spec fn after_deed(layout: Layout, action: Action) -> Layout fails Obstacle | Hindrance {
  match action.deed {
    :move(move) => moves.make(layout, action.climber, move)
    :chore(chore) => chores.perform(layout, action.climber, chore)
  }
}

spec fn outcome(layout: Layout, action: Action) -> Layout fails Obstacle | Hindrance {
  slides.settle(layout, after_deed(layout, action))
}

spec fn spills_anything(layout: Layout) -> Bool {
  any thing: Thing { would_spill(layout, thing) }
}

spec fn spills_all(layout: Layout, things: [Thing]) -> Bool {
  every thing in things { would_spill(layout, thing) }
}
