// Finds out whether a morning can be finished, by playing ahead under the real rules.
import ./breakfasts { Breakfast }
import ./chores { Task }
import ./layout { Climber, Layout, Thing }
import ./morning { Action, Morning, Option }
import ./platform { Square }
import ./ways { finishes, is_confined, is_lost, played }

// A search gives up once it has seen more positions than this. The limit isn't a time, so that the
// same lines always get the same replies.
pub const max_positions = 100_000

// Every sequence of up to this many moves is tried, in case it finishes or joins par's route.
const lookahead = 4

// A way is the actions that finish the breakfast, so a finished one has an empty way.
pub type Outlook = way(List<Action>) | lost | unknown

pub spec fn is_true_of(outlook: Outlook, morning: Morning) -> Bool {
  match outlook {
    :way(way) => finishes(morning, way)
    :lost => is_lost(morning)
    :unknown => true
  }
}

// A morning that a search has reached, and the actions that led to it.
data Trail { actions: List<Action>, end: Morning }

fn Trail.then(self, take option: Option) -> Trail {
  Trail { actions: @actions + [option.action], end: option.next }
}

// Returns the shortest of the ways that finish or join par's route within the lookahead. Of equals,
// it's the one that joins soonest, so that a player on the route is kept on it.
pub fn nearby_way(start: Morning, breakfast: Breakfast) -> List<Action>? {
  claim if result is some(way) { finishes(start, way) }

  route_from = breakfast.route_from_each_stop()
  var seen = Set.of([start]), trails: List<Trail> = [Trail { actions: [], end: start }]
  var best: List<Action>? = none
  for depth in 0..=lookahead {
    invariant every trail in trails { played(start, trail.actions) == trail.end }

    var longer = List<Trail>()
    for trail in trails {
      invariant every each in longer { played(start, each.actions) == each.end }
      invariant if best is some(way) { finishes(start, way) }

      if trail.end.is_finished() {
        best = shorter(best, trail.actions)
      } else if route_from.get(trail.end) is some(rest) {
        proof ways.play_goes_on(start, trail.actions, trail.end, rest)
        best = shorter(best, trail.actions + rest)
      }

      if depth == lookahead { continue }
      for option in take trail.end.options() {
        if seen.add(option.next) { longer.push(trail.then(option)) }
      }
    }

    trails = longer
  }

  best
}

// The first wins a tie.
pub fn shorter(take first: List<Action>?, take second: List<Action>) -> List<Action> {
  way = first else return second
  if way.size <= second.size { way } else { second }
}

// A trail that has yet to be explored. Those with lower scores go first, and then older ones.
data Lead { trail: Trail, score: Int, serial: Int }

fn goes_first(a: Lead, b: Lead) -> Bool { (a.score, a.serial) < (b.score, b.serial) }

// Tries the most promising mornings first. None is left out, so running out of them means that
// there's no way.
pub fn explore(start: Morning, limit: Int = max_positions) -> Outlook {
  claim is_true_of(result, start)

  var seen = Set.of([start]), leads = Heap<Lead>()
  leads.push(Lead { trail: Trail { actions: [], end: start }, score: 0, serial: 0 }, goes_first)
  while leads.pop(goes_first) is some(lead) {
    invariant every each in leads.items() { played(start, each.trail.actions) == each.trail.end }

    // Once nothing is waiting, no play can leave what's been seen, and none of it is finished.
    invariant every morning in seen {
      is_confined(morning, seen) or is_waiting(morning, leads.items())
    }

    if lead.trail.end.is_finished() { return :way(lead.trail.actions) }
    if seen.size > limit { return :unknown }
    options = lead.trail.end.options()
    for done, option in options {
      invariant seen.has(start)
      invariant every each in leads.items() { played(start, each.trail.actions) == each.trail.end }
      invariant every each in options[..done] { seen.has(each.next) }
      invariant every morning in seen {
        morning == lead.trail.end
          or is_confined(morning, seen)
          or is_waiting(morning, leads.items())
      }

      if seen.add(option.next) {
        trail = lead.trail.then(option)
        leads.push(Lead { score: trail.score(), trail, serial: seen.size }, goes_first)
      }
    }
  }

  proof ways.confined_is_lost(start, seen)
  :lost
}

spec fn is_waiting(morning: Morning, leads: [Lead]) -> Bool {
  leads.count(lead => lead.trail.end == morning) > 0
}

// The weights here and below were tuned on random play. They only affect which way is found, and
// how soon.
fn Trail.score(self) -> Int {
  task = @end.tasks_left.first() else return 0
  tilt = @end.layout.tilt()
  limit = task.chore.tilt_limit
  excess_tilt = max(tilt.right.abs() - limit, 0) + max(tilt.out.abs() - limit, 0)
  100 * @end.tasks_left.size + 4 * moves_to_set_up(@end.layout, task) + excess_tilt + @actions.size
}

// Guesses how many moves would put the task's things at hand, if nothing were in the way.
fn moves_to_set_up(layout: Layout, task: Task) -> Int {
  source = layout.square_of(task.chore.holding)
  fetching = match task.climber {
    some(climber) => moves_to_fetch(layout, climber, task.chore.holding)
    none => min(
      moves_to_fetch(layout, :ana, task.chore.holding),
      moves_to_fetch(layout, :ben, task.chore.holding),
    )
  }

  carrying = match task.chore.effect {
    :pour(_, target) => squares_apart(source, layout.square_of(target)) - 1
    :heat => squares_apart(source, layout.square_of(:stove))
      - 1
      + Int(layout.item(:stove).place is :held(_))
    :swallow(_) => 0
  }

  fetching + carrying
}

fn moves_to_fetch(layout: Layout, climber: Climber, thing: Thing) -> Int {
  held = layout.held_by(climber)
  if held == thing { return 0 }
  squares_apart(layout.person(climber).square, layout.square_of(thing)) + Int(held is not none)
}

fn squares_apart(a: Square, b: Square) -> Int { (a.right - b.right).abs() + (a.out - b.out).abs() }
