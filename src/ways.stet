// What it means for a breakfast to be finishable or lost. Only claims and proofs use this.
import ./morning { Action, Morning }

// Where the actions lead under the real rules, or none if one of them is refused.
pub spec fn played(start: Morning, actions: [Action]) -> Morning? {
  last = actions.last() else return start
  before = try played(start, actions[..actions.size - 1])
  before.try_action(last)
}

pub spec fn finishes(start: Morning, way: [Action]) -> Bool {
  played(start, way) is some(end) and end.tasks_left.is_empty()
}

// Unlike a list in the code, this can have any length.
pub spec data Attempt { actions: List<Action> }

pub spec fn is_lost(start: Morning) -> Bool {
  every attempt: Attempt { not finishes(start, attempt.actions) }
}

pub spec fn leads_to(morning: Morning, next: Morning) -> Bool {
  any action: Action { morning.try_action(action) == next }
}

// The morning isn't finished, and no action from it leaves the set.
pub spec fn is_confined(morning: Morning, mornings: Set<Morning>) -> Bool {
  not morning.tasks_left.is_empty() and every action: Action {
    if morning.try_action(action) is some(next) { mornings.has(next) }
  }
}

pub proof fn play_goes_on(start: Morning, first: [Action], middle: Morning, rest: [Action]) {
  require played(start, first) == middle
  claim played(start, first + rest) == played(middle, rest)

  if rest.size > 0 { play_goes_on(start, first, middle, rest[..rest.size - 1]) }
}

// A way's first move is accepted, and the rest of it is a way from there.
pub proof fn way_goes_on(start: Morning, way: [Action]) {
  require finishes(start, way), way.size > 0
  claim start.try_action(way[0]) is some(next) and finishes(next, way[1..])

  first_move_is_played(start, way)
  if played(start, [way[0]]) is some(next) { play_goes_on(start, [way[0]], next, way[1..]) }
}

proof fn first_move_is_played(start: Morning, actions: [Action]) {
  require actions.size > 0, played(start, actions) is not none
  claim played(start, [actions[0]]) is not none

  if actions.size > 1 { first_move_is_played(start, actions[..actions.size - 1]) }
}

pub proof fn lost_stays_lost(morning: Morning, next: Morning) {
  require is_lost(morning), leads_to(morning, next)
  claim is_lost(next)

  prove every action: Action {
    if morning.try_action(action) == next { is_lost(next) }
  } by {
    prove every attempt: Attempt { not finishes(next, attempt.actions) } by {
      play_goes_on(morning, [action], next, attempt.actions)
    }
  }
}

pub proof fn confined_is_lost(start: Morning, mornings: Set<Morning>) {
  require mornings.has(start), every morning in mornings { is_confined(morning, mornings) }
  claim is_lost(start)

  prove every attempt: Attempt { not finishes(start, attempt.actions) } by {
    never_escapes(start, mornings, attempt.actions)
  }
}

proof fn never_escapes(start: Morning, mornings: Set<Morning>, actions: [Action]) {
  require mornings.has(start), every morning in mornings { is_confined(morning, mornings) }
  claim if played(start, actions) is some(end) { mornings.has(end) }

  if actions.size > 0 { never_escapes(start, mornings, actions[..actions.size - 1]) }
}
