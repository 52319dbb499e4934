import random
import ./breakfasts
import ./samples {
  actions_in, after_all, least_count, losing_opening, reachable_from, scattered_mornings, stops_of,
}

fn lost_morning() -> Morning {
  after_all(breakfasts.all[1].start, actions_in(losing_opening))
}

test "a way is found from the start of each breakfast" {
  start = breakfasts.all[each(0..breakfasts.all.size)].start
  :way(way) = explore(start) else panic("no way was found")
  end = after_all(start, way)
  expect end.is_finished() and explore(end) == :way([])
}

test "a morning is only called lost once all that it leads to has been seen" {
  reached = reachable_from(lost_morning())
  expect reached.size == 2028 and not reached.any(morning => morning.is_finished())
  expect explore(lost_morning(), limit: 2028) == :lost
  expect explore(lost_morning(), limit: 2027) == :unknown
}

test "every way finishes and no lost morning can, wherever things are" {
  var ways = 0, losses = 0
  for morning in scattered_mornings().first_items(300) {
    match explore(morning) {
      :way(way) => {
        expect after_all(morning, way).is_finished()
        ways += 1
      }
      :lost => {
        expect not reachable_from(morning).any(reached => reached.is_finished())
        losses += 1
      }
      :unknown => panic("the search gave up")
    }
  }

  expect ways > 0 and losses > 0
}

test "the nearby way from a morning on par's route is the rest of that route" {
  breakfast = breakfasts.all[each(0..breakfasts.all.size)]
  for done, stop in stops_of(breakfast) {
    expect nearby_way(stop, breakfast) == breakfast.route[done..]
  }
}

test "the nearby way is the best that any four moves give, on walks away from each route" {
  breakfast = breakfasts.all[each(0..breakfasts.all.size)]
  stops = stops_of(breakfast)
  var rng = random.new(1)
  for stop in stops {
    var morning = copy stop
    for _ in 0..12 {
      morning = rng.choice(morning.options())?.next else break
      nearby = nearby_way(morning, breakfast)
      expect nearby.map(way => way.size) == least_count(morning, stops)
      if nearby is some(way) { expect after_all(morning, way).is_finished() }
    }
  }
}
