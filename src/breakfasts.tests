import ./layout { Climber, Thing }

test "each breakfast is finished by its route, and not before its last step" {
  breakfast = all[each(0..all.size)]
  expect breakfast.is_finished_by_route()
  cut_short = Breakfast { ..breakfast, route: breakfast.route[..breakfast.route.size - 1] }
  expect not cut_short.is_finished_by_route()
}

test "a route with a refused action doesn't count" {
  route = parse_route("ana right") + all[0].route
  expect not Breakfast { ..all[0], route }.is_finished_by_route()
}

test "the stove, water and oats start in corners" {
  square = all[each(0..all.size)].start.layout.square_of(each(Thing.stove, Thing.water, Thing.oats))
  expect square.right.abs() == 2 and square.out.abs() == 1
}

test "each breakfast has something for each climber to eat or drink" {
  climber = each(Climber.all)
  tasks = all[each(0..all.size)].start.tasks_left
  expect tasks.any(task => task.chore is :eat | :drink and task.climber == climber)
}
