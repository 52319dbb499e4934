// The puzzles. Each comes with a route that finishes it, which is played as the program is built.
import ./chores { Task }
import ./commands
import ./morning { Action, Morning }
import ./picture
import ./ways { finishes, played }

// The route sets par and is what hints follow from the start. It needn't be the shortest.
pub data Breakfast { title: Text, story: Text, start: Morning, route: List<Action> }

const porridge_for_two = [
  Task { chore: :fill },
  Task { chore: :boil },
  Task { chore: :stir },
  Task { chore: :eat, climber: :ana },
  Task { chore: :eat, climber: :ben },
]

const tea_for_two = [
  Task { chore: :fill },
  Task { chore: :boil },
  Task { chore: :brew },
  Task { chore: :drink, climber: :ben },
  Task { chore: :drink, climber: :ana },
]

const one_of_each = [
  Task { chore: :fill },
  Task { chore: :boil },
  Task { chore: :brew },
  Task { chore: :drink, climber: :ana },
  Task { chore: :fill },
  Task { chore: :boil },
  Task { chore: :stir },
  Task { chore: :eat, climber: :ben },
]

pub const all: List<Breakfast> = [
  Breakfast {
    title: "First Light",
    story: "Ana wakes beside the water and the kettle. Who packed the oats over there?",
    start: arrange(porridge_for_two, """
      oats .   . .      water:2
      bag  ben . kettle ana
      mug  .   . .      stove
      """),
    route: parse_route("""
      ana take water, ana fill
      ana put in, ana take kettle, ana boil
      ben in, ben take oats, ana left, ben out, ben put right, ben take bag, ana stir
      ana put right, ana take oats, ana eat
      ana put left, ben put in, ben take oats, ben eat
      """),
  },
  Breakfast {
    title: "Tea for Two",
    story: "It's too cold for anything but tea, and there's one mug, which spills easily.",
    start: arrange(tea_for_two, """
      kettle bag . mug water:2
      ana    .   . ben .
      oats   .   . .   stove
      """),
    route: parse_route("""
      ana take kettle, ben right, ben take water, ana right, ben left, ben left, ben out
      ana right, ana right, ben in, ben fill
      ben put left, ana boil
      ben take mug, ana brew
      ben drink
      ana put right, ana take mug, ana drink
      """),
  },
  Breakfast {
    title: "A Windy Night",
    story: "The wind has left everything askew, and the stove is already on the move.",
    start: arrange(porridge_for_two, """
      stove .   .   .   water:4
      .     .   .   ben kettle
      oats  bag ana mug .
      """),
    route: parse_route("""
      ben take kettle, ben in, ben put out, ben take water, ana take bag, ana left, ben fill
      ben put right, ben take kettle, ben out, ben left, ana put right, ana take oats, ana in
      ben boil
      ben stir
      ana eat
      ben put right, ana pass, ben eat
      """),
  },
  Breakfast {
    title: "The Far Corners",
    story: "They made camp in the dark, and nothing is anywhere near anything else.",
    start: arrange(porridge_for_two, """
      stove   mug ana .   oats
      .       .   .   .   kettle
      water:2 bag .   ben .
      """),
    route: parse_route("""
      ana out, ana left, ben in, ana take bag, ana put in, ana out, ana take water, ana in
      ana right, ben out, ana fill
      ana put right, ana take kettle, ben right, ana left, ana boil
      ana right, ben left, ana stir
      ana put left, ana take oats, ana eat
      ana put out, ana in, ben take oats, ben eat
      """),
  },
  Breakfast {
    title: "Summit Day",
    story: "Ana wants tea, Ben wants porridge, and the kettle only holds enough for one.",
    start: arrange(one_of_each, """
      .       ben kettle .   oats
      .       .   .      bag mug
      water:4 .   .      ana stove
      """),
    route: parse_route("""
      ana take stove, ana put left, ana right, ana take mug, ana put left, ana in, ana take bag
      ana left, ana put right, ben left, ben out, ben take water, ben right, ben fill
      ana left, ana take water, ana put right, ben take kettle, ben boil
      ana take mug, ben brew
      ana drink
      ana put in, ana take water, ana fill
      ana put out, ana right, ana take oats, ana put left, ben boil
      ben stir
      ben put left, ben take oats, ben eat
      """),
  },
]

fn arrange(tasks: [Task], drawing: Str) -> Morning { Morning.new(picture.parse(drawing), tasks) }

fn parse_route(text: Str) -> List<Action> {
  text.lines().flat_map(line => {
    commands.parse_actions(line) catch _ { panic("a route has a mistake in it") }
  })
}

// Returns the rest of the route from each morning that it passes through.
pub fn Breakfast.route_from_each_stop(self) -> Map<Morning, List<Action>> {
  require @is_finished_by_route()
  claim every stop, rest in result { finishes(stop, rest) }

  var rests = Map<Morning, List<Action>>(), on_route = @start
  for done, action in @route {
    proof ways.way_goes_on(on_route, @route[done..])
    rests[on_route] = @route[done..]
    on_route = on_route.try_action(action) else panic("a route is never refused")
  }

  rests
}

pub fn Breakfast.is_finished_by_route(self) -> Bool {
  claim if result { finishes(@start, @route) }

  var morning = @start
  for done, action in @route {
    invariant played(@start, @route[..done]) == morning

    morning = morning.try_action(action) else return false
  }

  morning.is_finished()
}

const all_are_finished = all.all(breakfast => breakfast.is_finished_by_route())

pub proof fn every_breakfast_can_be_finished() { claim all_are_finished }
