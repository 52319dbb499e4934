import ./picture

test "the screen shows the weights, the tilt, what would slide and the next task" {
  layout = picture.parse("""
    .     .   ana+kettle:1 .       .
    stove .   bag          ben     .
    .     mug oats         water:3 .
    """)

  expect draw(Morning.new(layout, [Task { chore: :boil }])) == """
    ######################### the wall (in) ##########################
    +------------+------------+------------+------------+------------+
    |            |            | ANA 6      |            |            |
    |            |            | +kettle~ 2 |            |            |
    +------------+------------+------------+------------+------------+
    | stove 2    |            | bag 4      | BEN 8      |            |
    | >>>        |            |            |            |            |
    +------------+------------+------------+------------+------------+
    |            | mug 1      | oats 2     | water~ 4   |            |
    |            |            |            |            |            |
    +------------+------------+------------+------------+------------+
    ......................... the drop (out) .........................
    Tilt:        left ............==|==....O....... right  7° right
                   in ............=O|==............ out    1° in
    Would slide: stove right
    Can spill:   water past 14°, kettle past 8°
    Next task:   Boil the kettle (type: ana boil, or ben boil)
                 Hold the kettle next to the stove, within 2° (too steep now).
    """
}

test "a task that names a climber is shown for them alone" {
  task = Task { chore: :eat, climber: :ben }
  expect task_title(task) == "Ben eats" and task_command(task) == "ben eat"
  expect task_needs(:eat, Tilt { out: -5 }) == "Hold the oats, within 5° (level enough)."
  expect task_needs(:eat, Tilt { out: -6 }) == "Hold the oats, within 5° (too steep now)."
}

test "no tilt that doesn't spill is off the gauge" {
  expect Thing.all.filter_map(thing => thing.spills_past).max() == gauge_reach
}
