import server/scenarios { becomes_true, run_command, start_command }
import ./reader { too_wide }
import ./typing { enter }

fn with_game(scene: fn()) { scenarios.run(main, autostart: false, scene) }

test "the game ends at quit, or at the end of the input" with scenarios {
  with_game(() => {
    ended = run_command("")
    expect ended.exit_code == 0 and ended.stdout.contains("Breakfast 1 of 5: First Light")
    expect run_command("", input: "quit\nana take water\n") == ended
  })
}

test "the program begins with the welcome, the breakfast's tasks and the screen" with scenarios {
  var game = Game.new(2)
  view = enter(edit game, "look")
  with_game(() => {
    expect run_command("2").stdout == """
      BREAKFAST ON THE CLIFF
      Ana and Ben wake on a platform that hangs from one point, far up a wall.
      Type things like "ana left", "ben take stove", "ben put out" or "ben pass".
      Type help for the rest.

      Breakfast 2 of 5: Tea for Two
      It's too cold for anything but tea, and there's one mug, which spills easily.
        1. Fill the kettle
        2. Boil the kettle
        3. Brew the tea
        4. Ben drinks
        5. Ana drinks

      {view}\n\n
      """
  })
}

test "each line is answered before the next is typed" with scenarios {
  with_game(() => {
    process = start_command("3")
    expect becomes_true(1s, () => process.stdout().contains("Would slide: stove right"))
    process.type_text("ben take kettle\r\n")
    expect becomes_true(1s, () => process.stdout().contains("Ben takes the kettle."))
    process.type_bytes([0xff, '\n'])
    expect becomes_true(1s, () => process.stdout().contains("I don't know that one."))
    process.close_input()
    expect process.wait_for_exit(1s) == 0
  })
}

test "a breakfast that doesn't exist is refused" with scenarios {
  with_game(() => {
    outcome = run_command(each("0", "6", "toast"))
    expect outcome.exit_code == 2 and outcome.stdout == ""
  })
}

test "the usage fits in 80 columns" with scenarios {
  with_game(() => {
    usage = run_command("--help").stdout
    expect usage.contains("A balance puzzle")
    expect too_wide(usage) == []
  })
}

test "however it's played, only the list of what wasn't played is wider than 80 columns" (
  lines: List<Text>,
) with scenarios {
  with_game(() => {
    for arguments in ["", "1", "2", "3", "4", "5", "6", "toast", "1 2", "--toast", "-h", "--help"] {
      outcome = run_command(arguments, input: "help\nlist\nhint\n{lines.join("\n")}")
      printed = outcome.stdout + outcome.stderr

      // The list of what wasn't played stays on one line, so that it can be typed back.
      expect printed != "" and too_wide(printed).all(line => line.starts_with("Not played: "))
    }
  })
}
