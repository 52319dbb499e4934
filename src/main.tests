import server/scenarios { becomes_true, run_command, start_command }

fn with_game(scene: fn()) { scenarios.run(main, autostart: false, scene) }

test "the game ends at quit, or at the end of the input" with scenarios {
  with_game(() => {
    ended = run_command("")
    expect ended.exit_code == 0 and ended.stdout.contains("Breakfast 1 of 5: First Light")
    expect run_command("", input: "quit\nana take water\n") == ended
  })
}

test "each line is answered before the next is typed" with scenarios {
  with_game(() => {
    process = start_command("3")
    expect becomes_true(1s, () => process.stdout().contains("Would slide: stove right"))
    process.type_text("ben take kettle\r\n")
    expect becomes_true(1s, () => process.stdout().contains("Ben takes the kettle."))
    process.type_bytes([0xff, '\n'])
    expect becomes_true(1s, () => process.stdout().contains("I don't know that one."))
    process.close_input()
    expect process.wait_for_exit(1s) == 0
  })
}

test "a breakfast that doesn't exist is refused" with scenarios {
  with_game(() => {
    outcome = run_command(each("0", "6", "toast"))
    expect outcome.exit_code == 2 and outcome.stdout == ""
  })
}

test "the usage fits in 80 columns" with scenarios {
  with_game(() => {
    usage = run_command("--help").stdout
    expect usage.contains("A balance puzzle")
    expect usage.lines().filter(line => line.char_count() > 80) == []
  })
}

test "all that the program prints fits in 80 columns, however it's started and whatever is typed" (
  lines: List<Text>,
) with scenarios {
  with_game(() => {
    for arguments in ["", "1", "2", "3", "4", "5", "6", "toast", "1 2", "--toast", "-h", "--help"] {
      outcome = run_command(arguments, input: "help\nlist\nhint\n{lines.join("\n")}")
      printed = outcome.stdout + outcome.stderr

      // The list of what wasn't played stays on one line, so that it can be typed back.
      wrapped = printed.lines().filter(line => not line.starts_with("Not played: "))
      expect printed != "" and wrapped.filter(line => line.char_count() > 80) == []
    }
  })
}
