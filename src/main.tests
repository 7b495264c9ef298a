// These tests run the real main on a simulated machine.
import server/scenarios { becomes_true, run_command, start_command }

fn with_game(scene: fn()) { scenarios.run(main, autostart: false, scene) }

test "it answers each line as it arrives, until you quit" with scenarios {
  with_game(() => {
    game = start_command("--seed 1")
    expect becomes_true(1s, () => game.stdout().ends_with("Play 1, 2 or 3.\n"))
    game.type_text("hook\r\n")
    expect becomes_true(1s, () => game.stdout().contains("Clash 2 of 8"))
    game.type_text("quit\n")
    expect game.wait_for_exit(1s) == 0
  })
}

test "outside a spar, the end of the input is the same as quit" with scenarios {
  with_game(() => {
    expect run_command("--seed 5", input: "1\n2")
      == run_command("--seed 5", input: "1\n2\nquit\n3\n")
  })
}

test "the end of the input in a spar gives the real season's report" with scenarios {
  with_game(() => {
    ended = run_command("--seed 4", input: "1\n".repeat(8) + "spar\n2\n")
    expect ended.exit_code == 0 and not ended.stdout.contains("Sparring over")
    expect ended.stdout.contains("Sparring. Play 1, 2 or 3, or type stop.\n\n=== Season report ===")
    expect ended.stdout.ends_with(
      "Hearts: you 3, Basalt 12\nYou wandered off before Magnolia could choose.\n"
    )
  })
}

test "a seed that isn't a whole number is refused" with scenarios {
  with_game(() => {
    expect run_command(each("--seed x", "--seed -1")).exit_code == 2
  })
}

test "a seed can be any 64-bit number, and no larger" with scenarios {
  with_game(() => {
    largest = run_command("--seed 18446744073709551615")
    expect largest.stdout.starts_with("LOCKED HORNS, season 18446744073709551615\n")

    too_large = run_command("--seed 18446744073709551616")
    expect too_large.exit_code == 2 and too_large.stdout == ""
    expect too_large.stderr.contains("--seed is out of range")
  })
}
