// These tests run the real main on a simulated machine.
import server/scenarios { becomes_true, run_command, start_command }
import ./command
import ./director

fn with_game(scene: fn()) { scenarios.run(main, autostart: false, scene) }

test "a town is played to its end by typing, and next goes on to the next reel" with scenarios {
  solution = director.make_town(7, :mews).solution
  with_game(() => {
    played = run_command("--town 7", input: "{command.spell(solution)}\nnext\nquit\nlook\n")
    expect played.exit_code == 0 and played.stderr == ""
    expect played.stdout.contains("is home, in {solution.size} moves.")
    expect played.stdout.contains("REEL 2: HOTEL ROW")
    expect played.stdout.lines().last_items(2)[0].contains("Please take your hats with you.")
  })
}

test "a pipe gets every line of the finale, in order" with scenarios {
  typed = command.spell(director.make_town(7, :mews).solution)
  var game = Game(7, :mews)
  reply = game.respond(typed)
  lines = reply.lines + reply.finale.flat_map(slide => slide.lines) + reply.epilogue
  with_game(() => {
    expect run_command("--town 7", input: "{typed}\n").stdout.ends_with("{lines.join("\n")}\n")
  })
}

test "nothing moves while the player thinks" with scenarios {
  with_game(() => {
    process = start_command("--town 7", has_terminal: true)
    expect becomes_true(1s, () => process.terminal_output().contains("Move 0."))
    shown = process.terminal_output()
    expect process.wait_for_exit(1h) is none
    expect process.terminal_output() == shown

    process.type_text("m\n")
    expect becomes_true(1s, () => process.terminal_output().contains("Move 1."))
  })
}

test "bad options are refused, and bytes that aren't text are just a mistake" with scenarios {
  with_game(() => {
    expect run_command("--reel 0").exit_code == 2
    expect run_command("--town x").exit_code == 2
    expect run_command("", input: [255, 10]).stdout.ends_with("Type help for the orders.\n")
  })
}

test "on a terminal, the finale takes its time" with scenarios {
  solution = director.make_town(7, :mews).solution
  with_game(() => {
    process = start_command("--town 7", has_terminal: true)
    process.type_text("{command.spell(solution)}\n")
    expect not becomes_true(3s, () => process.terminal_output().contains("END OF REEL 1"))
    expect becomes_true(1m, () => process.terminal_output().contains("END OF REEL 1"))
  })
}
