// These tests play the real main on a simulated machine. Those about saving are in
// save_option.tests, save_command.tests and save_trouble.tests.
import server/scenarios { becomes_true, run_command, start_command }
import ./command
import ./director
import ./sitting { expect_sitting, with_game }

const crank_back = "The prompter can find no way out. Crank back with:"

const long_way_round =
  "8w 2n 2w 2n 2w f s 2e 2s 15e f 4w 2s 10w f 6e 2n 5w f 3e f 2n 6e 2n 2e 2n 6e 4s 2e f 2n "
    + "6w 2s 2w 2s 6w 2s 6w 2n 2w 2s 4w 2n f 2e 2n 2e 2s 8e 2s 2w f n 2w 2n 2e 4n 4w 2n w f 2e "
    + "4s 6e 2s 8w 2n 2e 4n 4w 4s 2w f 2n 4w 2s 2e f n 4e 2n 4w f e 2s 4w 2s 2e f n 4e 4s 2w f "
    + "3n 4e 4s 2e 4n 2e 2n f w 4s 2w 4n 4w 2n 4w f e 6s 2w f 3n 4e 4s 2w 2s 4e 2s 6e"

// Options

test "bad options are refused, and bytes that aren't text are just a mistake" with scenarios {
  with_game(() => {
    expect run_command("--reel 0").exit_code == 2
    expect run_command("--town x").exit_code == 2
    expect run_command("", input: [255, 10]).stdout.ends_with("Type help for the orders.\n")
  })
}

test "a reel past the last is refused by name, before anything is shown" with scenarios {
  with_game(() => {
    played = run_command("--town 1927 --reel 7", input: "e\n")
    expect played.exit_code == 2 and played.stdout == "" and played.stderr.contains("reel")
  })
}

// Typing

test "nothing moves while the player thinks" with scenarios {
  with_game(() => {
    process = start_command("--town 7", has_terminal: true)
    expect becomes_true(1s, () => process.terminal_output().contains("Move 0."))
    shown = process.terminal_output()
    expect process.wait_for_exit(1h) is none
    expect process.terminal_output() == shown

    process.type_text("m\n")
    expect becomes_true(1s, () => process.terminal_output().contains("Move 1."))
  })
}

test "help, look and quit have short forms, and nothing is read after quit" with scenarios {
  with_game(() => {
    expect_sitting(
      "--town 1927 --reel 1",
      ["help", "4e 4n 12w 2s 2e f", "?", "l", "", "q", "n"],
      last_line: "╚═*══════════════════════════════════════════════════*═╝",
      checksum: 0x03dd46fc,
    )
  })
}

test "orders can be typed as words, in either case" with scenarios {
  with_game(() => {
    expect_sitting(
      "--town 1927 --reel 1",
      [
        "h",
        "east EAST East east",
        "north wait",
        "undo",
        "reverse",
        "about-face",
        "undo undo undo south",
        "exit",
        "n",
      ],
      last_line: "╚═*══════════════════════════════════════════════════*═╝",
      checksum: 0x869ee532,
    )
  })
}

test "a stride stops where there's something to decide, and is undone a step at a time"
    with scenarios {
  with_game(() => {
    expect_sitting(
      "--town 1927 --reel 1",
      ["E", "N", "N", "u", "U", "E N"],
      last_line: "Move 8. NOON can about-face. 2 pieces to find. Ways on: n w",
      checksum: 0xeaf30bdb,
    )
  })
}

test "each mistake gets its correction, and moves nobody" with scenarios {
  with_game(() => {
    expect_sitting(
      "--town 1927 --reel 1",
      ["e", "e tuba", "e 100e", "0e", "e3", "reel 0", "reel 7", "reel", "town x", "town", "look"],
      last_line: "Move 1. NOON can about-face. 2 pieces to find. Ways on: e",
      checksum: 0x8d0810ff,
    )
  })
}

test "a refused move says why, and drops the rest of its line" with scenarios {
  with_game(() => {
    expect_sitting(
      "--town 1927 --reel 1",
      ["n e", "w", "4e 4n 5w", "f w", "u"],
      last_line: "Move 12. NOO can't about-face. 2 pieces to find. Ways on: w",
      checksum: 0x8a92cef6,
    )
  })
}

// Reels

test "a town is played to its end by typing, and next goes on to the next reel" with scenarios {
  solution = director.make_town(7, :mews).solution
  with_game(() => {
    played = run_command("--town 7", input: "{command.spell(solution)}\nnext\nquit\nlook\n")
    expect played.exit_code == 0 and played.stderr == ""
    expect played.stdout.contains("is home, in {solution.size} moves.")
    expect played.stdout.contains("REEL 2: HOTEL ROW")
    expect played.stdout.lines().last_items(2)[0].contains("Please take your hats with you.")
  })
}

test "reels 3 to 5 each show their own town, gags and cards" with scenarios {
  with_game(() => {
    expect_sitting(
      "--town 1 --reel 3",
      ["4n w", "U", "next", "m", "town 1", "next", "12w s", "U", "scores"],
      last_line: "Finished 0 of 6, in 0 moves.",
      checksum: 0xed24d302,
    )
  })
}

test "the last reel closes with THE END, and has no next" with scenarios {
  route = "5e 4s 2e 4s 4e f 2w 4n 2w 2n 8w 2s 4w 2s 6w f 2e 2n 4e 2n 4e 2s 2e 2s 2w 2s "
    + "f 2w 2n 2w 6s 2w f 4w 2s 10w f 5e 2n 4e 4n 6w 2n 3e"
  with_game(() => {
    expect_sitting(
      "--town 10 --reel 6",
      ["next", route, "m", "hint", "next", "scores"],
      last_line: "Finished 1 of 6, in 136 moves.",
      checksum: 0x82837dc2,
    )
  })
}

test "without a save, each reel keeps its film while the player is in another" with scenarios {
  with_game(() => {
    expect_sitting(
      "--town 1927",
      [
        "4e 4n 5w", "next", "m", "town 182", "reel 1", "w 2s", "town 1927", "reel 1", "U", "scores",
        "restart", "replay", "scores",
      ],
      last_line: "Finished 0 of 6, in 0 moves.",
      checksum: 0x8cbc5a4a,
    )
  })
}

// The finale

test "a pipe gets every line of the finale, in order" with scenarios {
  typed = command.spell(director.make_town(7, :mews).solution)
  var game = Game(7, :mews)
  reply = game.respond(typed)
  lines = reply.lines + reply.finale.flat_map(slide => slide.lines) + reply.epilogue
  with_game(() => {
    expect run_command("--town 7", input: "{typed}\n").stdout.ends_with("{lines.join("\n")}\n")
  })
}

test "on a terminal, the finale takes its time" with scenarios {
  solution = director.make_town(7, :mews).solution
  with_game(() => {
    process = start_command("--town 7", has_terminal: true)
    process.type_text("{command.spell(solution)}\n")
    expect not becomes_true(3s, () => process.terminal_output().contains("END OF REEL 1"))
    expect becomes_true(1m, () => process.terminal_output().contains("END OF REEL 1"))
  })
}

// Hints

test "a hint asks for the fewest undos, however few or many that is" with scenarios {
  set_time_limit(120s)
  with_game(() => {
    expect_sitting(
      "--town 1007",
      ["6e n f 5w 2s 4e 4s 6e f 4w 4n 8w 2s 2e", "hint", "7u", "hint"],
      last_line: "{crank_back} u",
      checksum: 0xf9b9bdc1,
    )
    expect_sitting(
      "--town 24 --reel 6",
      [long_way_round, "hint"],
      last_line: "{crank_back} 8u",
      checksum: 0xca96259b,
    )
    expect_sitting(
      "--town 7",
      [
        "m 5e 2s 2e 2n 2e 4n f 2s 2w 2n 8w 2s 10e 6n 2w f 2s 2w 2n 8w 2s 8e 2n 8w 2s 2e 2s 6e",
        "hint",
      ],
      last_line: "{crank_back} 52u",
      checksum: 0x4dc93a27,
    )
  })
}

test "a hint is the same when it's asked again, even after a visit to another reel" with scenarios {
  set_time_limit(120s)
  with_game(() => {
    expect_sitting(
      "--town 4627",
      ["2e f w 2s 3e f 2n 4e 2n 6e f 4w 2s 2e 2s 8w 2n", "hint", "hint"],
      last_line: "{crank_back} 2u",
      checksum: 0x0f378641,
    )
    expect_sitting(
      "--town 18 --reel 2",
      [
        "2e m 3e 4s 6w 2s 4w 2n 2w 4n f 2e 2s 4e 2n 6e 2s 4e 4n f 2e 4n",
        "hint",
        "next",
        "reel 2",
        "hint",
      ],
      last_line: "{crank_back} 6u",
      checksum: 0x1cc4d718,
    )
  })
}

test "a hint in a later sitting still asks for the fewest undos" with scenarios {
  set_time_limit(120s)
  with_game(() => {
    expect_sitting(
      "--town 20 --save parade.sav",
      ["2n m 2n 8e 2s 6w", "hint"],
      last_line: "{crank_back} 6u",
      checksum: 0x38cadfc2,
    )
    expect_sitting(
      "--save parade.sav",
      ["hint", "2u", "hint"],
      last_line: "{crank_back} 4u",
      checksum: 0xb63711df,
    )
  })
}
