// Sittings that start with --save FILE.
import server/scenarios {
  becomes_true, check_all_or_nothing, main_host, read_file_bytes, run_command, start_command,
  write_file,
}
import tasks
import ./command
import ./director
import ./routes { way_home_in_182 }
import ./sitting { expect_refusal, expect_sitting, letter, save_with_a_bad_route, with_game }

// Resuming

test "play resumes where it was, unless the options say otherwise" with scenarios {
  (options, reel, town) =
    each(("", 2, 7), ("--reel 1", 1, 7), ("--town 7", 1, 7), ("--town 8 --reel 3", 3, 8))
  with_game(() => {
    expect run_command("--save s --town 7 --reel 2").exit_code == 0
    shown = run_command("--save s {options}").stdout
    expect shown.contains("REEL {reel}:") and shown.contains("~ town {town} ~")
  })
}

test "films, bests and prompted marks carry over from one sitting to the next" with scenarios {
  with_game(() => {
    expect_sitting(
      "--save parade.sav --town 182",
      ["hint", "w 2s 10e 2n 2e 2n f", "next", "s 4w"],
      last_line: "Move 5. NOON can about-face. 3 pieces to find. Ways on: n w",
      checksum: 0xd4760b4f,
    )
    expect_sitting(
      "--save parade.sav",
      ["reel 1", "99u", way_home_in_182, "scores", "town 1927", "4e"],
      last_line: "Move 4. NOON can about-face. 2 pieces to find. Ways on: n e s",
      checksum: 0x70cd9fe3,
    )
    expect_sitting(
      "--save parade.sav --town 182",
      ["u w", "restart", way_home_in_182, "hint", "u m w", "restart", "w", "replay"],
      last_line: "Move 1. NOON can about-face. 2 pieces to find. Ways on: n s w",
      checksum: 0x4562bde7,
    )
    expect_sitting(
      "--save parade.sav --reel 2",
      [
        "3n f 2e 2s 6w 4n f 6e 2n 4w 4n 2w 2n 2e f 2e 4s 6e 2n 4e 2s 2w f 4w 2n m w",
        "hint",
        "2u w",
        "scores",
        "town 1927",
        "scores",
      ],
      last_line: "Finished 0 of 6, in 0 moves.",
      checksum: 0x00c5168c,
    )
  })
}

// Files that are refused

test "a file that isn't a good save is refused, and left as it is" with scenarios {
  with_game(() => {
    write_file("letter.txt", "Dear Mayor, the bandstand is missing again.\n")
    expect_refusal("letter.txt", "this isn't a save")
    write_file("empty.sav", "")
    expect_refusal("empty.sav", "this isn't a save")
    write_file("short.sav", save_with_a_bad_route()[..50])
    expect_refusal("short.sav", "this save is damaged")
    write_file("forged.sav", save_with_a_bad_route())
    expect_refusal("forged.sav", "reel 1 of town 182 is damaged")
    expect_refusal("nowhere/parade.sav", "no such file or folder")
  })
}

test "a sitting that can't start names its file as it was given" with scenarios {
  file = each("letter.txt", "saves/other.sav", "parade.sav", "./parade.sav")
  with_game(() => {
    for name in ["letter.txt", "saves/other.sav", "parade.sav"] { write_file(name, letter) }
    played = run_command("--save {file}", input: "save\n")
    expect played.exit_code == 2 and played.stdout == ""
    expect played.stderr == "parade: {file}: this isn't a save\n"
  })
}

test "of several sittings that start on one new file, just one plays" with scenarios {
  with_game(() => {
    sittings = simulate(only: [], () => {
      started = List.filled_by(3, _ => start_command("--save s --town 182"))
      for sitting in started { sitting.type_text("m\nm\nm\n") }
      _ = tasks.sleep(1m)
      started
    })

    [winner] = sittings.filter(sitting => sitting.exit_code() is none) else panic("one is playing")
    expect winner.stdout().contains("Move 3.")
    expect sittings.count(sitting => sitting.exit_code() == 2 and sitting.stdout() == "") == 2
    expect_refusal("s", "another sitting is using it")
    expect run_command("--save neighbor --town 182").exit_code == 0
  })
}

// Kills and faults

test "a kill during the finale loses nothing" with scenarios {
  solution = director.make_town(7, :mews).solution
  with_game(() => {
    process = start_command("--save s --town 7", has_terminal: true)
    process.type_text("{command.spell(solution)}\n")
    expect becomes_true(1s, () => process.terminal_output().contains("is home"))
    process.signal(:kill)
    expect process.wait_for_exit(1s) is not none
    shown = run_command("--save s", input: "replay\n").stdout
    expect shown.contains("Route: {command.spell(solution)}\n")
    expect shown.ends_with("is home, in {solution.size} moves.\n")
  })
}

test "a failed write ends the sitting before its reply, and keeps the last save" with scenarios {
  with_game(() => {
    process = start_command("--save s --town 7")
    expect becomes_true(1s, () => process.stdout().contains("Move 0."))
    (shown, saved) = (process.stdout(), read_file_bytes("s"))
    main_host().edit_disk(disk => { disk.free_bytes = 0 })
    process.type_text("m\n")
    expect process.wait_for_exit(1s) == 2 and process.stderr().contains("parade: s: ")
    expect process.stdout() == shown and read_file_bytes("s") == saved
  })
}

test "a save is whole after a kill, a power cut or a disk fault at any point" with scenarios {
  set_time_limit(120s)
  is_new = each(true, false)
  with_game(() => {
    if not is_new {
      expect run_command("--save s --town 55", input: "m\n").exit_code == 0
    }

    check_all_or_nothing("--save s --town 7")
  })
}
