// Sittings in which `save` is typed.
import tasks
import server/scenarios { main_host, read_file_bytes, run_command, start_command, write_file }
import ./routes { way_home_in_182 }
import ./sitting {
  ask, expect_refusal, expect_sitting, letter, resumed_at, said_already, said_saved,
  save_with_a_bad_route, with_game, would_lose,
}

// The sitting goes on as if `save` hadn't been typed, and the file is left as it is.
fn expect_not_saved(typed: Str, reason: Str) {
  before = read_file_bytes("parade.sav")
  start = run_command("--town 182", input: "{typed}\n").stdout
  rest = run_command("--town 182", input: "{typed}\nm\n").stdout[start.size..]
  played = run_command("--town 182", input: "{typed}\nsave\nm\n")
  expect played.exit_code == 0 and played.stderr == ""
  expect played.stdout == "{start}Not saved in parade.sav: {reason}\n{rest}"
  expect read_file_bytes("parade.sav") == before
}

// Saving and resuming

test "a sitting changes nothing on the disk until save is typed" with scenarios {
  with_game(() => {
    _ = run_command("--town 182", input: "{way_home_in_182}\nnext\nscores\nsave now\nquit\n")
    expect main_host().edit_disk(disk => disk.changes_tried) == 0
  })
}

test "save keeps every reel of a sitting, and only --save resumes it" with scenarios {
  with_game(() => {
    expect_sitting(
      "--town 182",
      [way_home_in_182, "town 1927", "4e", "town 182", "next", "s 4w", "save", "3n f", "quit"],
      last_line: "╚═*══════════════════════════════════════════════════*═╝",
      checksum: 0x786dadb2,
    )
    expect_sitting(
      "--town 182",
      ["scores", "w"],
      last_line: "Move 1. NOON can about-face. 2 pieces to find. Ways on: n s w",
      checksum: 0xf46079b9,
    )
    expect_sitting(
      "--save parade.sav",
      ["scores", "save", "5u", "town 1927", "reel 1"],
      last_line: "Move 4. NOON can about-face. 2 pieces to find. Ways on: n e s",
      checksum: 0x2bd44a9b,
    )
  })
}

test "sittings that are saved side by side keep to their own files" with scenarios {
  with_game(() => {
    write_file("letter.txt", letter)
    expect_sitting(
      "--town 1927",
      ["4e", "save", "n"],
      last_line: "Move 5. NOON can about-face. 2 pieces to find. Ways on: n",
      checksum: 0x8abd5631,
    )
    expect_refusal("letter.txt", "this isn't a save")
    expect_sitting(
      "--town 182 --save other.sav",
      ["w", "save", "s"],
      last_line: "Move 2. NOON can about-face. 2 pieces to find. Ways on: s",
      checksum: 0xa0a4f113,
    )
    expect_sitting(
      "--save parade.sav",
      ["scores"],
      last_line: "Finished 0 of 6, in 0 moves.",
      checksum: 0x98cc12e0,
    )
  })
}

// A parade.sav that's already there

test "save replaces a save that was never played in, and keeps the later moves too" with scenarios {
  with_game(() => {
    expect_sitting(
      "--town 7 --save parade.sav",
      [],
      last_line: "Move 0. NOON can about-face. 2 pieces to find. Ways on: e",
      checksum: 0x2c99c00f,
    )
    expect_sitting(
      "--town 182",
      ["w 2s", "SAVE", "save", "3e"],
      last_line: "Move 6. ONON can't about-face. 2 pieces to find. Ways on: e",
      checksum: 0x307e73fd,
    )
    expect_sitting(
      "--save parade.sav",
      ["scores", "9u"],
      last_line: "Move 0. NOON can about-face. 2 pieces to find. Ways on: w",
      checksum: 0xcb9d8402,
    )
  })
}

test "save replaces an earlier save whose film and best it has bettered" with scenarios {
  with_game(() => {
    _ = run_command("--save parade.sav --town 182", input: "hint\n{way_home_in_182}\n9u\n")
    expect run_command("--town 182", input: "{way_home_in_182}\nsave\n").stdout.lines().last()
      == said_saved
    shown = run_command("--save parade.sav", input: "scores\n").stdout
    expect shown.contains("Reel 1: best 36 moves; home\n")
  })
}

test "save doesn't lose an earlier save's film or best" with scenarios {
  (earlier, typed) = each(
    ("next\ns", "w"),
    ("w 2s", "w"),
    ("{way_home_in_182}\nrestart", "w"),
    ("{way_home_in_182}\nrestart", "hint\n{way_home_in_182}"),
  )

  with_game(() => {
    expect run_command("--save parade.sav --town 182", input: "{earlier}\n").exit_code == 0
    expect_not_saved(typed, would_lose)
  })
}

test "a save that's refused isn't held, and save works once it's out of the way" with scenarios {
  with_game(() => {
    _ = run_command("--save parade.sav --town 182", input: "w\n")
    sitting = start_command("--town 182")
    expect ask(sitting, "save") == "Not saved in parade.sav: {would_lose}\n"
    expect resumed_at(1)
    _ = main_host().edit_disk(disk => disk.files.swap_remove("parade.sav"))
    expect ask(sitting, "save") == "{said_saved}\n"
  })
}

test "a parade.sav that isn't a save is left alone, and play goes on" with scenarios {
  with_game(() => {
    write_file("parade.sav", letter)
    expect_sitting(
      "--town 182",
      ["w", "save", "2s", "save now", "e save", "save", "look"],
      last_line: "Move 3. ONON can't about-face. 2 pieces to find. Ways on: e",
      checksum: 0xa0f1e1a1,
    )
    expect_sitting(
      "--town 182 --save other.sav",
      ["w", "save", "2s"],
      last_line: "Move 3. ONON can't about-face. 2 pieces to find. Ways on: e",
      checksum: 0xe5867103,
    )
    expect read_file_bytes("parade.sav") == copy letter.bytes
  })
}

test "save refuses what --save would, in the same words" with scenarios {
  with_game(() => {
    _ = run_command("--save parade.sav --town 7")
    main_host().edit_disk(disk => { disk.denied = ["parade.sav"] })
    expect_refusal("parade.sav", "access is denied")
    expect_not_saved("w", "access is denied")
    main_host().edit_disk(disk => { disk.denied = [] })
    write_file("parade.sav", "")
    expect_not_saved("w", "this isn't a save")
    write_file("parade.sav", save_with_a_bad_route()[..50])
    expect_not_saved("w", "this save is damaged")
    write_file("parade.sav", save_with_a_bad_route())
    expect_not_saved("w", "reel 1 of town 182 is damaged")
  })
}

// Races, kills and faults

test "of several sittings that type save at once, one is saved and all play on" with scenarios {
  has_earlier = each(false, true)
  with_game(() => {
    if has_earlier { _ = run_command("--save parade.sav --town 7") }
    sittings = List.filled_by(3, _ => start_command("--town 182"))
    simulate(only: [], () => {
      for i, sitting in sittings { sitting.type_text("{i + 1}m\nsave\n") }
      _ = tasks.sleep(1m)
    })

    in_use = "Not saved in parade.sav: another sitting is using it\n"
    expect sittings.count(sitting => sitting.stdout().ends_with(in_use)) == 2
    winner = sittings.find_where(sitting => sitting.stdout().contains(said_saved))
      else panic("one is saved")
    for i, sitting in sittings { expect ask(sitting, "m").contains("\nMove {i + 2}. ") }
    expect_refusal("parade.sav", "another sitting is using it")
    sittings[winner].signal(:kill)
    expect sittings[winner].wait_for_exit(1s) is not none and resumed_at(winner + 2)
  })
}

test "whatever stops the game, a sitting that said Saved resumes where it was" with scenarios {
  set_time_limit(120s)
  has_earlier = each(false, true)
  with_game(() => {
    if has_earlier {
      _ = run_command("--save parade.sav --town 182", input: "w\n")
    }

    shown = simulate(() => {
      sitting = start_command("--town 182")
      _ = ask(sitting, "w s\nsave")
      _ = ask(sitting, "s")
      sitting
    }).stdout()

    main_host().power_loss()
    if shown.contains(said_saved) {
      expect resumed_at(3) or (resumed_at(2) and not shown.contains("\nMove 3. "))
    } else if has_earlier or read_file_bytes("parade.sav") is not none {
      expect resumed_at(2) or (has_earlier and resumed_at(1))
    }
  })
}

test "after a disk fault at any point in save, play goes on, and save works later" with scenarios {
  (has_earlier, changes) = (each(false, true), each(0..=9))
  with_game(() => {
    if has_earlier {
      _ = run_command("--save parade.sav --town 182", input: "w\n")
    }

    sitting = start_command("--town 182")
    _ = ask(sitting, "w 2s")
    main_host().edit_disk(disk => { disk.failing_changes = [changes] })
    answer = ask(sitting, "save")
    was_hit = main_host().edit_disk(disk => replace(edit disk.failing_changes, []).is_empty())
    if changes is 0 | 9 { expect was_hit == (changes == 0) }  // The range covers all of it.

    // A write goes on if all that fails is copying the earlier file's permissions.
    has_failed = was_hit and not (has_earlier and changes == 2)
    if has_failed {
      expect answer.starts_with("Not saved in parade.sav: ") and answer.lines().size == 1
      left = read_file_bytes("parade.sav")
      expect ask(sitting, "u").contains("\nMove 2. ") and read_file_bytes("parade.sav") == left
      expect ask(sitting, "save") == "{said_saved}\n"
    } else {
      expect answer == "{said_saved}\n"
    }

    main_host().power_loss()
    expect resumed_at(if has_failed { 2 } else { 3 })
  })
}

test "after save, a failed write ends the sitting just as with --save" with scenarios {
  with_game(() => {
    sitting = start_command("--town 182")
    expect ask(sitting, "save") == "{said_saved}\n"
    saved = read_file_bytes("parade.sav")
    main_host().edit_disk(disk => { disk.free_bytes = 0 })
    expect ask(sitting, "save") == "{said_already}\n"
    expect ask(sitting, "m") == "" and sitting.exit_code() == 2
    expect sitting.stderr().starts_with("parade: parade.sav: ")
    expect read_file_bytes("parade.sav") == saved
  })
}
