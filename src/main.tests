// These tests run the real main on a simulated machine.
import crc
import server/scenarios {
  becomes_true, check_all_or_nothing, main_host, read_file_bytes, remove_file, run_command,
  start_command, write_file,
}
import ./command
import ./director
import ./routes { way_home_in_182 }

fn with_game(scene: fn()) { scenarios.run(main, autostart: false, scene) }

test "a town is played to its end by typing, and next goes on to the next reel" with scenarios {
  solution = director.make_town(7, :mews).solution
  with_game(() => {
    played = run_command("--town 7", input: "{command.spell(solution)}\nnext\nquit\nlook\n")
    expect played.exit_code == 0 and played.stderr == ""
    expect played.stdout.contains("is home, in {solution.size} moves.")
    expect played.stdout.contains("REEL 2: HOTEL ROW")
    expect played.stdout.lines().last_items(2)[0].contains("Please take your hats with you.")
  })
}

test "a pipe gets every line of the finale, in order" with scenarios {
  typed = command.spell(director.make_town(7, :mews).solution)
  var game = Game(7, :mews)
  reply = game.respond(typed)
  lines = reply.lines + reply.finale.flat_map(slide => slide.lines) + reply.epilogue
  with_game(() => {
    expect run_command("--town 7", input: "{typed}\n").stdout.ends_with("{lines.join("\n")}\n")
  })
}

test "nothing moves while the player thinks" with scenarios {
  with_game(() => {
    process = start_command("--town 7", has_terminal: true)
    expect becomes_true(1s, () => process.terminal_output().contains("Move 0."))
    shown = process.terminal_output()
    expect process.wait_for_exit(1h) is none
    expect process.terminal_output() == shown

    process.type_text("m\n")
    expect becomes_true(1s, () => process.terminal_output().contains("Move 1."))
  })
}

test "bad options are refused, and bytes that aren't text are just a mistake" with scenarios {
  with_game(() => {
    expect run_command("--reel 0").exit_code == 2
    expect run_command("--town x").exit_code == 2
    expect run_command("", input: [255, 10]).stdout.ends_with("Type help for the orders.\n")
  })
}

test "on a terminal, the finale takes its time" with scenarios {
  solution = director.make_town(7, :mews).solution
  with_game(() => {
    process = start_command("--town 7", has_terminal: true)
    process.type_text("{command.spell(solution)}\n")
    expect not becomes_true(3s, () => process.terminal_output().contains("END OF REEL 1"))
    expect becomes_true(1m, () => process.terminal_output().contains("END OF REEL 1"))
  })
}

// A transcript can be 120 KB, so all but its last line is given as a CRC-32.
fn expect_sitting(arguments: Str, typed: [Str], last_line: Str, checksum: u32) {
  played = run_command(arguments, input: typed.map(line => "{line}\n").join(""))
  expect played.exit_code == 0 and played.stderr == ""
  expect played.stdout.lines().last() == last_line
  expect crc.crc32(0, played.stdout) == checksum
}

test "help, look and quit have short forms, and nothing is read after quit" with scenarios {
  with_game(() => {
    expect_sitting(
      "--town 1927 --reel 1",
      ["help", "4e 4n 12w 2s 2e f", "?", "l", "", "q", "n"],
      last_line: "╚═*══════════════════════════════════════════════════*═╝",
      checksum: 0x03dd46fc,
    )
  })
}

test "orders can be typed as words, in either case" with scenarios {
  with_game(() => {
    expect_sitting(
      "--town 1927 --reel 1",
      [
        "h",
        "east EAST East east",
        "north wait",
        "undo",
        "reverse",
        "about-face",
        "undo undo undo south",
        "exit",
        "n",
      ],
      last_line: "╚═*══════════════════════════════════════════════════*═╝",
      checksum: 0x869ee532,
    )
  })
}

test "a stride stops where there's something to decide, and is undone a step at a time"
    with scenarios {
  with_game(() => {
    expect_sitting(
      "--town 1927 --reel 1",
      ["E", "N", "N", "u", "U", "E N"],
      last_line: "Move 8. NOON can about-face. 2 pieces to find. Ways on: n w",
      checksum: 0xeaf30bdb,
    )
  })
}

test "each mistake gets its correction, and moves nobody" with scenarios {
  with_game(() => {
    expect_sitting(
      "--town 1927 --reel 1",
      ["e", "e tuba", "e 100e", "0e", "e3", "reel 0", "reel 7", "reel", "town x", "town", "look"],
      last_line: "Move 1. NOON can about-face. 2 pieces to find. Ways on: e",
      checksum: 0x8d0810ff,
    )
  })
}

test "a refused move says why, and drops the rest of its line" with scenarios {
  with_game(() => {
    expect_sitting(
      "--town 1927 --reel 1",
      ["n e", "w", "4e 4n 5w", "f w", "u"],
      last_line: "Move 12. NOO can't about-face. 2 pieces to find. Ways on: w",
      checksum: 0x8a92cef6,
    )
  })
}

test "reels 3 to 5 each show their own town, gags and cards" with scenarios {
  with_game(() => {
    expect_sitting(
      "--town 1 --reel 3",
      ["4n w", "U", "next", "m", "town 1", "next", "12w s", "U", "scores"],
      last_line: "Finished 0 of 6, in 0 moves.",
      checksum: 0xed24d302,
    )
  })
}

test "the last reel closes with THE END, and has no next" with scenarios {
  route = "5e 4s 2e 4s 4e f 2w 4n 2w 2n 8w 2s 4w 2s 6w f 2e 2n 4e 2n 4e 2s 2e 2s 2w 2s "
    + "f 2w 2n 2w 6s 2w f 4w 2s 10w f 5e 2n 4e 4n 6w 2n 3e"
  with_game(() => {
    expect_sitting(
      "--town 10 --reel 6",
      ["next", route, "m", "hint", "next", "scores"],
      last_line: "Finished 1 of 6, in 136 moves.",
      checksum: 0x82837dc2,
    )
  })
}

test "a reel past the last is refused by name, before anything is shown" with scenarios {
  with_game(() => {
    played = run_command("--town 1927 --reel 7", input: "e\n")
    expect played.exit_code == 2 and played.stdout == "" and played.stderr.contains("reel")
  })
}

test "without a save, each reel keeps its film while the player is in another" with scenarios {
  with_game(() => {
    expect_sitting(
      "--town 1927",
      [
        "4e 4n 5w", "next", "m", "town 182", "reel 1", "w 2s", "town 1927", "reel 1", "U", "scores",
        "restart", "replay", "scores",
      ],
      last_line: "Finished 0 of 6, in 0 moves.",
      checksum: 0x8cbc5a4a,
    )
  })
}

test "films, bests and prompted marks carry over from one sitting to the next" with scenarios {
  with_game(() => {
    expect_sitting(
      "--save parade.sav --town 182",
      ["hint", "w 2s 10e 2n 2e 2n f", "next", "s 4w"],
      last_line: "Move 5. NOON can about-face. 3 pieces to find. Ways on: n w",
      checksum: 0xd4760b4f,
    )
    expect_sitting(
      "--save parade.sav",
      ["reel 1", "99u", way_home_in_182, "scores", "town 1927", "4e"],
      last_line: "Move 4. NOON can about-face. 2 pieces to find. Ways on: n e s",
      checksum: 0x70cd9fe3,
    )
    expect_sitting(
      "--save parade.sav --town 182",
      ["u w", "restart", way_home_in_182, "hint", "u m w", "restart", "w", "replay"],
      last_line: "Move 1. NOON can about-face. 2 pieces to find. Ways on: n s w",
      checksum: 0x4562bde7,
    )
    expect_sitting(
      "--save parade.sav --reel 2",
      [
        "3n f 2e 2s 6w 4n f 6e 2n 4w 4n 2w 2n 2e f 2e 4s 6e 2n 4e 2s 2w f 4w 2n m w",
        "hint",
        "2u w",
        "scores",
        "town 1927",
        "scores",
      ],
      last_line: "Finished 0 of 6, in 0 moves.",
      checksum: 0x00c5168c,
    )
  })
}

const crank_back = "The prompter can find no way out. Crank back with:"

const long_way_round =
  "8w 2n 2w 2n 2w f s 2e 2s 15e f 4w 2s 10w f 6e 2n 5w f 3e f 2n 6e 2n 2e 2n 6e 4s 2e f 2n "
    + "6w 2s 2w 2s 6w 2s 6w 2n 2w 2s 4w 2n f 2e 2n 2e 2s 8e 2s 2w f n 2w 2n 2e 4n 4w 2n w f 2e "
    + "4s 6e 2s 8w 2n 2e 4n 4w 4s 2w f 2n 4w 2s 2e f n 4e 2n 4w f e 2s 4w 2s 2e f n 4e 4s 2w f "
    + "3n 4e 4s 2e 4n 2e 2n f w 4s 2w 4n 4w 2n 4w f e 6s 2w f 3n 4e 4s 2w 2s 4e 2s 6e"

test "a hint asks for the fewest undos, however few or many that is" with scenarios {
  set_time_limit(120s)
  with_game(() => {
    expect_sitting(
      "--town 1007",
      ["6e n f 5w 2s 4e 4s 6e f 4w 4n 8w 2s 2e", "hint", "7u", "hint"],
      last_line: "{crank_back} u",
      checksum: 0xf9b9bdc1,
    )
    expect_sitting(
      "--town 24 --reel 6",
      [long_way_round, "hint"],
      last_line: "{crank_back} 8u",
      checksum: 0xca96259b,
    )
    expect_sitting(
      "--town 7",
      [
        "m 5e 2s 2e 2n 2e 4n f 2s 2w 2n 8w 2s 10e 6n 2w f 2s 2w 2n 8w 2s 8e 2n 8w 2s 2e 2s 6e",
        "hint",
      ],
      last_line: "{crank_back} 52u",
      checksum: 0x4dc93a27,
    )
  })
}

test "a hint is the same when it's asked again, even after a visit to another reel" with scenarios {
  set_time_limit(120s)
  with_game(() => {
    expect_sitting(
      "--town 4627",
      ["2e f w 2s 3e f 2n 4e 2n 6e f 4w 2s 2e 2s 8w 2n", "hint", "hint"],
      last_line: "{crank_back} 2u",
      checksum: 0x0f378641,
    )
    expect_sitting(
      "--town 18 --reel 2",
      [
        "2e m 3e 4s 6w 2s 4w 2n 2w 4n f 2e 2s 4e 2n 6e 2s 4e 4n f 2e 4n",
        "hint",
        "next",
        "reel 2",
        "hint",
      ],
      last_line: "{crank_back} 6u",
      checksum: 0x1cc4d718,
    )
  })
}

test "a hint in a later sitting still asks for the fewest undos" with scenarios {
  set_time_limit(120s)
  with_game(() => {
    expect_sitting(
      "--town 20 --save parade.sav",
      ["2n m 2n 8e 2s 6w", "hint"],
      last_line: "{crank_back} 6u",
      checksum: 0x38cadfc2,
    )
    expect_sitting(
      "--save parade.sav",
      ["hint", "2u", "hint"],
      last_line: "{crank_back} 4u",
      checksum: 0xb63711df,
    )
  })
}

fn expect_refusal(file: Str, problem: Str) {
  before = read_file_bytes(file)
  played = run_command("--save {file} --town 182", input: "w\n")
  expect played.exit_code == 2 and played.stdout == ""
  expect played.stderr == "parade: {file}: {problem}\n"
  expect read_file_bytes(file) == before
}

fn save_with_a_bad_route() -> List<u8> {
  place = Place { seed: 182, district: :mews }
  cans = Map.of_pairs([(place, shelf.Can { route: [:march(:north)] })])
  save.encode(Save { last_shown: place, shelf: shelf.Shelf { cans } })
}

test "a file that isn't a good save is refused, and left as it is" with scenarios {
  with_game(() => {
    write_file("letter.txt", "Dear Mayor, the bandstand is missing again.\n")
    expect_refusal("letter.txt", "this isn't a save")
    write_file("empty.sav", "")
    expect_refusal("empty.sav", "this isn't a save")
    write_file("short.sav", save_with_a_bad_route()[..50])
    expect_refusal("short.sav", "this save is damaged")
    write_file("forged.sav", save_with_a_bad_route())
    expect_refusal("forged.sav", "reel 1 of town 182 is damaged")
    expect_refusal("nowhere/parade.sav", "no such file or folder")
  })
}

test "play resumes where it was, unless the options say otherwise" with scenarios {
  (options, reel, town) =
    each(("", 2, 7), ("--reel 1", 1, 7), ("--town 7", 1, 7), ("--town 8 --reel 3", 3, 8))
  with_game(() => {
    expect run_command("--save s --town 7 --reel 2").exit_code == 0
    shown = run_command("--save s {options}").stdout
    expect shown.contains("REEL {reel}:") and shown.contains("~ town {town} ~")
  })
}

test "of several sittings that start on one new file, just one plays" with scenarios {
  with_game(() => {
    sittings = simulate(only: [], () => {
      started = List.filled_by(3, _ => start_command("--save s --town 182"))
      for sitting in started { sitting.type_text("m\nm\nm\n") }
      _ = tasks.sleep(1m)
      started
    })

    [winner] = sittings.filter(sitting => sitting.exit_code() is none) else panic("one is playing")
    expect winner.stdout().contains("Move 3.")
    expect sittings.count(sitting => sitting.exit_code() == 2 and sitting.stdout() == "") == 2
    expect_refusal("s", "another sitting is using it")
    expect run_command("--save neighbor --town 182").exit_code == 0
  })
}

test "a kill during the finale loses nothing" with scenarios {
  solution = director.make_town(7, :mews).solution
  with_game(() => {
    process = start_command("--save s --town 7", has_terminal: true)
    process.type_text("{command.spell(solution)}\n")
    expect becomes_true(1s, () => process.terminal_output().contains("is home"))
    process.signal(:kill)
    expect process.wait_for_exit(1s) is not none
    shown = run_command("--save s", input: "replay\n").stdout
    expect shown.contains("Route: {command.spell(solution)}\n")
    expect shown.ends_with("is home, in {solution.size} moves.\n")
  })
}

test "a failed write ends the sitting before its reply, and keeps the last save" with scenarios {
  with_game(() => {
    process = start_command("--save s --town 7")
    expect becomes_true(1s, () => process.stdout().contains("Move 0."))
    (shown, saved) = (process.stdout(), read_file_bytes("s"))
    main_host().edit_disk(disk => { disk.free_bytes = 0 })
    process.type_text("m\n")
    expect process.wait_for_exit(1s) == 2 and process.stderr().contains("parade: s: ")
    expect process.stdout() == shown and read_file_bytes("s") == saved
  })
}

test "a save is whole after a kill, a power cut or a disk fault at any point" with scenarios {
  set_time_limit(120s)
  is_new = each(true, false)
  with_game(() => {
    if not is_new {
      expect run_command("--save s --town 55", input: "m\n").exit_code == 0
    }

    check_all_or_nothing("--save s --town 7")
  })
}

const letter = "Bring the tuba on Sunday.\n"

test "save keeps every reel of a sitting, and only --save resumes it" with scenarios {
  with_game(() => {
    expect_sitting(
      "--town 182",
      [way_home_in_182, "town 1927", "4e", "town 182", "next", "s 4w", "save", "3n f", "quit"],
      last_line: "╚═*══════════════════════════════════════════════════*═╝",
      checksum: 0x786dadb2,
    )
    expect_sitting(
      "--town 182",
      ["scores", "w"],
      last_line: "Move 1. NOON can about-face. 2 pieces to find. Ways on: n s w",
      checksum: 0xf46079b9,
    )
    expect_sitting(
      "--save parade.sav",
      ["scores", "save", "5u", "town 1927", "reel 1"],
      last_line: "Move 4. NOON can about-face. 2 pieces to find. Ways on: n e s",
      checksum: 0x2bd44a9b,
    )
  })
}

test "save replaces a save that was never played in, and keeps the later moves too" with scenarios {
  with_game(() => {
    expect_sitting(
      "--town 7 --save parade.sav",
      [],
      last_line: "Move 0. NOON can about-face. 2 pieces to find. Ways on: e",
      checksum: 0x2c99c00f,
    )
    expect_sitting(
      "--town 182",
      ["w 2s", "SAVE", "save", "3e"],
      last_line: "Move 6. ONON can't about-face. 2 pieces to find. Ways on: e",
      checksum: 0x307e73fd,
    )
    expect_sitting(
      "--save parade.sav",
      ["scores", "9u"],
      last_line: "Move 0. NOON can about-face. 2 pieces to find. Ways on: w",
      checksum: 0xcb9d8402,
    )
  })
}

test "a parade.sav that isn't a save is left alone, and play goes on" with scenarios {
  with_game(() => {
    write_file("parade.sav", letter)
    expect_sitting(
      "--town 182",
      ["w", "save", "2s", "save now", "e save", "save", "look"],
      last_line: "Move 3. ONON can't about-face. 2 pieces to find. Ways on: e",
      checksum: 0xa0f1e1a1,
    )
    expect_sitting(
      "--town 182 --save other.sav",
      ["w", "save", "2s"],
      last_line: "Move 3. ONON can't about-face. 2 pieces to find. Ways on: e",
      checksum: 0xe5867103,
    )
    expect read_file_bytes("parade.sav") == copy letter.bytes
  })
}

test "sittings that are saved side by side keep to their own files" with scenarios {
  with_game(() => {
    write_file("letter.txt", letter)
    expect_sitting(
      "--town 1927",
      ["4e", "save", "n"],
      last_line: "Move 5. NOON can about-face. 2 pieces to find. Ways on: n",
      checksum: 0x8abd5631,
    )
    expect_refusal("letter.txt", "this isn't a save")
    expect_sitting(
      "--town 182 --save other.sav",
      ["w", "save", "s"],
      last_line: "Move 2. NOON can about-face. 2 pieces to find. Ways on: s",
      checksum: 0xa0a4f113,
    )
    expect_sitting(
      "--save parade.sav",
      ["scores"],
      last_line: "Finished 0 of 6, in 0 moves.",
      checksum: 0x98cc12e0,
    )
  })
}

test "a sitting that can't start names its file as it was given" with scenarios {
  file = each("letter.txt", "saves/other.sav", "parade.sav", "./parade.sav")
  with_game(() => {
    for name in ["letter.txt", "saves/other.sav", "parade.sav"] { write_file(name, letter) }
    played = run_command("--save {file}", input: "save\n")
    expect played.exit_code == 2 and played.stdout == ""
    expect played.stderr == "parade: {file}: this isn't a save\n"
  })
}

const said_saved = "Saved. To resume, start with --save parade.sav"
const said_already = "This sitting is already being saved."
const would_lose = "it has films or bests that would be lost, so move it aside first"

// The sitting goes on as if `save` hadn't been typed, and the file is left as it is.
fn expect_not_saved(typed: Str, reason: Str) {
  before = read_file_bytes("parade.sav")
  start = run_command("--town 182", input: "{typed}\n").stdout
  rest = run_command("--town 182", input: "{typed}\nm\n").stdout[start.size..]
  played = run_command("--town 182", input: "{typed}\nsave\nm\n")
  expect played.exit_code == 0 and played.stderr == ""
  expect played.stdout == "{start}Not saved in parade.sav: {reason}\n{rest}"
  expect read_file_bytes("parade.sav") == before
}

test "save refuses what --save would, in the same words" with scenarios {
  with_game(() => {
    _ = run_command("--save parade.sav --town 7")
    main_host().edit_disk(disk => { disk.denied = ["parade.sav"] })
    expect_refusal("parade.sav", "access is denied")
    expect_not_saved("w", "access is denied")
    main_host().edit_disk(disk => { disk.denied = [] })
    write_file("parade.sav", "")
    expect_not_saved("w", "this isn't a save")
    write_file("parade.sav", save_with_a_bad_route()[..50])
    expect_not_saved("w", "this save is damaged")
    write_file("parade.sav", save_with_a_bad_route())
    expect_not_saved("w", "reel 1 of town 182 is damaged")
  })
}

test "save doesn't lose an earlier save's film or best" with scenarios {
  (earlier, typed) = each(
    ("next\ns", "w"),
    ("w 2s", "w"),
    ("{way_home_in_182}\nrestart", "w"),
    ("{way_home_in_182}\nrestart", "hint\n{way_home_in_182}"),
  )

  with_game(() => {
    expect run_command("--save parade.sav --town 182", input: "{earlier}\n").exit_code == 0
    expect_not_saved(typed, would_lose)
  })
}

test "save replaces an earlier save whose film and best it has bettered" with scenarios {
  with_game(() => {
    _ = run_command("--save parade.sav --town 182", input: "hint\n{way_home_in_182}\n9u\n")
    expect run_command("--town 182", input: "{way_home_in_182}\nsave\n").stdout.lines().last()
      == said_saved
    shown = run_command("--save parade.sav", input: "scores\n").stdout
    expect shown.contains("Reel 1: best 36 moves; home\n")
  })
}

// Types a line, and returns all that's printed in reply.
fn ask(sitting: scenarios.HostProcess, line: Str) -> Text {
  _ = tasks.sleep(1m)
  shown = sitting.stdout().size
  sitting.type_text("{line}\n")
  _ = tasks.sleep(1m)
  sitting.stdout()[shown..]
}

fn resumed_at(moves: Int) -> Bool {
  run_command("--save parade.sav").stdout.contains("\nMove {moves}. ")
}

test "after a disk fault at any point in save, play goes on, and save works later" with scenarios {
  (has_earlier, changes) = (each(false, true), each(0..=9))
  with_game(() => {
    if has_earlier {
      _ = run_command("--save parade.sav --town 182", input: "w\n")
    }

    sitting = start_command("--town 182")
    _ = ask(sitting, "w 2s")
    main_host().edit_disk(disk => { disk.failing_changes = [changes] })
    answer = ask(sitting, "save")
    was_hit = main_host().edit_disk(disk => replace(edit disk.failing_changes, []).is_empty())
    if changes is 0 | 9 { expect was_hit == (changes == 0) }  // The range covers all of it.

    // A write goes on if all that fails is copying the earlier file's permissions.
    has_failed = was_hit and not (has_earlier and changes == 2)
    if has_failed {
      expect answer.starts_with("Not saved in parade.sav: ") and answer.lines().size == 1
      left = read_file_bytes("parade.sav")
      expect ask(sitting, "u").contains("\nMove 2. ") and read_file_bytes("parade.sav") == left
      expect ask(sitting, "save") == "{said_saved}\n"
    } else {
      expect answer == "{said_saved}\n"
    }

    main_host().power_loss()
    expect resumed_at(if has_failed { 2 } else { 3 })
  })
}

test "whatever stops the game, a sitting that said Saved resumes where it was" with scenarios {
  set_time_limit(120s)
  has_earlier = each(false, true)
  with_game(() => {
    if has_earlier {
      _ = run_command("--save parade.sav --town 182", input: "w\n")
    }

    shown = simulate(() => {
      sitting = start_command("--town 182")
      _ = ask(sitting, "w s\nsave")
      _ = ask(sitting, "s")
      sitting
    }).stdout()

    main_host().power_loss()
    if shown.contains(said_saved) {
      expect resumed_at(3) or (resumed_at(2) and not shown.contains("\nMove 3. "))
    } else if has_earlier or read_file_bytes("parade.sav") is not none {
      expect resumed_at(2) or (has_earlier and resumed_at(1))
    }
  })
}

test "after save, a failed write ends the sitting just as with --save" with scenarios {
  with_game(() => {
    sitting = start_command("--town 182")
    expect ask(sitting, "save") == "{said_saved}\n"
    saved = read_file_bytes("parade.sav")
    main_host().edit_disk(disk => { disk.free_bytes = 0 })
    expect ask(sitting, "save") == "{said_already}\n"
    expect ask(sitting, "m") == "" and sitting.exit_code() == 2
    expect sitting.stderr().starts_with("parade: parade.sav: ")
    expect read_file_bytes("parade.sav") == saved
  })
}

test "of several sittings that type save at once, one is saved and all play on" with scenarios {
  has_earlier = each(false, true)
  with_game(() => {
    if has_earlier { _ = run_command("--save parade.sav --town 7") }
    sittings = List.filled_by(3, _ => start_command("--town 182"))
    simulate(only: [], () => {
      for i, sitting in sittings { sitting.type_text("{i + 1}m\nsave\n") }
      _ = tasks.sleep(1m)
    })

    in_use = "Not saved in parade.sav: another sitting is using it\n"
    expect sittings.count(sitting => sitting.stdout().ends_with(in_use)) == 2
    winner = sittings.find_where(sitting => sitting.stdout().contains(said_saved))
      else panic("one is saved")
    for i, sitting in sittings { expect ask(sitting, "m").contains("\nMove {i + 2}. ") }
    expect_refusal("parade.sav", "another sitting is using it")
    sittings[winner].signal(:kill)
    expect sittings[winner].wait_for_exit(1s) is not none and resumed_at(winner + 2)
  })
}

test "a save that's refused isn't held, and save works once it's out of the way" with scenarios {
  with_game(() => {
    _ = run_command("--save parade.sav --town 182", input: "w\n")
    sitting = start_command("--town 182")
    expect ask(sitting, "save") == "Not saved in parade.sav: {would_lose}\n"
    expect resumed_at(1)
    _ = main_host().edit_disk(disk => disk.files.swap_remove("parade.sav"))
    expect ask(sitting, "save") == "{said_saved}\n"
  })
}

test "a sitting changes nothing on the disk until save is typed" with scenarios {
  with_game(() => {
    _ = run_command("--town 182", input: "{way_home_in_182}\nnext\nscores\nsave now\nquit\n")
    expect main_host().edit_disk(disk => disk.changes_tried) == 0
  })
}

const has_changed = "parade: parade.sav: it has changed since it was read\n"

test "a file that's copied over the save during a sitting is left alone" with scenarios {
  (options, source) = (each("", "--save parade.sav"), each("old.sav", "letter.txt"))
  with_game(() => {
    _ = run_command("--town 182 --save old.sav", input: "{way_home_in_182}\n")
    write_file("letter.txt", letter)
    sitting = start_command("--town 5 {options}")
    _ = ask(sitting, "save")
    copy_over(source, "parade.sav")
    expect ask(sitting, "m") == "" and sitting.exit_code() == 2
    expect sitting.stderr() == has_changed
    expect read_file_bytes("parade.sav") == read_file_bytes(source)
  })
}

// Like cp, it writes into the file that's there.
fn copy_over(from: Str, to: Str) {
  contents = read_file_bytes(from) else panic("there's a file to copy")
  main_host().edit_disk(disk => { disk.files[to] = contents })
}

test "once the sitting's file is gone, save starts again in parade.sav" with scenarios {
  (options, file) = each(("", "parade.sav"), ("--save other.sav", "other.sav"))
  with_game(() => {
    sitting = start_command("--town 1927 {options}")
    _ = ask(sitting, "4e\nsave")
    remove_file(file)
    expect ask(sitting, "save") == "{said_saved}\n"
    _ = ask(sitting, "n\nquit")
    expect sitting.exit_code() == 0 and resumed_at(5)
    expect read_file_bytes("other.sav") is none
  })
}

test "once save has moved the sitting to parade.sav, a failure names parade.sav" with scenarios {
  with_game(() => {
    sitting = start_command("--town 1927 --save other.sav")
    _ = ask(sitting, "4e")
    remove_file("other.sav")
    expect ask(sitting, "save") == "{said_saved}\n"
    write_file("parade.sav", "notes\n")
    expect ask(sitting, "n") == "" and sitting.exit_code() == 2
    expect sitting.stderr() == has_changed
  })
}

test "once the sitting's file is changed, save may refuse, and play goes on unsaved"
    with scenarios {
  (source, reason) = each(("old.sav", would_lose), ("letter.txt", "this isn't a save"))
  with_game(() => {
    _ = run_command("--town 182 --save old.sav", input: "{way_home_in_182}\n")
    write_file("letter.txt", letter)
    sitting = start_command("--town 5 --save parade.sav")
    _ = ask(sitting, "look")
    copy_over(source, "parade.sav")
    expect ask(sitting, "save") == "Not saved in parade.sav: {reason}\n"
    expect ask(sitting, "m").contains("\nMove 1. ")
    expect read_file_bytes("parade.sav") == read_file_bytes(source)
  })
}

test "save doesn't lose the film in a restored copy of the sitting's own save" with scenarios {
  with_game(() => {
    sitting = start_command("--town 1927")
    _ = ask(sitting, "4e\nsave")
    copy_over("parade.sav", "backup")
    _ = ask(sitting, "2u")
    copy_over("backup", "parade.sav")
    expect ask(sitting, "save") == "Not saved in parade.sav: {would_lose}\n"
    _ = ask(sitting, "2e n")
    expect ask(sitting, "save") == "{said_saved}\n"
  })
}

type WhichFile = given | parade

// What may happen between moves. None of these ends a sitting.
type Interlude =
  | save
  | remove(WhichFile)
  | scribble(WhichFile)
  | restore(WhichFile)
  | fill_disk
  | free_disk

test "trouble that ends a sitting names the file that it was last saved in" (
  interludes: List<Interlude>,
  tries_a_move: Bool,
  asks_for_scores: Bool,
) with scenarios {
  set_time_limit(120s)
  expect_right_name(each("other.sav", "./parade.sav"), interludes, tries_a_move, asks_for_scores)
}

test "a save that's needless or refused doesn't change which file is named" with scenarios {
  interludes: List<Interlude> = each(
    [:save],
    [:remove(:given), :scribble(:parade), :save],
    [:scribble(:given), :save, :scribble(:parade), :save],
  )

  expect_right_name("other.sav", interludes, tries_a_move: true, asks_for_scores: each(false, true))
}

// Starts with --save `given`, goes through the interludes, and then runs into trouble.
fn expect_right_name(
  given: Str,
  interludes: [Interlude],
  tries_a_move: Bool,
  asks_for_scores: Bool,
) {
  with_game(() => {
    // Reel 1 is damaged, so there's trouble ahead even if every write works.
    write_file(given, save_with_a_bad_route())
    write_file("backup", save_with_a_bad_route())
    write_file("letter.txt", letter)
    sitting = start_command("--save {given} --reel 2")
    _ = ask(sitting, "m")

    var last_saved_in = given
    for interlude in interludes {
      match interlude {
        :save => if ask(sitting, "save") == "{said_saved}\n" { last_saved_in = "parade.sav" }
        :remove(file) => remove_file(file.on_disk(given))
        :scribble(file) => copy_over("letter.txt", file.on_disk(given))
        :restore(file) => copy_over("backup", file.on_disk(given))
        :fill_disk => main_host().edit_disk(disk => { disk.free_bytes = 0 })
        :free_disk => main_host().edit_disk(disk => { disk.free_bytes = 1_000_000 })
      }
    }

    if tries_a_move { _ = ask(sitting, "m") }
    if sitting.exit_code() is none {
      expect ask(sitting, if asks_for_scores { "scores" } else { "reel 1" }) == ""
      expect sitting.stderr().ends_with(": reel 1 of town 182 is damaged\n")
    }

    expect sitting.exit_code() == 2 and sitting.stderr().lines().size == 1
    expect sitting.stderr().starts_with("parade: {last_saved_in}: ")
  })
}

fn WhichFile.on_disk(self, given: Str) -> Str {
  if self is :given { given.trim_prefix("./") } else { "parade.sav" }
}
