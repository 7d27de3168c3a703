// Sittings whose file is changed behind their backs, and which file they name when they end.
import server/scenarios {
  main_host, read_file_bytes, remove_file, run_command, start_command, write_file,
}
import ./routes { way_home_in_182 }
import ./sitting {
  ask, letter, resumed_at, said_saved, save_with_a_bad_route, with_game, would_lose,
}

const has_changed = "parade: parade.sav: it has changed since it was read\n"

// Like cp, it writes into the file that's there.
fn copy_over(from: Str, to: Str) {
  contents = read_file_bytes(from) else panic("there's a file to copy")
  main_host().edit_disk(disk => { disk.files[to] = contents })
}

type WhichFile = given | parade

fn WhichFile.on_disk(self, given: Str) -> Str {
  if self is :given { given.trim_prefix("./") } else { "parade.sav" }
}

// What may happen between moves. None of these ends a sitting.
type Interlude =
  | save
  | remove(WhichFile)
  | scribble(WhichFile)
  | restore(WhichFile)
  | fill_disk
  | free_disk

// Starts with --save `given`, goes through the interludes, and then runs into trouble.
fn expect_right_name(
  given: Str,
  interludes: [Interlude],
  tries_a_move: Bool,
  asks_for_scores: Bool,
) {
  with_game(() => {
    // Reel 1 is damaged, so there's trouble ahead even if every write works.
    write_file(given, save_with_a_bad_route())
    write_file("backup", save_with_a_bad_route())
    write_file("letter.txt", letter)
    sitting = start_command("--save {given} --reel 2")
    _ = ask(sitting, "m")

    var last_saved_in = given
    for interlude in interludes {
      match interlude {
        :save => if ask(sitting, "save") == "{said_saved}\n" { last_saved_in = "parade.sav" }
        :remove(file) => remove_file(file.on_disk(given))
        :scribble(file) => copy_over("letter.txt", file.on_disk(given))
        :restore(file) => copy_over("backup", file.on_disk(given))
        :fill_disk => main_host().edit_disk(disk => { disk.free_bytes = 0 })
        :free_disk => main_host().edit_disk(disk => { disk.free_bytes = 1_000_000 })
      }
    }

    if tries_a_move { _ = ask(sitting, "m") }
    if sitting.exit_code() is none {
      expect ask(sitting, if asks_for_scores { "scores" } else { "reel 1" }) == ""
      expect sitting.stderr().ends_with(": reel 1 of town 182 is damaged\n")
    }

    expect sitting.exit_code() == 2 and sitting.stderr().lines().size == 1
    expect sitting.stderr().starts_with("parade: {last_saved_in}: ")
  })
}

// A file that has changed

test "a file that's copied over the save during a sitting is left alone" with scenarios {
  (options, source) = (each("", "--save parade.sav"), each("old.sav", "letter.txt"))
  with_game(() => {
    _ = run_command("--town 182 --save old.sav", input: "{way_home_in_182}\n")
    write_file("letter.txt", letter)
    sitting = start_command("--town 5 {options}")
    _ = ask(sitting, "save")
    copy_over(source, "parade.sav")
    expect ask(sitting, "m") == "" and sitting.exit_code() == 2
    expect sitting.stderr() == has_changed
    expect read_file_bytes("parade.sav") == read_file_bytes(source)
  })
}

test "once the sitting's file is gone, save starts again in parade.sav" with scenarios {
  (options, file) = each(("", "parade.sav"), ("--save other.sav", "other.sav"))
  with_game(() => {
    sitting = start_command("--town 1927 {options}")
    _ = ask(sitting, "4e\nsave")
    remove_file(file)
    expect ask(sitting, "save") == "{said_saved}\n"
    _ = ask(sitting, "n\nquit")
    expect sitting.exit_code() == 0 and resumed_at(5)
    expect read_file_bytes("other.sav") is none
  })
}

test "once the sitting's file is changed, save may refuse, and play goes on unsaved"
    with scenarios {
  (source, reason) = each(("old.sav", would_lose), ("letter.txt", "this isn't a save"))
  with_game(() => {
    _ = run_command("--town 182 --save old.sav", input: "{way_home_in_182}\n")
    write_file("letter.txt", letter)
    sitting = start_command("--town 5 --save parade.sav")
    _ = ask(sitting, "look")
    copy_over(source, "parade.sav")
    expect ask(sitting, "save") == "Not saved in parade.sav: {reason}\n"
    expect ask(sitting, "m").contains("\nMove 1. ")
    expect read_file_bytes("parade.sav") == read_file_bytes(source)
  })
}

test "save doesn't lose the film in a restored copy of the sitting's own save" with scenarios {
  with_game(() => {
    sitting = start_command("--town 1927")
    _ = ask(sitting, "4e\nsave")
    copy_over("parade.sav", "backup")
    _ = ask(sitting, "2u")
    copy_over("backup", "parade.sav")
    expect ask(sitting, "save") == "Not saved in parade.sav: {would_lose}\n"
    _ = ask(sitting, "2e n")
    expect ask(sitting, "save") == "{said_saved}\n"
  })
}

// The file that's named

test "once save has moved the sitting to parade.sav, a failure names parade.sav" with scenarios {
  with_game(() => {
    sitting = start_command("--town 1927 --save other.sav")
    _ = ask(sitting, "4e")
    remove_file("other.sav")
    expect ask(sitting, "save") == "{said_saved}\n"
    write_file("parade.sav", "notes\n")
    expect ask(sitting, "n") == "" and sitting.exit_code() == 2
    expect sitting.stderr() == has_changed
  })
}

test "a save that's needless or refused doesn't change which file is named" with scenarios {
  interludes: List<Interlude> = each(
    [:save],
    [:remove(:given), :scribble(:parade), :save],
    [:scribble(:given), :save, :scribble(:parade), :save],
  )

  expect_right_name("other.sav", interludes, tries_a_move: true, asks_for_scores: each(false, true))
}

test "trouble that ends a sitting names the file that it was last saved in" (
  interludes: List<Interlude>,
  tries_a_move: Bool,
  asks_for_scores: Bool,
) with scenarios {
  set_time_limit(120s)
  expect_right_name(each("other.sav", "./parade.sav"), interludes, tries_a_move, asks_for_scores)
}
