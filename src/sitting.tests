// Lets a test play the real main on a simulated machine.
import crc
import tasks
import server/scenarios { main_host, read_file_bytes, run_command }
import ./main
import ./save { Save }
import ./shelf { Place }

pub const letter = "Bring the tuba on Sunday.\n"
pub const said_saved = "Saved. To resume, start with --save parade.sav"
pub const said_already = "This sitting is already being saved."
pub const would_lose = "it has films or bests that would be lost, so move it aside first"

pub fn with_game(scene: fn()) { scenarios.run(main.main, autostart: false, scene) }

// A transcript can be 120 KB, so all but its last line is given as a CRC-32.
pub fn expect_sitting(arguments: Str, typed: [Str], last_line: Str, checksum: u32) {
  played = run_command(arguments, input: typed.map(line => "{line}\n").join(""))
  expect played.exit_code == 0 and played.stderr == ""
  expect played.stdout.lines().last() == last_line
  expect crc.crc32(0, played.stdout) == checksum
}

// Types a line, and returns all that's printed in reply.
pub fn ask(sitting: scenarios.HostProcess, line: Str) -> Text {
  _ = tasks.sleep(1m)
  shown = sitting.stdout().size
  sitting.type_text("{line}\n")
  _ = tasks.sleep(1m)
  sitting.stdout()[shown..]
}

pub fn expect_refusal(file: Str, problem: Str) {
  before = read_file_bytes(file)
  played = run_command("--save {file} --town 182", input: "w\n")
  expect played.exit_code == 2 and played.stdout == ""
  expect played.stderr == "parade: {file}: {problem}\n"
  expect read_file_bytes(file) == before
}

pub fn resumed_at(moves: Int) -> Bool {
  run_command("--save parade.sav").stdout.contains("\nMove {moves}. ")
}

pub fn save_with_a_bad_route() -> List<u8> {
  place = Place { seed: 182, district: :mews }
  cans = Map.of_pairs([(place, shelf.Can { route: [:march(:north)] })])
  save.encode(Save { last_shown: place, shelf: shelf.Shelf { cans } })
}
