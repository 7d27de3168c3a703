// The file that a sitting is saved in.
import io
import ./game { Game }
import ./held_file { HeldFile }
import ./save { Flaw, Save }
import ./shelf { Place, Unsound }

// `saved` is what the file holds, or none until a missing file has been created.
pub type SaveFile { path: Path, file: HeldFile, pub readonly saved: Save? }

// The earlier save has a film or a best that the sitting lacks.
pub data WouldLose {}

pub fn open(path: Path) -> SaveFile {
  var file = held_file.hold(path)
  saved = file.read(save.signature, save.decode)
  SaveFile { path, file, saved }
}

// Starts saving a sitting that's under way, in place of any earlier save that it covers.
// A write that fails may still have left its file, so `tried` lists this sitting's own attempts
// since the last that worked.
pub fn take_over(path: Path, take latest: Save, edit tried: List<Save>) -> SaveFile {
  claim if succeeds { result.saved == old latest }

  // Nothing is written over a film or a best, unless it's from one of those attempts.
  claim before SaveFile.keep(held, written) {
    if held.saved is some(earlier) and not (old tried).has(earlier) {
      every place: Place {
        written.shelf.kept_at(place).loses_nothing_of(earlier.shelf.kept_at(place))
      }
    }
  }

  var file = open(path)
  if file.saved is some(earlier) and not tried.has(earlier) {
    _ = Game.resume(earlier.shelf, earlier.last_shown)  // It fails if --save would refuse the reel.
    if not latest.shelf.covers(earlier.shelf) { fail WouldLose {} }
  }

  tried.push_unique(latest)
  file.keep(latest)
  tried.clear()
  file
}

// Whether the player could quit now, and resume from this file.
pub fn SaveFile.can_resume(self) -> Bool { @file.would_reopen(@path) }

pub fn SaveFile.keep(edit self, take latest: Save) {
  claim if succeeds { @saved == old latest }
  claim if succeeds and old @saved != old latest { HeldFile.write returned _ }

  if @saved == latest { return }
  @file.write(@path, save.encode(latest))
  @saved = latest
}

// What's wrong with a save, in a player's words.
pub data Problem { reason: Text }

// Does the work, and fails with a Problem if it does.
pub fn explaining<R>(work: fn() -> R fails Flaw | Unsound | WouldLose | io.Error) -> R {
  work() catch e {
    reason = match e {
      Flaw(:not_a_save) => "this isn't a save"
      Flaw(:damaged) => "this save is damaged"
      Unsound(Unsound { place }) => "reel {place.district.reel()} of town {place.seed} is damaged"
      WouldLose(_) => "it has films or bests that would be lost, so move it aside first"
      io.Error(io.Error { reason: :busy | :exists, .. }) => "another sitting is using it"
      io.Error(error) => "{error.reason}"
    }

    fail Problem { reason }
  }
}
