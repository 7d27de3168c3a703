// Whether a sitting is being saved and where, which a typed `save` can change.
import io
import ./game { Game }
import ./save { Flaw, Save, default_save }
import ./save_file { SaveFile }
import ./shelf { Place, Unsound }

pub type Saving {
  file: SaveFile?,  // It's none while the sitting isn't being saved.

  // The file that trouble is blamed on. It outlasts `file`, since a sitting that has let go of that
  // can still come upon a damaged reel.
  pub readonly name: Text,

  // What `save` has tried to write since it last worked. A failed write may have left its file.
  tried: List<Save>,
}

// A sitting starts out unsaved.
pub fn Saving.new() -> Saving { Saving { file: none, name: default_save, tried: [] } }

// Takes up the file that --save names. Returns what it holds, or none if it's missing.
pub fn Saving.open(edit self, path: Path, name: Str) -> Save? {
  @name = name
  @file = save_file.open(path)
  @file?.saved
}

// Brings the file up to date, if there is one.
pub fn Saving.keep(edit self, game: Game) {
  if edit @file is some(file) { file.keep(game.to_save()) }
}

// Obeys a typed `save`, and returns the line that says how it went. It can't fail, since that would
// end the sitting.
pub fn Saving.start(edit self, game: Game) -> Text fails nothing {
  // Nothing is written over a film or a best, unless it's from one of this sitting's own attempts.
  claim before SaveFile.keep(held, written) {
    if held.saved is some(earlier) and not (old @tried).has(earlier) {
      every place: Place {
        written.shelf.kept_at(place).loses_nothing_of(earlier.shelf.kept_at(place))
      }
    }
  }

  if @file is some(file) and file.can_resume() { return "This sitting is already being saved." }

  @file = none  // This lets go of a file that has changed, since its lock would be in the way.
  explaining(() => @take_over(game.to_save())) catch problem {
    return "Not saved in {default_save}: {problem.reason}"
  }

  "Saved. To resume, start with --save {default_save}"
}

// The earlier save has a film or a best that the sitting lacks.
pub data WouldLose {}

// Moves the sitting to the default file, in place of any earlier save that it covers.
fn Saving.take_over(edit self, take latest: Save) {
  claim if succeeds { @file is some(file) and file.saved == old latest }

  var file = save_file.open(default_save)
  if file.saved is some(earlier) and not @tried.has(earlier) {
    _ = Game.resume(earlier.shelf, earlier.last_shown)  // It fails if --save would refuse the reel.
    if not latest.shelf.covers(earlier.shelf) { fail WouldLose {} }
  }

  @tried.push_unique(latest)
  file.keep(latest)
  self = Saving { file, name: default_save, tried: [] }
}

// What's wrong with a save, in a player's words.
pub data Problem { reason: Text }

// Does the work, and fails with a Problem if it does.
pub fn explaining<R>(work: fn() -> R fails Flaw | Unsound | WouldLose | io.Error) -> R {
  work() catch e {
    reason = match e {
      Flaw(:not_a_save) => "this isn't a save"
      Flaw(:damaged) => "this save is damaged"
      Unsound(Unsound { place }) => "reel {place.district.reel()} of town {place.seed} is damaged"
      WouldLose(_) => "it has films or bests that would be lost, so move it aside first"
      io.Error(io.Error { reason: :busy | :exists, .. }) => "another sitting is using it"
      io.Error(error) => "{error.reason}"
    }

    fail Problem { reason }
  }
}
