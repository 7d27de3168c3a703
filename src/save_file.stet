// The file that a sitting is saved in.
import ./held_file { HeldFile, Unsigned }
import ./save { Flaw, Save }

// `saved` is what the file holds, or none until a missing file has been created.
pub type SaveFile { path: Path, file: HeldFile, pub readonly saved: Save? }

pub fn open(path: Path) -> SaveFile {
  var file = held_file.hold(path)
  saved = file.read(save.signature, save.decode) catch Unsigned(_) { fail Flaw.not_a_save }
  SaveFile { path, file, saved }
}

// Whether the player could quit now, and resume from this file.
pub fn SaveFile.can_resume(self) -> Bool { @file.would_reopen(@path) }

pub fn SaveFile.keep(edit self, take latest: Save) {
  claim if succeeds { @saved == old latest }
  claim if succeeds and old @saved != old latest { HeldFile.write returned _ }

  if @saved == latest { return }
  @file.write(@path, save.encode(latest))
  @saved = latest
}
