// A file that one sitting has to itself, and only ever replaces whole.
//
// The lock is on the file itself, so it holds under any name, and leaves nothing in the folder.
// `io.save` would put an unlocked file in its place, so each new version is locked as a draft.
import file_details
import io
import system { Disk, FsError, OpenFile, Overwrite }
import tasks
import unix { FileInfo }

// A sitting that lost the race to create the file blocks other drafts, until it finds that out.
const wait_for_loser = 10s

// `file` is none until a missing file has been created. `contents` is what was last read or
// written.
pub type HeldFile { file: io.File?, contents: List<u8> = [] }

// Fails with :busy if another sitting holds it.
pub fn hold(path: Path) -> HeldFile {
  if path.display().ends_with("/") { fail io.error(path, :is_folder) }
  file = io.open_to_write(path, create: false) catch io.Error { reason: :missing, .. } {
    return HeldFile { file: none }
  }

  file.lock(0s)

  // Its holder may have just let go of this version, after writing a newer one.
  if not is_at(file, path) { fail io.error(path, :busy) }

  // The last holder may have been stopped before its version's name reached the disk.
  io.sync_parent(file_details.resolve_link(path))
  HeldFile { file }
}

fn is_at(file: io.File, path: Path) -> Bool {
  io.stat(path) is some(there) and there.is_same_file(file.stat())
}

// The file doesn't start with the signature that was asked for.
pub data Unsigned {}

// Returns none if the file is missing. It fails with Unsigned before anything is decoded.
pub fn HeldFile.read<T: Copy + Owned, E: Copy>(
  edit self,
  signature: [u8],
  decode: concurrent fn([u8]) -> T fails E,
) -> T? {
  file = try @file

  // A file with the signature may still not fit in memory, and that mustn't end a sitting.
  (decoded, contents) = tasks.isolated(() => {
    signed = read_signed(file, signature)
    (decode(signed), signed)
  }) catch tasks.StopReport(stop) {
    fail file.error(if stop.reason is :memory { :too_large } else { :other })
  }

  @contents = contents
  decoded
}

// A file that lacks the signature may be huge or endless, so it's read no further. Only a
// regular file is read at all, since a pipe or a terminal would wait for input.
fn read_signed(file: io.File, signature: [u8]) -> List<u8> {
  match file.stat().kind {
    :pipe | :socket => fail file.error(:not_file)
    :file if file.read_exact(0, signature.size) is some(start) and start == signature =>
      file.read_all()
    else => fail Unsigned {}
  }
}

// Whether the file is still at the path that was held, with the same contents. The lock only keeps
// other sittings out, and an edit can keep both the size and the time, so it compares every byte.
fn HeldFile.is_intact(self, path: Path) -> Bool {
  file = @file else return false
  is_at(file, path)
    and file.size() == @contents.size
    and file.read_exact(0, @contents.size) == @contents
}

// Whether a later sitting could hold the file, and would find what this one left there.
pub fn HeldFile.would_reopen(self, path: Path) -> Bool {
  (@is_intact(path) and is_at(io.open_to_write(path, create: false), path)) catch _ { false }
}

// `path` is the one that was held.
pub fn HeldFile.write(edit self, path: Path, contents: [u8]) {
  if @file is none { @create(path, contents) } else { @replace(path, contents) }
}

// If two sittings both found the file missing, only one gets to create it.
fn HeldFile.create(edit self, path: Path, contents: [u8]) {
  // A link that may not be followed has already failed in `hold`, so one that's denied here leads
  // into a missing folder.
  target = file_details.resolve_link(path) catch io.Error { reason: :denied, .. } {
    fail io.error(path, :missing)
  }

  // A link to the missing folder itself couldn't reach a file of that name.
  if target.display().ends_with("/") { fail io.error(path, :missing) }
  @put(path, target, contents, overwrite: :nothing)
}

fn HeldFile.replace(edit self, path: Path, contents: [u8]) {
  if not @is_intact(path) { fail io.error(path, :changed) }
  @put(path, file_details.resolve_link(path), contents, overwrite: :writable)
}

// Puts a new version at `target`, which is where the path leads, and holds it.
fn HeldFile.put(edit self, path: Path, target: Path, contents: [u8], overwrite: Overwrite) {
  name = target.name() else fail io.error(path, :invalid)
  folder = match FileInfo.open_parent(target, :manage) {
    :ok(folder) => folder
    :failed(reason) => fail io.error(path, reason)
  }

  handle = start_draft(folder, name.bytes, overwrite) catch reason { fail io.error(path, reason) }
  draft = io.File.of(handle, path.display())
  publish(draft, contents) catch e {
    _ = Disk.unlink(draft.handle)
    fail e
  }

  self = HeldFile { file: draft, contents: copy contents }
  io.sync_parent(target)
}

fn start_draft(folder: OpenFile, name: [u8], overwrite: Overwrite) -> OpenFile {
  deadline = Clock.monotonic() + wait_for_loser
  loop {
    match Disk.draft(folder, name, overwrite, none) {
      :ok(handle) => return handle
      :failed(:busy) if Clock.monotonic() < deadline => if tasks.sleep(1ms) is not :woke {
        fail FsError.canceled
      }
      :failed(reason) => fail reason
    }
  }
}

fn publish(draft: io.File, contents: [u8]) {
  draft.lock(0s)
  draft.add(contents)
  draft.sync()
  match Disk.publish(draft.handle, even_if_canceled: false, stays_open: true) {
    :done => {}
    :failed(reason) => fail draft.error(reason)
    else => fail draft.error(:other)
  }
}
