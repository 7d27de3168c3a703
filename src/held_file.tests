import system { FakeDisk, FileTime }

with Fs, Disk, FileInfo, FileControl = FakeDisk.new()

fn as_text(contents: [u8]) -> Text { contents.utf8_lossy() }

test "a file stays held as it's rewritten, and its neighbors are free" {
  var held = hold("a")
  expect held.read("t", as_text) is none
  for contents in ["one", "two"] {
    held.write("a", contents)
    expect io.read_text("a") == contents
    expect hold("a") fails io.Error { reason: :busy, .. }
  }

  var neighbor = hold("b")
  neighbor.write("b", "three")
  expect io.list_names(".") == ["a", "b"]

  _ = take held
  var again = hold("a")
  expect again.read("t", as_text) == "two"
}

test "a file that starts wrongly isn't read" {
  io.save("a", "a letter")
  var held = hold("a")
  expect held.read(each("a save", "a letter and more"), as_text) fails Unsigned {}
}

expect hold("new/") fails io.Error { reason: :is_folder, .. }

test "of two that find a file missing, only one creates it" {
  var first = hold("a"), second = hold("a")
  first.write("a", "one")
  expect second.write("a", "two") fails io.Error { reason: :exists, .. }
  expect io.read_text("a") == "one"
}

// What the loser of that race has on the disk, until it finds out.
fn keep_a_draft(how_long: Duration) {
  :ok(folder) = FileInfo.open_parent("a", :manage) else panic("the folder is there")
  :ok(draft) = Disk.draft(folder, "a", :nothing, none) else panic("there's no other draft")
  _ = tasks.sleep(how_long)
  _ = Disk.unlink(draft)
}

test "the one that lost the race to create a file doesn't stop the winner" {
  var winner = hold("a")
  winner.write("a", "one")
  _ = tasks.all(
    () => {
      _ = tasks.sleep(10ms)
      winner.write("a", "two")
    },
    () => keep_a_draft(100ms),
  )

  expect io.read_text("a") == "two"
}

test "a link stays a link, and is held with its file" {
  file_details.make_symlink("a", "link")
  var held = hold("link")
  for contents in ["one", "two"] { held.write("link", contents) }
  expect io.read_text("a") == "two"
  expect hold("a") fails io.Error { reason: :busy, .. }
}

test "a file that has taken the held one's place is left alone" {
  var held = hold("a")
  held.write("a", "one")
  io.save("a", "a letter")
  expect held.write("a", "two") fails io.Error { reason: :changed, .. }
  expect io.read_text("a") == "a letter"
}

test "a full disk leaves the last version, and no draft" {
  var held = hold("a")
  held.write("a", "one")
  Fs.free_bytes = 1
  expect held.write("a", "two") fails io.Error { reason: :full, .. }
  expect io.read_text("a") == "one" and io.list_names(".") == ["a"]
}

type Offset = Int where 0 <= it < 3

// A turn for the holder to write, or something that another program does to its file.
type Happening =
  | write([u8; 3])
  | look
  | touch
  | overwrite(Offset, u8)
  | append(u8)
  | cut(Offset)
  | replace_with_copy
  | remove

test "a write goes ahead exactly when the file is as its holder left it" (
  was_there: Bool,
  happenings: List<Happening>,
) {
  var left = copy "one".bytes, is_same_file = true
  if was_there { io.save("a", left) }
  var held = hold("a")
  if held.read("o", as_text) is none { held.write("a", left) }

  for happening in happenings + [:write([1, 2, 3])] {
    before = copy Fs.files.get("a")
    match happening {
      :write(contents) if is_same_file and before == left => {
        held.write("a", contents)
        left = copy contents[..]
        expect io.read("a") == left
      }
      :write(contents) => {
        expect held.write("a", contents) fails io.Error { reason: :changed, .. }
        expect Fs.files.get("a") == before
      }
      _ if before is none => {}
      :look => _ = io.read("a")
      :touch => file_details.set_times("a", FileTime.from_seconds(7), FileTime.from_seconds(7))
      :overwrite(at, byte) => edit_unnoticed("a", file => file.write_at(at, [byte]))
      :append(byte) => edit_unnoticed("a", file => file.add([byte]))
      :cut(size) => edit_unnoticed("a", file => file.resize(size))
      :replace_with_copy => io.save("a", io.read("a"))
      :remove => io.remove("a")
    }

    if happening is :replace_with_copy | :remove { is_same_file = false }
  }
}

// It puts the file's time back, as cp -p can.
fn edit_unnoticed(path: Path, change: fn(io.File) fails io.Error) {
  file = io.open_to_write(path)
  time = file.stat().modified
  change(file)
  file_details.set_times(path, time, time)
}
