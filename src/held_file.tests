import system { FakeDisk }

with Fs, Disk, FileInfo, FileControl = FakeDisk.new()

test "a file stays held as it's rewritten, and its neighbors are free" {
  var held = hold("a")
  expect held.read("t") is none
  for contents in ["one", "two"] {
    held.write("a", contents)
    expect io.read_text("a") == contents
    expect hold("a") fails io.Error { reason: :busy, .. }
  }

  var neighbor = hold("b")
  neighbor.write("b", "three")
  expect io.list_names(".") == ["a", "b"]

  _ = take held
  expect hold("a").read("t") == copy "two".bytes
}

test "a file that starts wrongly isn't read" {
  io.save("a", "a letter")
  expect hold("a").read(each("a save", "a letter and more")) == List<u8>()
}

expect hold("new/") fails io.Error { reason: :is_folder, .. }

test "of two that find a file missing, only one creates it" {
  var first = hold("a"), second = hold("a")
  first.write("a", "one")
  expect second.write("a", "two") fails io.Error { reason: :exists, .. }
  expect io.read_text("a") == "one"
}

// What the loser of that race has on the disk, until it finds out.
fn keep_a_draft(how_long: Duration) {
  :ok(folder) = FileInfo.open_parent("a", :manage) else panic("the folder is there")
  :ok(draft) = Disk.draft(folder, "a", :nothing, none) else panic("there's no other draft")
  _ = tasks.sleep(how_long)
  _ = Disk.unlink(draft)
}

test "the one that lost the race to create a file doesn't stop the winner" {
  var winner = hold("a")
  winner.write("a", "one")
  _ = tasks.all(
    () => {
      _ = tasks.sleep(10ms)
      winner.write("a", "two")
    },
    () => keep_a_draft(100ms),
  )

  expect io.read_text("a") == "two"
}

test "a link stays a link, and is held with its file" {
  file_details.make_symlink("a", "link")
  var held = hold("link")
  for contents in ["one", "two"] { held.write("link", contents) }
  expect io.read_text("a") == "two"
  expect hold("a") fails io.Error { reason: :busy, .. }
}

test "a file that has taken the held one's place is left alone" {
  var held = hold("a")
  held.write("a", "one")
  io.save("a", "a letter")
  expect held.write("a", "two") fails io.Error { reason: :changed, .. }
  expect io.read_text("a") == "a letter"
}

test "a full disk leaves the last version, and no draft" {
  var held = hold("a")
  held.write("a", "one")
  Fs.free_bytes = 1
  expect held.write("a", "two") fails io.Error { reason: :full, .. }
  expect io.read_text("a") == "one" and io.list_names(".") == ["a"]
}
