import file_details
import system { FakeDisk }
import ./sitting { letter, said_already, said_saved }

// Something that the player does, in the game or to its file from another terminal.
type Deed = save | move | undo | back_up | copy_back | move_back | scribble | remove | protect

// What --save would resume, were the file not in use.
fn save_at(path: Path) -> Save? {
  save.decode(io.open_to_write(path, create: false).read_all()) catch _ { return none }
}

test "save is true to its word, whatever has become of the sitting's file" (
  is_named: Bool,
  deeds: List<Deed>,
) with Fs, Disk, FileInfo, FileControl = FakeDisk.new() {
  set_time_limit(120s)
  var game = Game(182, :mews), saving = Saving(), backup = copy letter.bytes
  var path: Path = if is_named { "other.sav" } else { default_save }
  if is_named { _ = saving.open(path, "other.sav") }
  saving.keep(game)
  for deed in [Deed.save] + deeds + [:save] {
    match deed {
      :save => {
        earlier = save_at(default_save)
        answer = saving.start(game)
        if answer == said_saved { path = default_save }
        if answer == said_saved or answer == said_already {
          expect saving.file is not none and save_at(path) == game.to_save()
        } else {
          // A sitting that was never saved is refused in the same words.
          var never_saved = Saving()
          expect saving.file is none and answer == never_saved.start(game)
        }

        if earlier is some(was) {
          expect save_at(default_save) is some(now) and now.shelf.covers(was.shelf)
        }
      }
      :move | :undo => {
        _ = game.respond(if deed is :move { "m" } else { "u" })
        saving.keep(game) catch _ { return }  // A failed write ends the sitting.
      }
      :copy_back => Fs.files[path.display()] = backup
      :scribble => Fs.files[path.display()] = copy letter.bytes
      :move_back => {
        io.save("backup", backup)
        io.rename("backup", path)
      }
      :remove => io.remove(path)
      :back_up => if io.exists(path) { backup = io.read(path) }
      :protect => if io.exists(path) { file_details.chmod(path, 0o444) }
    }
  }
}
