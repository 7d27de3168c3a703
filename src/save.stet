// What's kept between sittings. Its bytes are a signature, the Save, and a checksum of the Save.
import bytes { Bytes }
import crc
import ./shelf { Place, Shelf }

pub data Save { last_shown: Place, shelf: Shelf }

Save is Bytes { is_saved = true }

pub type Flaw = not_a_save | damaged

// The file that a typed `save` puts the sitting in.
pub const default_save = "parade.sav"

pub const signature = "The Parade Backs Out: a save\n"

pub fn encode(save: Save) -> List<u8> {
  body = bytes.encode(save)
  var contents = concat([signature, body])
  contents.put_le32(crc.crc32(0, body))
  contents
}

// It fails with a Flaw. The routes aren't played here, since each needs its town to be made.
pub fn decode(contents: [u8]) -> Save {
  rest = contents.strip_prefix(signature) else fail Flaw.not_a_save
  end = Size.of(rest.size - 4) else fail Flaw.damaged
  if rest.le32(end) != crc.crc32(0, rest[..end]) { fail Flaw.damaged }
  bytes.try_decode<Save>(rest[..end]) else fail Flaw.damaged
}
