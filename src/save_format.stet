// The bytes of a saved game, which are a SavedApp and then its checksum.
import bytes
import crc
import ./app { App, SavedApp }

// A saved game is well under this size, so there's no need to read more of a file.
pub const max_bytes = 4096

const checksum_bytes = 4

pub fn encode(app: App) -> List<u8> { with_checksum(bytes.encode(app.saved())) }

// Returns none if this isn't a saved game, or is damaged.
pub fn decode(contents: [u8]) -> App? {
  claim never panics

  if contents.size < checksum_bytes { return none }
  body = contents[..contents.size - checksum_bytes]
  if contents.le32(body.size) != crc.crc32(0, body) { return none }
  App.restore(try bytes.try_decode<SavedApp>(body))
}

// The rules alone can't show that a seed, a count or the deals to come have been damaged.
fn with_checksum(take body: List<u8>) -> List<u8> {
  body.put_le32(crc.crc32(0, body))
  body
}
