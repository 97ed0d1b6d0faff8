// Writes JSON to a response a chunk at a time, so that there's never a second copy of all of it.
import server/http { BodyWriter }

// The writer copies each chunk that it's given.
const chunk_bytes = 65_536

pub fn add(edit to: BodyWriter, text: Str) {
  for chunk in text.bytes.chunks(chunk_bytes) { to.add(chunk) }
}
