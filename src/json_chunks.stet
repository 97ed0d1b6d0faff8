// Writes JSON to a response a chunk at a time, so that there's never a second copy of all of it.
import error
import json { Json }
import server/http { BodyWriter }

// The writer copies each chunk that it's given.
const chunk_bytes = 65_536

pub fn add(edit to: BodyWriter, text: Str) {
  for chunk in text.bytes.chunks(chunk_bytes) { to.add(chunk) }
}

// Adds a value whose list is too long to encode at once. `outline` is that value with the list left
// empty, and `add_item` adds each of `items` in the gap. The rest of the outline's JSON mustn't
// have `[]`, so it can't hold text that people write.
pub fn add_with_list<T: Json, I>(
  edit to: BodyWriter,
  outline: T,
  items: [I],
  add_item: fn(edit BodyWriter, I) fails error.Error,
) {
  text = json.encode(outline)
  gap = 1 + (text.find_bytes("[]") else panic("an outline has an empty list"))
  to.add(text.bytes[..gap])
  for index, item in items {
    if index > 0 { to.add(",") }
    add_item(edit to, item)
  }

  to.add(text.bytes[gap..])
}
