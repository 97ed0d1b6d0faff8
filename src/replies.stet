// A reply is kept until its client has read it, which may take minutes. That mustn't hold up the
// next request's turn, so large replies share a fixed amount of room instead.
import error
import json { Json }
import server/http { Stream }
import server/slots
import ./editions
import ./json_chunks
import ./turns { book_sized, busy, max_wait }

// The limits for a stream that sends part of a release. A slow link may take as long as it needs.
// A stream can't compute past its `cpu`, so a route that calculates cards can't be one.
pub const download = http.Options { ..book_sized, time_limit: forever }

// Enough for four whole books.
const room_for_replies = 4 * editions.max_book_bytes

// A reply of up to this size needs no room, since the server allows every request that much anyway.
const small_reply = 65_536

// Makes a reply, and sends it if there's room for its `bytes`. If there isn't, this drops it, waits
// for that much room, and makes it again. So a request that's waiting holds no reply.
pub fn send<T: Owned, E>(
  make: fn() -> T fails E | error.Error,
  bytes: fn(T) -> Int,
  write: fn(T) fails E | error.Error,
) fails E | error.Error {
  var room = 0
  loop {
    missing = with_room(room, max_wait, () => {
      reply = make()
      more = bytes(reply) - room
      is_sent = with_room(more, 0s, () => write(reply)) is not none
      if is_sent { 0 } else { more }
    }) else fail busy()

    if missing == 0 { return }
    room += missing
  }
}

// Like `send`, for a reply that's held as its JSON.
pub fn send_json<T: Json + Owned>(edit out: Stream, make: fn() -> T fails error.Error) {
  send(
    make: () => json.encode(make()),
    bytes: text => text.size,
    write: text => out.send_with(http.json(200, ""), to => {
      to.set_length(text.size)
      json_chunks.add(edit to, text)
    }),
  )
}

// Returns none, and doesn't call `f`, if there's no room in time.
fn with_room<R: Owned, E>(bytes: Int, timeout: Duration, f: fn() -> R fails E) -> R? fails E {
  if bytes <= small_reply { return f() }
  slots.run_when_free_by_size("replies", bytes, room_for_replies, timeout, f)
}
