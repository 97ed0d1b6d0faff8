// Requests that load, calculate or send large parts of a release take turns, so that however many
// arrive together, the server has memory for them all.
import error
import json { Json }
import runtime
import server/http { Request, Stream }
import server/marks
import server/slots
import ./editions
import ./state { book_sized, database, State }

// Each kind of work has its own queue, so that reviews don't hold up a release, a station or a
// dispatcher.
pub table Queue | at_once: Int {
  cards         | 4
  pages         | 2
  reports       | 1
  reviews       | 2
  releases      | 1
}

// With the largest books, those turns together take about this much memory.
const spare_bytes = 500_000_000

// If that much isn't spare, each queue has one turn at a time. The server starts to refuse requests
// at three quarters of its limit.
fn Queue.turns_now(self) -> Int {
  is_tight = runtime.read(:memory) is some(used)
    and runtime.read(:memory_limit) is some(limit)
    and used + spare_bytes > limit / 4 * 3
  if is_tight { 1 } else { @at_once }
}

// Leaves a minute of `state.book_sized`'s time limit for the work itself.
const max_wait = 4m

// The limits for a stream that sends part of a release. A slow link may take as long as it needs.
// A stream can't compute past its `cpu`, so a route that calculates cards can't be one.
pub const download = http.Options { ..book_sized, time_limit: forever }

// Like `database.read`, once it's this request's turn.
pub fn read<T: Copy + Owned>(
  request: Request,
  queue: Queue,
  f: pure fn(State) -> T fails error.Error allowing marks.Rows,
) -> T {
  slots.run_when_free(
    queue.name,
    () => queue.turns_now(),
    max_wait,
    () => database.read(request, f),
  ) else fail busy()
}

// A reply is kept until its client has read it, which may take minutes. That mustn't hold up the
// next turn, so replies share this much room instead. It's enough for four whole books.
const room_for_replies = 4 * editions.max_book_bytes

// The server allows every request this much anyway.
const small_reply = 65_536

// Makes a reply, and sends it if there's room for its `bytes`. If there isn't, this drops it, waits
// for that much room, and makes it again. So a request that's waiting holds no reply.
pub fn send<T: Owned, E>(
  make: fn() -> T fails E | error.Error,
  bytes: fn(T) -> Int,
  write: fn(T) fails E | error.Error,
) fails E | error.Error {
  var room = 0
  loop {
    missing = with_room(room, max_wait, () => {
      reply = make()
      more = bytes(reply) - room
      is_sent = with_room(more, 0s, () => write(reply)) is not none
      if is_sent { 0 } else { more }
    }) else fail busy()

    if missing == 0 { return }
    room += missing
  }
}

// Like `send`, for a reply that's held as its JSON.
pub fn send_json<T: Json + Owned>(edit out: Stream, make: fn() -> T fails error.Error) {
  send(
    make: () => json.encode(make()),
    bytes: text => text.size,
    write: text => out.send_with(http.json(200, ""), to => {
      to.set_length(text.size)
      add_json(edit to, text)
    }),
  )
}

// This adds it in pieces, since each is copied.
pub fn add_json(edit to: http.BodyWriter, text: Str) {
  for piece in text.bytes.chunks(small_reply) { to.add(piece) }
}

// Returns none, and doesn't call `f`, if there's no room in time.
fn with_room<R: Owned, E>(bytes: Int, timeout: Duration, f: fn() -> R fails E) -> R? fails E {
  if bytes <= small_reply { return f() }
  slots.run_when_free_by_size("replies", bytes, room_for_replies, timeout, f)
}

fn busy() -> error.Error {
  error.unavailable("too many requests are waiting for a turn", code: "busy")
}
