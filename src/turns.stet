// Requests that load or calculate large parts of a release take turns, so that however many arrive
// together, the server has memory for them all.
import error
import runtime
import server/http { Request }
import server/marks
import server/slots
import ./state { database, State }

// Each kind of work has its own queue, so that reviews don't hold up a release, a station or a
// dispatcher.
pub table Queue | at_once: Int {
  cards         | 4
  pages         | 2
  reports       | 1
  reviews       | 2
  releases      | 1
}

// With the largest books, those turns together take about this much memory.
const spare_bytes = 500_000_000

// If that much isn't spare, each queue has one turn at a time. The server starts to refuse requests
// at three quarters of its limit.
fn Queue.turns_now(self) -> Int {
  is_tight = runtime.read(:memory) is some(used)
    and runtime.read(:memory_limit) is some(limit)
    and used + spare_bytes > limit / 4 * 3
  if is_tight { 1 } else { @at_once }
}

// The limits for a route that calculates, saves or loads a release, which may be tens of megabytes.
pub const book_sized = http.Options { time_limit: 5m, cpu: 10s, memory: 1 << 30 }

// Leaves a minute of that time limit for the work itself.
pub const max_wait = 4m

// Like `database.read`, once it's this request's turn.
pub fn read<T: Copy + Owned>(
  request: Request,
  queue: Queue,
  f: pure fn(State) -> T fails error.Error allowing marks.Rows,
) -> T {
  slots.run_when_free(
    queue.name,
    () => queue.turns_now(),
    max_wait,
    () => database.read(request, f),
  ) else fail busy()
}

pub fn busy() -> error.Error {
  error.unavailable("too many requests are waiting for a turn", code: "busy")
}
