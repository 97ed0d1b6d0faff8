// Requests that load or calculate large parts of a release take turns, so that however many arrive
// together, the server has memory for them all.
import error
import server/http { Request }
import server/marks
import server/slots
import ./state { database, State }

// Each kind of work has its own queue, so that reviews don't hold up a release, a station or a
// dispatcher.
pub table Queue | at_once: Int {
  cards         | 4
  pages         | 2
  reports       | 1
  reviews       | 2
  releases      | 1
}

// Leaves a minute of `state.book_sized`'s time limit for the work itself.
const max_wait = 4m

// Like `database.read`, once it's this request's turn.
pub fn read<T: Copy + Owned>(
  request: Request,
  queue: Queue,
  f: pure fn(State) -> T fails error.Error allowing marks.Rows,
) -> T {
  slots.run_when_free(queue.name, () => queue.at_once, max_wait, () => database.read(request, f))
    else fail error.unavailable("too many requests are waiting for a turn", code: "busy")
}
