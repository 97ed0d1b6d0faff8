// The warning about the clock, which every reply that has pages carries.
import format { Flat }
import json { Json }

// If the clock is before the latest release's time, it's wrong now or was wrong then, so the pages
// may be for another time.
pub data Served<T> { reply: Flat<T>, clock_warning: Bool }

pub Served<T: Json> is Json

// This reads the clock after the data, so that a release which was saved while the request waited
// doesn't seem to be in the future.
pub fn served<T: Owned>(take reply: T, latest: Moment?) -> Served<T> {
  Served { reply: Flat(reply), clock_warning: latest is some(time) and Clock.now() < time }
}
