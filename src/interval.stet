// Spans of time. Closures, outages, moves and pages each save and send their own `from` and
// `until`, and are asked about them through their `interval()`.

// The time from `from` up to but not including `until`. With no `until`, it never ends.
pub data Interval { from: Moment, until: Moment? }

pub fn Interval.has_ended(self, at: Moment) -> Bool { @until is some(until) and until <= at }

pub fn Interval.includes(self, at: Moment) -> Bool { @from <= at and not @has_ended(at) }

pub fn Interval.is_empty(self) -> Bool { @has_ended(@from) }

// The time that's in both, if there is any.
pub fn Interval.overlap(self, other: Interval) -> Interval? {
  until: Moment? = if @until is some(own) { min(own, other.until else own) } else { other.until }
  both = Interval { from: max(@from, other.from), until }
  if both.is_empty() { none } else { both }
}
