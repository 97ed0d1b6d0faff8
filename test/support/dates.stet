// Times for the scripts' plans, which run by the real clock.
import time

pub fn at(text: Str) -> Moment { time.parse(text) else panic("it's a time") }

// Far enough ahead that what's dated from it is still to come.
pub const may_first = at("2040-05-01T06:00:00Z")
