import ./riverton { hour }

fn hours(from: Int, until: Int?) -> Interval {
  Interval { from: hour(from), until: until.map(hour) }
}

test "an overlap has just the times that are in both, and is never empty" {
  (a, b) = (hours(each(0..3), each(none, 1, 2, 3)), hours(each(0..3), each(none, 1, 2, 3)))
  both = a.overlap(b)
  expect both?.is_empty() != true
  for at in [hour(-1), hour(0), hour(1), hour(2), hour(3)] {
    expect (both is some(found) and found.includes(at)) == (a.includes(at) and b.includes(at))
  }
}
