import tasks

with slots.Slots = slots.SlotTable.new()

// Sends a reply of that size to a client that takes a minute to read it, and returns the minute in
// which that began. If the reply has to be made again, it has the later size.
fn minute_sent(bytes: Int, later_bytes: Int) -> Int {
  began = Clock.monotonic()
  var is_first = true, minute = -1
  send(
    make: () => if replace(edit is_first, false) { bytes } else { later_bytes },
    bytes: made => made,
    write: _ => {
      minute = (Clock.monotonic() - began).seconds() / 60
      _ = tasks.sleep(1m)
    },
  )

  minute
}

const book = editions.max_book_bytes

test "large replies wait for room, and a small one doesn't" {
  sizes = List.filled(9, book) + [small_reply]
  expect tasks.map(sizes, bytes => minute_sent(bytes, bytes)) == [0, 0, 0, 0, 1, 1, 1, 1, 2, 0]
}

test "a reply that grows while it waits is only sent once there's room for all of it" {
  minutes = tasks.map_index(12, turn => minute_sent(if turn < 4 { book } else { book / 8 }, book))
  expect minutes.sorted() == [0, 0, 0, 0, 1, 1, 1, 1, 2, 2, 2, 2]
}

test "a reply that has no room after four minutes gets 503" {
  _ = tasks.map_index(5, turn => {
    if turn < 4 {
      send(make: () => book, bytes: made => made, write: _ => { _ = tasks.sleep(5m) })
    } else {
      expect minute_sent(book, book) fails error.Error { status: 503, .. }
    }
  })
}
