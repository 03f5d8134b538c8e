fn at(micros: Int) -> MonotonicTime { MonotonicTime.distant_past() + 1us * micros }

test "a booking is due once the horizon has passed its time, until it's crossed off" {
  var bookings = Bookings()
  for cell in 1..=3 { bookings.add(cell, at(cell)) }
  expect bookings.due(at(1)).cells.is_empty()
  for _ in 0..2 { expect bookings.due(at(3)).cells == [1, 2] }

  bookings.cross_off(bookings.due(at(3)).end)
  expect bookings.due(at(9)).cells == [3]
}

test "a thread that crosses off late loses no booking that has come since" {
  var bookings = Bookings()
  bookings.add(7, at(1))
  stalled = bookings.due(at(2))
  bookings.cross_off(bookings.due(at(2)).end)
  bookings.add(7, at(1))
  bookings.cross_off(stalled.end)
  expect bookings.due(at(2)).cells == [7]
}

test "any number of bookings come out in order, a few at a time" {
  count = each(0, 1, 63, 64, 65, 128, 1000)
  var bookings = Bookings(), swept = List<Int>()
  for cell in 0..count { bookings.add(cell, at(0)) }
  loop {
    due = bookings.due(at(1))
    expect due.cells.size <= most_due_at_once
    swept.extend(due.cells)
    bookings.cross_off(due.end)
    if not due.has_more { break }
  }

  expect swept == List.filled_by(count, cell => cell)
}
