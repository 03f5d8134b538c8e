fn at(micros: Int) -> MonotonicTime { MonotonicTime.distant_past() + 1us * micros }

test "a reminder is due once the horizon has passed its time, until it's crossed off" {
  var reminders = Reminders()
  for cell in 1..=3 { reminders.add(Reminder { cell, after: at(cell) }) }
  expect reminders.due(at(1)).cells.is_empty()
  for _ in 0..2 { expect reminders.due(at(3)).cells == [1, 2] }

  reminders.cross_off(reminders.due(at(3)).end)
  expect reminders.due(at(9)).cells == [3]
}

test "a thread that crosses off late loses none that have come since" {
  var reminders = Reminders()
  reminder = Reminder { cell: 7, after: at(1) }
  reminders.add(reminder)
  stalled = reminders.due(at(2))
  reminders.cross_off(reminders.due(at(2)).end)
  reminders.add(reminder)
  reminders.cross_off(stalled.end)
  expect reminders.due(at(2)).cells == [7]
}

test "any number come out in order, a few at a time" {
  count = each(0, 1, 63, 64, 65, 128, 1000)
  var reminders = Reminders(), swept = List<Int>()
  for cell in 0..count { reminders.add(Reminder { cell, after: at(0) }) }
  loop {
    due = reminders.due(at(1))
    expect due.cells.size <= most_due_at_once
    swept.extend(due.cells)
    reminders.cross_off(due.end)
    if not due.has_more { break }
  }

  expect swept == List.filled_by(count, cell => cell)
}
