// The cells that one lane's moves have left old entries in, and when to sweep each of them. Without
// these, a cell's entries would stay until somebody left it again.

// This many cells take about 10 us to sweep, after which a move goes on with its own work.
const most_due_at_once = 64

// The cell is to be swept with a horizon that's later than `after`.
pub data Reminder { cell: Int, after: MonotonicTime }

// `end` counts every reminder that the queue has ever had, up to the last of these.
pub data Due { cells: List<Int>, end: Int, has_more: Bool }

// A reminder stays until its cell has been swept, so none is lost if the sweeping task is stopped.
// They're only roughly in order of time, and one that's out of order waits for those ahead of it.
pub type Reminders { queue: Deque<Reminder>, crossed_off: Int = 0, longest: Size = 0 }

pub fn Reminders.new() -> Reminders { Reminders { queue: Deque() } }

pub fn Reminders.add(edit self, reminder: Reminder) {
  @queue.push_back(reminder)
  @longest = max(@longest, @queue.size)
}

// Returns the first few cells that this horizon is late enough for.
pub fn Reminders.due(self, horizon: MonotonicTime) -> Due {
  var cells = List<Int>(), has_more = false
  for reminder in @queue {
    if reminder.after >= horizon { break }
    has_more = cells.size == most_due_at_once
    if has_more { break }
    cells.push(reminder.cell)
  }

  Due { end: @crossed_off + cells.size, cells, has_more }
}

// Forgets the reminders up to a `Due`'s end, unless another thread has done so already.
pub fn Reminders.cross_off(edit self, end: Int) {
  while @crossed_off < end {
    @queue.pop_front()
    @crossed_off += 1
  }

  // A slow search makes the queue long, and that memory is given back afterward.
  if @longest > 4 * max(@queue.size, most_due_at_once) {
    @queue.shrink_to_fit()
    @longest = @queue.size
  }
}
