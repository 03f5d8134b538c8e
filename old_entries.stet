// What a cell remembers of the riders who have left it, and the bookings for sweeping that away.
//
// A rider can move from a cell that a search has yet to read into one that it has already read. The
// search would find them in neither, were it not for the old entry in the first.
//
// A cell is swept at two kinds of moment, and it needs both:
// - A *booked* sweep comes a few milliseconds after an entry, whether or not anyone leaves the cell
//   again. Without it, a cell that has gone quiet would keep its last entries for good.
// - An *early* sweep is made by a move out of the cell, which has its lock anyway. Without it, a
//   busy cell's list would grow to thousands of entries while it waited for the booked one.
import ./tiles { Spot }

// An early sweep waits for at least this many entries, unless all of them can go.
const fewest_swept_early = 16

// One booked sweep covers the entries of this long, so that a busy cell seldom needs another.
const booking_life = 5ms

// This many cells take about 10 us to sweep, after which a move goes on with its own work.
const most_due_at_once = 64

// By the time `until`, the rider who was at `spot` could be found in their next cell. So the entry
// is needed only by searches that began at that time or earlier.
pub data OldEntry { rider: Int, spot: Spot, until: MonotonicTime }

// `newest` lets most calls do without reading the list, which is often in another core's cache.
pub type OldEntries {
  pub readonly entries: List<OldEntry>,
  pub readonly newest: MonotonicTime,
  // An early sweep is worth making once there are this many entries.
  early_sweep_size: Int,
  // A sweep has been booked, whose horizon will be later than this.
  pub readonly booked: MonotonicTime? = none,
}
  // No entry is left to wait for a rider who may never come.
  claim every entry in @entries { @booked is some(after) and entry.until <= after }
  claim every entry in @entries { entry.until <= @newest }
  claim every i in 0..@entries.size {
    every j in 0..i { @entries[j].until <= @entries[i].until }
  }

pub fn OldEntries.new() -> OldEntries {
  OldEntries {
    entries: [],
    newest: MonotonicTime.distant_past(),
    early_sweep_size: fewest_swept_early,
  }
}

// Threads can get here in another order than they read the clock. An entry then takes the time of
// the one before it, which keeps it a little longer and keeps the list in order.
//
// If no booked sweep would remove the entry, this returns the time of a new booking. The caller has
// to see that the cell is swept with a later horizon than that.
pub fn OldEntries.add(edit self, rider: Int, spot: Spot, now: MonotonicTime) -> MonotonicTime? {
  claim @booked == (result else old @booked)
  claim @newest >= now and @entries == old @entries + [OldEntry { rider, spot, until: @newest }]

  @newest = max(@newest, now)
  if @entries.is_empty() { @entries.reserve_exact(1) }  // A quiet cell never has a second.
  @entries.push(OldEntry { rider, spot, until: @newest })
  if @booked is some(after) and @newest <= after { return none }
  @booked = @newest + booking_life
  @booked
}

// Returns the entries that a search which began at this time could need. It doesn't read the
// others, so they don't slow it down.
pub fn OldEntries.needed_by(self, began: MonotonicTime) -> [OldEntry] {
  claim result == @entries[@entries.size - result.size..]
  claim every i, entry in @entries { (entry.until >= began) == (i >= @entries.size - result.size) }

  var first = @entries.size
  if @newest < began { return @entries[first..] }
  while first > 0 and @entries[first - 1].until >= began { first -= 1 }
  @entries[first..]
}

pub fn OldEntries.is_worth_sweeping_early(self, horizon: MonotonicTime) -> Bool {
  @newest < horizon or @entries.size >= @early_sweep_size
}

// Removes the entries that no search needs, given that none which is under way began before
// `horizon`.
pub fn OldEntries.sweep(edit self, horizon: MonotonicTime) {
  claim @entries == (old self).needed_by(horizon)
  claim every entry in old @entries { entry.until < horizon or @entries.has(entry) }
  claim if old @booked is some(after) and after < horizon {
    @entries.is_empty() and @booked is none
  } else {
    @booked == old @booked
  }

  unneeded = @entries.size - @needed_by(horizon).size
  @entries.remove_range(0, unneeded)

  // While a slow search holds entries back, early sweeps get rarer, so each move's share of them
  // stays constant.
  @early_sweep_size = max(fewest_swept_early, 2 * @entries.size)

  is_booked_sweep = @booked is some(after) and after < horizon
  if is_booked_sweep { @booked = none }

  // The memory that they took is given back afterward, and all of it if the cell has gone quiet.
  if is_booked_sweep or unneeded > 4 * @early_sweep_size { @entries.shrink_to_fit() }
}

// The sweeps that one lane's moves have booked: each a cell, and the time that its horizon has to
// be later than. They're only roughly in order of time, and one that's out of order waits for those
// ahead of it. Each stays until its cell has been swept, in case the sweeping task is stopped.
pub type Bookings { queue: Deque<(Int, MonotonicTime)>, crossed_off: Int = 0, longest: Size = 0 }

// Some cells from the front of the queue. `end` counts every booking that it has ever had, up to
// the last of these.
pub data Batch { cells: List<Int>, end: Int, has_more: Bool }

pub fn Bookings.new() -> Bookings { Bookings { queue: Deque() } }

pub fn Bookings.add(edit self, cell: Int, after: MonotonicTime) {
  @queue.push_back((cell, after))
  @longest = max(@longest, @queue.size)
}

// Returns the first few cells that this horizon is late enough for.
pub fn Bookings.due(self, horizon: MonotonicTime) -> Batch {
  var cells = List<Int>(), has_more = false
  for (cell, after) in @queue {
    if after >= horizon { break }
    has_more = cells.size == most_due_at_once
    if has_more { break }
    cells.push(cell)
  }

  Batch { end: @crossed_off + cells.size, cells, has_more }
}

// Forgets the bookings up to a batch's end, unless another thread has done so already.
pub fn Bookings.cross_off(edit self, end: Int) {
  while @crossed_off < end {
    @queue.pop_front()
    @crossed_off += 1
  }

  // A slow search makes the queue long, and that memory is given back afterward.
  if @longest > 4 * max(@queue.size, most_due_at_once) {
    @queue.shrink_to_fit()
    @longest = @queue.size
  }
}
