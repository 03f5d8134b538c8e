// What a cell remembers of the riders who have left it.
//
// A rider can move from a cell that a search has yet to read into one that it has already read. The
// search would find them in neither, were it not for the old entry in the first.
import ./tiles { Spot }

// Unless all of a cell's entries can go, they're removed a batch at a time.
const least_batch = 16

// One booked sweep covers the entries of this long, so that a busy cell seldom needs another.
const booking_life = 5ms

// By the time `until`, the rider who was at `spot` could be found in their next cell. So the entry
// is needed only by searches that began at that time or earlier.
pub data OldEntry { rider: Int, spot: Spot, until: MonotonicTime }

// `newest` lets most calls do without reading the list, which is often in another core's cache.
pub type OldEntries {
  pub readonly entries: List<OldEntry>,
  pub readonly newest: MonotonicTime,
  sweep_at: Int,
  // A sweep has been booked, whose horizon will be later than this.
  pub readonly booked: MonotonicTime? = none,
}
  // No entry is left to wait for a rider who may never come.
  claim every entry in @entries { @booked is some(after) and entry.until <= after }
  claim every entry in @entries { entry.until <= @newest }
  claim every i in 0..@entries.size {
    every j in 0..i { @entries[j].until <= @entries[i].until }
  }

pub fn OldEntries.new() -> OldEntries {
  OldEntries { entries: [], newest: MonotonicTime.distant_past(), sweep_at: least_batch }
}

// Threads can get here in another order than they read the clock. An entry then takes the time of
// the one before it, which keeps it a little longer and keeps the list in order.
//
// If no booked sweep would remove the entry, this returns the time of a new booking. The caller has
// to see that the cell is swept with a later horizon than that.
pub fn OldEntries.add(edit self, rider: Int, spot: Spot, now: MonotonicTime) -> MonotonicTime? {
  claim @booked == (result else old @booked)
  claim @newest >= now and @entries == old @entries + [OldEntry { rider, spot, until: @newest }]

  @newest = max(@newest, now)
  if @entries.is_empty() { @entries.reserve_exact(1) }  // A quiet cell never has a second.
  @entries.push(OldEntry { rider, spot, until: @newest })
  if @booked is some(after) and @newest <= after { return none }
  @booked = @newest + booking_life
  @booked
}

// Returns the entries that a search which began at this time could need. It doesn't read the
// others, so they don't slow it down.
pub fn OldEntries.needed_by(self, began: MonotonicTime) -> [OldEntry] {
  claim result == @entries[@entries.size - result.size..]
  claim every i, entry in @entries { (entry.until >= began) == (i >= @entries.size - result.size) }

  var first = @entries.size
  if @newest < began { return @entries[first..] }
  while first > 0 and @entries[first - 1].until >= began { first -= 1 }
  @entries[first..]
}

pub fn OldEntries.is_due_for_sweep(self, horizon: MonotonicTime) -> Bool {
  @newest < horizon or @entries.size >= @sweep_at
}

// Removes the entries that no search needs, given that none which is under way began before
// `horizon`.
pub fn OldEntries.sweep(edit self, horizon: MonotonicTime) {
  claim @entries == (old self).needed_by(horizon)
  claim every entry in old @entries { entry.until < horizon or @entries.has(entry) }
  claim if old @booked is some(after) and after < horizon {
    @entries.is_empty() and @booked is none
  } else {
    @booked == old @booked
  }

  unneeded = @entries.size - @needed_by(horizon).size
  @entries.remove_range(0, unneeded)

  // While a slow search holds entries back, sweeps get rarer, so each move's share stays constant.
  @sweep_at = max(least_batch, 2 * @entries.size)

  is_booked_sweep = @booked is some(after) and after < horizon
  if is_booked_sweep { @booked = none }

  // The memory that they took is given back afterward, and all of it if the cell has gone quiet.
  if is_booked_sweep or unneeded > 4 * @sweep_at { @entries.shrink_to_fit() }
}
