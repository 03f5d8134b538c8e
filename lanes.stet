// A lane records the searches that its handles have under way, and the sweeps that their moves have
// booked. Threads are dealt out over several lanes, so that they don't all take one lock for that.
import ./old_entries { Bookings }

// Finding a horizon locks each lane in turn, and so does looking for the sweeps that it makes due.
// So a lane goes on using one for this long.
const horizon_life = 1ms

pub data Running { number: Int, began: MonotonicTime }

pub type Lane {
  handles: Size = 0,
  searches_begun: Int,
  pub readonly running: List<Running>,
  // No search of any lane, now or later, needs an old entry from before this time.
  pub readonly horizon: MonotonicTime = MonotonicTime.distant_past(),
  renew_at: MonotonicTime = MonotonicTime.distant_past(),
  pub bookings: Bookings = Bookings(),
}
  claim every search in @running { search.number < @searches_begun }
  claim every method except [keep_horizon] { @horizon == old @horizon }
  claim every method except [begin, end] { @running == old @running }

pub fn Lane.new() -> Lane {
  claim result.running.is_empty() and result.horizon == MonotonicTime.distant_past()

  Lane { searches_begun: 0, running: [] }
}

// The first lane counts the map's handles, so that each can be given the next lane.
pub fn Lane.count_handle(edit self) -> Size {
  @handles += 1
  @handles
}

// Returns a number that no other search in this lane has.
pub fn Lane.begin(edit self, began: MonotonicTime) -> Int {
  claim @running == old @running + [Running { number: result, began }]
  claim every search in old @running { search.number != result }

  number = @searches_begun
  @searches_begun += 1
  @running.push(Running { number, began })
  number
}

// Ending a search twice does no harm.
pub fn Lane.end(edit self, number: Int) {
  claim @running == (old @running).filter(search => search.number != number)

  @running.retain(search => search.number != number)
}

// Returns the time when the oldest search began, or `limit` if that's earlier.
pub fn Lane.earliest(self, limit: MonotonicTime) -> MonotonicTime {
  claim result <= limit and every search in @running { result <= search.began }
  claim result == limit or any search in @running { result == search.began }

  var earliest = limit
  for search in @running { earliest = min(earliest, search.began) }
  earliest
}

pub fn Lane.recent_horizon(self, now: MonotonicTime) -> MonotonicTime? {
  claim result is none or result == @horizon

  if now < @renew_at { @horizon } else { none }
}

pub fn Lane.keep_horizon(edit self, horizon: MonotonicTime, now: MonotonicTime) {
  claim @horizon == horizon

  @horizon = horizon
  @renew_at = now + horizon_life
}
