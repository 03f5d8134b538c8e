// The nearest riders that one search has come across so far, with none of them twice.
import ./id_table { mix }
import ./tiles { Spot, max_extent }

// A list of up to this many riders takes new ones one at a time. A longer one is sorted in batches.
const most_inserted = 32

// A free rider, as a search finds them.
pub data Entry { spot: Spot, rider: Int, version: Int }

pub data Candidate { squared_distance: Int, entry: Entry }

pub type Shortlist {
  pub readonly center: Spot,
  // No rider whose squared distance is over this can make the list. It never grows, so a search can
  // pass over what's farther for good.
  pub readonly reach: Int,
  pub readonly limit: Int,
  candidates: List<Candidate>,
  // This many of them are in order, with no rider twice. The rest have only been gathered.
  settled: Size = 0,
} where limit >= 1

pub fn Shortlist.new(center: Spot, reach: Int, limit: Int) -> Shortlist {
  require limit >= 1

  var candidates = List<Candidate>()
  candidates.reserve(most_inserted)
  Shortlist { center, reach: min(reach, 2 * max_extent * max_extent), limit, candidates }
}

pub fn Shortlist.reaches(self, spot: Spot) -> Bool { spot.squared_distance(@center) <= @reach }

pub fn Shortlist.is_full(self) -> Bool { @candidates.size >= @limit }

// This only gathers the rider, since its caller holds a lock. `tidy` does the rest afterward.
pub inline fn Shortlist.offer(edit self, entry: Entry) {
  squared_distance = entry.spot.squared_distance(@center)
  if squared_distance > @reach { return }

  // Among many riders at one point, only their ids can rule them out.
  candidate = Candidate { squared_distance, entry }
  if squared_distance < @reach or @has_room_for(candidate) { @candidates.push(candidate) }
}

// Shortens the reach, if enough riders have been offered since the last time to make that pay.
pub inline fn Shortlist.tidy(edit self) {
  gathered = @candidates.size - @settled
  if gathered > 0 and (@limit <= most_inserted or gathered >= @limit) { @settle() }
}

// Returns the riders, nearest first. Of two that are equally near, the lower id is first.
pub fn Shortlist.finish(take self) -> List<Candidate> {
  var rest = take self
  if rest.candidates.size > rest.settled { rest.settle() }
  rest.candidates
}

// A rider who was offered twice keeps the nearer entry. With the farther one, the list could reach
// past somebody who has already been passed over.
fn Shortlist.settle(edit self) {
  if min(@limit, @candidates.size) <= most_inserted {
    for at in @settled..@candidates.size { @insert_in_order(copy @candidates[at]) }
  } else {
    sort(edit @candidates)
    @settled = min(drop_repeats(edit @candidates), @limit)
  }

  @candidates.truncate(@settled)
  if @settled == @limit { @reach = @candidates[@limit - 1].squared_distance }
}

inline fn Shortlist.has_room_for(self, candidate: Candidate) -> Bool {
  @settled < @limit or candidate.comes_before(@candidates[@limit - 1])
}

inline fn Shortlist.insert_in_order(edit self, candidate: Candidate) {
  if not @has_room_for(candidate) { return }
  var at = @candidates[..@settled].find_where(other => other.entry.rider == candidate.entry.rider)
    else min(@settled, @limit - 1)
  if at == @settled { @settled += 1 } else if not candidate.comes_before(@candidates[at]) { return }

  while at > 0 and candidate.comes_before(@candidates[at - 1]) {
    @candidates[at] = @candidates[at - 1]
    at -= 1
  }

  @candidates[at] = candidate
}

fn sort(edit candidates: [Candidate]) {
  candidates.sort_by_int(candidate => candidate.squared_distance)
  var start = 0
  while start < candidates.size {
    var end = start + 1
    distance = candidates[start].squared_distance
    while end < candidates.size and candidates[end].squared_distance == distance { end += 1 }
    if end - start > 1 {
      candidates[start..end].sort_by(candidate => candidate.entry.rider)
    }

    start = end
  }
}

// Moves each rider's first entry to the front, in order, and returns how many there are.
fn drop_repeats(edit candidates: [Candidate]) -> Size {
  // Nearly every rider has a bit of `seen` to themselves. Only the others need looking up in a Set.
  var seen = List.filled(candidates.size, u64(0)), shared = List.filled(candidates.size, u64(0))
  for candidate in candidates {
    (word, bit) = candidate.bit_among(candidates.size)
    shared[word] |= seen[word] & bit
    seen[word] |= bit
  }

  var kept: Size = 0, suspects = Set<Int>()
  for at in 0..candidates.size {
    (word, bit) = candidates[at].bit_among(candidates.size)
    if shared[word] & bit == 0 or suspects.add(candidates[at].entry.rider) {
      candidates[kept] = candidates[at]
      kept += 1
    }
  }

  kept
}

inline fn Candidate.bit_among(self, words: Size) -> (Int, u64) {
  hash = mix(@entry.rider)
  (Int(hash.mul_high(u64(words))), u64(1) << Int((hash >> 24) & 63))
}

inline fn Candidate.comes_before(self, other: Candidate) -> Bool {
  (@squared_distance, @entry.rider) < (other.squared_distance, other.entry.rider)
}
