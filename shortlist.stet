// The nearest riders that one search has come across so far, with none of them twice.
import ./tiles { Spot, max_extent }

// Up to this many riders are kept in order as they come. More are gathered, and sorted in batches.
const most_kept_in_order = 32

// A free rider, as a search finds them.
pub data Entry { spot: Spot, rider: Int, version: Int }

pub data Candidate { squared_distance: Int, entry: Entry }

pub type Shortlist {
  pub readonly center: Spot,
  // No rider whose squared distance is over this can make the list. It never grows, so a search can
  // pass over what's farther for good.
  pub readonly reach: Int,
  pub readonly limit: Int,
  candidates: List<Candidate>,
} where limit >= 1

pub fn Shortlist.new(center: Spot, reach: Int, limit: Int) -> Shortlist {
  require limit >= 1

  var candidates = List<Candidate>()
  candidates.reserve(min(limit, most_kept_in_order))
  Shortlist { center, reach: min(reach, 2 * max_extent * max_extent), limit, candidates }
}

pub fn Shortlist.reaches(self, spot: Spot) -> Bool { spot.squared_distance(@center) <= @reach }

pub fn Shortlist.is_full(self) -> Bool { @candidates.size >= @limit }

pub inline fn Shortlist.offer(edit self, entry: Entry) {
  squared_distance = entry.spot.squared_distance(@center)
  if squared_distance > @reach { return }

  candidate = Candidate { squared_distance, entry }
  if @limit <= most_kept_in_order {
    @insert_in_order(candidate)
  } else {
    @candidates.push(candidate)
    if @candidates.size / 2 >= @limit { @sort_batch() }
  }
}

// Returns the riders, nearest first. Of two that are equally near, the lower id is first.
pub fn Shortlist.finish(take self) -> List<Candidate> {
  var rest = take self
  if rest.limit > most_kept_in_order { rest.sort_batch() }
  rest.candidates
}

// A rider who is offered twice keeps the nearer entry, here and in `sort_batch`. With the farther
// one, the list could reach past somebody who has already been passed over.
fn Shortlist.insert_in_order(edit self, candidate: Candidate) {
  var at = @candidates.find_where(other => other.entry.rider == candidate.entry.rider)
    else min(@candidates.size, @limit - 1)
  if at == @candidates.size {
    @candidates.push(candidate)
  } else if not candidate.comes_before(@candidates[at]) {
    return
  }

  while at > 0 and candidate.comes_before(@candidates[at - 1]) {
    @candidates[at] = @candidates[at - 1]
    at -= 1
  }

  @candidates[at] = candidate
  @shorten_reach()
}

fn Shortlist.sort_batch(edit self) {
  // The sorts are stable, so each rider's nearest entry is kept, and ties stay in order of id.
  @candidates.sort_by_int(candidate => candidate.squared_distance)
  @candidates.sort_by_int(candidate => candidate.entry.rider)
  @candidates.dedup_by(candidate => candidate.entry.rider)
  @candidates.sort_by_int(candidate => candidate.squared_distance)
  @candidates.truncate(@limit)
  @shorten_reach()
}

fn Shortlist.shorten_reach(edit self) {
  if @candidates.size == @limit { @reach = @candidates[@limit - 1].squared_distance }
}

fn Candidate.comes_before(self, other: Candidate) -> Bool {
  (@squared_distance, @entry.rider) < (other.squared_distance, other.entry.rider)
}
