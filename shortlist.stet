// The nearest riders that one search has come across so far, with none of them twice. A cell
// *nominates* each free rider who could make the list, and the list keeps the best of those.

part proofs/shortlist

import ./id_table { mix }
import ./tiles { Spot, max_extent }

// A list of up to this many riders takes new ones one at a time. A longer one is sorted in batches.
const most_inserted = 32

// A free rider, as a search finds them.
pub data Entry { spot: Spot, rider: Int, version: Int }

pub data Candidate { squared_distance: Int, entry: Entry }

pub type Shortlist {
  pub readonly center: Spot,
  // No rider whose squared distance is over this can make the list. It never grows, so a search can
  // pass over what's farther for good.
  pub readonly reach: Int,
  pub readonly limit: Int,
  candidates: List<Candidate>,
  // This many of them are in order, with no rider twice. The rest have only been gathered.
  settled: Size = 0,
  // The reach that it began with.
  pub readonly first_reach: ProofOnly<Int>,
} where limit >= 1
  claim @settled <= @candidates.size and @settled <= @limit and is_ranked(@candidates[..@settled])
  claim every candidate in @candidates {
    candidate.squared_distance == candidate.entry.spot.squared_distance(@center) <= @reach
  }
  claim @reach <= @first_reach <= 2 * max_extent * max_extent
  claim @reach == @first_reach or @settled == @limit
  claim every method except [insert_in_order] { @carries_on(old self) }

// Nearest first, with ties in the order of their ids, and no rider twice.
pub spec fn is_ranked(list: [Candidate]) -> Bool {
  every j in 0..list.size {
    every i in 0..j {
      list[i].is_ahead_of(list[j]) and list[i].entry.rider != list[j].entry.rider
    }
  }
}

spec fn Candidate.is_ahead_of(self, other: Candidate) -> Bool {
  @squared_distance < other.squared_distance
    or (@squared_distance == other.squared_distance and @entry.rider < other.entry.rider)
}

// Whether a list has this rider at least as near, or is full of riders who are no farther back.
pub spec fn is_fair_to(list: [Candidate], limit: Int, candidate: Candidate) -> Bool {
  has_as_near(list, candidate)
    or (list.size == limit > 0 and not candidate.is_ahead_of(list[limit - 1]))
}

spec fn has_as_near(list: [Candidate], candidate: Candidate) -> Bool {
  any other in list {
    other.entry.rider == candidate.entry.rider
      and other.squared_distance <= candidate.squared_distance
  }
}

pub spec fn Shortlist.candidate(self, entry: Entry) -> Candidate {
  Candidate { squared_distance: entry.spot.squared_distance(@center), entry }
}

// Whether this entry has been nominated, or might as well have been.
pub spec fn Shortlist.accounts_for(self, entry: Entry) -> Bool {
  candidate = @candidate(entry)
  candidate.squared_distance > @first_reach
    or has_as_near(@candidates, candidate)
    or is_fair_to(@candidates[..@settled], @limit, candidate)
}

pub spec fn Shortlist.holds(self, entry: Entry) -> Bool { @candidates.has(@candidate(entry)) }

// Whether it's the same search, further on.
pub spec fn Shortlist.carries_on(self, before: Shortlist) -> Bool {
  @center == before.center
    and @limit == before.limit
    and @first_reach == before.first_reach
    and @reach <= before.reach
    and every entry: Entry {
      if before.accounts_for(entry) { @accounts_for(entry) }
    }
}

pub fn Shortlist.new(center: Spot, reach: Int, limit: Int) -> Shortlist {
  require limit >= 1
  claim result.center == center and result.limit == limit and result.reach == result.first_reach
  claim result.reach == min(reach, 2 * max_extent * max_extent)
  claim every entry: Entry { not result.holds(entry) }

  var candidates = List<Candidate>()
  candidates.reserve(most_inserted)
  widest = min(reach, 2 * max_extent * max_extent)
  Shortlist { center, reach: widest, limit, candidates, first_reach: proof_only(widest) }
}

pub fn Shortlist.reaches(self, spot: Spot) -> Bool { spot.squared_distance(@center) <= @reach }

pub fn Shortlist.is_full(self) -> Bool { @candidates.size >= @limit }

// This only gathers the rider, since its caller holds a lock. `tidy` does the rest afterward.
pub inline fn Shortlist.nominate(edit self, entry: Entry) {
  claim @accounts_for(entry)
  claim every other: Entry {
    if @holds(other) { other == entry or (old self).holds(other) }
  }

  squared_distance = entry.spot.squared_distance(@center)
  if squared_distance > @reach { return }

  // Among many riders at one point, only their ids can rule them out.
  candidate = Candidate { squared_distance, entry }
  if squared_distance < @reach or @has_room_for(candidate) { @candidates.push(candidate) }
}

// Shortens the reach, if enough riders have been nominated since the last time to make that pay.
pub inline fn Shortlist.tidy(edit self) {
  claim every entry: Entry {
    if @holds(entry) { (old self).holds(entry) }
  }

  gathered = @candidates.size - @settled
  if gathered > 0 and (@limit <= most_inserted or gathered >= @limit) { @settle() }
}

// Returns the riders, nearest first. Of two that are equally near, the lower id is first.
pub fn Shortlist.finish(take self) -> List<Candidate> {
  claim is_ranked(result) and result.size <= @limit
  claim every found in result {
    found == @candidate(found.entry)
      and found.squared_distance <= @first_reach
      and @holds(found.entry)
  }

  claim every entry: Entry {
    candidate = @candidate(entry)
    if @accounts_for(entry) and candidate.squared_distance <= @first_reach {
      is_fair_to(result, @limit, candidate)
    }
  }

  var rest = take self
  if rest.candidates.size > rest.settled { rest.settle() }
  rest.candidates
}

// A rider who was nominated twice keeps the nearer entry. With the farther one, the list could
// reach past somebody who has already been passed over.
fn Shortlist.settle(edit self) {
  claim @settled == @candidates.size
  claim every candidate in @candidates { (old @candidates).has(candidate) }

  if min(@limit, @candidates.size) <= most_inserted {
    for at in @settled..@candidates.size {
      invariant @is_same_search(old self)
        and @settled <= at
        and @candidates[at..] == (old @candidates)[at..]
      invariant is_best_of(@candidates[..@settled], @limit, (old @candidates)[..at])

      @insert_in_order(copy @candidates[at])
    }
  } else {
    sort(edit @candidates)
    @settled = min(drop_repeats(edit @candidates), @limit)
  }

  proof best_is_as_fair(@candidates[..@settled], @limit, old @candidates, old @settled)

  @candidates.truncate(@settled)
  if @settled == @limit { @reach = @candidates[@limit - 1].squared_distance }
}

inline fn Shortlist.has_room_for(self, candidate: Candidate) -> Bool {
  @settled < @limit or candidate.comes_before(@candidates[@limit - 1])
}

inline fn Shortlist.insert_in_order(edit self, candidate: Candidate) {
  proved require @settled < @candidates.size and @candidates.has(candidate)
  claim @is_same_search(old self) and @candidates.size == old @candidates.size
  claim old @settled <= @settled <= old @settled + 1
  claim @candidates[old @settled + 1..] == (old @candidates)[old @settled + 1..]
  claim is_inserted(old @candidates[..@settled], @candidates[..@settled], @limit, candidate)

  if not @has_room_for(candidate) { return }
  var at = @candidates[..@settled].find_where(other => other.entry.rider == candidate.entry.rider)
    else min(@settled, @limit - 1)
  if at == @settled { @settled += 1 } else if not candidate.comes_before(@candidates[at]) { return }

  spec gap = at
  while at > 0 and candidate.comes_before(@candidates[at - 1]) {
    @candidates[at] = @candidates[at - 1]
    at -= 1
  }

  @candidates[at] = candidate
  proof shift_inserts(
    old @candidates[..@settled],
    @candidates[..@settled],
    @limit,
    candidate,
    at,
    gap,
  )
}

fn sort(edit candidates: [Candidate]) {
  claim is_permutation(candidates, old candidates) and is_in_order(candidates)

  candidates.sort_by_int(candidate => candidate.squared_distance)
  var start = 0
  while start < candidates.size {
    invariant is_in_order_up_to(candidates, start)

    var end = start + 1
    distance = candidates[start].squared_distance
    while end < candidates.size and candidates[end].squared_distance == distance {
      invariant every i in start..end { candidates[i].squared_distance == distance }

      end += 1
    }

    if end - start > 1 {
      candidates[start..end].sort_by(candidate => candidate.entry.rider)
    }

    start = end
  }
}

// Moves each rider's first entry to the front, in order, and returns how many there are.
fn drop_repeats(edit candidates: [Candidate]) -> Size {
  proved require is_in_order(candidates)
  claim result <= candidates.size and has_each_nearest(candidates[..result], old candidates)

  // Nearly every rider has a bit of `seen` to themselves. Only the others need looking up in a Set.
  var seen = List.filled(candidates.size, u64(0)), shared = List.filled(candidates.size, u64(0))
  for at, candidate in candidates {
    invariant seen.size == shared.size == candidates.size
    invariant every i in 0..at { has_bit_of(seen, candidates[i].entry.rider) }
    invariant has_repeats_of(shared, candidates[..at])

    (word, bit) = candidate.bit_among(candidates.size)
    shared[word] |= seen[word] & bit
    seen[word] |= bit
  }

  var kept: Size = 0, suspects = Set<Int>()
  for at in 0..candidates.size {
    invariant kept <= at and candidates[at..] == (old candidates)[at..]
    invariant has_each_nearest(candidates[..kept], (old candidates)[..at])
    invariant every id: Int {
      suspects.has(id)
        == (has_bit_of(shared, id) and any i in 0..at { (old candidates)[i].entry.rider == id })
    }

    (word, bit) = candidates[at].bit_among(candidates.size)
    if shared[word] & bit == 0 or suspects.add(candidates[at].entry.rider) {
      candidates[kept] = candidates[at]
      kept += 1
    }
  }

  kept
}

inline fn Candidate.bit_among(self, words: Size) -> (Int, u64) {
  claim result.0 == word_of(@entry.rider, words) and result.1 == u64(1) << bit_of(@entry.rider)
  claim 0 <= result.0 < words or words == 0

  hash = mix(@entry.rider)
  (Int(hash.mul_high(u64(words))), u64(1) << Int((hash >> 24) & 63))
}

inline fn Candidate.comes_before(self, other: Candidate) -> Bool {
  (@squared_distance, @entry.rider) < (other.squared_distance, other.entry.rider)
}
