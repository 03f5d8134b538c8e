// What one search has found so far. The search lends this to each cell in turn, which adds to it
// under the cell's lock.
import ./old_entries { OldEntry }
import ./shortlist { Shortlist }
import ./tiles { Spot }
import ./trips { Gate }

// `moved` has the riders whose old entries it has come across.
pub data Search { began: MonotonicTime, shortlist: Shortlist, moved: Set<Int> = Set() }

// Whether it's the same search, further on, and has forgotten nobody.
pub spec fn Search.carries_on(self, before: Search) -> Bool {
  @began == before.began
    and @shortlist.carries_on(before.shortlist)
    and @moved.has_all(before.moved)
}

pub spec fn Search.has_noted(self, rider: Int, spot: Spot) -> Bool {
  @moved.has(rider) or spot.squared_distance(@shortlist.center) > @shortlist.reach
}

fn Search.note_old_entry(edit self, rider: Int, spot: Spot) {
  if @shortlist.reaches(spot) { @moved.add(rider) }
}

// Until a trip is closed, the trip itself is the rider's old entry.
pub inline fn Search.note_open_trips(edit self, gate: Gate) {
  claim @has_only_added_notes(old self)
  claim every trip in gate.open_trips() {
    if trip.old_spot is some(spot) { @has_noted(trip.id, spot) }
  }

  gate.each_open_trip(trip => {
    if trip.old_spot is some(spot) { @note_old_entry(trip.id, spot) }
  })
}

pub inline fn Search.note_old_entries(edit self, entries: [OldEntry]) {
  claim @has_only_added_notes(old self)
  claim every entry in entries { @has_noted(entry.rider, entry.spot) }

  for entry in entries { @note_old_entry(entry.rider, entry.spot) }
}

spec fn Search.has_only_added_notes(self, before: Search) -> Bool {
  @began == before.began and @shortlist == before.shortlist and @moved.has_all(before.moved)
}
