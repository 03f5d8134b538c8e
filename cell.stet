// The riders who are in one cell of the map. Nothing here knows about locks or about other cells.
import ./rider { Change, Rider }
import ./shortlist { Entry, Shortlist }
import ./tiles { Spot }

// `slot` is where a free rider's entry is in the cell's list. A claimed rider has none, so searches
// spend no time on them.
type Resident { rider: Rider, slot: Int? }

pub type Cell { residents: Map<Int, Resident>, entries: List<Entry> }

// The rider has been claimed or released since the caller saw them.
pub data OutOfDate {}

pub fn Cell.new() -> Cell { Cell { residents: Map(), entries: [] } }

pub fn Cell.get(self, id: Int) -> Rider? { @residents.get(id)?.rider }

pub fn Cell.admit(edit self, id: Int, rider: Rider) {
  require not @residents.has(id)

  slot = if rider.entry(id) is some(entry) { @list(entry) } else { none }
  @residents[id] = Resident { rider, slot }
}

pub fn Cell.evict(edit self, id: Int) -> Rider? {
  resident = try @residents.swap_remove(id)
  if resident.slot is some(slot) { @unlist(slot) }
  resident.rider
}

// Moves a rider to another spot in this cell. Returns false if they aren't here.
pub fn Cell.shift(edit self, id: Int, spot: Spot) -> Bool {
  edit resident = @residents.get(id) else return false
  resident.rider.spot = spot
  if resident.slot is some(slot) { @entries[slot].spot = spot }
  true
}

// Claims or releases a rider, and returns them as they then are, or none if they aren't here.
pub fn Cell.apply(edit self, id: Int, change: Change, seen_version: Int) -> Rider? fails OutOfDate {
  var rider = try @get(id)
  if not rider.apply(change, seen_version) { fail OutOfDate {} }
  _ = @evict(id)
  @admit(id, rider)
  rider
}

pub fn Cell.offer_riders(self, edit shortlist: Shortlist) {
  for entry in @entries { shortlist.offer(entry) }
}

fn Cell.list(edit self, entry: Entry) -> Int {
  @entries.push(entry)
  @entries.size - 1
}

fn Cell.unlist(edit self, slot: Int) {
  _ = @entries.swap_remove(slot)
  if @entries.get(slot) is some(moved) { @residents[moved.rider].slot = slot }
}
