// The riders who are in one cell of the map. Nothing here knows about locks or about other cells.
import ./quadtree { Quadtree, Slot }
import ./rider { Change, Rider }
import ./shortlist { Shortlist }
import ./tiles { Extent, Spot }

// `slot` is where a free rider's entry is in the cell's tree. A claimed rider has none, so searches
// spend no time on them.
type Resident { rider: Rider, slot: Slot? = none }

pub type Cell { residents: Map<Int, Resident>, entries: Quadtree }

// The rider has been claimed or released since the caller saw them.
pub data OutOfDate {}

pub fn Cell.new(corner: Spot, side: Extent) -> Cell {
  Cell { residents: Map(), entries: Quadtree(corner, side) }
}

pub fn Cell.get(self, id: Int) -> Rider? { @residents.get(id)?.rider }

pub fn Cell.admit(edit self, id: Int, rider: Rider) {
  require not @residents.has(id)

  @residents[id] = Resident { rider }
  if rider.entry(id) is some(entry) {
    @entries.insert(entry, (moved, to) => { @residents[moved].slot = to })
  }
}

pub fn Cell.evict(edit self, id: Int) -> Rider? {
  resident = try @residents.swap_remove(id)
  if resident.slot is some(slot) {
    _ = @entries.remove(slot, (moved, to) => { @residents[moved].slot = to })
  }

  resident.rider
}

// Moves a rider to another spot in this cell. Returns false if they aren't here.
pub fn Cell.shift(edit self, id: Int, spot: Spot) -> Bool {
  edit resident = @residents.get(id) else return false
  resident.rider.spot = spot
  slot = resident.slot else return true
  @entries.shift(slot, spot, (moved, to) => { @residents[moved].slot = to })
  true
}

// Claims or releases a rider, and returns them as they then are, or none if they aren't here.
pub fn Cell.apply(edit self, id: Int, change: Change, seen_version: Int) -> Rider? fails OutOfDate {
  var rider = try @get(id)
  if not rider.apply(change, seen_version) { fail OutOfDate {} }
  _ = @evict(id)
  @admit(id, rider)
  rider
}

pub fn Cell.offer_riders(self, edit shortlist: Shortlist) { @entries.offer_entries(edit shortlist) }
