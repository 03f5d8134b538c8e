// The riders who are in one cell of the map. Nothing here knows about locks or about other cells.
import ./shortlist { Entry, Shortlist }
import ./tiles { Spot }

// All that the grid knows of a rider. Only the cell that the rider is in has it. `serial` goes up
// each time that they change cells.
pub data Rider { spot: Spot, version: Int, serial: Int = 0 }

pub fn Rider.entry(self, id: Int) -> Entry { Entry { spot: @spot, rider: id, version: @version } }

// `slot` is where the rider's entry is in the cell's list.
type Resident { rider: Rider, slot: Int }

pub type Cell { residents: Map<Int, Resident>, entries: List<Entry> }

pub fn Cell.new() -> Cell { Cell { residents: Map(), entries: [] } }

pub fn Cell.get(self, id: Int) -> Rider? { @residents.get(id)?.rider }

pub fn Cell.admit(edit self, id: Int, rider: Rider) {
  require not @residents.has(id)

  @residents[id] = Resident { rider, slot: @entries.size }
  @entries.push(rider.entry(id))
}

pub fn Cell.evict(edit self, id: Int) -> Rider? {
  resident = try @residents.swap_remove(id)
  _ = @entries.swap_remove(resident.slot)
  if @entries.get(resident.slot) is some(moved) { @residents[moved.rider].slot = resident.slot }
  resident.rider
}

// Moves a rider to another spot in this cell. Returns false if they aren't here.
pub fn Cell.shift(edit self, id: Int, spot: Spot) -> Bool {
  edit resident = @residents.get(id) else return false
  resident.rider.spot = spot
  @entries[resident.slot].spot = spot
  true
}

pub fn Cell.offer_riders(self, edit shortlist: Shortlist) {
  for entry in @entries { shortlist.offer(entry) }
}
