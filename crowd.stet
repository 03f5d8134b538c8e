// The free riders of a cell that has too many to scan, indexed by where they are.
import ./quadtree { Quadtree, Slot }
import ./shortlist { Entry, Shortlist }
import ./tiles { Extent, Spot }

pub type Crowd { slots: Map<Int, Slot>, entries: Quadtree }

pub fn Crowd.new(corner: Spot, side: Extent) -> Crowd {
  Crowd { slots: Map(), entries: Quadtree(corner, side) }
}

pub fn Crowd.add(edit self, entry: Entry) {
  @entries.insert(entry, (moved, to) => { @slots[moved] = to })
}

pub fn Crowd.remove(edit self, id: Int) {
  slot = @slots.swap_remove(id) else panic("a free rider is in their cell's crowd")
  _ = @entries.remove(slot, (moved, to) => { @slots[moved] = to })
}

pub fn Crowd.shift(edit self, id: Int, spot: Spot) {
  @entries.shift(copy @slots[id], spot, (moved, to) => { @slots[moved] = to })
}

pub fn Crowd.nominate_free_riders(self, edit shortlist: Shortlist) {
  @entries.nominate_entries(edit shortlist)
}
