// Why a scan of a cell's slots nominates its riders.
part of cell

spec fn Cell.has_nominated_slot(self, slot: Size, shortlist: Shortlist) -> Bool {
  require slot < @places().size

  is_hidden(@places()[slot])
    or shortlist.accounts_for(@entry_in(slot))
    or @has_enough_nearer(@entry_in(slot), shortlist)
}

proof fn slots_are_the_riders(cell: Cell) {
  claim every slot, place in cell.places() { places.is_place(place) } by {
    slot_is_a_rider(cell, slot)
  }

  claim every slot, place in cell.places() {
    entry = cell.entry_in(slot)
    is_hidden(place)
      or (entry.spot == spot_of(place) and cell.rider(entry.rider)?.entry(entry.rider) == entry)
  }
}

proof fn slot_is_a_rider(cell: Cell, slot: Size) {
  require slot < cell.places().size
  claim cell.places()[slot] == cell.residents.value(place_column, slot)
  claim if cell.residents.is_used(slot) {
    cell.rider(cell.residents.ids()[slot]) == cell.rider_in(slot)
      and places.is_place(cell.places()[slot])
  } else {
    is_hidden(cell.places()[slot])
  }
}

// `reach` is the shortlist's own, or has enough riders within it.
proof fn is_rightly_left_out(cell: Cell, slot: Size, shortlist: Shortlist, reach: Int) {
  require slot < cell.places().size
  require not places.is_wanted(cell.places()[slot], shortlist.center, min(reach, shortlist.reach))
  require reach >= shortlist.reach
    or places.count_within(cell.places(), shortlist.center, reach) >= shortlist.limit
  claim cell.has_nominated_slot(slot, shortlist)

  slot_is_a_rider(cell, slot)
}

proof fn all_are_nominated(cell: Cell, shortlist: Shortlist) {
  require every slot in 0..cell.places().size { cell.has_nominated_slot(slot, shortlist) }
  claim every id: Int {
    if cell.rider(id)?.entry(id) is some(entry) {
      shortlist.accounts_for(entry) or cell.has_enough_nearer(entry, shortlist)
    }
  } by {
    if cell.residents.ids().find(id) is some(slot) { slot_is_a_rider(cell, slot) }
  }
}
