// Why an IdTable answers as the plain map in its `rows` does.
part of id_table

pub spec fn with_value<n>(
  rows: SpecMap<Int, [Int; n]>,
  id: Int,
  column: Int,
  value: Int,
) -> SpecMap<Int, [Int; n]> {
  require 0 <= column < n

  var row = rows.get(id) else return rows
  row[column] = value
  rows.with_entry(id, row)
}

spec fn IdTable.is_shaped(self) -> Bool {
  @words.size == if @slots == 0 { 0 } else { (n + 1) * @slots + 1 }
}

pub spec fn IdTable.is_used(self, slot: Int) -> Bool {
  @is_shaped() and 0 <= slot < @slots and @words[slot] != @vacant
}

spec fn IdTable.used(self) -> Int {
  require @is_shaped()

  @words[..@slots].count(id => id != @vacant)
}

spec fn IdTable.has_row(self, slot: Int, row: [Int; n]) -> Bool {
  require @is_shaped(), 0 <= slot < @slots

  every column in 0..n { @words[(column + 1) * @slots + slot] == row[column] }
}

// A used slot has its id's row, and an unused one is blank.
spec fn IdTable.is_right(self, slot: Int) -> Bool {
  require @is_shaped(), 0 <= slot < @slots

  if @words[slot] == @vacant { return @has_row(slot, [blank; n]) }
  @rows.get(@words[slot]) is some(row) and @has_row(slot, row)
}

// Whether a probe for this id would pass `earlier` on its way to `slot`.
spec fn is_on_way(earlier: Size, slot: Size, id: Int, slots: Size) -> Bool {
  first = first_choice(id, slots)
  steps(first, earlier, slots) < steps(first, slot, slots)
}

// Nothing stops a probe for this id before it gets to this slot.
spec fn IdTable.leads_to(self, slot: Int, id: Int) -> Bool {
  require @is_shaped(), 0 <= slot < @slots

  every earlier in 0..@slots {
    if is_on_way(earlier, slot, id, @slots) { @words[earlier] != id and @words[earlier] != @vacant }
  }
}

spec fn IdTable.has_right_slots(self) -> Bool {
  @is_shaped()
    and (every slot in 0..@slots { @is_right(slot) })
    and (every slot in 0..@slots { @words[slot] == @vacant or @leads_to(slot, @words[slot]) })
}

pub spec fn IdTable.is_laid_out(self) -> Bool {
  @has_right_slots() and every id: Int {
    if @rows.has(id) { id != @vacant and @words[..@slots].has(id) }
  }
}

// The two tables' words are the same, apart from those of one slot.
spec fn IdTable.differs_at(self, before: IdTable<n>, changed: Int) -> Bool {
  @is_shaped()
    and before.is_shaped()
    and @slots == before.slots
    and @vacant == before.vacant
    and @size() == before.size()
    and every slot in 0..@slots { slot == changed or @has_copy(slot, before, slot) }
}

spec fn IdTable.has_copy(self, to: Int, other: IdTable<n>, from: Int) -> Bool {
  require @is_shaped(), other.is_shaped(), 0 <= to < @slots, 0 <= from < other.slots

  @words[to] == other.words[from] and every column in 0..n {
    @words[(column + 1) * @slots + to] == other.words[(column + 1) * other.slots + from]
  }
}

proof fn row_is_added<n>(before: IdTable<n>, now: IdTable<n>, slot: Int, id: Int, row: [Int; n]) {
  require before.is_laid_out(), 0 <= slot < before.slots, before.words[slot] == before.vacant
  require id != before.vacant, before.leads_to(slot, id)
  require now.differs_at(before, slot), now.words[slot] == id, now.has_row(slot, row)
  require identical(now.rows, before.rows.with_entry(id, row))
  claim not before.rows.has(id)
  claim now.is_laid_out()
  claim now.used() == before.used() + 1
}

// Partway through a removal. The slots between the hole and `at` can do without the hole, and
// `stop` is an unused slot that `at` hasn't passed.
spec fn IdTable.has_hole(self, hole: Int, at: Int, stop: Int) -> Bool {
  @is_used(hole)
    and 0 <= at < @slots
    and 0 <= stop < @slots
    and @words[stop] == @vacant
    and 0 < steps(hole, at, @slots) <= steps(hole, stop, @slots)
    and (every slot in 0..@slots { slot == hole or @is_right(slot) })
    and (every slot in 0..@slots {
      every earlier in 0..@slots {
        if slot != hole
            and @words[slot] != @vacant
            and is_on_way(earlier, slot, @words[slot], @slots) {
          if earlier == hole {
            steps(hole, slot, @slots) >= steps(hole, at, @slots)
          } else {
            @words[earlier] != @vacant and @words[earlier] != @words[slot]
          }
        }
      }
    })
    and every id: Int {
      if @rows.has(id) {
        id != @vacant and any slot in 0..@slots { slot != hole and @words[slot] == id }
      }
    }
}

proof fn hole_moves<n>(before: IdTable<n>, now: IdTable<n>, hole: Int, at: Int, stop: Int) {
  require before.has_hole(hole, at, stop), before.is_used(at)
  require steps(first_choice(before.words[at], before.slots), at, before.slots)
    >= steps(hole, at, before.slots)
  require now.differs_at(before, hole),
    now.has_copy(hole, before, at),
    identical(now.rows, before.rows)
  claim now.has_hole(at, now.next(at), stop)
  claim now.used() == before.used()
}

proof fn hole_is_closed<n>(before: IdTable<n>, now: IdTable<n>, hole: Int, at: Int, stop: Int) {
  require before.has_hole(hole, at, stop), before.words[at] == before.vacant
  require now.differs_at(before, hole), now.words[hole] == now.vacant, now.has_row(hole, [blank; n])
  require identical(now.rows, before.rows)
  claim now.is_laid_out()
  claim now.used() == before.used() - 1
}

// Partway through a resize, the new table has just the rows of the old one's first slots.
spec fn IdTable.has_moved_in(self, before: IdTable<n>, end: Int) -> Bool {
  @has_right_slots()
    and before.is_shaped()
    and 0 <= end <= before.slots
    and @vacant == before.vacant
    and identical(@rows, before.rows)
    and @used() == before.words[..end].count(id => id != before.vacant)
    and every id: Int {
      id == @vacant or @words[..@slots].has(id) == before.words[..end].has(id)
    }
}

proof fn row_moves_in<n>(
  before: IdTable<n>,
  partial: IdTable<n>,
  now: IdTable<n>,
  from: Int,
  to: Int,
) {
  require before.is_laid_out(), before.is_used(from), partial.has_moved_in(before, from)
  require 0 <= to < partial.slots, partial.leads_to(to, before.words[from])
  require partial.words[to] == before.words[from] or partial.words[to] == partial.vacant
  require now.differs_at(partial, to),
    now.has_copy(to, before, from),
    identical(now.rows, partial.rows)
  claim now.has_moved_in(before, from + 1)

  id_moves_in(before.words[..from + 1], partial.ids(), now.ids(), now.vacant, to)
}

proof fn id_moves_in(moved: [Int], partial: [Int], now: [Int], vacant: Int, to: Int) {
  require moved.size > 0, moved[moved.size - 1] != vacant
  require 0 <= to < partial.size, partial[to] == vacant, now.size == partial.size
  require every slot, id in now {
    id == if slot == to { moved[moved.size - 1] } else { partial[slot] }
  }

  claim now.count(id => id != vacant) == partial.count(id => id != vacant) + 1
  claim moved.count(id => id != vacant) == moved[..moved.size - 1].count(id => id != vacant) + 1

  prove now == partial.with_item_at(to, moved[moved.size - 1])
}

proof fn vacant_is_changed<n>(before: IdTable<n>, now: IdTable<n>) {
  require before.is_valid(), not before.rows.has(now.vacant), now.vacant != before.vacant
  require now.slots == before.slots,
    now.words.size == before.words.size,
    identical(now.rows, before.rows)
  require every at, word in before.words {
    now.words[at] == if at < now.slots and word == before.vacant { now.vacant } else { word }
  }

  claim now.is_valid()
}
