// The law that a block never hides a cell from a search that needs it. Nothing runs this.
part of rider_grid

// What threads can do to one cell and its block. The claims on Stripe say that no other step
// changes the cell's mark, or gives a cell that has none anything for a search.
//
// A Size picks one of the stamps that the block has been sent, or one of the notices that threads
// have been given. Any of those can be used late, twice or never.
type BlockStep =
  | issue_ticket
  | arrive(Trip, Size)
  | apply(Int, Change, Int, Size)
  | lapse(Int, MonotonicTime)
  | lapse_some(MonotonicTime)
  | begin_moving(Int, Spot, Ticket)
  | leave_old_entry(Trip, MonotonicTime, MonotonicTime)
  | unmark
  | post(Size)
  | post_for_another_cell(Bit, Notice)

// After any steps at all, the block tells a search to read the cell, or else the cell has no rider
// who is free or on offer, no open trip of one, and no old entry that the search could need.
fn block_hides_nothing(
  layout: Layout,
  bit: Bit,
  steps: [BlockStep],
  began: MonotonicTime,
) -> ProofOnly<Bool> {
  claim succeeds and result

  var cell = Stripe { layout: layout.packed(), role: :unused_cell }, block = Block()
  var notices = List<Notice>(), sent = List<Size>()
  for step in steps {
    invariant cell.is_known_to(block, bit)
    invariant every notice in notices { cell.could_have_given(notice) }
    invariant every stamp in sent { stamp <= block.stamps[bit] }

    match step {
      :issue_ticket => _ = cell.issue_ticket(first_cell, layout)
      :arrive(trip, pick) => cell.arrive(
        first_cell,
        trip,
        sent.get(pick) else 0,
      ) catch Unmarked(asked) {
        notices.push(Notice { stamp: asked.stamp })
      }
      :apply(id, change, seen, pick) => _ = cell.apply(
        first_cell,
        layout,
        id,
        change,
        seen,
        sent.get(pick) else 0,
      ) catch refusal {
        if refusal is Unmarked(asked) { notices.push(Notice { stamp: asked.stamp }) }
      }
      :lapse(id, now) => _ = cell.lapse(first_cell, id, now)
      :lapse_some(now) => cell.lapse_some(first_cell, now)
      :begin_moving(id, spot, ticket) => _ = cell.begin_moving(first_cell, id, spot, ticket)
      :leave_old_entry(trip, now, horizon) =>
        _ = cell.leave_old_entry(first_cell, trip, now, horizon)
      :unmark => if cell.unmark(first_cell) is some(notice) { notices.push(notice) }
      :post(pick) => if notices.get(pick) is some(notice) {
        block.post(bit, notice)
        sent.push(notice.stamp)
      }
      :post_for_another_cell(other, notice) => if other != bit { block.post(other, notice) }
    }
  }

  answer = block.worth_reading(began)
  proof_only(has_bit(answer, bit) or cell.has_nothing_for(began))
}

spec fn Stripe.has_nothing_for(self, began: MonotonicTime) -> Bool {
  @cell.has_only_claimed_riders()
    and (every trip in @open_trips() { trip.old_spot is none })
    and every entry in @old_entries() { entry.until < began }
}

// A block hears of a mark before the cell does, and of its removal after.
spec fn Stripe.is_known_to(self, block: Block, bit: Bit) -> Bool {
  heard = block.stamps[bit]
  if @is_marked() { return heard == @stamp() }
  @stamp() - 1 <= heard <= @stamp() + 1 and (heard != @stamp() or block.newest >= @newest())
}

spec fn Stripe.could_have_given(self, notice: Notice) -> Bool {
  if @is_marked() { return notice.stamp <= @stamp() }
  notice.stamp <= @stamp() + 1 and (notice.stamp != @stamp() or notice.newest >= @newest())
}

// No two cells have the same bit of the same block, and no block has a cell's key.
internal proof fn each_cell_has_its_own_bit(cells: Tiling, a: (Size, Size), b: (Size, Size)) {
  require a.0 < cells.columns, a.1 < cells.rows, b.0 < cells.columns, b.1 < cells.rows
  claim a == b
    or block_key(cells, a.0, a.1) != block_key(cells, b.0, b.1)
    or bit_of(a.0, a.1) != bit_of(b.0, b.1)
  claim cell_key(cells.count())
    <= block_key(cells, a.0, a.1)
    <= block_key(cells, cells.columns - 1, cells.rows - 1)
}
