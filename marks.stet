// Lets a search pass over cells that have nothing for it, without taking their locks.
//
// Each block of 8 cells by 8 has a stripe that says which of them are *marked*. A cell won't take a
// rider who is free or on offer until it's marked there, and a search that finds it has no such
// rider takes the mark off.
//
// A thread holds one lock at a time, so a cell and its block can't change together. Instead each
// change has a *stamp*, which is odd for a mark and even for its removal, and the block goes by the
// highest that it has been sent. It hears of a mark before the cell does, and of a removal after.

pub const block_side = 8

pub type Bit = Int where 0 <= it < block_side * block_side

pub fn bit_of(column: Size, row: Size) -> Bit {
  row % block_side * block_side + column % block_side
}

// News for a block about one of its cells. `newest` is the time of that cell's latest old entry.
pub data Notice { stamp: Size, newest: MonotonicTime = MonotonicTime.distant_past() }

// A cell's own record of its mark.
pub type Mark { pub readonly stamp: Size = 0 }

pub fn Mark.new() -> Mark { Mark {} }

pub fn Mark.is_on(self) -> Bool { @stamp % 2 == 1 }

// Puts the mark on, if `posted` is the stamp for that and so the block already has it.
pub fn Mark.confirm(edit self, posted: Size) {
  claim @stamp == old @stamp or (@stamp == posted and @is_on())
  claim (@stamp != old @stamp) == (old @stamp % 2 == 0 and posted == old @stamp + 1)

  if not @is_on() and posted == @stamp + 1 { @stamp = posted }
}

pub fn Mark.take_off(edit self) {
  claim not @is_on()
  claim @stamp == old @stamp + old @stamp % 2

  if @is_on() { @stamp += 1 }
}

pub type Block {
  marked: u64 = 0,
  pub readonly newest: MonotonicTime = MonotonicTime.distant_past(),
  pub readonly stamps: [Size; block_side * block_side] = [0; block_side * block_side],
}
  claim every bit in 0..block_side * block_side { has_bit(@marked, bit) == (@stamps[bit] % 2 == 1) }

pub fn Block.new() -> Block { Block {} }

// Whether the block has taken this notice in, or has ignored it for a later one.
pub spec fn Block.has_heard(self, before: Block, bit: Bit, notice: Notice) -> Bool {
  @stamps == before.stamps.with_item_at(bit, max(before.stamps[bit], notice.stamp))
    and @newest >= before.newest
    and (notice.stamp <= before.stamps[bit] or @newest >= notice.newest)
}

// Notices may come late, twice or out of order.
pub fn Block.post(edit self, bit: Bit, notice: Notice) {
  claim @has_heard(old self, bit, notice)

  if notice.stamp <= @stamps[bit] { return }
  @stamps[bit] = notice.stamp
  @marked = (@marked & ~(u64(1) << bit)) | (u64(notice.stamp % 2) << bit)
  @newest = max(@newest, notice.newest)
}

// Returns a bit for each cell that a search which began at this time has to read. That's all of
// them if one that has lost its mark may have an old entry for the search.
pub fn Block.worth_reading(self, began: MonotonicTime) -> u64 {
  claim every bit in 0..block_side * block_side {
    has_bit(result, bit) == (@stamps[bit] % 2 == 1 or @newest >= began)
  }

  if @newest >= began { u64.max_value() } else { @marked }
}
