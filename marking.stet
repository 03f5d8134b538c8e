// The callers' side of marks (marks.stet): asking blocks which cells are worth reading, and having
// a cell marked when it needs that to take a rider. This code runs between locks.
part of rider_grid

// What a search has heard from the last few blocks. Passing over a cell is as good as having read
// it when its block was asked, so an answer lasts for the whole search.
type BlocksRead { names: [Int; 16] = [0; 16], answers: [u64; 16] = [0; 16] }

spec fn BlocksRead.answer_about(self, column: Size, row: Size) -> u64? {
  at = row / block_side % 4 * 4 + column / block_side % 4
  if @names[at] == 1 + row / block_side * max_extent + column / block_side {
    @answers[at]
  } else {
    none
  }
}

inline fn BlocksRead.is_worth_reading(
  edit self,
  cells: Tiling,
  column: Size,
  row: Size,
  began: MonotonicTime,
) -> Bool {
  claim @answer_about(column, row) is some(answer)
    and result == has_bit(answer, bit_of(column, row))

  // An answer about any cell is one that it had already, or has just come from that cell's block.
  claim every other_row in 0..cells.rows {
    every other_column in 0..cells.columns {
      if column < cells.columns and @answer_about(other_column, other_row) is some(answer) {
        (old self).answer_about(other_column, other_row) == answer
          or Stripes.read_block(block_key(cells, other_column, other_row)) returned answer
      }
    }
  }

  name = 1 + row / block_side * max_extent + column / block_side
  at = row / block_side % 4 * 4 + column / block_side % 4
  if @names[at] != name {
    @names[at] = name
    @answers[at] = Stripes.read_block(block_key(cells, column, row), began)
  }

  (@answers[at] >> bit_of(column, row)) & 1 != 0
}

// Puts a trip's rider in a cell, having it marked first if it asks for that.
inline fn arrive_in(cell: Int, trip: Trip) {
  claim before Stripes.arrive(_, _, posted) {
    posted == 0 or any Stripes.arrive(_, _, _) failed asked { was_posted(asked, posted) }
  }

  var posted: Size = 0
  loop {
    return Stripes.arrive(cell, trip, posted) catch Unmarked(unmarked) {
      posted = unmarked.post()
      continue
    }
  }
}

// Changes how a rider is held, having their cell marked first if it asks for that. Returns none if
// they aren't in this cell.
inline fn Grid.apply_in_cell(self, cell: Int, id: Int, change: Change, seen_version: Int) -> Rider?
    fails OutOfDate {
  claim before Stripes.apply(_, _, _, _, _, posted) {
    posted == 0
      or any Stripes.apply(_, _, _, _, _, _) failed Unmarked(asked) { was_posted(asked, posted) }
  }

  var posted: Size = 0
  loop {
    return Stripes.apply(cell, @layout, id, change, seen_version, posted) catch refusal {
      match refusal {
        Unmarked(unmarked) => posted = unmarked.post()
        WrongMap(wrong) => wrong.stop()
        OutOfDate(stale) => fail stale
      }

      continue
    }
  }
}

spec fn was_posted(asked: Unmarked, stamp: Size) -> Bool {
  stamp == asked.stamp and Stripes.post(asked.block, asked.bit, Notice { stamp }) returned _
}

fn Unmarked.post(self) -> Size {
  Stripes.post(@block, @bit, Notice { stamp: @stamp })
  @stamp
}
