// Why a walk visits every tile that's in reach, once.
part of tiles

spec data Walk {
  tiling: Tiling,
  center: Spot,
  first_reach: Int,
  first_column: Int,
  first_row: Int,
  ring: Int,
}

spec fn is_a_reach(reach: Int, first_reach: Int) -> Bool {
  reach == first_reach or visit_tile returned reach
}

spec fn Walk.ring_of(self, column: Int, row: Int) -> Int {
  max(max(column - @first_column, @first_column - column), max(row - @first_row, @first_row - row))
}

// The walk has dealt with the inner rings, and with this ring's tiles that are before the next one.
spec fn Walk.has_come_to(self, next_column: Int, next_row: Int, has_visited_ring: Bool) -> Bool {
  every row in 0..@tiling.rows {
    every column in 0..@tiling.columns {
      ring = @ring_of(column, row)
      is_out = is_out_of_reach(@tiling.gap(@center, column, row), @first_reach)
      if ring < @ring
          or (ring == @ring and (row < next_row or (row == next_row and column < next_column))) {
        is_out or (visit_tile(column, row) called and (ring < @ring or has_visited_ring))
      } else {
        visit_tile(column, row) never called
      }
    }
  }
}

proof fn outer_rings_are_farther(walk: Walk) {
  spec tiling = walk.tiling

  require walk.ring >= 0
  require walk.first_column == min(walk.center.x / tiling.side, tiling.columns - 1)
  require walk.first_row == min(walk.center.y / tiling.side, tiling.rows - 1)

  claim every row in 0..tiling.rows {
    every column in 0..tiling.columns {
      inner_column = min(max(column, walk.first_column - walk.ring), walk.first_column + walk.ring)
      inner_row = min(max(row, walk.first_row - walk.ring), walk.first_row + walk.ring)
      tiling.gap(walk.center, inner_column, inner_row) <= tiling.gap(walk.center, column, row)
    }
  } by {
    gaps_grow_outward(
      walk.center.x,
      tiling.side,
      tiling.columns,
      walk.first_column,
      min(max(column, walk.first_column - walk.ring), walk.first_column + walk.ring),
      column,
    )
    gaps_grow_outward(
      walk.center.y,
      tiling.side,
      tiling.rows,
      walk.first_row,
      min(max(row, walk.first_row - walk.ring), walk.first_row + walk.ring),
      row,
    )
  }
}

proof fn gaps_grow_outward(at: Int, side: Int, count: Int, first: Int, inner: Int, outer: Int) {
  require at >= 0, side >= 1, 0 <= outer < count, first == min(at / side, count - 1)
  require first <= inner <= outer or outer <= inner <= first
  claim exact_gap(at, inner * side, side) <= exact_gap(at, outer * side, side)
}

proof fn gap_is_least(at: Int, other: Int, side: Int) {
  require other >= 0, side >= 1
  claim exact_gap(at, other / side * side, side) <= (other - at) * (other - at)
}
