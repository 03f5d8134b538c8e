// Points, and the division of a rectangle into square tiles. The map is divided into cells this
// way.

part proofs/tiles

// The longest side of a map. With it, the square of any distance on the map fits in an Int.
pub const max_extent = 1 << 30

pub type Extent = Int where 1 <= it <= max_extent

// A place that may or may not be on the map, in whatever unit the caller likes.
pub data Point { x: Int, y: Int }

// A place that has been checked, and is small enough to compute with.
pub data Spot { x: i32, y: i32 } where 0 <= x < max_extent and 0 <= y < max_extent

pub fn Spot.point(self) -> Point { Point { x: @x, y: @y } }

pub fn Spot.squared_distance(self, other: Spot) -> Int {
  claim result == (@x - other.x) * (@x - other.x) + (@y - other.y) * (@y - other.y)
  claim 0 <= result < 2 * max_extent * max_extent

  across = Int(@x) - Int(other.x)
  down = Int(@y) - Int(other.y)
  across * across + down * down
}

// Square tiles, numbered row by row, starting from (0, 0).
pub data Tiling { side: Extent, columns: Extent, rows: Extent }

// Returns the fewest tiles that cover a rectangle. The last ones may overhang it.
pub fn Tiling.covering(width: Extent, height: Extent, side: Extent) -> Tiling {
  Tiling { side, columns: width.ceil_div(side), rows: height.ceil_div(side) }
}

pub fn Tiling.count(self) -> Int { @columns * @rows }

pub fn Tiling.covers(self, spot: Spot) -> Bool {
  spot.x < @columns * @side and spot.y < @rows * @side
}

pub inline fn Tiling.tile_of(self, spot: Spot) -> Int {
  require @covers(spot)
  claim result == spot.y / @side * @columns + spot.x / @side

  // Dividing in 32 bits is quicker.
  Int(u32(spot.y) / u32(@side)) * @columns + Int(u32(spot.x) / u32(@side))
}

pub fn Tiling.corner_of(self, tile: Int) -> Spot {
  require 0 <= tile < @count()
  claim result.x == tile % @columns * @side
  claim result.y == tile / @columns * @side

  Spot { x: i32(tile % @columns * @side), y: i32(tile / @columns * @side) }
}

// Visits, once each, the tiles that have a point within reach of `center`, which may be outside
// them all. It starts at the nearest tile and widens ring by ring. A reach is a squared distance,
// and each visit, given a column and a row, returns the reach to go on with, which mustn't be
// larger than the last.
pub inline fn Tiling.walk_rings(
  self,
  center: Spot,
  first_reach: Int,
  visit: fn(Size, Size) -> Int,
) {
  claim before visit_tile(column, row, _) {
    column < @columns and row < @rows and visit_tile(column, row) never called
  }

  claim every row in 0..@rows {
    every column in 0..@columns {
      visit_tile(column, row) called or is_out_of_reach(@gap(center, column, row), first_reach)
    }
  }

  first_column = min(center.x / @side, @columns - 1)
  first_row = min(center.y / @side, @rows - 1)

  var reach = first_reach, ring = 0
  loop {
    spec walk = Walk { tiling: self, center, first_reach, first_column, first_row, ring }

    invariant ring >= 0 and is_a_reach(reach, first_reach)
    invariant walk.has_come_to(0, 0, false)

    left = first_column - ring
    right = first_column + ring
    var is_in_reach = false

    // Once both sides are past the edges, as on a long, narrow map, only two rows are left.
    has_sides = left >= 0 or right < @columns
    top = if has_sides { max(first_row - ring, 0) } else { first_row - ring }
    row_step = if has_sides { 1 } else { 2 * ring }
    for row in top..min(first_row + ring + 1, @rows) by row_step {
      invariant is_a_reach(reach, first_reach)
      invariant walk.has_come_to(0, row, is_in_reach)

      row_gap = squared_gap(center.y, row * @side, @side)
      if row < 0 or row_gap > reach { continue }

      // A ring has all of its first and last rows, and only the two ends of the others.
      is_whole = (row - first_row).abs() == ring
      var column = if is_whole { max(left, 0) } else if left >= 0 { left } else { right }
      while column <= min(right, @columns - 1) {
        invariant is_a_reach(reach, first_reach)
        invariant column >= 0
          and column >= left
          and (is_whole or column == left or column == right or column > right)
        invariant walk.has_come_to(column, row, is_in_reach)

        if row_gap + squared_gap(center.x, column * @side, @side) <= reach {
          is_in_reach = true
          reach = visit_tile(column, row, visit)
        }

        column += if is_whole { 1 } else { 2 * ring }
      }
    }

    // Each tile of the next ring has a neighbor in this one that's at least as near.
    prove walk.has_come_to(0, @rows, is_in_reach)
    proof outer_rings_are_farther(walk)
    if not is_in_reach { return }
    ring += 1
  }
}

// Every visit goes through here, since a claim can't name the calls of a parameter.
inline fn visit_tile(column: Size, row: Size, visit: fn(Size, Size) -> Int) -> Int {
  visit(column, row)
}

// Whether this is beyond the reach that a walk began with, or one that a visit has returned.
spec fn is_out_of_reach(gap: Int, first_reach: Int) -> Bool {
  gap > first_reach or any visit_tile(_, _, _) returned reach { gap > reach }
}

// The squared distance to the nearest point of a tile.
pub spec fn Tiling.gap(self, center: Spot, column: Int, row: Int) -> Int {
  exact_gap(center.x, column * @side, @side) + exact_gap(center.y, row * @side, @side)
}

spec fn exact_gap(at: Int, start: Int, size: Int) -> Int {
  nearest = min(max(at, start), start + size - 1)
  (at - nearest) * (at - nearest)
}

// No spot in a tile is nearer than the tile's gap, so a walk passes over nobody who's in reach.
pub proof fn gap_is_no_more_than_distance(tiling: Tiling, center: Spot, spot: Spot) {
  require tiling.covers(spot)

  spec tile = tiling.tile_of(spot)

  claim 0 <= tile < tiling.count()
  claim tiling.gap(center, tile % tiling.columns, tile / tiling.columns)
    <= spot.squared_distance(center)

  gap_is_least(center.x, spot.x, tiling.side)
  gap_is_least(center.y, spot.y, tiling.side)
}

// The square of the distance from `at` to the nearest of the `size` numbers that begin at `start`.
pub fn squared_gap(at: Int, start: Int, size: Extent) -> Int {
  claim result == exact_gap(at, start, size)

  gap = max(max(start - at, at - (start + size - 1)), 0)
  gap * gap
}
