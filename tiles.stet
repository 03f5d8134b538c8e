// Points, and the division of a rectangle into square tiles. The map is divided into cells this
// way.

// The longest side of a map. With it, the square of any distance on the map fits in an Int.
pub const max_extent = 1 << 30

pub type Extent = Int where 1 <= it <= max_extent

// A place that may or may not be on the map, in whatever unit the caller likes.
pub data Point { x: Int, y: Int }

// A place that has been checked, and is small enough to compute with.
pub data Spot { x: i32, y: i32 } where 0 <= x < max_extent and 0 <= y < max_extent

pub fn Spot.point(self) -> Point { Point { x: @x, y: @y } }

pub fn Spot.squared_distance(self, other: Spot) -> Int {
  claim result == (@x - other.x) * (@x - other.x) + (@y - other.y) * (@y - other.y)
  claim 0 <= result < 2 * max_extent * max_extent

  across = Int(@x) - Int(other.x)
  down = Int(@y) - Int(other.y)
  across * across + down * down
}

// Square tiles, numbered row by row, starting from the corner with the least x and y.
pub data Tiling { corner: Spot, side: Extent, columns: Extent, rows: Extent }

// Returns the fewest tiles that cover a rectangle. The last ones may overhang it.
pub fn Tiling.covering(corner: Spot, width: Extent, height: Extent, side: Extent) -> Tiling {
  Tiling { corner, side, columns: width.ceil_div(side), rows: height.ceil_div(side) }
}

pub fn Tiling.count(self) -> Int { @columns * @rows }

pub fn Tiling.covers(self, spot: Spot) -> Bool {
  0 <= Int(spot.x) - @corner.x < @columns * @side and 0 <= Int(spot.y) - @corner.y < @rows * @side
}

pub inline fn Tiling.tile_of(self, spot: Spot) -> Int {
  require @covers(spot)

  // Dividing in 32 bits is quicker.
  Int(u32(spot.y - @corner.y) / u32(@side)) * @columns + Int(u32(spot.x - @corner.x) / u32(@side))
}

pub fn Tiling.corner_of(self, tile: Int) -> Spot {
  require 0 <= tile < @count()

  Spot { x: i32(@corner.x + tile % @columns * @side), y: i32(@corner.y + tile / @columns * @side) }
}

// Visits, once each, the tiles that have a point within reach of `center`, which may be outside
// them all. It starts at the nearest tile and widens ring by ring. A reach is a squared distance,
// and each visit, given a column and a row, returns the reach to go on with, which mustn't be
// larger than the last.
pub inline fn Tiling.walk_rings(
  self,
  center: Spot,
  first_reach: Int,
  visit: fn(Size, Size) -> Int,
) {
  x = Int(center.x) - @corner.x
  y = Int(center.y) - @corner.y
  first_column = (x / @side).clamp(0, @columns - 1)
  first_row = (y / @side).clamp(0, @rows - 1)

  var reach = first_reach, ring = 0
  loop {
    left = first_column - ring
    right = first_column + ring
    var is_in_reach = false

    // Once both sides are past the edges, as on a long, narrow map, only two rows are left.
    has_sides = left >= 0 or right < @columns
    top = if has_sides { max(first_row - ring, 0) } else { first_row - ring }
    row_step = if has_sides { 1 } else { 2 * ring }
    for row in top..min(first_row + ring + 1, @rows) by row_step {
      row_gap = squared_gap(y, row * @side, @side)
      if row < 0 or row_gap > reach { continue }

      // A ring has all of its first and last rows, and only the two ends of the others.
      is_whole = (row - first_row).abs() == ring
      var column = if is_whole { max(left, 0) } else if left >= 0 { left } else { right }
      while column <= min(right, @columns - 1) {
        if row_gap + squared_gap(x, column * @side, @side) <= reach {
          is_in_reach = true
          reach = visit(column, row)
        }

        column += if is_whole { 1 } else { 2 * ring }
      }
    }

    // Each tile of the next ring has a neighbor in this one that's at least as near.
    if not is_in_reach { return }
    ring += 1
  }
}

// The square of the distance from `at` to the nearest of the `size` numbers that begin at `start`.
pub fn squared_gap(at: Int, start: Int, size: Extent) -> Int {
  gap = max(max(start - at, at - (start + size - 1)), 0)
  gap * gap
}
