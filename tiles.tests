type Small = Int where 0 <= it <= 24
type Length = Int where 1 <= it <= 12

fn spot(x: Int, y: Int) -> Spot { Spot { x: i32(x), y: i32(y) } }

fn visited(tiling: Tiling, center: Spot, reach: Int) -> List<Int> {
  var tiles = List<Int>()
  tiling.walk_rings(center, reach, (column, row) => {
    tiles.push(row * tiling.columns + column)
    reach
  })

  tiles
}

test "a boundary belongs to the tile that begins there" {
  tiling = Tiling.covering(25, 20, 10)
  expect tiling.count() == 6
  expect tiling.tile_of(spot(9, 9)) == 0
  expect tiling.tile_of(spot(10, 9)) == 1
  expect tiling.tile_of(spot(9, 10)) == 3
  expect tiling.corner_of(5) == spot(20, 10)
  expect not tiling.covers(each(spot(30, 0), spot(0, 20)))
}

test "a walk widens ring by ring" {
  tiling = Tiling.covering(40, 30, 10)
  expect visited(tiling, spot(15, 15), 10_000) == [5, 0, 1, 2, 4, 6, 8, 9, 10, 3, 7, 11]
}

test "a walk stops when a visit shortens its reach" {
  var tiles = List<Int>()
  Tiling.covering(90, 90, 10).walk_rings(spot(41, 45), 10_000, (column, row) => {
    tiles.push(row * 9 + column)
    4
  })

  expect tiles == [40, 39]
}

test "a walk visits just the tiles that have a point in reach, once each" (
  width: Length,
  height: Length,
  side: Length,
  x: Small,
  y: Small,
  reach: u8,
) {
  tiling = Tiling.covering(width, height, side)
  var expected = Set<Int>()
  for down in 0..tiling.rows * side {
    for across in 0..tiling.columns * side {
      if (across - x).pow(2) + (down - y).pow(2) <= reach {
        expected.add(down / side * tiling.columns + across / side)
      }
    }
  }

  expect visited(tiling, spot(x, y), reach).sorted() == expected.keys().sorted()
}

test "the largest map doesn't overflow" {
  far = spot(max_extent - 1, max_extent - 1)
  tiling = Tiling.covering(max_extent, max_extent, max_extent - 1)
  expect far.squared_distance(spot(0, 0)) == 2 * (max_extent - 1) * (max_extent - 1)
  expect visited(tiling, each(far, spot(0, 0)), Int.max_value()).size == 4
}

test "a walk along a corridor takes time in proportion to its length" {
  (width, height) = each((1, 200_000), (200_000, 1))
  tiling = Tiling.covering(width, height, 1)
  expect visited(tiling, spot(width / 3, height / 3), Int.max_value()).size == 200_000
}
