// Searches, one call at a time. tests/races.tests has them among moving riders.
import ./tests/helpers { at, ids, town }

with Stripes = new(town)

test "a rider across a boundary can be nearer than one in the same cell" {
  grid = Grid.open()
  grid.add(1, at(11, 15))
  grid.add(2, at(20, 15))
  grid.add(3, at(44, 39))
  expect ids(grid.nearest(at(19, 15), 1, 100)) == [2]
  expect ids(grid.nearest(at(19, 15), 5, 100)) == [2, 1, 3]
  expect ids(grid.within(at(19, 15), 8)) == [2, 1]
  expect ids(grid.within(at(19, 15), 7)) == [2]
  expect grid.nearest(at(19, 15), 0, 100).is_empty()
}

test "a search after a move finds the rider only at the new place" {
  grid = Grid.open()
  grid.add(1, at(9, 9))
  place = each(at(0, 0), at(10, 9), at(44, 39))
  grid.move(1, place)
  expect grid.within(at(9, 9), 0).is_empty()
  expect grid.within(at(9, 9), 100).map(sighting => sighting.position) == [place]
}

test "the largest radius reaches across the largest map" {
  with Stripes = new(Layout { width: max_extent, height: max_extent, cell_side: max_extent / 2 }) {
    grid = Grid.open()
    grid.add(1, at(max_extent - 1, max_extent - 1))
    expect ids(grid.within(at(0, 0), Size.largest())) == [1]
    expect grid.claim_nearest(at(0, 0), max_extent) is none
    expect grid.claim_nearest(at(0, 0), Size.largest())?.rider == 1
  }
}
