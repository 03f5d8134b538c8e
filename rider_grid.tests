// Adding, moving and removing riders. Other tests are beside the file that they're about, or in
// tests/ if they need only the public calls.
import ./tests/helpers { at, ids, town }

with Stripes = new(town)

test "a point off the map is refused" {
  grid = Grid.open()
  point = each(at(-1, 0), at(0, -1), at(45, 0), at(0, 40), at(Int.max_value(), Int.min_value()))
  expect grid.add(1, point) fails :off_map(_)
  grid.add(1, at(5, 5))
  expect grid.move(1, point) fails :off_map(_)
  expect grid.within(point, 5) fails :off_map(_)
}

test "a rider is on the map once, until they're removed" {
  grid = Grid.open()
  rider = each(0, -7, Int.max_value(), Int.min_value())
  grid.add(rider, at(1, 1))
  expect grid.add(rider, at(30, 30)) fails :already_added(_)
  expect ids(grid.within(at(0, 0), 100)) == [rider]
  grid.remove(rider)
  expect grid.move(rider, at(1, 1)) fails :unknown_rider(_)
  expect grid.remove(rider) fails :unknown_rider(_)
  expect grid.within(at(0, 0), 100).is_empty()
}
