// Searches pass over the cells that have no mark, and never over one that they need.
import sim
import ./tests/helpers { at, ids, town }

with Stripes = new(town)

test "a search reads only its own cell and those that have had a free rider" {
  grid = Grid.open()
  grid.add(1, at(44, 39))
  held = try grid.claim_nearest(at(0, 0), 100)
  expect Stripes.read_cell.calls.size == 2

  // The first search finds the rider's cell empty, and the second passes over it.
  for _ in 0..2 { expect grid.within(at(0, 0), 100).is_empty() }
  expect Stripes.read_cell.calls.size == 5

  grid.release(held)
  expect ids(grid.within(at(0, 0), 100)) == [1]
}

// The steps of a search that found a cell empty some time ago, and has been held up since.
fn unmark_late(grid: Grid, column: Size, row: Size) {
  if Stripes.unmark(cell_key(row * grid.cells.columns + column)) is some(notice) {
    Stripes.post(block_key(grid.cells, column, row), bit_of(column, row), notice)
  }
}

test "a cell keeps its mark while it has a free rider, or their trip out of it is open" {
  grid = Grid.open()
  grid.add(1, at(25, 5))
  if each(false, true) {
    ticket = Stripes.issue_ticket(cell_key(4), town)
    _ = Stripes.begin_moving(cell_key(2), 1, Spot { x: 44, y: 5 }, ticket)
  }

  unmark_late(grid, 2, 0)
  expect ids(grid.within(at(0, 0), 100)) == [1]
}

test "a cell that loses its mark still gives its old entry to a search from before the move" {
  grid = Grid.open()
  grid.add(1, at(25, 5))
  began = Clock.monotonic()
  _search = Pin { lane: grid.lane, number: Stripes.begin_search(grid.lane, town, began) }
  sim.sleep(each(0us, 1ms))
  grid.move(1, at(5, 5))
  unmark_late(grid, 2, 0)

  var blocks = BlocksRead {}
  expect blocks.is_worth_reading(grid.cells, 2, 0, began)
  var search = Search { began, shortlist: Shortlist(Spot { x: 0, y: 0 }, 10_000, 1) }
  _ = Stripes.read_cell(cell_key(2), edit search)
  expect search.moved.keys() == [1]
}

test "a refused call leaves no ticket behind to keep a cell marked" {
  grid = Grid.open()
  grid.add(1, at(5, 5))
  expect grid.add(1, at(25, 5)) fails :already_added(1)
  expect grid.move(2, at(25, 5)) fails :unknown_rider(2)
  expect Stripes.unmark(cell_key(2)) is not none
}
