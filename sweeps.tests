// Old entries last while a search needs them, and are then swept away.
import sim
import tasks
import ./tests/helpers {
  TickingClock, at, city, listed, offer_nearest, passenger, race, town, two_riders,
}

with Stripes = new(town)

// Stands for a search that has begun, and whose thread is then held up.
fn stalled_search(grid: Grid) -> Pin {
  Pin { lane: grid.lane, number: Stripes.begin_search(grid.lane, grid.layout, Clock.monotonic()) }
}

// Moves rider 1, who is in the first cell, to the second and back, and lets time pass.
fn there_and_back(grid: Grid) {
  for x in [15, 5] {
    grid.move(1, at(x, 5))
    sim.sleep(1ms)
  }
}

test "an old entry stays just while a search from before it runs" {
  grid = Grid.open()
  grid.add(1, at(5, 5))
  there_and_back(grid)
  first = stalled_search(grid)
  there_and_back(grid)
  second = stalled_search(if each(true, false) { grid } else { Grid.open() })
  for _ in 0..100 { there_and_back(grid) }
  _third = stalled_search(Grid.open())

  expect grid.sweep() == 202
  _ = take first
  expect grid.sweep() == 200
  _ = take second
  expect grid.sweep() == 0
}

test "riders who are free or on offer leave old entries, and one who is claimed doesn't"
    with Stripes = new(city) {
  grid = two_riders()
  grid.add(3, at(1000, 1200))
  expect grid.claim_nearest(passenger, 500)?.rider == 1
  expect offer_nearest(grid)?.rider == 2
  for rider in 1..=3 { grid.move(rider, at(1300, 1400)) }
  expect grid.sweep() == 2
  expect listed(grid) == [3]

  sim.sleep(1ms)
  expect grid.sweep() == 0
}

test "handles are dealt out over all the lanes" {
  expect Set.of(List.filled_by(lane_count, _ => Grid.open().lane)).size == lane_count
}

test "a search in any lane holds old entries back" {
  grid = Grid.open()
  grid.add(1, at(5, 5))
  for _ in 0..=lane_count {
    _search = stalled_search(Grid.open())
    there_and_back(grid)
    expect grid.sweep() == 2
  }
}

test "moves clear old entries away by themselves" {
  grid = Grid.open()
  grid.add(1, at(5, 5))
  for _ in 0..200 {
    there_and_back(grid)
    expect grid.within(at(0, 0), 100).size == 1
  }

  // A sweep with this horizon only counts them.
  expect Stripes.sweep(cell_key(0), town, MonotonicTime.distant_past()) <= 32
}

// 15 cells by 15.
const plain = Layout { width: 150, height: 150, cell_side: 10 }

type Tile = Int where 0 <= it < 15 * 15

fn corner_of(tile: Int) -> Point { at(tile % 15 * 10, tile / 15 * 10) }

fn count_old_entries(grid: Grid, tiles: [Int]) -> Int {
  tiles.sum(tile => Stripes.sweep(cell_key(tile), grid.layout, MonotonicTime.distant_past()))
}

// Has a new rider cross between the first two cells a few times, through a handle of their own.
// Returns how many old entries all the other cells have then.
fn old_entries_after_a_few_moves() -> Int {
  grid = Grid.open()
  grid.add(-1, corner_of(0))
  sim.sleep(10ms)
  for turn in 1..=10 { grid.move(-1, corner_of(turn % 2)) }
  count_old_entries(grid, List.filled_by(grid.cells.count() - 2, index => index + 2))
}

type GroupSize = Int where 1 <= it <= 40
type Handle = Int where 0 <= it < 3
type Event = drive(GroupSize, Tile, Handle) | wait(u16) | begin_search(Handle) | end_search

test "old entries last while a search needs them, and then go, though nobody returns or sweeps" (
  events: List<Event>,
) with Stripes = new(plain) {
  grids = List.filled_by(3, _ => Grid.open())
  var tiles = List.filled(40, 0), left = 0
  for rider, tile in tiles { grids[0].add(rider, corner_of(tile)) }

  // Each search is paired with how many entries had been left before it began.
  var searches = List<(Pin, Int)>()
  for event in events {
    match event {
      :drive(riders, tile, handle) => for rider in 0..riders {
        grids[handle].move(rider, corner_of(tile))
        left += Int(replace(edit tiles[rider], tile) != tile)
      }
      :wait(micros) => sim.sleep(1us * micros / 8)
      :begin_search(handle) => searches.push((stalled_search(grids[handle]), left))
      :end_search => if not searches.is_empty() { _ = searches.remove(0) }
    }

    if event is :drive(_, _, _) and not searches.is_empty() {
      expect count_old_entries(grids[0], List.filled_by(15 * 15, tile => tile))
        >= left - searches[0].1
    }
  }

  searches.clear()
  expect old_entries_after_a_few_moves() == 0
}

test "old entries that a slow search has held back in every cell go once it ends"
    with Stripes = new(plain) {
  grid = Grid.open()
  for rider in 0..3 { grid.add(rider, corner_of(0)) }
  search = stalled_search(Grid.open())
  for tile in 1..15 * 15 {
    for rider in 0..3 { grid.move(rider, corner_of(tile)) }
    sim.sleep(1ms)
  }

  expect count_old_entries(grid, List.filled_by(15 * 15, tile => tile)) == 3 * (15 * 15 - 1)
  _ = take search
  expect old_entries_after_a_few_moves() == 0
}

test "old entries go after threads have left the same cells, and swept them, at once" {
  clock = TickingClock { readings_per_tick: 1, tick: each(100us, 500us, 3ms) }
  with Stripes = new(plain), Clock = take clock {
    common = Grid.open()
    for rider in 0..3 { common.add(rider, corner_of(2)) }
    _ = race(3, thread => {
      grid = if thread < 2 { common } else { Grid.open() }
      for tile in [3, 2, 4, 0] { grid.move(thread, corner_of(tile)) }
    })

    Clock.readings += 100
    expect old_entries_after_a_few_moves() == 0
  }
}

test "the sweeps that moves make spare a search's entries, with a horizon that's new or was kept" {
  tick = each(1us, 30us, 1ms)
  clock = TickingClock { readings_per_tick: 1, tick }
  with Stripes = new(town), Clock = take clock {
    grid = Grid.open()
    grid.add(1, at(5, 5))
    _search = stalled_search(if each(true, false) { grid } else { Grid.open() })
    for turn in 0..500 { grid.move(1, at(15 - turn % 2 * 10, 5)) }
    expect grid.sweep() == 500
    expect Stripes.recent_horizon.calls.any(call => call.result is some(some(_))) == (tick < 1ms)
  }
}

test "a search whose task is stopped holds nothing back" {
  grid = Grid.open()
  grid.add(1, at(5, 5))
  sim.allow_panics(1)
  expect tasks.isolated(() => {
    _search = stalled_search(grid)
    if grid.layout == town { panic("stopped") }
  }) fails tasks.StopReport(_)

  there_and_back(grid)
  expect grid.sweep() == 0
}
