// Dispatchers whose task is stopped while they hold a rider.
import rider_grid { Grid, Layout, Point }
import sim
import tasks

const city = Layout { width: 20_000, height: 20_000, cell_side: 250 }
const passenger = Point { x: 1000, y: 1000 }

with rider_grid.Stripes = rider_grid.new(city)

fn listed(grid: Grid) -> List<Int> { grid.within(passenger, 500).map(sighting => sighting.rider) }

test "a stopped dispatcher's claim lasts until it's looked up and released, and its offer lapses" {
  grid = Grid.open()
  grid.add(1, Point { x: 1010, y: 1000 })
  grid.add(2, Point { x: 1000, y: 1100 })
  sim.allow_panics(2)

  expect tasks.isolated(() => {
    if grid.claim_nearest(passenger, 500) is not none { panic("stopped") }
  }) fails tasks.StopReport(_)

  sim.sleep(1h)
  expect listed(grid) == [2]
  some(:claimed(found)) = grid.look_up(1) else panic("a claim never expires")
  grid.release(found)

  expect tasks.isolated(() => {
    if grid.offer_nearest(passenger, 500, 15s) is not none { panic("stopped") }
  }) fails tasks.StopReport(_)

  expect listed(grid) == [2]
  sim.sleep(15s)
  expect listed(grid) == [1, 2]
}
