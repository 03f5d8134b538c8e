// Dispatchers whose task is stopped while they hold a rider.
import rider_grid
import sim
import tasks
import ./helpers { city, listed, passenger, two_riders }

with rider_grid.Stripes = rider_grid.new(city)

test "a stopped dispatcher's claim lasts until it's looked up and released, and its offer lapses" {
  grid = two_riders()
  sim.allow_panics(2)

  expect tasks.isolated(() => {
    if grid.claim_nearest(passenger, 500) is not none { panic("stopped") }
  }) fails tasks.StopReport(_)

  sim.sleep(1h)
  expect listed(grid) == [2]
  some(:claimed(found)) = grid.look_up(1) else panic("a claim never expires")
  grid.release(found)

  expect tasks.isolated(() => {
    if grid.offer_nearest(passenger, 500, 15s) is not none { panic("stopped") }
  }) fails tasks.StopReport(_)

  expect listed(grid) == [2]
  sim.sleep(15s)
  expect listed(grid) == [1, 2]
}
