// A rider signs off during a ride and comes back, on real threads and the real clock. The other
// thread first races that with the release, and then tries to take them as a second dispatcher.
import rider_grid { Claim, Grid, Layout, Point }
import ./support/crew { Broken }
import ./support/phases { wait_for, wait_until }

const city = Layout { width: 20_000, height: 20_000, cell_side: 250 }
const passenger = Point { x: 1000, y: 1000 }
const stand = Point { x: 1010, y: 1000 }
const radius = 500
const rounds = 20_000

// Both threads make their call at about the time that comes with the claim.
type Phase = starting | signed_off(Claim, MonotonicTime) | released

locked port Progress = phases.Board<Phase>

fn claim_rider(grid: Grid) -> Claim {
  grid.claim_nearest(passenger, radius) else fail Broken { rule: "a claim missed the free rider" }
}

fn expect_free(grid: Grid) {
  if grid.within(passenger, radius).map(sighting => sighting.rider) != [1] {
    fail Broken { rule: "the rider wasn't listed once after their ride" }
  }
}

fn come_back_as_released(grid: Grid) {
  for round in 0..rounds {
    held = claim_rider(grid)
    _ = grid.sign_off(1)
    time = Clock.monotonic() + 5us
    Progress.begin(:signed_off(held, time))
    wait_until(time + 1us * (round % 3 - 1))
    grid.add(1, stand)
    if wait_for(Progress, phase => phase is :released) is none { return }
    expect_free(grid)
  }
}

fn release_rides(grid: Grid) {
  while wait_for(Progress, phase => phase is :signed_off(_, _)) is some(:signed_off(held, time)) {
    wait_until(time)
    grid.release(held)
    Progress.begin(:released)
  }
}

fn keep_coming_back(grid: Grid) {
  for _ in 0..rounds {
    _ = grid.sign_off(1)
    grid.add(1, stand)
  }
}

fn poach(grid: Grid) {
  while not crew.is_over() {
    if grid.claim_nearest(passenger, radius) is not none {
      fail Broken { rule: "a second dispatcher took the rider during their ride" }
    }
  }
}

fn main() {
  with rider_grid.Stripes = rider_grid.new(city), Progress = phases.new(Phase.starting) {
    grid = Grid.open()
    grid.add(1, stand)
    crew.run(threads: 2, leaders: 1, thread => {
      if thread == 0 { come_back_as_released(Grid.open()) } else { release_rides(Grid.open()) }
    })

    held = claim_rider(grid)
    crew.run(threads: 2, leaders: 1, thread => {
      if thread == 0 { keep_coming_back(Grid.open()) } else { poach(Grid.open()) }
    })

    grid.release(held)
    expect_free(grid)
    Console.print("the rider was never locked out, or free before their release")
  }
}
