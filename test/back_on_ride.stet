// A rider signs off during a ride and comes back, on real threads and the real clock. The other
// thread first races that with the release, and then tries to take them as a second dispatcher.
import clock { Timer }
import cores
import rider_grid { Claim, Grid, Layout, Point }

const city = Layout { width: 20_000, height: 20_000, cell_side: 250 }
const passenger = Point { x: 1000, y: 1000 }
const stand = Point { x: 1010, y: 1000 }
const radius = 500
const rounds = 20_000

data Broken { rule: Text }

// Both threads make their call at about the time that comes with the claim.
type Phase = starting | signed_off(Claim, MonotonicTime) | released | poaching | over

type Ledger { current: Phase = :starting }

fn Ledger.begin(edit self, phase: Phase) {
  if @current is not :over { @current = phase }
}

fn Ledger.phase(self) -> Phase { @current }

locked port Office = Ledger { begin, phase }

unique type Shift {} cleanup Office.begin(:over)

// Sleeps if the wait gets long, since the other thread may need this core.
fn wait_for(is_wanted: fn(Phase) -> Bool) -> Phase {
  start = Clock.monotonic()
  loop {
    phase = Office.phase()
    if phase is :over or is_wanted(phase) { return phase }
    if Clock.monotonic() - start > 100us { _ = Timer.sleep(50us) }
  }
}

fn wait_until(time: MonotonicTime) {
  while Clock.monotonic() < time {}
}

fn claim_rider(grid: Grid) -> Claim {
  grid.claim_nearest(passenger, radius) else fail Broken { rule: "a claim missed the free rider" }
}

fn expect_free(grid: Grid) {
  if grid.within(passenger, radius).map(sighting => sighting.rider) != [1] {
    fail Broken { rule: "the rider wasn't listed once after their ride" }
  }
}

fn come_back_as_released(grid: Grid) {
  for round in 0..rounds {
    held = claim_rider(grid)
    _ = grid.sign_off(1)
    time = Clock.monotonic() + 5us
    Office.begin(:signed_off(held, time))
    wait_until(time + 1us * (round % 3 - 1))
    grid.add(1, stand)
    if wait_for(phase => phase is :released) is :over { return }
    expect_free(grid)
  }
}

fn release_rides(grid: Grid) {
  while wait_for(phase => phase is :signed_off(_, _)) is :signed_off(held, time) {
    wait_until(time)
    grid.release(held)
    Office.begin(:released)
  }
}

fn keep_coming_back(grid: Grid) {
  _ = wait_for(phase => phase is :poaching)
  for _ in 0..rounds {
    _ = grid.sign_off(1)
    grid.add(1, stand)
  }
}

fn poach(grid: Grid) {
  Office.begin(:poaching)
  while Office.phase() is not :over {
    if grid.claim_nearest(passenger, radius) is not none {
      fail Broken { rule: "a second dispatcher took the rider during their ride" }
    }
  }
}

fn main() {
  with rider_grid.Stripes = rider_grid.new(city) {
    grid = Grid.open()
    grid.add(1, stand)
    with Office = Ledger {} {
      cores.each(2, thread => {
        _shift = Shift {}
        if thread == 0 { come_back_as_released(Grid.open()) } else { release_rides(Grid.open()) }
      })
    }

    held = claim_rider(grid)
    with Office = Ledger {} {
      cores.each(2, thread => {
        _shift = Shift {}
        if thread == 0 { keep_coming_back(Grid.open()) } else { poach(Grid.open()) }
      })
    }

    grid.release(held)
    expect_free(grid)
    Console.print("the rider was never locked out, or free before their release")
  }
}
