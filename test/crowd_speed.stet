// Checks that searches stay quick when a crowd is all at one point.
//
// It only compares times from one run, and takes the best of many, so that a slow or busy machine
// doesn't fail it.
import random
import rider_grid { Grid, Layout, Point }

const city = Layout { width: 1000, height: 1000, cell_side: 250 }
const rider_count = 60_000
const most_times_slower = 15

data TooSlow { time: Duration, usual: Duration }

// Times searches among riders in a square of this side.
fn time_searches(side: Int) -> Duration {
  var rng = random.new(1), best = forever
  with rider_grid.Stripes = rider_grid.new(city) {
    grid = Grid.open()
    for rider in 0..rider_count {
      grid.add(rider, Point { x: 250 + rng.below(side), y: 250 + rng.below(side) })
    }

    for _ in 0..20 {
      start = Clock.monotonic()
      for _ in 0..100 { _ = grid.nearest(Point { x: 240, y: 300 }, 8, 500) }
      best = min(best, Clock.monotonic() - start)
    }
  }

  best
}

fn main() {
  usual = time_searches(250)
  time = time_searches(1)
  if time > usual * most_times_slower { fail TooSlow { time, usual } }
  Console.print("100 searches took {time}, against {usual} in a scattered crowd")
}
