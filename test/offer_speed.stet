// Checks that calls stay quick when thousands of riders are on offer, or their offers have lapsed.
//
// Like crowd_speed.stet, it only compares times from one run, and takes the best of many.
import random
import rider_grid { Grid, Layout, Point }

const city = Layout { width: 2000, height: 2000, cell_side: 250 }
const most_times_slower = 30
const calls = 100

// The square that the riders keep to.
table Scene | riders: Int | side: Int {
  district  | 5000        | 1000
  cell      | 5000        | 250
  depot     | 5000        | 1
  throng    | 60_000      | 250
}

type State = free | on_offer | lapsed
type Job = search | move | offer

data TooSlow { scene: Scene, state: State, job: Job, time: Duration, usual: Duration }
data SlowToLapse { scene: Scene, lapsing: Duration, offering: Duration }

fn Scene.any_point(self, edit rng: random.Rng) -> Point {
  Point { x: 250 + rng.below(@side), y: 250 + rng.below(@side) }
}

fn time_job(grid: Grid, scene: Scene, job: Job) -> Duration {
  var rng = random.new(1), best = forever
  for _ in 0..30 {
    start = Clock.monotonic()
    for _ in 0..calls {
      point = scene.any_point(edit rng)
      match job {
        :search => _ = grid.nearest(point, 8, 500)
        :move => grid.move(rng.below(scene.riders), point)
        :offer => if grid.offer_nearest(point, 500, 1h, [0, 1]) is some(made) { grid.decline(made) }
      }
    }

    best = min(best, Clock.monotonic() - start)
  }

  best
}

// Makes everyone an offer, and returns how long that took and the last deadline.
fn offer_to_all(grid: Grid, answer_time: Duration) -> (Duration, MonotonicTime) {
  sightings = grid.within(Point { x: 0, y: 0 }, 3000)
  start = Clock.monotonic()
  for sighting in sightings {
    _ = grid.offer(sighting, answer_time) else panic("they're free")
  }

  end = Clock.monotonic()
  (end - start, end + answer_time)
}

// The first search to reach a cell lapses its offers, which should cost about what making them did.
fn lapse_all(grid: Grid, scene: Scene) -> Duration {
  var offering = forever, lapsing = forever
  for _ in 0..10 {
    (time, deadline) = offer_to_all(grid, 1ms)
    while Clock.monotonic() < deadline {}
    start = Clock.monotonic()
    _ = grid.nearest(Point { x: 250, y: 250 }, 8, 500)
    lapsing = min(lapsing, Clock.monotonic() - start)
    offering = min(offering, time)
  }

  if lapsing > 5 * offering { fail SlowToLapse { scene, lapsing, offering } }
  lapsing
}

fn main() {
  for scene in Scene.all {
    with rider_grid.Stripes = rider_grid.new(city) {
      grid = Grid.open()
      var rng = random.new(0)
      for rider in 0..scene.riders { grid.add(rider, scene.any_point(edit rng)) }

      usual = time_job(grid, scene, :search)
      for state in [State.free, State.lapsed, State.on_offer] {
        match state {
          :free => {}
          :lapsed => Console.print("{scene}: the first search took {lapse_all(grid, scene)}")
          :on_offer => _ = offer_to_all(grid, 1h)
        }

        times = Job.all.map(job => time_job(grid, scene, job))
        Console.print("{scene}, {state}: {calls} of each of {Job.all} took {times}")
        for at, time in times {
          if time > usual * most_times_slower {
            fail TooSlow { scene, state, job: Job.all[at], time, usual }
          }
        }
      }
    }
  }
}
