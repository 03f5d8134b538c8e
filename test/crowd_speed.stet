// Checks that no call gets much slower in a large crowd, whatever its shape and its ids.
//
// It only compares times from one run, and takes the best of many, so that a slow or busy machine
// doesn't fail it. A call that read the whole crowd would be hundreds of times slower.
import random
import rider_grid { Grid, Layout, Point }

const city = Layout { width: 1000, height: 1000, cell_side: 250 }
const crowd_size = 60_000
const most_times_slower = 30

// The points that riders stand at, which are all in one cell.
table Shape | columns: Int | rows: Int | spacing: Int {
  scattered | 250          | 250       | 1
  street    | 250          | 1         | 1
  huddle    | 5            | 5         | 1
  stands    | 2            | 2         | 200
  depot     | 1            | 1         | 1
}

// Riders' ids are multiples of this, wrapping around.
table Ids | step: Int {
  rising  | 1
  falling | -1
  sparse  | 1 << 40
  hashed  | 0x2545_f491_4f6c_dd1d
}

type Job = search | dispatch | move

data TooSlow { shape: Shape, ids: Ids, job: Job, time: Duration, usual: Duration }

fn Shape.any_point(self, edit rng: random.Rng) -> Point {
  Point { x: 250 + rng.below(@columns) * @spacing, y: 250 + rng.below(@rows) * @spacing }
}

// Returns how long a hundred calls of each job take.
fn time_jobs(rider_count: Int, shape: Shape, ids: Ids) -> List<Duration> {
  var rng = random.new(1), best = Job.all.map(_ => forever)
  with rider_grid.Stripes = rider_grid.new(city) {
    grid = Grid.open()
    for rider in 0..rider_count { grid.add(rider *% ids.step, shape.any_point(edit rng)) }

    for _ in 0..30 {
      for job in Job.all {
        start = Clock.monotonic()
        for _ in 0..100 {
          pickup = Point { x: 200 + rng.below(350), y: 200 + rng.below(350) }
          match job {
            :search => _ = grid.nearest(pickup, 8, 500)
            :dispatch => grid.release(grid.claim_nearest(pickup, 500) else panic("all are free"))
            :move => grid.move(rng.below(rider_count) *% ids.step, shape.any_point(edit rng))
          }
        }

        best[Int(job)] = min(best[Int(job)], Clock.monotonic() - start)
      }
    }
  }

  best
}

fn main() {
  usual = time_jobs(100, :scattered, :rising)[Int(Job.search)]
  var slowest = 0s
  for shape in Shape.all {
    for ids in Ids.all {
      for at, time in time_jobs(crowd_size, shape, ids) {
        if time > usual * most_times_slower {
          fail TooSlow { shape, ids, job: Job.all[at], time, usual }
        }

        slowest = max(slowest, time)
      }
    }
  }

  Console.print("100 calls took at most {slowest}, against {usual} for searches of a small crowd")
}
