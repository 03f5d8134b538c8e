// Times moves, searches and claims in a city of 20 km by 20 km, measured in meters.
import cores
import random
import rider_grid { Grid, Layout, Point }

const city = Layout { width: 20_000, height: 20_000, cell_side: 250 }
const time_per_case = 300ms

// The square that the riders and the passengers keep to.
table Scene | start: Int | side: Int {
  city      | 0          | 20_000
  district  | 10_000     | 1_000
  cell      | 10_000     | 250
}

type Job = move | search | dispatch

fn Scene.any_point(self, edit rng: random.Rng) -> Point {
  Point { x: @start + rng.below(@side), y: @start + rng.below(@side) }
}

// Goes up to 15 m each way, as between two reports a second apart, and stops at the scene's edge.
fn Scene.step(self, from: Point, edit rng: random.Rng) -> Point {
  last = @start + @side - 1
  Point {
    x: (from.x + rng.between(-15, 15)).clamp(@start, last),
    y: (from.y + rng.between(-15, 15)).clamp(@start, last),
  }
}

// Repeats a job until the time is up, and returns how often it did. A mover has the riders from
// `first_id` on, who start at `starts`.
fn work(job: Job, scene: Scene, first_id: Int, starts: [Point]) -> Int {
  grid = Grid.open()
  end = Clock.monotonic() + time_per_case
  var rng = random.new(first_id), positions = copy starts, done = 0
  while Clock.monotonic() < end {
    for _ in 0..64 {
      match job {
        :move => {
          at = rng.below(positions.size)
          positions[at] = scene.step(positions[at], edit rng)
          grid.move(first_id + at, positions[at])
        }
        :search => _ = grid.nearest(scene.any_point(edit rng), 8, 3000)
        :dispatch => if grid.claim_nearest(scene.any_point(edit rng), 3000) is some(held) {
          grid.release(held)
        }
      }
    }

    done += 64
  }

  done
}

// Gives each job a thread, and returns the mean time that each one's calls took.
fn time_jobs(jobs: [Job], scene: Scene, rider_count: Int) -> List<Text> {
  var rng = random.new(1)
  starts = List.filled_by(rider_count, _ => scene.any_point(edit rng))
  share = rider_count / jobs.size
  with rider_grid.Stripes = rider_grid.new(city) {
    grid = Grid.open()
    for id, start in starts { grid.add(id, start) }
    counts = cores.map(List.filled_by(jobs.size, i => i), i => {
      work(jobs[i], scene, i * share, starts[i * share..(i + 1) * share])
    })

    counts.map(count => "{time_per_case.micros() * 1000 / count}".pad_start(10))
  }
}

fn main() {
  Console.print("Nanoseconds a call. A search is for 8 riders, and a dispatch claims and releases.")
  Console.print("                   |         one thread           |    two movers, two others")
  Console.print("  riders  all in   |      move    search  dispatch|      move    search  dispatch")
  for rider_count in [10_000, 100_000] {
    for scene in Scene.all {
      alone = Job.all.flat_map(job => time_jobs([job], scene, rider_count)).join("")
      together = time_jobs([:move, :move, :search, :dispatch], scene, rider_count)[1..].join("")
      riders = rider_count.with_commas().pad_start(8)
      Console.print("{riders}  {scene.name.pad_end(9)}|{alone}|{together}")
    }
  }
}
