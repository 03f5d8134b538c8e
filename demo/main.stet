// A morning in a city of 10 km by 10 km, measured in meters. Two threads report the positions of
// 5,000 motorcycle taxis, while two others find a rider for each passenger.
import cores
import random
import rider_grid { Claim, Grid, Layout, Point }

const city = Layout { width: 10_000, height: 10_000, cell_side: 250 }
const market = Point { x: 5000, y: 5000 }
const rider_count = 5000
const reports_per_rider = 40
const passengers_per_dispatcher = 20_000
const rides_at_once = 500
const longest_pickup = 400

// Half of the riders and of the passengers are within a few streets of the market.
fn somewhere(edit rng: random.Rng) -> Point {
  if rng.chance(0.5) { return near(market, 300, edit rng) }
  Point { x: rng.below(city.width), y: rng.below(city.height) }
}

// The edge of the city is as far as anyone goes.
fn near(point: Point, distance: Int, edit rng: random.Rng) -> Point {
  Point {
    x: (point.x + rng.between(-distance, distance)).clamp(0, city.width - 1),
    y: (point.y + rng.between(-distance, distance)).clamp(0, city.height - 1),
  }
}

// Reports for every second rider, starting with the id `first`.
fn report_positions(first: Int, starts: [Point], edit rng: random.Rng) -> Text {
  grid = Grid.open()
  var positions = copy starts, reports = 0
  for _ in 0..reports_per_rider {
    for rider in first..rider_count by 2 {
      positions[rider] = near(positions[rider], 15, edit rng)
      grid.move(rider, positions[rider])
      reports += 1
    }
  }

  "reported {reports.with_commas()} positions"
}

fn dispatch(edit rng: random.Rng) -> Text {
  grid = Grid.open()
  var rides = Deque<Claim>(), served = 0
  for _ in 0..passengers_per_dispatcher {
    ride = grid.claim_nearest(somewhere(edit rng), longest_pickup) else continue
    served += 1
    rides.push_back(ride)
    if rides.size > rides_at_once and rides.pop_front() is some(oldest) { grid.release(oldest) }
  }

  for ride in rides { grid.release(ride) }
  "found riders for {served.with_commas()} of {passengers_per_dispatcher.with_commas()} passengers"
}

fn main() {
  var setup = random.new(1)
  starts = List.filled_by(rider_count, _ => somewhere(edit setup))

  // The `with` goes around the threads, so that they all share one map.
  with rider_grid.Stripes = rider_grid.new(city) {
    grid = Grid.open()
    for rider, start in starts { grid.add(rider, start) }

    cores.each(4, thread => {
      var rng = random.stream(1, thread)
      work = if thread < 2 {
        report_positions(thread, starts, edit rng)
      } else {
        dispatch(edit rng)
      }

      Console.print("Thread {thread} {work}.")
    })

    Console.print("{grid.within(market, 10_000).size.with_commas()} riders are free again.")
    for sighting in grid.nearest(market, 3, longest_pickup) {
      Point { x, y } = sighting.position
      Console.print("Rider {sighting.rider} is by the market, at ({x}, {y}).")
    }
  }
}
