import cores
import rider_grid { Grid, Layout, Offer, Point, Sighting }

pub const city = Layout { width: 20_000, height: 20_000, cell_side: 250 }
pub const passenger = Point { x: 1000, y: 1000 }
pub const far_away = Point { x: 15_000, y: 15_000 }

// Five cells by four, of which the last column overhangs the map.
pub const town = Layout { width: 45, height: 40, cell_side: 10 }

pub fn at(x: Int, y: Int) -> Point { Point { x, y } }

// Puts riders 1 and 2 near the passenger, in that order.
pub fn two_riders() -> Grid {
  grid = Grid.open()
  grid.add(1, at(1010, 1000))
  grid.add(2, at(1000, 1100))
  grid
}

// Rider 3 is exactly 500 from the passenger, and rider 4 is just beyond that.
pub fn four_riders() -> Grid {
  grid = two_riders()
  grid.add(3, at(1300, 1400))
  grid.add(4, at(1301, 1400))
  grid
}

pub fn ids(sightings: [Sighting]) -> List<Int> { sightings.map(sighting => sighting.rider) }

// The free riders around the passenger, nearest first.
pub fn listed(grid: Grid, radius: Size = 500) -> List<Int> { ids(grid.within(passenger, radius)) }

pub fn offer_nearest(grid: Grid, left_out: [Int] = []) -> Offer? {
  grid.offer_nearest(passenger, 500, 15s, left_out)
}

pub fn expect_ended(grid: Grid, offer: Offer) {
  expect grid.accept(offer) fails :already_ended(rider) and rider == offer.rider
  expect grid.decline(offer) fails :already_ended(rider) and rider == offer.rider
}

// Moves on by a `tick` at every `readings_per_tick` readings. Unless something sleeps, a test's
// own clock moves only once in hundreds of calls, so in a short race no old entry would get out of
// date.
pub locked type TickingClock {
  pub readings_per_tick: Int,
  pub tick: Duration = 1us,
  pub readings: Int = 0,
}

pub TickingClock is Clock {
  fn now(self) -> Moment { Moment.epoch() + @tick * (@readings / @readings_per_tick) }

  fn monotonic(edit self) -> MonotonicTime {
    @readings += 1
    MonotonicTime.distant_past() + @tick * (@readings / @readings_per_tick)
  }

  fn monotonic_micros(self) -> Int { panic("the grid doesn't call this") }
}

// The time on a TickingClock, without making it tick.
pub fn peek_at_clock() -> MonotonicTime {
  MonotonicTime.distant_past() + (Clock.now() - Moment.epoch())
}

// Runs `f` on several threads, in many orders. The simulation switches between them at each lock.
pub fn race<T: Copy + Owned, E: Copy>(threads: Int, f: concurrent fn(Int) -> T fails E) -> List<T>
    fails E {
  simulate(only: [], () => cores.map(List.filled_by(threads, i => i), f))
}

// `deadline` is that of an open offer.
pub data PlainRider { position: Point, is_claimed: Bool = false, deadline: MonotonicTime? = none }

pub fn PlainRider.is_free(self) -> Bool { not @is_claimed and @deadline is none }

// What a search should find, by reading every rider.
pub fn plain_nearest(
  riders: Map<Int, PlainRider>,
  center: Point,
  count: Int,
  radius: Int,
) -> List<(Int, Point)> {
  var found = List<(Int, Int)>()
  for id, rider in riders {
    squared = (rider.position.x - center.x).pow(2) + (rider.position.y - center.y).pow(2)
    if rider.is_free() and squared <= radius * radius { found.push((squared, id)) }
  }

  found.sorted().first_items(count).map(((_, id)) => (id, riders[id].position))
}

pub fn places(sightings: [Sighting]) -> List<(Int, Point)> {
  sightings.map(sighting => (sighting.rider, sighting.position))
}
