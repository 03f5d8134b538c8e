import cores
import rider_grid { Point, Sighting }

// Moves on by a `tick` at every `readings_per_tick` readings. The simulator's own clock stands
// still while threads work, and then no old entry would ever be out of date.
pub locked type TickingClock {
  pub readings_per_tick: Int,
  pub tick: Duration = 1us,
  pub readings: Int = 0,
}

pub TickingClock is Clock {
  fn now(self) -> Moment { Moment.epoch() + @tick * (@readings / @readings_per_tick) }

  fn monotonic(edit self) -> MonotonicTime {
    @readings += 1
    MonotonicTime.distant_past() + @tick * (@readings / @readings_per_tick)
  }

  fn monotonic_micros(self) -> Int { panic("the grid doesn't call this") }
}

// The time on a TickingClock, without making it tick.
pub fn peek_at_clock() -> MonotonicTime {
  MonotonicTime.distant_past() + (Clock.now() - Moment.epoch())
}

// Runs `f` on several threads, in many orders. The simulation switches between them at each lock.
pub fn race<T: Copy + Owned, E: Copy>(threads: Int, f: concurrent fn(Int) -> T fails E) -> List<T>
    fails E {
  simulate(only: [], () => cores.map(List.filled_by(threads, i => i), f))
}

// `deadline` is that of an open offer.
pub data PlainRider { position: Point, is_claimed: Bool = false, deadline: MonotonicTime? = none }

pub fn PlainRider.is_free(self) -> Bool { not @is_claimed and @deadline is none }

// What a search should find, by reading every rider.
pub fn plain_nearest(
  riders: Map<Int, PlainRider>,
  center: Point,
  count: Int,
  radius: Int,
) -> List<(Int, Point)> {
  var found = List<(Int, Int)>()
  for id, rider in riders {
    squared = (rider.position.x - center.x).pow(2) + (rider.position.y - center.y).pow(2)
    if rider.is_free() and squared <= radius * radius { found.push((squared, id)) }
  }

  found.sorted().first_items(count).map(((_, id)) => (id, riders[id].position))
}

pub fn places(sightings: [Sighting]) -> List<(Int, Point)> {
  sightings.map(sighting => (sighting.rider, sighting.position))
}
