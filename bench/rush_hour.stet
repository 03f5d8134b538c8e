// Times a rush hour in a city of 20 km by 20 km, measured in meters. Two threads report positions
// while two others serve passengers, and the share of busy riders rises to 95% and falls back.
//
// With the argument `in-turns`, one thread does the same four jobs a little at a time. Its answers
// are then always the same, and it prints their checksum, by which two builds can be compared.
import cores
import random
import rider_grid { Claim, Grid, Layout, Point, Sighting }

const city = Layout { width: 20_000, height: 20_000, cell_side: 250 }
const rider_count = 20_000
const reports_each = 10_000_000
const passengers_each = 1_000_000
const most_rides_each = rider_count * 95 / 100 / 2
const rush_hours = 3
const turns = 10_000

// The squares that riders keep to. The station is in the first district.
table Area | left: Int | top: Int | side: Int {
  center   | 9_430     | 9_610    | 1_000
  harbor   | 3_120     | 14_270   | 1_000
  campus   | 15_340    | 4_880    | 1_000
  station  | 9_870     | 10_040   | 200
  anywhere | 0         | 0        | 20_000
}

fn Area.any_point(self, edit rng: random.Rng) -> Point {
  Point { x: @left + rng.below(@side), y: @top + rng.below(@side) }
}

// Goes up to 40 m along each axis, and turns back at the area's edge.
fn Area.step(self, from: Point, edit rng: random.Rng) -> Point {
  both = rng.below(81 * 81)
  Point {
    x: reflect(from.x + both % 81 - 40, @left, @left + @side - 1),
    y: reflect(from.y + both / 81 - 40, @top, @top + @side - 1),
  }
}

fn reflect(at: Int, low: Int, high: Int) -> Int { high - (high - low - (at - low).abs()).abs() }

// Of every 30 riders, 8 are in each district, and 3 of the center's are at the station.
table area_of_rider(one_of_30: Int) -> Area {
  0..=2   => :station
  3..=7   => :center
  8..=15  => :harbor
  16..=23 => :campus
  else    => :anywhere
}

data Taxi { id: Int, area: Area, position: Point }

type Reporter { grid: Grid, rng: random.Rng, taxis: List<Taxi>, next_id: Int, reports: Int = 0 }

// Puts half of the riders on the map: those with even ids, or those with odd ones.
fn Reporter.new(parity: Int) -> Reporter {
  grid = Grid.open()
  var rng = random.stream(1, parity)
  taxis = List.filled_by(rider_count / 2, i => {
    area = area_of_rider(i % 30)
    Taxi { id: 2 * i + parity, area, position: area.any_point(edit rng) }
  })

  for taxi in taxis { grid.add(taxi.id, taxi.position) }
  Reporter { grid, rng, taxis, next_id: rider_count + parity }
}

fn Reporter.report(edit self, count: Int) {
  for _ in 0..count {
    edit taxi = @taxis[@rng.below(@taxis.size)]
    taxi.position = taxi.area.step(taxi.position, edit @rng)
    @grid.move(taxi.id, taxi.position)
    @reports += 1
    if @reports % 1000 == 0 { @replace_a_rider() }
  }
}

// A claimed rider can't be removed, so this tries others until it finds a free one.
fn Reporter.replace_a_rider(edit self) {
  loop {
    edit taxi = @taxis[@rng.below(@taxis.size)]
    @grid.remove(taxi.id) catch :claimed(_) { continue }
    taxi = Taxi { id: @next_id, area: taxi.area, position: taxi.area.any_point(edit @rng) }
    @next_id += 2
    return @grid.add(taxi.id, taxi.position)
  }
}

type Dispatcher {
  grid: Grid,
  rng: random.Rng,
  rides: Deque<Claim> = Deque(),
  passengers: Int = 0,
  checksum: Int = 0,
}

fn Dispatcher.new(number: Int) -> Dispatcher {
  Dispatcher { grid: Grid.open(), rng: random.stream(2, number) }
}

fn Dispatcher.serve(edit self, count: Int) {
  for _ in 0..count {
    area: Area = if @rng.below(5) == 0 { :anywhere } else { Area.all[@rng.below(3)] }
    pickup = area.any_point(edit @rng)
    if @passengers % 100 == 0 { @note(@grid.within(pickup, 500)) }
    if @find_ride(pickup) is some(ride) {
      @checksum = @checksum *% 31 +% ride.rider +% ride.position.x
      @rides.push_back(ride)
    }

    @passengers += 1
    from_the_ends = min(@passengers, passengers_each - @passengers)
    most_rides = most_rides_each * from_the_ends / (passengers_each / 2)
    while @rides.size > most_rides and @rides.pop_front() is some(oldest) { @grid.release(oldest) }
  }
}

fn Dispatcher.find_ride(edit self, pickup: Point) -> Claim? {
  if @passengers % 2 == 1 { return @grid.claim_nearest(pickup, 3000) }

  sightings = @grid.nearest(pickup, 8, 3000)
  @note(sightings)
  for sighting in sightings {
    if @grid.claim(sighting) is some(ride) { return ride }
  }

  none
}

fn Dispatcher.note(edit self, sightings: [Sighting]) {
  for place, seen in sightings {
    @checksum = @checksum +% (place + 1) *% (seen.rider +% seen.position.x -% seen.position.y)
  }
}

fn on_four_threads(edit reporters: [Reporter]) {
  var whole = 0s, times = [0s; 4]
  for hour in 0..rush_hours {
    start = Clock.monotonic()
    results = cores.map([0, 1, 2, 3], thread => {
      var reporter: Reporter? = none
      if thread < 2 {
        var own = copy reporters[thread]
        own.report(reports_each)
        reporter = own
      } else {
        var dispatcher = Dispatcher(2 * hour + thread)
        dispatcher.serve(passengers_each)
      }

      (reporter, Clock.monotonic() - start)
    })

    whole += Clock.monotonic() - start
    for thread, (reporter, time) in take results {
      if take reporter is some(own) { reporters[thread] = own }
      times[thread] += time
    }
  }

  means = times.map(time => time.ms() / rush_hours)
  Console.print("{whole.ms() / rush_hours} ms: reporters {means[..2]}, dispatchers {means[2..]}")
}

fn in_turns(edit reporters: [Reporter]) {
  var dispatchers = [Dispatcher(0), Dispatcher(1)], reporting = 0s, serving = 0s
  for _ in 0..turns {
    start = Clock.monotonic()
    for edit reporter in reporters { reporter.report(reports_each / turns) }
    middle = Clock.monotonic()
    for edit dispatcher in dispatchers { dispatcher.serve(passengers_each / turns) }
    reporting += middle - start
    serving += Clock.monotonic() - middle
  }

  Console.print("{reporting.ms()} ms reporting and {serving.ms()} ms serving")
  Console.print("checksum {dispatchers[0].checksum ^ dispatchers[1].checksum}")
}

fn main() {
  with rider_grid.Stripes = rider_grid.new(city) {
    var reporters = [Reporter(0), Reporter(1)]
    if Env.args() is ["in-turns"] {
      in_turns(edit reporters)
    } else {
      on_four_threads(edit reporters)
    }
  }
}
