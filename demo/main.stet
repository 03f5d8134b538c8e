// A morning in a city of 10 km by 10 km, measured in meters. Two threads report the positions of
// 5,000 motorcycle taxis, while two others offer each passenger's ride to one rider after another.
import cores
import random
import rider_grid { Claim, Grid, Layout, Point }

const city = Layout { width: 10_000, height: 10_000, cell_side: 250 }
const market = Point { x: 5000, y: 5000 }
const rider_count = 5000
const reports_per_rider = 40
const passengers_per_dispatcher = 20_000
const rides_at_once = 500
const longest_pickup = 400
const answer_time = 2ms  // The whole morning takes under a second.

type Reply = yes | no | silence

table reply_of(one_of_10: Int) -> Reply {
  0..=6 => :yes
  7..=8 => :no
  else  => :silence
}

// Half of the riders and of the passengers are within a few streets of the market.
fn somewhere(edit rng: random.Rng) -> Point {
  if rng.chance(0.5) { return near(market, 300, edit rng) }
  Point { x: rng.below(city.width), y: rng.below(city.height) }
}

// The edge of the city is as far as anyone goes.
fn near(point: Point, distance: Int, edit rng: random.Rng) -> Point {
  Point {
    x: (point.x + rng.between(-distance, distance)).clamp(0, city.width - 1),
    y: (point.y + rng.between(-distance, distance)).clamp(0, city.height - 1),
  }
}

// Reports for every second rider, starting with the id `first`.
fn report_positions(first: Int, starts: [Point], edit rng: random.Rng) -> Text {
  grid = Grid.open()
  var positions = copy starts, reports = 0
  for _ in 0..reports_per_rider {
    for rider in first..rider_count by 2 {
      positions[rider] = near(positions[rider], 15, edit rng)
      grid.move(rider, positions[rider])
      reports += 1
    }
  }

  "reported {reports.with_commas()} positions"
}

// `asked` has the riders who have declined this passenger, or haven't answered.
data Passenger { pickup: Point, asked: List<Int> = [] }

type Dispatcher {
  grid: Grid,
  rng: random.Rng,
  rides: Deque<Claim> = Deque(),
  // The passengers whose rider isn't answering, each with that offer's deadline.
  waiting: Deque<(MonotonicTime, Passenger)> = Deque(),
  served: Int = 0,
  declined: Int = 0,
  lapsed: Int = 0,
}

// Asks one rider after another, until one accepts or stays silent, or nobody is left.
fn Dispatcher.serve(edit self, take passenger: Passenger) {
  while @grid.offer_nearest(passenger.pickup, longest_pickup, answer_time, passenger.asked)
      is some(offer) {
    passenger.asked.push(offer.rider)
    reply = reply_of(@rng.below(10))
    if reply is :silence { return @waiting.push_back((offer.deadline, passenger)) }

    // An answer can come too late, and the offer has then lapsed.
    {
      if reply is :yes { return @begin_ride(@grid.accept(offer)) }
      @grid.decline(offer)
      @declined += 1
    } catch :already_ended(_) {
      @lapsed += 1
    }
  }
}

fn Dispatcher.begin_ride(edit self, ride: Claim) {
  @served += 1
  @rides.push_back(ride)
  if @rides.size > rides_at_once and @rides.pop_front() is some(oldest) { @grid.release(oldest) }
}

// Goes on with the passengers whose offers have lapsed. Their riders need no call to be free again.
fn Dispatcher.serve_waiting(edit self) {
  while @waiting.first() is some((deadline, _)) and deadline <= Clock.monotonic() {
    (_, passenger) = @waiting.pop_front() else panic("there's a first")
    @lapsed += 1
    @serve(passenger)
  }
}

fn dispatch(take rng: random.Rng) -> Text {
  var desk = Dispatcher { grid: Grid.open(), rng }
  for _ in 0..passengers_per_dispatcher {
    desk.serve(Passenger { pickup: somewhere(edit desk.rng) })
    desk.serve_waiting()
  }

  // The last deadlines are only moments away.
  while not desk.waiting.is_empty() { desk.serve_waiting() }
  for ride in desk.rides { desk.grid.release(ride) }
  "found riders for {desk.served.with_commas()} of {passengers_per_dispatcher.with_commas()} "
    + "passengers, after {desk.declined.with_commas()} offers were declined "
    + "and {desk.lapsed.with_commas()} lapsed"
}

fn main() {
  var setup = random.new(1)
  starts = List.filled_by(rider_count, _ => somewhere(edit setup))

  // The `with` goes around the threads, so that they all share one map.
  with rider_grid.Stripes = rider_grid.new(city) {
    grid = Grid.open()
    for rider, start in starts { grid.add(rider, start) }

    cores.each(4, thread => {
      var rng = random.stream(1, thread)
      work = if thread < 2 { report_positions(thread, starts, edit rng) } else { dispatch(rng) }

      Console.print("Thread {thread} {work}.")
    })

    Console.print("{grid.within(market, 10_000).size.with_commas()} riders are free again.")
    for sighting in grid.nearest(market, 3, longest_pickup) {
      Point { x, y } = sighting.position
      Console.print("Rider {sighting.rider} is by the market, at ({x}, {y}).")
    }
  }
}
