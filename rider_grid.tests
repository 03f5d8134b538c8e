import sim
import tasks
import ./tests/helpers {
  TickingClock, at, city, ids, listed, offer_nearest, passenger, race, two_riders,
}

// Five cells by four, of which the last column overhangs the map.
const town = Layout { width: 45, height: 40, cell_side: 10 }

test "a rider across a boundary can be nearer than one in the same cell" with Stripes = new(town) {
  grid = Grid.open()
  grid.add(1, at(11, 15))
  grid.add(2, at(20, 15))
  grid.add(3, at(44, 39))
  expect ids(grid.nearest(at(19, 15), 1, 100)) == [2]
  expect ids(grid.nearest(at(19, 15), 5, 100)) == [2, 1, 3]
  expect ids(grid.within(at(19, 15), 8)) == [2, 1]
  expect ids(grid.within(at(19, 15), 7)) == [2]
  expect grid.nearest(at(19, 15), 0, 100).is_empty()
}

test "a point off the map is refused" with Stripes = new(town) {
  grid = Grid.open()
  point = each(at(-1, 0), at(0, -1), at(45, 0), at(0, 40), at(Int.max_value(), Int.min_value()))
  expect grid.add(1, point) fails :off_map(_)
  grid.add(1, at(5, 5))
  expect grid.move(1, point) fails :off_map(_)
  expect grid.within(point, 5) fails :off_map(_)
}

test "a rider is on the map once, until they're removed" with Stripes = new(town) {
  grid = Grid.open()
  rider = each(0, -7, Int.max_value(), Int.min_value())
  grid.add(rider, at(1, 1))
  expect grid.add(rider, at(30, 30)) fails :already_added(_)
  expect ids(grid.within(at(0, 0), 100)) == [rider]
  grid.remove(rider)
  expect grid.move(rider, at(1, 1)) fails :unknown_rider(_)
  expect grid.remove(rider) fails :unknown_rider(_)
  expect grid.within(at(0, 0), 100).is_empty()
}

test "a search after a move finds the rider only at the new place" with Stripes = new(town) {
  grid = Grid.open()
  grid.add(1, at(9, 9))
  place = each(at(0, 0), at(10, 9), at(44, 39))
  grid.move(1, place)
  expect grid.within(at(9, 9), 0).is_empty()
  expect grid.within(at(9, 9), 100).map(sighting => sighting.position) == [place]
}

test "the largest radius reaches across the largest map" {
  with Stripes = new(Layout { width: max_extent, height: max_extent, cell_side: max_extent / 2 }) {
    grid = Grid.open()
    grid.add(1, at(max_extent - 1, max_extent - 1))
    expect ids(grid.within(at(0, 0), Size.largest())) == [1]
    expect grid.claim_nearest(at(0, 0), max_extent) is none
    expect grid.claim_nearest(at(0, 0), Size.largest())?.rider == 1
  }
}

test "a claim follows its rider, who is hidden until they're released" with Stripes = new(town) {
  grid = Grid.open()
  grid.add(1, at(5, 5))
  sighting = grid.within(at(5, 5), 0)[0]
  grid.move(1, at(25, 25))
  held = grid.claim(sighting) else panic("a move doesn't spoil a sighting")
  expect held.position == at(25, 25) and grid.look_up(1) == :claimed(held)

  grid.move(1, at(35, 5))
  expect grid.claim(sighting) is none and grid.claim_nearest(at(5, 5), 100) is none
  expect grid.remove(1) fails :claimed(1)

  grid.release(held)
  expect ids(grid.within(at(35, 5), 0)) == [1]
}

test "a claim and a release work whatever position they carry" with Stripes = new(town) {
  grid = Grid.open()
  grid.add(1, at(5, 5))
  position = each(at(5, 5), at(44, 39), at(-1, 0), at(Int.max_value(), Int.min_value()))
  sighting = grid.within(at(5, 5), 0)[0]
  held = try grid.claim(Sighting { ..sighting, position })
  expect held.position == at(5, 5)
  grid.release(Claim { ..held, position })
  expect ids(grid.within(at(5, 5), 0)) == [1]
}

test "anyone may release a claim from look_up, which ends the first dispatcher's hold"
    with Stripes = new(town) {
  grid = Grid.open()
  grid.add(1, at(5, 5))
  first = try grid.claim_nearest(at(5, 5), 0)
  other = Grid.open()
  some(:claimed(found)) = other.look_up(1) else panic("the rider is claimed")
  other.release(found)
  expect ids(grid.within(at(5, 5), 0)) == [1]
  expect grid.release(first) fails :already_released(1)
}

test "an old sighting or claim does nothing to the rider's next dispatcher"
    with Stripes = new(town) {
  grid = Grid.open()
  grid.add(1, at(5, 5))
  sighting = grid.within(at(5, 5), 0)[0]
  first = grid.claim(sighting) else panic("the rider is free")
  grid.release(first)
  if each(false, true) {
    grid.remove(1)
    grid.add(1, at(5, 5))
  }

  expect grid.claim(sighting) is none
  second = grid.claim_nearest(at(5, 5), 0) else panic("the rider is free again")
  expect grid.release(first) fails :already_released(1)
  expect grid.look_up(1) == :claimed(second)
}

// Moves rider 1, who is in the first cell, to the second and back, and lets time pass.
fn there_and_back(grid: Grid) {
  for x in [15, 5] {
    grid.move(1, at(x, 5))
    sim.sleep(1ms)
  }
}

// Stands for a search that has begun, and whose thread is then held up.
fn stalled_search(grid: Grid) -> Pin {
  Pin { lane: grid.lane, number: Stripes.begin_search(grid.lane, grid.layout, Clock.monotonic()) }
}

test "an old entry stays just while a search from before it runs" with Stripes = new(town) {
  grid = Grid.open()
  grid.add(1, at(5, 5))
  there_and_back(grid)
  first = stalled_search(grid)
  there_and_back(grid)
  second = stalled_search(if each(true, false) { grid } else { Grid.open() })
  for _ in 0..100 { there_and_back(grid) }
  _third = stalled_search(Grid.open())

  expect grid.sweep() == 202
  _ = take first
  expect grid.sweep() == 200
  _ = take second
  expect grid.sweep() == 0
}

test "riders who are free or on offer leave old entries, and one who is claimed doesn't"
    with Stripes = new(city) {
  grid = two_riders()
  grid.add(3, at(1000, 1200))
  expect grid.claim_nearest(passenger, 500)?.rider == 1
  expect offer_nearest(grid)?.rider == 2
  for rider in 1..=3 { grid.move(rider, at(1300, 1400)) }
  expect grid.sweep() == 2
  expect listed(grid) == [3]

  sim.sleep(1ms)
  expect grid.sweep() == 0
}

test "handles are dealt out over all the lanes" with Stripes = new(town) {
  expect Set.of(List.filled_by(lane_count, _ => Grid.open().lane)).size == lane_count
}

test "a search in any lane holds old entries back" with Stripes = new(town) {
  grid = Grid.open()
  grid.add(1, at(5, 5))
  for _ in 0..=lane_count {
    _search = stalled_search(Grid.open())
    there_and_back(grid)
    expect grid.sweep() == 2
  }
}

test "moves clear old entries away by themselves" with Stripes = new(town) {
  grid = Grid.open()
  grid.add(1, at(5, 5))
  for _ in 0..200 {
    there_and_back(grid)
    expect grid.within(at(0, 0), 100).size == 1
  }

  // A sweep with this horizon only counts them.
  expect Stripes.sweep(cell_key(0), town, MonotonicTime.distant_past()) <= 32
}

// 15 cells by 15.
const plain = Layout { width: 150, height: 150, cell_side: 10 }

type Tile = Int where 0 <= it < 15 * 15

fn corner_of(tile: Int) -> Point { at(tile % 15 * 10, tile / 15 * 10) }

fn count_old_entries(grid: Grid, tiles: [Int]) -> Int {
  tiles.sum(tile => Stripes.sweep(cell_key(tile), grid.layout, MonotonicTime.distant_past()))
}

// Has a new rider cross between the first two cells a few times, through a handle of their own.
// Returns how many old entries all the other cells have then.
fn old_entries_after_a_few_moves() -> Int {
  grid = Grid.open()
  grid.add(-1, corner_of(0))
  sim.sleep(10ms)
  for turn in 1..=10 { grid.move(-1, corner_of(turn % 2)) }
  count_old_entries(grid, List.filled_by(grid.cells.count() - 2, index => index + 2))
}

type GroupSize = Int where 1 <= it <= 40
type Handle = Int where 0 <= it < 3
type Event = drive(GroupSize, Tile, Handle) | wait(u16) | begin_search(Handle) | end_search

test "old entries last while a search needs them, and then go, though nobody returns or sweeps" (
  events: List<Event>,
) with Stripes = new(plain) {
  grids = List.filled_by(3, _ => Grid.open())
  var tiles = List.filled(40, 0), left = 0
  for rider, tile in tiles { grids[0].add(rider, corner_of(tile)) }

  // Each search is paired with how many entries had been left before it began.
  var searches = List<(Pin, Int)>()
  for event in events {
    match event {
      :drive(riders, tile, handle) => for rider in 0..riders {
        grids[handle].move(rider, corner_of(tile))
        left += Int(replace(edit tiles[rider], tile) != tile)
      }
      :wait(micros) => sim.sleep(1us * micros / 8)
      :begin_search(handle) => searches.push((stalled_search(grids[handle]), left))
      :end_search => if not searches.is_empty() { _ = searches.remove(0) }
    }

    if event is :drive(_, _, _) and not searches.is_empty() {
      expect count_old_entries(grids[0], List.filled_by(15 * 15, tile => tile))
        >= left - searches[0].1
    }
  }

  searches.clear()
  expect old_entries_after_a_few_moves() == 0
}

test "so do those that a slow search has held back in every cell" with Stripes = new(plain) {
  grid = Grid.open()
  for rider in 0..3 { grid.add(rider, corner_of(0)) }
  search = stalled_search(Grid.open())
  for tile in 1..15 * 15 {
    for rider in 0..3 { grid.move(rider, corner_of(tile)) }
    sim.sleep(1ms)
  }

  expect count_old_entries(grid, List.filled_by(15 * 15, tile => tile)) == 3 * (15 * 15 - 1)
  _ = take search
  expect old_entries_after_a_few_moves() == 0
}

test "and those of threads that leave the same cells, and sweep them, at once" {
  clock = TickingClock { readings_per_tick: 1, tick: each(100us, 500us, 3ms) }
  with Stripes = new(plain), Clock = take clock {
    common = Grid.open()
    for rider in 0..3 { common.add(rider, corner_of(2)) }
    _ = race(3, thread => {
      grid = if thread < 2 { common } else { Grid.open() }
      for tile in [3, 2, 4, 0] { grid.move(thread, corner_of(tile)) }
    })

    Clock.readings += 100
    expect old_entries_after_a_few_moves() == 0
  }
}

test "the sweeps that moves make spare a search's entries, with a horizon that's new or was kept" {
  tick = each(1us, 30us, 1ms)
  clock = TickingClock { readings_per_tick: 1, tick }
  with Stripes = new(town), Clock = take clock {
    grid = Grid.open()
    grid.add(1, at(5, 5))
    _search = stalled_search(if each(true, false) { grid } else { Grid.open() })
    for turn in 0..500 { grid.move(1, at(15 - turn % 2 * 10, 5)) }
    expect grid.sweep() == 500
    expect Stripes.recent_horizon.calls.any(call => call.result is some(some(_))) == (tick < 1ms)
  }
}

test "a search reads only its own cell and those that have had a free rider"
    with Stripes = new(town) {
  grid = Grid.open()
  grid.add(1, at(44, 39))
  held = try grid.claim_nearest(at(0, 0), 100)
  expect Stripes.read_cell.calls.size == 2

  // The first search finds the rider's cell empty, and the second passes over it.
  for _ in 0..2 { expect grid.within(at(0, 0), 100).is_empty() }
  expect Stripes.read_cell.calls.size == 5

  grid.release(held)
  expect ids(grid.within(at(0, 0), 100)) == [1]
}

// The steps of a search that found a cell empty some time ago, and has been held up since.
fn unmark_late(grid: Grid, column: Size, row: Size) {
  if Stripes.unmark(cell_key(row * grid.cells.columns + column)) is some(notice) {
    Stripes.post(block_key(grid.cells, column, row), bit_of(column, row), notice)
  }
}

test "a cell keeps its mark while it has a free rider, or their trip out of it is open"
    with Stripes = new(town) {
  grid = Grid.open()
  grid.add(1, at(25, 5))
  if each(false, true) {
    ticket = Stripes.issue_ticket(cell_key(4), town)
    _ = Stripes.begin_moving(cell_key(2), 1, Spot { x: 44, y: 5 }, ticket)
  }

  unmark_late(grid, 2, 0)
  expect ids(grid.within(at(0, 0), 100)) == [1]
}

test "a cell that loses its mark still gives its old entry to a search from before the move"
    with Stripes = new(town) {
  grid = Grid.open()
  grid.add(1, at(25, 5))
  began = Clock.monotonic()
  _search = stalled_search(grid)
  sim.sleep(each(0us, 1ms))
  grid.move(1, at(5, 5))
  unmark_late(grid, 2, 0)

  var blocks = BlocksRead {}
  expect blocks.is_worth_reading(grid.cells, 2, 0, began)
  var search = Search { began, shortlist: Shortlist(Spot { x: 0, y: 0 }, 10_000, 1) }
  _ = Stripes.read_cell(cell_key(2), edit search)
  expect search.moved.keys() == [1]
}

test "a refused call leaves no ticket behind to keep a cell marked" with Stripes = new(town) {
  grid = Grid.open()
  grid.add(1, at(5, 5))
  expect grid.add(1, at(25, 5)) fails :already_added(1)
  expect grid.move(2, at(25, 5)) fails :unknown_rider(2)
  expect Stripes.unmark(cell_key(2)) is not none
}

test "a cell is given its quadtree as a crowd arrives" {
  key = cell_key(13)
  var stripe = copy new(town)[key]
  for id in 0..4000 {
    rider = Rider { spot: Spot { x: i32(30 + id % 10), y: i32(20 + id / 10 % 10) }, version: 0 }
    stripe.arrive(key, Trip { id, from: 0, ticket: stripe.issue_ticket(key, town), rider }, 1)
    expect not stripe.cell.needs_index()
  }
}

type Call =
  | add
  | move
  | remove
  | sign_off
  | look_up
  | nearest
  | within
  | claim
  | claim_nearest
  | release
  | offer
  | offer_nearest
  | accept
  | decline
  | sweep

// Returns a town where rider 1 is claimed, 2 is free and 4 is on offer.
fn busy_town() -> List<Stripe> {
  var stripes = new(town)
  with Stripes = edit stripes {
    grid = Grid.open()
    for rider in 1..=2 { grid.add(rider, at(5, 5)) }
    _ = grid.claim_nearest(at(5, 5), 0)
    grid.add(4, at(6, 6))
    _ = grid.offer_nearest(at(6, 6), 0, 15s)
  }

  stripes
}

// Makes a call that a Grid of the busy town's own would answer, if `place` is in the town.
// `position` is for a sighting, a claim or an offer.
fn make_call(grid: Grid, call: Call, place: Point, position: Point) {
  offer = Offer { rider: 4, position, deadline: Clock.monotonic() + 15s, version: 1 }
  match call {
    :add => grid.add(3, place)
    :move => grid.move(2, place)
    :remove => grid.remove(2)
    :sign_off => _ = grid.sign_off(2)
    :look_up => _ = grid.look_up(2)
    :nearest => _ = grid.nearest(place, 1, 5)
    :within => _ = grid.within(place, 5)
    :claim => _ = grid.claim(Sighting { rider: 2, position, version: 0 })
    :claim_nearest => _ = grid.claim_nearest(place, 5)
    :release => grid.release(Claim { rider: 1, position, version: 1 })
    :offer => _ = grid.offer(Sighting { rider: 2, position, version: 0 }, 15s)
    :offer_nearest => _ = grid.offer_nearest(place, 5, 15s)
    :accept => _ = grid.accept(offer)
    :decline => grid.decline(offer)
    :sweep => _ = grid.sweep()
  }
}

// The town is provided outside the isolated task, as a server's maps are. A panic partway through a
// change to it would end the whole run.
fn expect_only_a_panic(layout: Layout, call: Call, place: Point, position: Point) {
  grid = with Stripes = new(layout) { Grid.open() }
  before = busy_town()
  var stripes = copy before
  with Stripes = edit stripes {
    sim.allow_panics(1)
    expect tasks.isolated(() => make_call(grid, call, place, position)) fails tasks.StopReport {
      reason: :panic,
      ..,
    }
  }

  for key, stripe in stripes { expect stripe.is_like(before[key]) }
}

// A table of ids has no `==`, so this looks in those for the ids that the calls name.
fn Stripe.is_like(self, other: Stripe) -> Bool {
  named = [1, 2, 3, 4]
  named.all(id => @cell.get(id) == other.cell.get(id)) and match (@role, other.role) {
    (:unused_cell, :unused_cell) => true
    (:cell(a), :cell(b)) => a == b
    (:lane(a), :lane(b)) => a == b
    (:block(a), :block(b)) => a == b
    (:home(a), :home(b)) => a.gate == b.gate
      and named.all(
        id => a.address_book.inside.stripe_of(id) == b.address_book.inside.stripe_of(id)
      )
    else => false
  }
}

test "a Grid can't be used on a map with another layout" {
  call = each(Call.all)

  // A position that's off the map sends a claim or a release by way of the rider's home.
  position = each(at(5, 5), at(-1, -1))
  with Stripes = busy_town() { make_call(Grid.open(), call, at(5, 5), position) }

  layout = each(
    Layout { ..town, width: 46 },
    Layout { ..town, height: 9 },
    Layout { ..town, cell_side: 20 },
  )
  expect_only_a_panic(layout, call, at(5, 5), position)
}

type Length = Int where 1 <= it <= 90

// The other map's cells have the keys of every kind of stripe in the town, and of none.
test "whatever that layout is, only the call's own task ends, and the map is as it was" (
  width: Length,
  height: Length,
  cell_side: Length,
  call: Call,
  x: u8,
  y: u8,
) {
  layout = Layout { width, height, cell_side }
  place = at(x % width, y % height)
  if layout != town { expect_only_a_panic(layout, call, place, place) }
}

test "a Grid from another map doesn't panic in a call that never reaches this one" {
  stranger = with Stripes = new(Layout { width: 100, height: 100, cell_side: 10 }) { Grid.open() }
  with Stripes = new(city) {
    grid = two_riders()
    expect stranger.add(3, passenger) fails :off_map(_)
    expect stranger.nearest(at(5, 5), 0, 500).is_empty()
    expect stranger.offer_nearest(at(5, 5), 500, 0s) fails :bad_answer_time(_)
    expect listed(grid) == [1, 2]
  }
}

test "a ride that ends in one city doesn't free the rider with that id in another" {
  sim.allow_panics(1)
  expect tasks.isolated(() => with Stripes = new(Layout { ..town, width: 90 }) {
    grid = Grid.open()
    grid.add(1, at(5, 5))
    ride = grid.claim_nearest(at(5, 5), 0) else return
    with Stripes = new(town) {
      Grid.open().add(1, at(5, 5))
      _ = Grid.open().claim_nearest(at(5, 5), 0)
      grid.release(ride)
    }
  }) fails tasks.StopReport(_)
}

test "a search whose task is stopped holds nothing back" with Stripes = new(town) {
  grid = Grid.open()
  grid.add(1, at(5, 5))
  sim.allow_panics(1)
  expect tasks.isolated(() => {
    _search = stalled_search(grid)
    if grid.layout == town { panic("stopped") }
  }) fails tasks.StopReport(_)

  there_and_back(grid)
  expect grid.sweep() == 0
}

test "a move that stalls at any step holds nobody up, and changes nothing when it goes on" {
  with Stripes = new(town) {
    grid = Grid.open()
    grid.add(1, at(5, 5))
    ticket = Stripes.issue_ticket(cell_key(1), town)
    trip = try Stripes.begin_moving(cell_key(0), 1, Spot { x: 15, y: 5 }, ticket)
    steps_done = each(0..3)
    if steps_done >= 1 { arrive_in(ticket.cell, trip) }
    if steps_done >= 2 { Stripes.record(home_key(1), trip) }

    expect grid.within(at(0, 0), 100).map(sighting => sighting.position) == [at(15, 5)]
    held = try grid.claim_nearest(at(0, 0), 100)
    grid.move(1, at(6, 6))

    grid.finish(trip)
    expect grid.within(at(0, 0), 100).is_empty()
    grid.release(held)
    expect grid.within(at(0, 0), 100).map(sighting => sighting.position) == [at(6, 6)]
  }
}

test "nor does a removal or an add that stalls" with Stripes = new(town) {
  grid = Grid.open()
  ticket = Stripes.issue_ticket(cell_key(0), town)
  adding = try Stripes.begin_adding(home_key(1), 1, Spot { x: 5, y: 5 }, ticket)
  expect grid.look_up(1) is some(:free(_))

  removal = try Stripes.begin_removing(cell_key(0), 1)
  expect grid.look_up(1) is none

  grid.add(1, at(6, 6))
  for trip in [adding, removal] { grid.finish(trip) }
  expect grid.within(at(0, 0), 100).map(sighting => sighting.position) == [at(6, 6)]
}

type Return = not_at_all | before_release | after_release

test "nor does a signing off that stalls, and it can't bring its ride back when it goes on"
    with Stripes = new(town) {
  grid = Grid.open()
  grid.add(1, at(5, 5))
  held = try grid.claim_nearest(at(5, 5), 0)
  trip = try Stripes.begin_signing_off(cell_key(0), 1, Clock.monotonic())
  if each(false, true) { Stripes.record(home_key(1), trip) }
  comes_back = each(Return.all)
  if comes_back is :before_release {
    grid.add(1, at(6, 6))
    expect grid.within(at(0, 0), 100).is_empty()
  }

  grid.release(held)
  if comes_back is :after_release { grid.add(1, at(6, 6)) }
  grid.finish(trip)
  expect grid.release(held) fails :already_released(1)
  expect grid.within(at(0, 0), 100).size == Int(comes_back is not :not_at_all)
}

test "nor does a return that stalls with the ride on its way" with Stripes = new(town) {
  grid = Grid.open()
  grid.add(1, at(5, 5))
  held = try grid.claim_nearest(at(5, 5), 0)
  _ = grid.sign_off(1)
  ticket = Stripes.issue_ticket(cell_key(1), town)
  trip = try Stripes.begin_adding(home_key(1), 1, Spot { x: 15, y: 5 }, ticket)
  if each(false, true) { arrive_in(ticket.cell, trip) }

  grid.release(held)
  grid.finish(trip)
  expect grid.release(held) fails :already_released(1)
  expect grid.within(at(0, 0), 100).map(sighting => sighting.position) == [at(15, 5)]
}

// Stands between a dispatch and the map, and makes some moves just before its first try at a claim.
type Meanwhile { grid: Grid, moves: List<(Int, Point)> }

Meanwhile is Stripes {
  fn apply(
    edit self,
    cell: Int,
    layout: Layout,
    id: Int,
    change: Change,
    seen_version: Int,
    posted: Size,
  ) -> Rider? fails OutOfDate | Unmarked | WrongMap {
    for (rider, position) in replace(edit @moves, []) {
      @grid.move(rider, position) catch refusal { panic("{refusal}") }
    }

    Stripes.apply(cell, layout, id, change, seen_version, posted)
  }

  forward open_grid,
    begin_search,
    end_search,
    earliest_search,
    recent_horizon,
    keep_horizon,
    sweep,
    book_sweep,
    due_sweeps,
    cross_off,
    address,
    get,
    read_cell,
    read_block,
    post,
    unmark,
    shift,
    lapse,
    lapse_some,
    issue_ticket,
    cancel_ticket,
    begin_adding,
    begin_moving,
    begin_removing,
    begin_signing_off,
    open_trip,
    arrive,
    record,
    close,
    leave_old_entry,
    end_ride
}

// Dispatches within 500 of (1000, 1000), by a claim or by an offer, with these moves
// between its first search and its try.
fn dispatch(grid: Grid, by_offer: Bool, take moves: List<(Int, Point)>) -> (Int, Point)? {
  with Stripes = Meanwhile { grid, moves } {
    if by_offer {
      grid.offer_nearest(at(1000, 1000), 500, 15s).map(won => (won.rider, won.position))
    } else {
      grid.claim_nearest(at(1000, 1000), 500).map(won => (won.rider, won.position))
    }
  }
}

test "a dispatch passes over a rider who has left its radius, and leaves them as they were"
    with Stripes = new(city) {
  grid = Grid.open()
  grid.add(1, at(1010, 1000))
  sighting = grid.within(at(1010, 1000), 0)[0]
  has_second = each(true, false)
  if has_second { grid.add(2, at(1000, 1500)) }

  won = dispatch(grid, each(false, true), [(1, at(15_000, 15_000))])
  expect if has_second { won == (2, at(1000, 1500)) } else { won is none }
  expect grid.within(at(15_000, 15_000), 0)
    == [Sighting { ..sighting, position: at(15_000, 15_000) }]
  expect grid.claim(sighting)?.position == at(15_000, 15_000)
}

test "one step over the radius is outside it, even in the same cell" with Stripes = new(city) {
  grid = Grid.open()
  grid.add(1, at(1300, 1400))
  by_offer = each(false, true)
  expect dispatch(grid, by_offer, [(1, at(1301, 1400))]) is none

  grid.move(1, at(1300, 1400))
  expect dispatch(grid, by_offer, []) == (1, at(1300, 1400))
}

test "a rider who has moved inside the radius is dispatched, though another is now nearer"
    with Stripes = new(city) {
  grid = Grid.open()
  grid.add(1, at(1010, 1000))
  grid.add(2, at(1000, 1100))
  expect dispatch(grid, each(false, true), [(1, at(1300, 1400))]) == (1, at(1300, 1400))
}

test "a claim of a sighting isn't bound by the radius of its search" with Stripes = new(city) {
  grid = Grid.open()
  grid.add(1, at(1010, 1000))
  sightings = grid.nearest(at(1000, 1000), 1, 500)
  expect ids(sightings) == [1]

  grid.move(1, at(15_000, 15_000))
  won = try grid.claim(sightings[0])
  expect won.rider == 1 and won.position == at(15_000, 15_000)
}

test "an accept that read the clock in time is too late once any call has found the lapse"
    with Stripes = new(city) {
  grid = Grid.open()
  grid.add(1, at(1010, 1000))
  offer = try grid.offer(grid.within(at(1000, 1000), 500)[0], 15s)
  in_time = Clock.monotonic()
  sim.sleep(15s)
  finder = each(0..6)
  match finder {
    0 => {}
    1 => expect ids(grid.within(at(1000, 1000), 500)) == [1]
    2 => expect grid.look_up(1) is some(:free(_))
    3 => expect grid.accept(offer) fails :already_ended(1)
    4 => expect grid.sign_off(1) is :free(_)
    else => expect grid.decline(offer) fails :already_ended(1)
  }

  // This is the rest of that accept.
  expect (grid.try_apply(1, offer.position, :accept(in_time), offer.version) is none)
    == (finder > 0)
}
