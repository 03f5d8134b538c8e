// No call locks the whole map. One thread's calls are stopped before each of their steps, and only
// go on once another thread has made a whole move. So a hold from one step to the next fails in
// every run: an `atomic` block doesn't compile around such a stop, and any other lock deadlocks.
import cores
import ./tests/helpers { TickingClock, at, city, passenger, town }

type Turns { asked: Int = 0, moved: Int = 0, is_over: Bool = false }

fn Turns.ask(edit self) { @asked += 1 }

fn Turns.is_waiting(self) -> Bool { @asked > @moved }

fn Turns.count_move(edit self) { @moved += 1 }

fn Turns.moves(self) -> Int { @moved }

fn Turns.end(edit self) { @is_over = true }

fn Turns.has_ended(self) -> Bool { @is_over }

locked port Handshake = Turns { ask, is_waiting, count_move, moves, end, has_ended }

unique type Calling {} cleanup Handshake.end()

// Moves rider 2 to the next point of the route, whenever the other thread is waiting for that.
fn move_when_asked(route: [Point]) {
  grid = Grid.open()
  while not Handshake.has_ended() {
    if Handshake.is_waiting() {
      grid.move(2, route[Handshake.moves() % route.size])
      Handshake.count_move()
    }
  }
}

// Rider 2's routes, far from the calls: one inside a cell, and one between two cells.
const in_one_cell = [Point { x: 19_901, y: 19_900 }]
const between_cells = [Point { x: 19_000, y: 19_900 }, Point { x: 19_900, y: 19_900 }]

// Runs `calls` while a second thread stands by to move rider 2. A `with` here wouldn't reach into
// `calls`, so they have to provide `StepByStep` themselves.
fn beside_a_mover<E: Copy>(route: [Point], calls: concurrent fn() fails E) fails E | Refusal {
  Grid.open().add(2, at(19_900, 19_900))
  cores.each(2, thread => {
    if thread == 1 { return move_when_asked(route) }

    _calling = Calling {}
    calls()
  })
}

with Stripes = new(city), Handshake = Turns {}

test "a move waits for neither a search nor a sweep to end" {
  grid = Grid.open()
  grid.add(1, passenger)
  beside_a_mover(in_one_cell, () => with Stripes = StepByStep {} {
    expect grid.within(passenger, 100).map(sighting => sighting.rider) == [1]
    expect Handshake.moves() > 0
    expect grid.sweep() == 0
    expect Handshake.moves() > lane_count + grid.cells.count()
  })

  expect grid.look_up(2) is some(:free(moved)) and moved.position == in_one_cell[0]
}

test "a move to another cell waits for no add, move, search, claim, release or removal" {
  next_cell = at(1300, 1000)
  beside_a_mover(between_cells, () => with Stripes = StepByStep {} {
    grid = Grid.open()
    grid.add(1, passenger)
    expect grid.add(1, next_cell) fails :already_added(1)
    sighting = grid.nearest(passenger, 1, 500)[0]
    grid.move(1, next_cell)
    grid.release(grid.claim(sighting) else panic("rider 1 is free"))
    grid.release(grid.claim_nearest(passenger, 500) else panic("rider 1 is free again"))
    expect grid.look_up(1) is some(:free(_))
    grid.remove(1)

    // This stops short of rider 2. It would follow them for as long as they cross at every step.
    expect grid.within(passenger, 10_000).is_empty()
  })
}

test "a move to another cell doesn't wait for an offer, its answer or its lapse" {
  Grid.open().add(1, passenger)
  beside_a_mover(between_cells, () => {
    with Stripes = StepByStep {}, Clock = TickingClock { readings_per_tick: 1 } {
      grid = Grid.open()
      grid.decline(grid.offer(grid.within(passenger, 0)[0], 15s) else panic("rider 1 is free"))
      offer = grid.offer_nearest(passenger, 500, 15s) else panic("they've declined")
      grid.release(grid.accept(offer))

      // A search lapses the first of these, and a removal the second.
      for _ in 0..2 { expect grid.offer_nearest(passenger, 500, 1us)?.rider == 1 }
      grid.remove(1)
    }
  })
}

test "a move to another cell doesn't wait for a signing off, or the release that follows it" {
  Grid.open().add(1, passenger)
  held = try Grid.open().claim_nearest(passenger, 0)
  beside_a_mover(between_cells, () => with Stripes = StepByStep {} {
    grid = Grid.open()
    expect grid.sign_off(1) == :claimed(held)
    grid.add(1, passenger)
    expect grid.sign_off(1) == :claimed(held)
    grid.release(held)
  })
}

test "a move doesn't wait for another that's sweeping the cells behind it" {
  Grid.open().add(1, at(0, 0))
  beside_a_mover(in_one_cell, () => {
    with Stripes = StepByStep {}, Clock = TickingClock { readings_per_tick: 1, tick: 1s } {
      grid = Grid.open()
      for column in 1..=2 { grid.move(1, at(250 * column, 0)) }
      expect Stripes.sweep(cell_key(0), city, MonotonicTime.distant_past()) == 0
    }
  })
}

// No one step may hold the whole map either. Keys with gaps between them could all be given one
// lock.
test "each cell has a stripe of its own, next to the last one's" {
  stripes = new(city)
  expect stripes.count(stripe => stripe.role is :unused_cell) == 80 * 80
  for tile in 0..80 * 80 {
    expect cell_key(tile) == first_cell + tile and stripes[cell_key(tile)].role is :unused_cell
  }
}

test "a cell is given its quadtree as a crowd arrives" {
  key = cell_key(13)
  var stripe = copy new(town)[key]
  for id in 0..4000 {
    rider = Rider { spot: Spot { x: i32(30 + id % 10), y: i32(20 + id / 10 % 10) }, version: 0 }
    stripe.arrive(key, Trip { id, from: 0, ticket: stripe.issue_ticket(key, town), rider }, 1)
    expect not stripe.cell.needs_index()
  }
}

// Returns a step's key, once the other thread has made a move.
fn after_a_move(key: Int) -> Int {
  Handshake.ask()
  while Handshake.is_waiting() {}
  key
}

type StepByStep {}

StepByStep is Stripes {
  fn open_grid(self, lane: Int) -> Grid { Stripes.open_grid(after_a_move(lane)) }

  fn begin_search(self, lane: Int, layout: Layout, began: MonotonicTime) -> Int fails WrongMap {
    Stripes.begin_search(after_a_move(lane), layout, began)
  }

  fn end_search(self, lane: Int, number: Int) { Stripes.end_search(after_a_move(lane), number) }

  fn earliest_search(self, lane: Int, limit: MonotonicTime) -> MonotonicTime {
    Stripes.earliest_search(after_a_move(lane), limit)
  }

  fn recent_horizon(self, lane: Int, now: MonotonicTime) -> MonotonicTime? {
    Stripes.recent_horizon(after_a_move(lane), now)
  }

  fn keep_horizon(self, lane: Int, horizon: MonotonicTime, now: MonotonicTime) {
    Stripes.keep_horizon(after_a_move(lane), horizon, now)
  }

  fn sweep(self, cell: Int, layout: Layout, horizon: MonotonicTime) -> Size fails WrongMap {
    Stripes.sweep(after_a_move(cell), layout, horizon)
  }

  fn book_sweep(self, lane: Int, cell: Int, after: MonotonicTime) {
    Stripes.book_sweep(after_a_move(lane), cell, after)
  }

  fn due_sweeps(self, lane: Int, horizon: MonotonicTime) -> Batch {
    Stripes.due_sweeps(after_a_move(lane), horizon)
  }

  fn cross_off(self, lane: Int, end: Int) { Stripes.cross_off(after_a_move(lane), end) }

  fn address(self, home: Int, layout: Layout, id: Int) -> Int? fails WrongMap {
    Stripes.address(after_a_move(home), layout, id)
  }

  fn get(self, cell: Int, id: Int) -> Rider? { Stripes.get(after_a_move(cell), id) }

  fn read_cell(self, cell: Int, edit search: Search) -> Stripes.read_cell {
    Stripes.read_cell(after_a_move(cell), edit search)
  }

  fn read_block(self, block: Int, began: MonotonicTime) -> u64 {
    Stripes.read_block(after_a_move(block), began)
  }

  fn post(self, block: Int, bit: Bit, notice: Notice) {
    Stripes.post(after_a_move(block), bit, notice)
  }

  fn unmark(self, cell: Int) -> Notice? { Stripes.unmark(after_a_move(cell)) }

  fn shift(self, cell: Int, layout: Layout, id: Int, spot: Spot) -> Ticket? fails WrongMap {
    Stripes.shift(after_a_move(cell), layout, id, spot)
  }

  fn apply(
    self,
    cell: Int,
    layout: Layout,
    id: Int,
    change: Change,
    seen_version: Int,
    posted: Size,
  ) -> Rider? fails OutOfDate | Unmarked | WrongMap {
    Stripes.apply(after_a_move(cell), layout, id, change, seen_version, posted)
  }

  fn lapse(self, cell: Int, id: Int, now: MonotonicTime) -> Rider? {
    Stripes.lapse(after_a_move(cell), id, now)
  }

  fn lapse_some(self, cell: Int, now: MonotonicTime) { Stripes.lapse_some(after_a_move(cell), now) }

  fn issue_ticket(self, cell: Int, layout: Layout) -> Ticket fails WrongMap {
    Stripes.issue_ticket(after_a_move(cell), layout)
  }

  fn cancel_ticket(self, cell: Int, ticket: Ticket) {
    Stripes.cancel_ticket(after_a_move(cell), ticket)
  }

  fn begin_adding(self, home: Int, id: Int, spot: Spot, ticket: Ticket) -> Trip? {
    Stripes.begin_adding(after_a_move(home), id, spot, ticket)
  }

  fn begin_moving(self, cell: Int, id: Int, spot: Spot, ticket: Ticket) -> Trip? {
    Stripes.begin_moving(after_a_move(cell), id, spot, ticket)
  }

  fn begin_removing(self, cell: Int, id: Int) -> Trip? fails Refusal | OnOffer {
    Stripes.begin_removing(after_a_move(cell), id)
  }

  fn begin_signing_off(self, cell: Int, id: Int, now: MonotonicTime) -> Trip? {
    Stripes.begin_signing_off(after_a_move(cell), id, now)
  }

  fn open_trip(self, stripe: Int, id: Int) -> Trip? { Stripes.open_trip(after_a_move(stripe), id) }

  fn arrive(self, cell: Int, trip: Trip, posted: Size) fails Unmarked {
    Stripes.arrive(after_a_move(cell), trip, posted)
  }

  fn record(self, home: Int, trip: Trip) { Stripes.record(after_a_move(home), trip) }

  fn close(self, stripe: Int, trip: Trip) { Stripes.close(after_a_move(stripe), trip) }

  fn leave_old_entry(
    self,
    cell: Int,
    trip: Trip,
    now: MonotonicTime,
    horizon: MonotonicTime,
  ) -> MonotonicTime? {
    Stripes.leave_old_entry(after_a_move(cell), trip, now, horizon)
  }

  fn end_ride(self, home: Int, id: Int, version: Int) -> Stripes.end_ride {
    Stripes.end_ride(after_a_move(home), id, version)
  }
}
