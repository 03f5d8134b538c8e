// A *step* is the work that's done under one stripe's lock. This file lays out a map's stripes, and
// lists the steps. Each call of `Stripes` takes a lock and lets it go, and nothing else locks.
//
// The first stripes are homes, each with the addresses of some of the riders. Then come the lanes,
// the cells, in the order of their tiles, and last the blocks.
part of rider_grid

const home_bits = 6
const first_lane = 1 << home_bits
const lane_count = 16
const first_cell = first_lane + lane_count

// Ids are hashed, so that they spread over the homes even if they're all multiples of some number.
fn home_key(id: Int) -> Int {
  Int((u64.wrap(id) *% 0x9e37_79b9_7f4a_7c15) >> (64 - home_bits))
}

fn cell_key(tile: Int) -> Int { first_cell + tile }

fn block_key(cells: Tiling, column: Size, row: Size) -> Int {
  blocks_across = cells.columns.ceil_div(block_side)
  first_cell + cells.count() + row / block_side * blocks_across + column / block_side
}

// Returns an empty map, to provide as `with rider_grid.Stripes = rider_grid.new(layout)`. Put that
// around the code that starts your threads.
pub fn new(layout: Layout) -> List<Stripe> {
  cells = layout.tiling()
  List.filled_by(block_key(cells, cells.columns - 1, cells.rows - 1) + 1, key => {
    Stripe { layout: layout.packed(), role: role_of(key, cells) }
  })
}

fn role_of(key: Int, cells: Tiling) -> Role {
  if key < first_lane {
    return :home(Box.of(Home { address_book: Padded { inside: AddressBook() } }))
  }

  if key < first_cell { return :lane(Box.of(Padded { inside: Lane() })) }
  if key < first_cell + cells.count() { :unused_cell } else { :block(Box.of(Block())) }
}

// Each operation locks just the stripe that its first argument picks. The port is private, so other
// packages can name it in a `with` but can't call it. An operation that a Grid's call can begin
// with takes that Grid's layout, and fails if it isn't the map's.
port Stripes {
  open_grid(lane: Int) -> Grid

  // Keeping track of searches, and of the old entries that they may need.
  begin_search(lane: Int, layout: Layout, began: MonotonicTime) -> Int fails WrongMap
  end_search(lane: Int, number: Int)

  earliest_search(lane: Int, limit: MonotonicTime) -> MonotonicTime
    claim result <= limit

  recent_horizon(lane: Int, now: MonotonicTime) -> MonotonicTime?
  keep_horizon(lane: Int, horizon: MonotonicTime, now: MonotonicTime)
  sweep(cell: Int, layout: Layout, horizon: MonotonicTime) -> Size fails WrongMap

  // Coming back for the old entries in cells that riders have left.
  book_sweep(lane: Int, cell: Int, after: MonotonicTime)
  due_sweeps(lane: Int, horizon: MonotonicTime) -> Batch
  cross_off(lane: Int, end: Int)

  // Reading riders. A cell isn't read while it has an offer that was overdue when the search began.
  address(home: Int, layout: Layout, id: Int) -> Int? fails WrongMap
  get(cell: Int, id: Int) -> Rider?

  read_cell(cell: Int, edit search: Search) -> done | is_empty | has_overdue_offer
    claim search.carries_on(old search)

  // Marking the cells that are worth reading. `posted`, below, is a stamp that the cell's block has
  // been sent, or 0.
  read_block(block: Int, began: MonotonicTime) -> u64
  post(block: Int, bit: Bit, notice: Notice)
  unmark(cell: Int) -> Notice?

  // Changing a rider where they are. If they aren't in this cell, `shift` issues a ticket to it.
  shift(cell: Int, layout: Layout, id: Int, spot: Spot) -> Ticket? fails WrongMap

  apply(
    cell: Int,
    layout: Layout,
    id: Int,
    change: Change,
    seen_version: Int,
    posted: Size,
  ) -> Rider? fails OutOfDate | Unmarked | WrongMap
    claim if succeeds and result is some(rider) {
      change.is_allowed_at(rider.spot) and rider.hold == change.outcome()
    }

  // Lapsing the offers that are overdue: one rider's, or a batch of the cell's.
  lapse(cell: Int, id: Int, now: MonotonicTime) -> Rider?
    claim if result is some(rider) { not rider.is_overdue(now) }

  lapse_some(cell: Int, now: MonotonicTime)

  // Beginning a trip.
  issue_ticket(cell: Int, layout: Layout) -> Ticket fails WrongMap
  cancel_ticket(cell: Int, ticket: Ticket)
  begin_adding(home: Int, id: Int, spot: Spot, ticket: Ticket) -> Trip?
  begin_moving(cell: Int, id: Int, spot: Spot, ticket: Ticket) -> Trip?
  begin_removing(cell: Int, id: Int) -> Trip? fails Refusal | OnOffer
  begin_signing_off(cell: Int, id: Int, now: MonotonicTime) -> Trip?

  // Finishing one. `leave_old_entry` closes an unclaimed rider's move, and `close` any other trip.
  // If the old entry needs a new sweep to be booked, the step returns that booking's time.
  open_trip(stripe: Int, id: Int) -> Trip?
  arrive(cell: Int, trip: Trip, posted: Size) fails Unmarked
  record(home: Int, trip: Trip)
  close(stripe: Int, trip: Trip)

  leave_old_entry(
    cell: Int,
    trip: Trip,
    now: MonotonicTime,
    horizon: MonotonicTime,
  ) -> MonotonicTime?

  // Releasing the claim of a rider who has signed off, which their home keeps until they're back.
  end_ride(home: Int, id: Int, version: Int) -> ended | is_over | rider_is_back
}

// A cell can't take an unclaimed rider until its block has been sent this stamp.
type Unmarked { block: Int, bit: Bit, stamp: Size }
  claim @stamp % 2 == 1

// The rider can't be removed, unless this deadline has come.
type OnOffer { deadline: MonotonicTime }
