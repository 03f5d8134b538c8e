// The state that threads share, as stripes that are locked separately, and the steps that read and
// change it (steps.stet). Each step here runs under one stripe's lock, so none of them reads the
// clock or reaches a second stripe.
part of rider_grid

// The fields here seldom change, so each core keeps the whole list in its cache. Whatever changes
// often is in a box. A list has one type of item, so the other roles have an empty `cell`.
locked type Stripe { layout: PackedLayout, role: Role, cell: Cell = Cell() }
  // Only a sweep removes old entries, and a search stays in its lane until it's ended.
  claim every method except [sweep, leave_old_entry] { @old_entries() == (old self).old_entries() }
  claim every method except [begin_search, end_search] { @running() == (old self).running() }
  // No other step changes a rider, and none lets a removed rider's versions be used again.
  claim every method except [
    shift,
    apply,
    lapse,
    lapse_some,
    begin_moving,
    begin_removing,
    begin_signing_off,
    arrive,
  ] { @cell.has_same_riders(old @cell) }
  claim every method { @first_version() >= (old self).first_version() }
  claim every method { @layout == old @layout }
  // The ride of a rider who has signed off is kept until it's released or they're back, however
  // long that takes.
  claim every method except [begin_adding, record, end_ride] {
    every id: Int { @ride(id) == (old self).ride(id) }
  }
  // A cell is marked while it has a rider who is free or on offer, or one's trip out of it is open.
  // So a lapse never needs a new mark.
  claim @is_marked()
    or (@cell.has_only_claimed_riders() and every trip in @open_trips() { trip.old_spot is none })
  claim every method except [apply, arrive, check_mark, unmark] { @stamp() == (old self).stamp() }
  claim every method { (old self).is_marked() or @newest() == (old self).newest() }
  claim every method except [
    begin_adding,
    begin_moving,
    begin_removing,
    begin_signing_off,
    close,
    leave_old_entry,
  ] { @open_trips() == (old self).open_trips() }

spec fn Stripe.stamp(self) -> Int {
  if @role is :cell(traffic) { traffic.mark.stamp } else { 0 }
}

spec fn Stripe.is_marked(self) -> Bool { @stamp() % 2 == 1 }

// Whether the mark is as it was, or has been put on with the stamp that the block was sent.
spec fn Stripe.is_marked_only_by(self, before: Stripe, posted: Size) -> Bool {
  @stamp() == before.stamp() or (@is_marked() and @stamp() == posted == before.stamp() + 1)
}

// Whether a step was refused just for a layout that isn't the map's, and then changed nothing.
spec fn Stripe.has_checked(self, before: Stripe, layout: Layout, is_refused: Bool) -> Bool {
  own = before.layout
  is_own =
    layout.width == own.width and layout.height == own.height and layout.cell_side == own.cell_side
  if is_own { not is_refused } else { is_refused and identical(self, before) }
}

spec fn Stripe.newest(self) -> MonotonicTime {
  if @role is :cell(traffic) { traffic.old_entries.newest } else { MonotonicTime.distant_past() }
}

spec fn Stripe.first_version(self) -> Int {
  if @role is :home(home) { home.address_book.inside.fresh } else { 0 }
}

spec fn Stripe.has_address(self, id: Int) -> Bool {
  @role is :home(home) and home.address_book.inside.address(id) is not none
}

spec fn Stripe.ride(self, id: Int) -> Int? {
  if @role is :home(home) { home.address_book.inside.ride(id) } else { none }
}

spec fn Stripe.gate(self) -> Gate? {
  match @role {
    :cell(traffic) => traffic.gate
    :home(home) => home.gate
    else => none
  }
}

spec fn Stripe.open_trips(self) -> [Trip] {
  if @gate() is some(gate) { gate.open_trips() } else { [] }
}

spec fn Stripe.expects(self, ticket: Ticket?) -> Bool {
  ticket is some(issued) and @gate() is some(gate) and gate.expects(issued.number)
}

spec fn Stripe.old_entries(self) -> [OldEntry] {
  if @role is :cell(traffic) { traffic.old_entries.entries } else { [] }
}

spec fn Stripe.booked(self) -> MonotonicTime? {
  if @role is :cell(traffic) { traffic.old_entries.booked } else { none }
}

spec fn Stripe.running(self) -> [Running] {
  if @role is :lane(padded) { padded.inside.running } else { [] }
}

// Whether it still has each of these old entries that isn't from before the horizon.
spec fn Stripe.has_spared(self, entries: [OldEntry], horizon: MonotonicTime) -> Bool {
  every entry in entries { entry.until < horizon or @old_entries().has(entry) }
}

type Role =
  | unused_cell
  | cell(Box<Traffic>)
  | home(Box<Home>)
  | lane(Box<Padded<Lane>>)
  | block(Box<Block>)

// Keeps a value out of the cache lines of its neighbors in memory, which other threads write.
data Padded<T: Owned> { before: [u8; 64] = [0; 64], inside: T, after: [u8; 64] = [0; 64] }

type Home { address_book: Padded<AddressBook>, gate: Gate = Gate() }

// What a cell needs for riders to come and go.
type Traffic { mark: Mark = Mark(), gate: Gate = Gate(), old_entries: OldEntries = OldEntries() }

data PackedLayout { width: u32, height: u32, cell_side: u32 }

fn Layout.packed(self) -> PackedLayout {
  PackedLayout { width: u32(@width), height: u32(@height), cell_side: u32(@cell_side) }
}

fn PackedLayout.unpacked(self) -> Layout {
  Layout { width: @width, height: @height, cell_side: @cell_side }
}

pub Stripe is Stripes {
  fn open_grid(edit self, _lane: Int) -> Grid {
    layout = @layout.unpacked()
    Grid {
      layout,
      cells: layout.tiling(),
      lane: first_lane + @role.as_lane().count_handle() % lane_count,
    }
  }

  fn begin_search(edit self, _lane: Int, layout: Layout, began: MonotonicTime) -> Int
      fails WrongMap {
    claim @has_checked(old self, layout, fails)
    claim if succeeds {
      @running() == (old self).running() + [Running { number: result, began }]
    }

    @check_layout(layout)
    @role.as_lane().begin(began)
  }

  fn end_search(edit self, _lane: Int, number: Int) {
    claim @running() == (old self).running().filter(search => search.number != number)

    @role.as_lane().end(number)
  }

  fn earliest_search(self, _lane: Int, limit: MonotonicTime) -> MonotonicTime {
    claim every search in @running() { result <= search.began }

    @role.as_lane().earliest(limit)
  }

  fn recent_horizon(edit self, _lane: Int, now: MonotonicTime) -> MonotonicTime? {
    claim result is none or (@role is :lane(padded) and result == padded.inside.horizon)

    @role.as_lane().recent_horizon(now)
  }

  fn keep_horizon(edit self, _lane: Int, horizon: MonotonicTime, now: MonotonicTime) {
    claim @role is :lane(padded) and padded.inside.horizon == horizon

    @role.as_lane().keep_horizon(horizon, now)
  }

  fn sweep(edit self, _cell: Int, layout: Layout, horizon: MonotonicTime) -> Size fails WrongMap {
    claim @has_checked(old self, layout, fails)
    claim @has_spared((old self).old_entries(), horizon)
    claim if succeeds {
      every entry in @old_entries() { entry.until >= horizon }
    }

    @check_layout(layout)
    :cell(traffic) = edit @role else return 0
    traffic.old_entries.sweep(horizon)
    traffic.old_entries.entries.size
  }

  fn book_sweep(edit self, _lane: Int, cell: Int, after: MonotonicTime) {
    @role.as_lane().bookings.add(cell, after)
  }

  fn due_sweeps(self, _lane: Int, horizon: MonotonicTime) -> Batch {
    @role.as_lane().bookings.due(horizon)
  }

  fn cross_off(edit self, _lane: Int, end: Int) { @role.as_lane().bookings.cross_off(end) }

  fn address(self, _home: Int, layout: Layout, id: Int) -> Int? fails WrongMap {
    claim @has_checked(self, layout, fails)

    @check_layout(layout)
    @role.address_book().stripe_of(id)
  }

  fn get(self, _cell: Int, id: Int) -> Rider? {
    claim result == @cell.rider(id)

    @cell.get(id)
  }

  fn read_cell(self, _cell: Int, edit search: Search) -> Stripes.read_cell {
    spec is_read = result is not :has_overdue_offer

    // So whoever's offer lapsed before the search began is read as a free rider.
    claim if @role is :cell(_) {
      is_read == @cell.has_nobody_overdue(search.began)
    } else {
      is_read
    }

    claim is_read or identical(search, old search)

    claim every trip in @open_trips() {
      if is_read and @role is :cell(_) and trip.old_spot is some(spot) {
        search.has_noted(trip.id, spot)
      }
    }

    claim every entry in @old_entries() {
      if is_read {
        entry.until < search.began or search.has_noted(entry.rider, entry.spot)
      }
    }

    claim if is_read and @role is :cell(_) and not @cell.has_quadtree() {
      @cell.has_nominated(search.shortlist, old search.shortlist)
    }

    :cell(traffic) = @role else return :done
    if @cell.has_overdue_offer(search.began) { return :has_overdue_offer }

    // This is read first so that it's on its way from another core during the scan.
    is_quiet = traffic.gate.is_idle() & (traffic.old_entries.newest < search.began)
    is_marked = traffic.mark.is_on()
    @cell.nominate_free_riders(edit search.shortlist)
    if is_quiet {
      return if is_marked and @cell.is_empty_for_searches() { :is_empty } else { :done }
    }

    search.note_open_trips(traffic.gate)
    search.note_old_entries(traffic.old_entries.needed_by(search.began))
    :done
  }

  fn read_block(self, _block: Int, began: MonotonicTime) -> u64 {
    claim @role is :block(block) and result == block.value.worth_reading(began)

    @role.marks().worth_reading(began)
  }

  fn post(edit self, _block: Int, bit: Bit, notice: Notice) {
    claim @role is :block(block)
      and old @role is :block(before)
      and block.value.has_heard(before.value, bit, notice)

    @role.marks().post(bit, notice)
  }

  fn unmark(edit self, _cell: Int) -> Notice? {
    claim if result is some(notice) {
      not @is_marked()
        and notice.stamp == @stamp()
        and notice.newest == @newest()
        and @stamp() == (old self).stamp() + Int((old self).is_marked())
    } else {
      @stamp() == (old self).stamp()
    }

    :cell(traffic) = edit @role else return none
    if not (traffic.gate.is_idle() and @cell.is_empty_for_searches()) { return none }
    traffic.mark.take_off()
    Notice { stamp: traffic.mark.stamp, newest: traffic.old_entries.newest }
  }

  fn shift(edit self, cell: Int, layout: Layout, id: Int, spot: Spot) -> Ticket? fails WrongMap {
    claim @has_checked(old self, layout, fails)
    claim @cell.has_same_others(old @cell, id)
    claim if succeeds {
      @cell.rider(id) == (old @cell).rider(id).map(rider => Rider { ..rider, spot })
        and (result is none) == ((old @cell).rider(id) is not none)
    }

    @check_layout(layout)
    if @cell.shift(id, spot) { return none }
    @new_ticket(cell)
  }

  fn apply(
    edit self,
    cell: Int,
    layout: Layout,
    id: Int,
    change: Change,
    seen_version: Int,
    posted: Size,
  ) -> Rider? fails OutOfDate | Unmarked | WrongMap {
    spec before = (old @cell).rider(id)

    claim @has_checked(old self, layout, fails WrongMap(_))
    claim @cell.has_same_others(old @cell, id)
    claim if succeeds and before is some(rider) {
      rider.accepts(change, seen_version)
        and result is some(changed)
        and changed.follows(rider, change)
    } else {
      @cell.rider(id) == before
    }

    claim if succeeds { result == @cell.rider(id) }
    claim if fails OutOfDate(_) {
      before is some(rider) and not rider.accepts(change, seen_version)
    }

    claim if fails Unmarked(asked) {
      change is :release and not @is_marked() and asked.stamp == @stamp() + 1
    }

    claim @is_marked_only_by(old self, posted)

    @check_layout(layout)
    if change is :release and @cell.get(id) is not none { @check_mark(cell, posted) }
    @cell.apply(id, change, seen_version)
  }

  fn lapse(edit self, _cell: Int, id: Int, now: MonotonicTime) -> Rider? {
    claim result == @cell.rider(id) and @cell.has_same_others(old @cell, id)
    claim if (old @cell).rider(id) is some(before) {
      result is some(rider) and rider.is_as_of(before, now)
    } else {
      result is none
    }

    @cell.lapse(id, now)
  }

  fn lapse_some(edit self, _cell: Int, now: MonotonicTime) {
    claim @cell.has_only_lapsed(old @cell, now)

    @cell.lapse_some(now)
  }

  fn issue_ticket(edit self, cell: Int, layout: Layout) -> Ticket fails WrongMap {
    claim @has_checked(old self, layout, fails)
    claim if succeeds { result.cell == cell and @expects(result) }

    @check_layout(layout)
    @new_ticket(cell)
  }

  fn cancel_ticket(edit self, _cell: Int, ticket: Ticket) {
    _ = @role.gate().use_ticket(ticket.number)
  }

  // A new rider's first trip is from their home. If that has kept a ride, the trip takes it along.
  fn begin_adding(edit self, home: Int, id: Int, spot: Spot, ticket: Ticket) -> Trip? {
    claim (result is none) == (old self).has_address(id) and @has_address(id)
    claim every other: Int {
      @ride(other) == if other == id { none } else { (old self).ride(other) }
    }

    claim if result is some(trip) {
      trip.id == id
        and trip.from == home
        and trip.ticket == ticket
        and trip.rider.spot == spot
        and @open_trips().has(trip)
    }

    claim if result is some(trip) {
      if (old self).ride(id) is some(version) {
        trip.rider.hold is :claimed and trip.rider.version == version
      } else {
        trip.rider.hold is :free and trip.rider.version == (old self).first_version()
      }
    }

    ride = @role.address_book().take_ride(id)
    start = try @role.address_book().register(id, home)
    hold: Hold = if ride is none { :free } else { :claimed }
    rider = Rider { spot, version: ride else start, hold, serial: start + 1 }
    trip = Trip { id, from: home, ticket, rider }
    @role.gate().open(trip)
    trip
  }

  fn begin_moving(edit self, cell: Int, id: Int, spot: Spot, ticket: Ticket) -> Trip? {
    claim @cell.rider(id) is none and @cell.has_same_others(old @cell, id)
    claim if (old @cell).rider(id) is some(rider) {
      result is some(trip)
        and trip.id == id
        and trip.from == cell
        and trip.ticket == ticket
        and trip.rider == Rider { ..rider, spot, serial: trip.rider.serial }
        and trip.rider.serial > rider.serial
        and (rider.hold is :claimed or trip.old_spot == rider.spot)
        and @open_trips().has(trip)
    } else {
      result is none
    }

    before = try @cell.evict(id)
    rider = Rider { ..before, spot, serial: before.serial + 1 }

    // An offer may have lapsed, or do so at any moment, so searches have to follow its rider too.
    old_spot: Spot? = if before.hold is :claimed { none } else { before.spot }
    trip = Trip { id, from: cell, ticket, rider, old_spot }
    @role.gate().open(trip)
    trip
  }

  fn begin_removing(edit self, cell: Int, id: Int) -> Trip? fails Refusal | OnOffer {
    spec before = (old @cell).rider(id)

    claim @cell.has_same_others(old @cell, id)
    claim fails == (before is some(rider) and rider.hold is not :free)
    claim @cell.rider(id) == if fails { before } else { none }
    claim if succeeds { result?.rider.version == before?.version }
    claim if succeeds and result is some(trip) { trip.ticket is none and @open_trips().has(trip) }

    match (try @cell.get(id)).hold {
      :free => {}
      :claimed => fail Refusal.claimed(id)
      :offered(deadline) => fail OnOffer { deadline }
    }

    trip = trip_off_map(id, cell, try @cell.evict(id))
    @role.gate().open(trip)
    trip
  }

  // The trip carries the rider's hold away with them, so they aren't freed on the way out.
  fn begin_signing_off(edit self, cell: Int, id: Int, now: MonotonicTime) -> Trip? {
    claim @cell.rider(id) is none and @cell.has_same_others(old @cell, id)
    claim if (old @cell).rider(id) is some(before) {
      result is some(trip)
        and trip.id == id
        and trip.from == cell
        and trip.ticket is none
        and Rider { ..trip.rider, serial: before.serial }.is_as_of(before, now)
        and trip.rider.serial > before.serial
        and @open_trips().has(trip)
    } else {
      result is none
    }

    _ = try @cell.lapse(id, now)
    trip = trip_off_map(id, cell, try @cell.evict(id))
    @role.gate().open(trip)
    trip
  }

  fn open_trip(self, _stripe: Int, id: Int) -> Trip? { @role.gate().latest_trip(id) }

  fn arrive(edit self, cell: Int, trip: Trip, posted: Size) fails Unmarked {
    claim @cell.has_same_others(old @cell, trip.id)
    claim if succeeds and (old self).expects(trip.ticket) {
      @cell.rider(trip.id) == trip.rider and not @expects(trip.ticket)
    } else {
      @cell.rider(trip.id) == (old @cell).rider(trip.id)
    }

    claim if fails Unmarked(asked) { not @is_marked() and asked.stamp == @stamp() + 1 }
    claim @is_marked_only_by(old self, posted)

    if trip.rider.hold is not :claimed { @check_mark(cell, posted) }
    if trip.ticket is some(ticket) and @role.gate().use_ticket(ticket.number) {
      @cell.admit(trip.id, trip.rider)
      if @cell.needs_index() {
        tiling = @layout.unpacked().tiling()
        @cell.index(tiling.corner_of(cell - first_cell), tiling.side)
      }
    }
  }

  fn record(edit self, _home: Int, trip: Trip) {
    claim every id: Int {
      if @has_address(id) { (old self).has_address(id) }
    }

    claim every id: Int {
      if (old self).has_address(id) and not @has_address(id) {
        trip.id == id and trip.ticket is none and @first_version() > trip.rider.version
      }
    }

    // A ride begins just when a claimed rider loses their address, and none ends here.
    claim every id: Int {
      if (old self).has_address(id) and not @has_address(id) and trip.rider.hold is :claimed {
        @ride(id) == trip.rider.version
      } else {
        @ride(id) == (old self).ride(id)
      }
    }

    @role.address_book().record(trip)
  }

  fn close(edit self, _stripe: Int, trip: Trip) { _ = @role.gate().close(trip) }

  fn leave_old_entry(
    edit self,
    _cell: Int,
    trip: Trip,
    now: MonotonicTime,
    horizon: MonotonicTime,
  ) -> MonotonicTime? {
    claim @has_spared((old self).old_entries(), horizon)
    claim if (old self).open_trips().has(trip) and trip.old_spot is some(spot) {
      @old_entries().last() is some(entry)
        and entry.rider == trip.id
        and entry.spot == spot
        and entry.until >= now
    }

    claim @booked() == (result else (old self).booked())

    if not @role.gate().close(trip) { return none }
    spot = try trip.old_spot
    :cell(traffic) = edit @role else panic("only a trip from a cell leaves an old entry")
    if traffic.old_entries.is_worth_sweeping_early(horizon) { traffic.old_entries.sweep(horizon) }
    traffic.old_entries.add(trip.id, spot, now)
  }

  fn end_ride(edit self, _home: Int, id: Int, version: Int) -> Stripes.end_ride {
    claim (result is :ended) == ((old self).ride(id) == version)
    claim (result is :rider_is_back) == @has_address(id)
    claim every other: Int {
      @ride(other) == if result is :ended and other == id { none } else { (old self).ride(other) }
        and @has_address(other) == (old self).has_address(other)
    }

    edit book = @role.address_book()
    if book.end_ride(id, version) { return :ended }
    if book.stripe_of(id) is none { :is_over } else { :rider_is_back }
  }
}

fn trip_off_map(id: Int, from: Int, rider: Rider) -> Trip {
  Trip { id, from, ticket: none, rider: Rider { ..rider, serial: rider.serial + 1 } }
}

// On another map, a Grid would pick the wrong cells, or act on that map's rider of the same id.
fn Stripe.check_layout(self, layout: Layout) fails WrongMap {
  if layout.packed() != @layout { fail WrongMap {} }
}

inline fn Stripe.check_mark(edit self, cell: Int, posted: Size) fails Unmarked {
  // It names the block and the bit that a search asks about this cell.
  claim if fails Unmarked(asked) {
    tiling = @layout.unpacked().tiling()
    every row in 0..tiling.rows {
      every column in 0..tiling.columns {
        if cell == cell_key(row * tiling.columns + column) {
          asked.block == block_key(tiling, column, row) and asked.bit == bit_of(column, row)
        }
      }
    }
  }

  :cell(traffic) = edit @role else panic("a rider or a ticket is from here")
  if traffic.mark.is_on() { return }
  traffic.mark.confirm(posted)
  if traffic.mark.is_on() { return }

  cells = @layout.unpacked().tiling()
  (column, row) = ((cell - first_cell) % cells.columns, (cell - first_cell) / cells.columns)
  fail Unmarked {
    block: block_key(cells, column, row),
    bit: bit_of(column, row),
    stamp: traffic.mark.stamp + 1,
  }
}

inline fn Stripe.new_ticket(edit self, cell: Int) -> Ticket {
  if @role is :unused_cell { @role = :cell(Box.of(Traffic {})) }
  Ticket { cell, number: @role.gate().issue_ticket() }
}

inline fn Role.address_book(self) -> edit AddressBook {
  :home(home) = edit self else panic("this key is a home's")
  home.address_book.inside
}

inline fn Role.as_lane(self) -> edit Lane {
  :lane(padded) = edit self else panic("this key is a lane's")
  padded.inside
}

inline fn Role.marks(self) -> edit Block {
  :block(block) = edit self else panic("this key is a block's")
  block.value
}

inline fn Role.gate(self) -> edit Gate {
  match edit self {
    :cell(traffic) => traffic.gate
    :home(home) => home.gate
    else => panic("a ticket or a trip came from here")
  }
}
