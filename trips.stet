// How a rider passes from one stripe to another, though a thread only ever holds one lock.
//
// A trip begins when the rider is taken out of their stripe, which keeps the trip open. Three steps
// finish it: the rider arrives, their address is changed, and the trip is closed. Each step takes
// effect once, however often and however late it's repeated. So a thread that needs a rider who is
// on a trip finishes the trip itself, and never waits for the thread that began it.
import ./id_table { IdTable, blank }
import ./rider { Rider }
import ./tiles { Spot }

// Lets one rider into the stripe `cell`, once.
pub data Ticket { cell: Int, number: Int }

// `rider` is as they'll be when they arrive. A trip with no ticket takes them off the map.
// `old_spot` is where they leave an old entry, if they do.
pub data Trip { id: Int, from: Int, ticket: Ticket?, rider: Rider, old_spot: Spot? = none }

// The trips that are under way to and from one stripe. There's seldom more than one each way, so
// the latest ticket and the latest trip are kept here, where reading them takes no second fetch.
pub type Gate {
  tickets_issued: Int = 0,
  is_latest_expected: Bool = false,
  latest: Trip? = none,
  backlog: Box<Backlog>? = none,
}
  claim @backlog is none
    or @backlog is some(backlog)
      and every number in backlog.expected { number < @tickets_issued - 1 }
  claim every method except [open, close] { @open_trips() == (old self).open_trips() }
  claim every method except [issue_ticket, use_ticket] {
    @tickets_issued == old @tickets_issued
      and every number: Int { @expects(number) == (old self).expects(number) }
  }

// The earlier ones. There are about as many as there are threads at most, so lists will do.
type Backlog { expected: List<Int> = [], open_trips: List<Trip> = [] }

pub fn Gate.new() -> Gate { Gate {} }

pub spec fn Gate.open_trips(self) -> [Trip] {
  earlier: [Trip] = if @backlog is some(backlog) { backlog.open_trips } else { [] }
  if @latest is some(trip) { earlier + [trip] } else { earlier }
}

// Whether this ticket has been issued, and not used.
pub spec fn Gate.expects(self, number: Int) -> Bool {
  (@is_latest_expected and number == @tickets_issued - 1)
    or (@backlog is some(backlog) and backlog.expected.has(number))
}

pub inline fn Gate.issue_ticket(edit self) -> Int {
  claim result == old @tickets_issued and @tickets_issued == result + 1
  claim every number: Int {
    @expects(number) == ((old self).expects(number) or number == result)
  }

  number = @tickets_issued
  if @is_latest_expected {
    var backlog = @backlog.take() else Box.of(Backlog {})
    backlog.expected.push(number - 1)
    @backlog = backlog
  }

  @tickets_issued += 1
  @is_latest_expected = true
  number
}

// Returns true the first time that it's given a ticket, and false from then on.
pub fn Gate.use_ticket(edit self, number: Int) -> Bool {
  claim result == (old self).expects(number)
  claim not @expects(number) and @tickets_issued == old @tickets_issued
  claim every other: Int {
    other == number or @expects(other) == (old self).expects(other)
  }

  if number == @tickets_issued - 1 { return replace(edit @is_latest_expected, false) }

  edit backlog = @backlog else return false
  if not backlog.expected.has(number) { return false }
  backlog.expected.retain(other => other != number)
  if backlog.is_empty() { @backlog = none }
  true
}

pub inline fn Gate.open(edit self, trip: Trip) {
  claim @open_trips() == (old self).open_trips() + [trip]

  if @latest is some(earlier) {
    var backlog = @backlog.take() else Box.of(Backlog {})
    backlog.open_trips.push(earlier)
    @backlog = backlog
  }

  @latest = trip
}

pub fn Gate.is_idle(self) -> Bool {
  claim if result { @open_trips().is_empty() }

  not @is_latest_expected and @latest is none and @backlog is none
}

// Visits them in the order that they were opened.
pub inline fn Gate.each_open_trip(self, visit: fn(Trip)) {
  if @backlog is some(backlog) {
    for trip in backlog.open_trips { visit(trip) }
  }

  if @latest is some(trip) { visit(trip) }
}

// A rider can come back and leave again while an earlier trip of theirs has yet to be closed.
pub fn Gate.latest_trip(self, id: Int) -> Trip? {
  claim if result is some(trip) {
    trip.id == id and @open_trips().has(trip)
  } else {
    every trip in @open_trips() { trip.id != id }
  }

  var latest: Trip? = none
  @each_open_trip(trip => if trip.id == id { latest = trip })
  latest
}

// Returns false if the trip had already been closed.
pub inline fn Gate.close(edit self, trip: Trip) -> Bool {
  claim result == (old self).open_trips().has(trip)
  claim every open in (old self).open_trips() { open == trip or @open_trips().has(open) }
  claim every open in @open_trips() { (old self).open_trips().has(open) }

  if @latest == trip {
    @latest = none
    return true
  }

  edit backlog = @backlog else return false
  at = backlog.open_trips.find(trip) else return false
  backlog.open_trips.remove(at)
  if backlog.is_empty() { @backlog = none }
  true
}

fn Backlog.is_empty(self) -> Bool { @expected.is_empty() and @open_trips.is_empty() }

// An address is a stripe, and the serial of the trip that took the rider there.
const stripe_column = 0
const serial_column = 1

// All that's kept of a ride is the version of its claim. Its table has a spare column so that it
// shares the addresses' code. A second copy of that code in `record` made moves 3% slower.
const version_column = 0

// The addresses of some of the riders. Each stripe that's named has the rider, or their next trip.
pub type AddressBook {
  addresses: IdTable<2>,
  // The rides of those who left the map while they were claimed, until they're released or back.
  rides: IdTable<2>,
  // A new rider's serials and versions start here, above any that a removed rider had. So nothing
  // that's left over from an id's last time on the map can be mistaken for this one's. One who
  // comes back on a ride keeps its version instead, which is the highest that they've had.
  pub readonly fresh: Int,
}
  claim @addresses.is_valid() and @rides.is_valid()
  // A rider who is on the map has their ride with them, so it can't be released in two places.
  claim every id: Int { not (@addresses.rows.has(id) and @rides.rows.has(id)) }
  claim every method { @fresh >= old @fresh }

pub spec data Address { stripe: Int, serial: Int }

pub spec fn AddressBook.address(self, id: Int) -> Address? {
  row = try @addresses.rows.get(id)
  Address { stripe: row[stripe_column], serial: row[serial_column] }
}

// The version of the claim that a rider left the map with, if it has yet to be released.
pub spec fn AddressBook.ride(self, id: Int) -> Int? { (try @rides.rows.get(id))[version_column] }

spec fn AddressBook.has_same_others(self, before: AddressBook, id: Int) -> Bool {
  every other: Int {
    other == id or (@address(other) == before.address(other) and @ride(other) == before.ride(other))
  }
}

// Whether the rider has an address from before this trip.
pub spec fn AddressBook.awaits(self, trip: Trip) -> Bool {
  @address(trip.id) is some(address) and address.serial < trip.rider.serial
}

pub fn AddressBook.new() -> AddressBook {
  AddressBook { addresses: IdTable(), rides: IdTable(), fresh: 0 }
}

pub fn AddressBook.stripe_of(self, id: Int) -> Int? {
  claim result == @address(id)?.stripe

  @addresses.prefetch(id)
  @addresses.value(stripe_column, try @addresses.find(id))
}

// Gives a new rider an address, and returns the number that their serials and versions start from.
// Returns none if the id has one already.
pub fn AddressBook.register(edit self, id: Int, stripe: Int) -> Int? {
  proved require @ride(id) is none
  claim @has_same_others(old self, id) and @ride(id) is none
  claim if (old self).address(id) is some(address) {
    result is none and @address(id) == address
  } else {
    result == old @fresh and @address(id) == Address { stripe, serial: old @fresh }
  }

  if @addresses.find(id) is not none { return none }
  @addresses.add(id, [stripe, @fresh])
  @fresh
}

// Records where a trip has taken its rider, unless this trip or a later one has been recorded.
pub fn AddressBook.record(edit self, trip: Trip) {
  claim @has_same_others(old self, trip.id)
  claim if not (old self).awaits(trip) {
    @address(trip.id) == (old self).address(trip.id)
  } else if trip.ticket is some(ticket) {
    @address(trip.id) == Address { stripe: ticket.cell, serial: trip.rider.serial }
  } else {
    @address(trip.id) is none and @fresh > max(trip.rider.version, trip.rider.serial)
  }

  // So a trip that's recorded again can't bring back a ride that's over.
  claim if (old self).awaits(trip) and trip.ticket is none and trip.rider.hold is :claimed {
    @ride(trip.id) == trip.rider.version
  } else {
    @ride(trip.id) == (old self).ride(trip.id)
  }

  slot = @addresses.find(trip.id) else return
  if @addresses.value(serial_column, slot) >= trip.rider.serial { return }

  if trip.ticket is some(ticket) {
    @addresses.set_value(stripe_column, slot, ticket.cell)
    @addresses.set_value(serial_column, slot, trip.rider.serial)
  } else {
    @addresses.remove(slot)
    @fresh = max(@fresh, max(trip.rider.serial, trip.rider.version) + 1)
    if trip.rider.hold is :claimed { @rides.add(trip.id, [trip.rider.version, blank]) }
  }
}

// Hands over a rider's ride, if they have one, as the version of its claim.
pub fn AddressBook.take_ride(edit self, id: Int) -> Int? {
  claim result == (old self).ride(id) and @ride(id) is none
  claim @has_same_others(old self, id) and @address(id) == (old self).address(id)

  slot = try @rides.find(id)
  version = @rides.value(version_column, slot)
  @rides.remove(slot)
  if @rides.size() == 0 { @rides = IdTable() }  // An emptied table would keep a few slots.
  version
}

// Forgets a ride, if its claim has this version. Returns false, and changes nothing, if not.
pub fn AddressBook.end_ride(edit self, id: Int, version: Int) -> Bool {
  claim result == ((old self).ride(id) == version)
  claim @ride(id) == if result { none } else { (old self).ride(id) }
  claim @has_same_others(old self, id) and @address(id) == (old self).address(id)

  slot = @rides.find(id) else return false
  if @rides.value(version_column, slot) != version { return false }
  _ = @take_ride(id)
  true
}
