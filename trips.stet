// How a rider passes from one stripe to another, though a thread only ever holds one lock.
//
// A trip begins when the rider is taken out of their stripe, which keeps the trip open. Three steps
// finish it: the rider arrives, their address is changed, and the trip is closed. Each step takes
// effect once, however often and however late it's repeated. So a thread that needs a rider who is
// on a trip finishes the trip itself, and never waits for the thread that began it.
import ./id_table { IdTable }
import ./rider { Rider }
import ./tiles { Spot }

// Lets one rider into the stripe `cell`, once.
pub data Ticket { cell: Int, number: Int }

// `rider` is as they'll be when they arrive. A trip with no ticket takes them off the map.
// `old_spot` is where they leave an old entry, if they do.
pub data Trip { id: Int, from: Int, ticket: Ticket?, rider: Rider, old_spot: Spot? = none }

// The trips that are under way to and from one stripe. There are about as many as there are threads
// at most, so lists will do.
pub type Gate { tickets_issued: Int, expected: List<Int>, pub readonly open_trips: List<Trip> }
  claim every number in @expected { number < @tickets_issued }

pub fn Gate.new() -> Gate { Gate { tickets_issued: 0, expected: [], open_trips: [] } }

pub fn Gate.issue_ticket(edit self) -> Int {
  claim result == old @tickets_issued and @tickets_issued == result + 1
  claim @expected == old @expected + [result]

  @tickets_issued += 1
  @expected.push(@tickets_issued - 1)
  @tickets_issued - 1
}

// Returns true the first time that it's given a ticket, and false from then on.
pub fn Gate.use_ticket(edit self, number: Int) -> Bool {
  claim result == (old @expected).has(number)
  claim not @expected.has(number) and @tickets_issued == old @tickets_issued

  if not @expected.has(number) { return false }
  @expected.retain(other => other != number)
  true
}

pub fn Gate.open(edit self, trip: Trip) { @open_trips.push(trip) }

// A rider can come back and leave again while an earlier trip of theirs has yet to be closed.
pub fn Gate.latest_trip(self, id: Int) -> Trip? { @open_trips.last_where(trip => trip.id == id) }

// Returns false if the trip had already been closed.
pub fn Gate.close(edit self, trip: Trip) -> Bool {
  at = @open_trips.find_where(open => open.id == trip.id and open.rider.serial == trip.rider.serial)
    else return false
  _ = @open_trips.remove(at)
  true
}

// An address is a stripe, and the serial of the trip that took the rider there.
const stripe_column = 0
const serial_column = 1

// The addresses of some of the riders. Each stripe that's named has the rider, or their next trip.
pub type AddressBook {
  addresses: IdTable<2>,
  // A new rider's serials and versions start here, above any that a removed rider had. So nothing
  // that's left over from an id's last time on the map can be mistaken for this one's.
  fresh: Int,
}

pub fn AddressBook.new() -> AddressBook { AddressBook { addresses: IdTable(), fresh: 0 } }

pub fn AddressBook.stripe_of(self, id: Int) -> Int? {
  @addresses.prefetch(id)
  @addresses.value(stripe_column, try @addresses.find(id))
}

// Gives a new rider an address, and returns the number that their serials and versions start from.
// Returns none if the id has one already.
pub fn AddressBook.register(edit self, id: Int, stripe: Int) -> Int? {
  if @addresses.find(id) is not none { return none }
  @addresses.add(id, [stripe, @fresh])
  @fresh
}

// Records where a trip has taken its rider, unless this trip or a later one has been recorded.
pub fn AddressBook.record(edit self, trip: Trip) {
  slot = @addresses.find(trip.id) else return
  if @addresses.value(serial_column, slot) >= trip.rider.serial { return }

  if trip.ticket is some(ticket) {
    @addresses.value(stripe_column, slot) = ticket.cell
    @addresses.value(serial_column, slot) = trip.rider.serial
  } else {
    @addresses.remove(slot)
    @fresh = max(@fresh, max(trip.rider.serial, trip.rider.version) + 1)
  }
}
