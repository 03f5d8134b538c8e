fn trip(serial: Int, to: Int?, version: Int = 0) -> Trip {
  rider = Rider { spot: Spot { x: 0, y: 0 }, version, serial }
  Trip { id: 7, from: 0, ticket: to.map(cell => Ticket { cell, number: 0 }), rider }
}

fn open_trips(gate: Gate) -> List<Trip> {
  var trips = List<Trip>()
  gate.each_open_trip(open => trips.push(open))
  trips
}

test "a ticket works once" {
  var gate = Gate()
  first = gate.issue_ticket()
  second = gate.issue_ticket()
  expect gate.use_ticket(first)
  expect gate.issue_ticket() != first
  expect not gate.use_ticket(first)
  expect gate.use_ticket(second)
}

test "closing a trip again leaves the same rider's next trip open" {
  var gate = Gate()
  gate.open(trip(1, 70))
  gate.open(trip(3, 70))
  expect gate.close(trip(1, 70))
  expect not gate.close(trip(1, 70))
  expect open_trips(gate) == [trip(3, 70)]
}

test "a gate is idle again once its backlog has gone" {
  var gate = Gate()
  if each(false, true) {
    for number in [gate.issue_ticket(), gate.issue_ticket()] { expect gate.use_ticket(number) }
  } else {
    for serial in 0..2 { gate.open(trip(serial, 70)) }
    for serial in 0..2 { expect gate.close(trip(serial, 70)) }
  }

  expect gate.is_idle()
}

type Few = Int where 0 <= it < 5
type Step = issue | use(Few) | open | close(Few)

test "a gate agrees with a list of tickets and a list of trips" (steps: List<Step>) {
  var gate = Gate(), tickets = List<Int>(), trips = List<Trip>(), serial = 0
  for step in steps {
    match step {
      :issue => tickets.push(gate.issue_ticket())
      :use(number) => {
        expect gate.use_ticket(number) == tickets.has(number)
        tickets.retain(other => other != number)
      }
      :open => {
        gate.open(trip(serial, 70))
        trips.push(trip(serial, 70))
        serial += 1
      }
      :close(number) => {
        expect gate.close(trip(number, 70)) == trips.has(trip(number, 70))
        trips.retain(other => other != trip(number, 70))
      }
    }

    expect open_trips(gate) == trips and gate.latest_trip(7) == trips.last()
    expect gate.is_idle() == (tickets.is_empty() and trips.is_empty())
  }
}

test "a trip that's recorded late doesn't undo a later one" {
  var book = AddressBook()
  expect book.register(7, 0) == 0
  expect book.register(7, 0) is none
  book.record(trip(2, 72))
  book.record(trip(1, 71))
  expect book.stripe_of(7) == 72
}

test "trips from before a removal don't affect the id's next time on the map" {
  var book = AddressBook()
  _ = book.register(7, 0)
  version = each(0, 9)
  book.record(trip(2, none, version))
  book.record(trip(1, 71))
  expect book.stripe_of(7) is none

  expect book.register(7, 5) is some(start) and start > version
  book.record(trip(1, 71))
  book.record(trip(2, none, version))
  expect book.stripe_of(7) == 5
}

fn leaving(id: Int, hold: rider.Hold, serial: Int = 1) -> Trip {
  Trip { id, from: 0, ticket: none, rider: Rider { ..trip(serial, none, 9).rider, hold } }
}

fn AddressBook.has_ride(self, id: Int) -> Bool { @rides.find(id) is not none }

test "a rider who leaves while claimed has a ride, which only its own version ends, and once" {
  var book = AddressBook()
  _ = book.register(7, 0)
  for _ in 0..2 { book.record(leaving(7, :claimed)) }
  expect book.stripe_of(7) is none and book.has_ride(7)
  expect not book.end_ride(7, 8) and not book.end_ride(7, 10) and not book.end_ride(8, 9)
  expect book.end_ride(7, 9)

  if each(false, true) { _ = book.register(7, 0) }
  book.record(leaving(7, :claimed))
  expect not book.has_ride(7) and not book.end_ride(7, 9)
}

test "a ride that its rider has taken back isn't kept again by a trip that's recorded late" {
  var book = AddressBook()
  _ = book.register(7, 0)
  book.record(leaving(7, :claimed))
  expect book.take_ride(8) is none and book.take_ride(7) == 9
  _ = book.register(7, 5)
  book.record(leaving(7, :claimed))
  expect book.stripe_of(7) == 5 and not book.has_ride(7)
}

test "a rider who leaves while free or on offer has no ride" {
  var book = AddressBook()
  _ = book.register(7, 0)
  book.record(leaving(7, each(:free, :offered(MonotonicTime.distant_past()))))
  expect not book.has_ride(7)
}

test "a book gives back the memory of rides as they end" {
  var book = AddressBook(), after_removals = AddressBook()
  for id in 0..1000 {
    serial = try book.register(id, 0)
    book.record(leaving(id, :claimed, serial + 1))
    _ = after_removals.register(id, 0)
    after_removals.record(leaving(id, :free, serial + 1))
  }

  for id in 1..1000 { expect book.end_ride(id, 9) }
  expect book.rides.ids().size <= 8
  expect book.end_ride(0, 9)
  expect book.rides.ids().is_empty() and book.addresses.ids() == after_removals.addresses.ids()
}
