// Calls that stall partway through a trip. Other calls finish the trip for them.
import ./tests/helpers { at, town }

with Stripes = new(town)

test "a move that stalls at any step holds nobody up, and changes nothing when it goes on" {
  grid = Grid.open()
  grid.add(1, at(5, 5))
  ticket = Stripes.issue_ticket(cell_key(1), town)
  trip = try Stripes.begin_moving(cell_key(0), 1, Spot { x: 15, y: 5 }, ticket)
  steps_done = each(0..3)
  if steps_done >= 1 { arrive_in(ticket.cell, trip) }
  if steps_done >= 2 { Stripes.record(home_key(1), trip) }

  expect grid.within(at(0, 0), 100).map(sighting => sighting.position) == [at(15, 5)]
  held = try grid.claim_nearest(at(0, 0), 100)
  grid.move(1, at(6, 6))

  grid.finish(trip)
  expect grid.within(at(0, 0), 100).is_empty()
  grid.release(held)
  expect grid.within(at(0, 0), 100).map(sighting => sighting.position) == [at(6, 6)]
}

test "a removal or an add that stalls holds nobody up, and changes nothing when it goes on" {
  grid = Grid.open()
  ticket = Stripes.issue_ticket(cell_key(0), town)
  adding = try Stripes.begin_adding(home_key(1), 1, Spot { x: 5, y: 5 }, ticket)
  expect grid.look_up(1) is some(:free(_))

  removal = try Stripes.begin_removing(cell_key(0), 1)
  expect grid.look_up(1) is none

  grid.add(1, at(6, 6))
  for trip in [adding, removal] { grid.finish(trip) }
  expect grid.within(at(0, 0), 100).map(sighting => sighting.position) == [at(6, 6)]
}

type Return = not_at_all | before_release | after_release

test "a signing off that stalls holds nobody up, and can't bring its ride back when it goes on" {
  grid = Grid.open()
  grid.add(1, at(5, 5))
  held = try grid.claim_nearest(at(5, 5), 0)
  trip = try Stripes.begin_signing_off(cell_key(0), 1, Clock.monotonic())
  if each(false, true) { Stripes.record(home_key(1), trip) }
  comes_back = each(Return.all)
  if comes_back is :before_release {
    grid.add(1, at(6, 6))
    expect grid.within(at(0, 0), 100).is_empty()
  }

  grid.release(held)
  if comes_back is :after_release { grid.add(1, at(6, 6)) }
  grid.finish(trip)
  expect grid.release(held) fails :already_released(1)
  expect grid.within(at(0, 0), 100).size == Int(comes_back is not :not_at_all)
}

test "a return to a ride that stalls doesn't hold up the release, or undo it when it goes on" {
  grid = Grid.open()
  grid.add(1, at(5, 5))
  held = try grid.claim_nearest(at(5, 5), 0)
  _ = grid.sign_off(1)
  ticket = Stripes.issue_ticket(cell_key(1), town)
  trip = try Stripes.begin_adding(home_key(1), 1, Spot { x: 15, y: 5 }, ticket)
  if each(false, true) { arrive_in(ticket.cell, trip) }

  grid.release(held)
  grid.finish(trip)
  expect grid.release(held) fails :already_released(1)
  expect grid.within(at(0, 0), 100).map(sighting => sighting.position) == [at(15, 5)]
}
