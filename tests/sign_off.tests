// Signing off, one call at a time.
import rider_grid { Claim, Grid, Sighting }
import sim
import ./helpers {
  at, city, expect_ended, far_away, four_riders, ids, listed, offer_nearest, passenger, two_riders,
}

with rider_grid.Stripes = rider_grid.new(city)

fn expect_unknown(grid: Grid, rider: Int) {
  expect grid.look_up(rider) is none
  expect grid.move(rider, passenger) fails :unknown_rider(id) and id == rider
  expect grid.remove(rider) fails :unknown_rider(id) and id == rider
  expect grid.sign_off(rider) fails :unknown_rider(id) and id == rider
}

test "a free rider who signs off is unknown until they're added, and their sightings are spoiled" {
  grid = four_riders()
  sighting = grid.within(passenger, 500)[0]
  expect sighting.rider == 1 and sighting.position == at(1010, 1000)
  expect grid.sign_off(1) == :free(sighting)
  expect listed(grid) == [2, 3]
  for rider in [1, 99] { expect_unknown(grid, rider) }

  grid.add(1, passenger)
  expect listed(grid) == [1, 2, 3]
  expect grid.claim(sighting) is none and grid.offer(sighting, 15s) is none
}

test "a ride goes on after its rider signs off, and its release doesn't put them back" {
  grid = four_riders()
  held = try grid.claim_nearest(passenger, 500)
  expect held.rider == 1
  grid.move(1, far_away)
  expect grid.remove(1) fails :claimed(1)
  expect grid.sign_off(1) == :claimed(Claim { ..held, position: far_away })
  expect_unknown(grid, 1)

  sim.sleep(1h)
  grid.release(held)
  expect grid.release(held) fails :already_released(1)
  expect listed(grid, 30_000) == [2, 3, 4]
  expect_unknown(grid, 1)

  grid.add(1, at(1010, 1000))
  expect listed(grid) == [1, 2, 3]
}

test "an open offer ends when its rider signs off, and its deadline doesn't bring them back" {
  grid = four_riders()
  start = Clock.monotonic()
  offer = try offer_nearest(grid)
  expect offer.rider == 1 and offer.deadline == start + 15s
  sim.sleep(5s)
  expect grid.sign_off(1) == :offered(offer)
  expect_ended(grid, offer)
  expect grid.release(Claim {
    rider: 1,
    position: offer.position,
    version: offer.version,
  }) fails :already_released(1)

  sim.sleep(10s)
  expect listed(grid) == [2, 3]
}

test "an offer that a signing off ended can't touch the rider's next one, even at its deadline" {
  grid = four_riders()
  start = Clock.monotonic()
  a = try offer_nearest(grid)
  sim.sleep(5s)
  expect grid.sign_off(1) == :offered(a)
  grid.add(1, at(1010, 1000))
  b = try offer_nearest(grid)
  expect_ended(grid, a)

  sim.sleep(10s)
  expect grid.look_up(1) == :offered(b) and b.deadline == start + 20s
  expect grid.accept(b).rider == 1
}

test "at the deadline, a rider who didn't answer signs off as free, and one who accepted as claimed" {
  grid = four_riders()
  first = try offer_nearest(grid)
  accepted = grid.accept(try offer_nearest(grid))
  expect first.rider == 1 and accepted.rider == 2

  sim.sleep(15s)
  expect grid.sign_off(1)
    == :free(Sighting { rider: 1, position: at(1010, 1000), version: first.version + 1 })
  :claimed(held) = grid.sign_off(2) else panic("rider 2 accepted")
  expect held == accepted
  grid.release(held)
  expect grid.release(accepted) fails :already_released(2)
  expect listed(grid) == [3]
}

test "an offer with a microsecond left is still open" {
  grid = four_riders()
  offer = try grid.offer_nearest(passenger, 500, 15s + 1us)
  sim.sleep(15s)
  expect grid.sign_off(1) == :offered(offer)
}

test "a rider who signed off during a ride can't be taken for a second one until it's released" {
  grid = four_riders()
  earlier = try grid.claim_nearest(passenger, 500)
  grid.release(earlier)
  held = try grid.claim_nearest(passenger, 500)
  expect grid.sign_off(1) == :claimed(held)

  expect grid.release(earlier) fails :already_released(1)
  expect_unknown(grid, 1)
  grid.add(1, passenger)
  expect grid.release(earlier) fails :already_released(1)
  expect listed(grid) == [2, 3]

  grid.release(held)
  next = try grid.claim_nearest(passenger, 500)
  expect next.rider == 1
  if each(false, true) { expect grid.sign_off(1) == :claimed(next) }
  expect grid.release(held) fails :already_released(1)
  grid.release(next)
}

test "a rider who signs off during a ride comes back on that ride" {
  grid = two_riders()
  sighting = grid.within(passenger, 500)[0]
  held = try grid.claim_nearest(passenger, 500)
  expect sighting.rider == 1 and grid.sign_off(1) == :claimed(held)

  grid.add(1, at(1300, 1400))
  expect listed(grid) == [2]
  some(:claimed(found)) = grid.look_up(1) else panic("rider 1 is still on their ride")
  expect found == Claim { ..held, position: at(1300, 1400) }
  expect grid.add(1, at(1300, 1400)) fails :already_added(1)
  expect grid.remove(1) fails :claimed(1)

  grid.move(1, passenger)
  grid.release(held)
  expect grid.release(found) fails :already_released(1)
  expect listed(grid) == [1, 2]
  expect grid.claim(sighting) is none
}

test "a claim that was lost can be looked up once its rider is back" {
  grid = two_riders()
  _ = grid.claim_nearest(passenger, 500)
  _ = grid.sign_off(1)
  expect grid.add(1, at(20_000, 0)) fails :off_map(_)
  expect grid.look_up(1) is none

  grid.add(1, at(1010, 1000))
  expect listed(grid) == [2]
  some(:claimed(found)) = grid.look_up(1) else panic("rider 1 is still on their ride")
  grid.release(found)
  expect grid.claim_nearest(passenger, 500)?.rider == 1
}

test "a rider can sign off twice in one ride, and its claim doesn't end their next" {
  grid = two_riders()
  first = try grid.claim_nearest(passenger, 500)
  _ = grid.sign_off(1)
  grid.add(1, far_away)
  expect grid.sign_off(1) == :claimed(Claim { ..first, position: far_away })
  grid.release(first)
  expect grid.look_up(1) is none

  grid.add(1, at(1010, 1000))
  expect listed(grid) == [1, 2]
  next = try grid.claim_nearest(passenger, 500)
  expect grid.sign_off(1) == :claimed(next)
  grid.add(1, at(1010, 1000))
  expect grid.release(first) fails :already_released(1)
  expect listed(grid) == [2]
  grid.release(next)
}

test "a rider with any id may sign off during a ride" {
  grid = Grid.open()
  rider = each(0, -1, Int.max_value(), Int.min_value())
  grid.add(rider, passenger)
  held = try grid.claim_nearest(passenger, 0)
  expect grid.sign_off(rider) == :claimed(held)
  grid.release(Claim { ..held, position: each(passenger, at(-1, -1)) })
  grid.add(rider, passenger)
}

test "of thousands who are claimed at one point, only those who didn't sign off are freed" {
  grid = Grid.open()
  for rider in 1..=5000 { grid.add(rider, passenger) }
  claims = grid.within(passenger, 500).filter_map(sighting => grid.claim(sighting))
  expect claims.size == 5000
  for held in claims {
    if held.rider % 2 == 0 { expect grid.sign_off(held.rider) == :claimed(held) }
  }

  for held in claims { grid.release(held) }
  expect listed(grid) == List.filled_by(2500, index => 2 * index + 1)
}

test "a rider who accepted an offer and comes back is still claimed at its deadline" {
  grid = two_riders()
  offer = try offer_nearest(grid)
  held = grid.accept(offer)
  _ = grid.sign_off(1)
  grid.add(1, passenger)

  sim.sleep(15s)
  expect listed(grid) == [2]
  expect_ended(grid, offer)
  expect offer_nearest(grid, [2]) is none

  grid.release(held)
  expect offer_nearest(grid, [2]) is some(next) and next.rider == 1 and next.position == passenger
}

test "a rider who comes back on a ride is hidden in a crowd of thousands until it's released" {
  grid = Grid.open()
  for rider in 1..=5000 { grid.add(rider, passenger) }
  held = try grid.claim_nearest(passenger, 500)
  expect held.rider == 1
  _ = grid.sign_off(1)
  grid.add(1, passenger)
  expect ids(grid.nearest(passenger, 3, 500)) == [2, 3, 4]

  grid.release(held)
  expect ids(grid.nearest(passenger, 3, 500)) == [1, 2, 3]
  expect listed(grid).size == 5000
}
