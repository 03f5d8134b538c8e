// Offers, one call at a time.
import rider_grid { Claim, Grid, Offer, Sighting }
import sim
import ./helpers {
  at, city, expect_ended, far_away, four_riders, listed, offer_nearest, passenger, places,
}

with rider_grid.Stripes = rider_grid.new(city)

fn sight(grid: Grid, rider: Int) -> Sighting {
  some(:free(sighting)) = grid.look_up(rider) else panic("rider {rider} isn't free")
  sighting
}

fn offer_to(grid: Grid, rider: Int) -> Offer {
  grid.offer(sight(grid, rider), 15s) else panic("rider {rider} was just sighted")
}

test "an offer follows a rider who has moved since the sighting, and nobody else can take them" {
  grid = four_riders()
  sighting = sight(grid, 1)
  grid.move(1, far_away)
  offer = try grid.offer(sighting, 15s)
  expect offer.position == far_away and offer.deadline == Clock.monotonic() + 15s
  expect grid.within(far_away, 500).is_empty() and grid.claim_nearest(far_away, 500) is none

  for version in [sighting.version, offer.version] {
    expect grid.claim(Sighting { ..sighting, version }) is none
    expect grid.offer(Sighting { ..sighting, version }, 15s) is none
    expect grid.release(Claim { rider: 1, position: far_away, version }) fails :already_released(1)
  }

  expect grid.remove(1) fails :claimed(1)
  expect grid.look_up(1) == :offered(offer)
}

test "anyone may answer an offer from look_up, which ends it and spoils earlier sightings" {
  grid = four_riders()
  before = sight(grid, 1)
  offer = offer_to(grid, 1)
  other = Grid.open()
  some(:offered(found)) = other.look_up(1) else panic("the rider is on offer")
  if each(true, false) { other.release(other.accept(found)) } else { other.decline(found) }

  expect_ended(grid, offer)
  expect listed(grid) == [1, 2, 3]
  expect grid.claim(before) is none and grid.offer(before, 15s) is none
  expect grid.claim(sight(grid, 1)) is not none
}

test "a claim can't be answered as if it were an offer" {
  grid = four_riders()
  offer = offer_to(grid, 1)
  held = grid.accept(offer)
  expect_ended(grid, Offer { ..offer, version: held.version })
  expect grid.look_up(1) == :claimed(held)
}

test "an offer's time is over zero and at most 24 hours" {
  grid = four_riders()
  sighting = sight(grid, 1)
  for time in [0s, -1s, 24h + 1us, forever] {
    expect grid.offer(sighting, time) fails :bad_answer_time(_)
    expect grid.offer_nearest(passenger, 500, time) fails :bad_answer_time(_)
  }

  expect grid.offer_nearest(at(20_000, 0), 500, 15s) fails :off_map(_)
  offer = try grid.offer(sighting, 24h)
  sim.sleep(24h - 1s)
  expect grid.accept(offer).rider == 1
}

test "an offer lapses exactly at its deadline, with no call in between" {
  grid = four_riders()
  first = sight(grid, 1)
  offer = try grid.offer(first, 15s)
  expect grid.offer(first, 15s) is none
  sim.sleep(14_999ms)
  expect listed(grid) == [2, 3]

  sim.sleep(1ms)
  sightings = grid.within(passenger, 500)
  expect sightings.map(sighting => sighting.rider) == [1, 2, 3]
  expect_ended(grid, offer)
  expect grid.claim(first) is none
  expect grid.claim(sightings[0])?.rider == 1
}

type Call = search | look_up | claim_nearest | offer_nearest | remove | accept | decline

test "whichever call comes first after the deadline finds the rider free, and not one before it" {
  grid = four_riders()
  is_late = each(false, true)
  offer = try grid.offer(sight(grid, 1), if is_late { 15s } else { 15s + 1us })
  grid.move(1, each(at(1010, 1000), at(999, 999)))
  sim.sleep(15s)

  // It's the map's deadline that counts.
  altered = Offer { ..offer, deadline: offer.deadline + each(-1h, 1h) }
  is_free = match each(Call.all) {
    :search => listed(grid).has(1)
    :look_up => grid.look_up(1) is some(:free(_))
    :claim_nearest => grid.claim_nearest(passenger, 500)?.rider == 1
    :offer_nearest => offer_nearest(grid)?.rider == 1
    :remove => {
      grid.remove(1)
      true
    } catch :claimed(1) {
      false
    }
    :accept => {
      _ = grid.accept(altered)
      false
    } catch :already_ended(1) {
      true
    }
    :decline => {
      grid.decline(altered)
      false
    } catch :already_ended(1) {
      true
    }
  }

  expect is_free == is_late
}

test "searches during an offer don't hide its rider from those after it lapses" {
  grid = Grid.open()
  grid.add(1, at(1010, 1000))
  expect offer_nearest(grid)?.rider == 1
  grid.move(1, far_away)
  sim.sleep(5s)
  for _ in 0..2 { expect grid.within(passenger, 30_000).is_empty() }

  sim.sleep(10s)
  expect places(grid.within(passenger, 30_000)) == [(1, far_away)]
  expect grid.claim_nearest(passenger, 30_000)?.rider == 1
}

test "an accepted offer is a claim wherever the rider is, and never expires" {
  grid = four_riders()
  start = Clock.monotonic()
  offer = try offer_nearest(grid)
  expect offer.rider == 1 and offer.position == at(1010, 1000) and offer.deadline == start + 15s
  expect listed(grid) == [2, 3]
  expect grid.remove(1) fails :claimed(1)

  grid.move(1, far_away)
  expect grid.look_up(1) == :offered(Offer { ..offer, position: far_away })
  sim.sleep(14_999ms)
  held = grid.accept(offer)
  expect held.rider == 1 and held.position == far_away
  expect_ended(grid, offer)

  sim.sleep(1h)
  expect grid.within(far_away, 0).is_empty() and grid.look_up(1) == :claimed(held)
  grid.release(held)
  expect places(grid.within(far_away, 0)) == [(1, far_away)]
}

test "riders who have declined are left out, and left as they were" {
  grid = four_riders()
  first = try offer_nearest(grid)
  expect first.rider == 1
  grid.decline(first)
  sighting = sight(grid, 1)

  second = try offer_nearest(grid, [1])
  expect second.rider == 2
  grid.decline(second)

  third = try offer_nearest(grid, [2, 1, 1, 99])
  expect third.rider == 3
  grid.decline(third)

  expect offer_nearest(grid, [1, 2, 3]) is none
  expect listed(grid) == [1, 2, 3]
  expect grid.claim(sighting)?.rider == 1
}

test "an offer that has ended does nothing to a newer one, even after a removal" {
  grid = four_riders()
  start = Clock.monotonic()
  a = try offer_nearest(grid)
  sim.sleep(20s)
  b = try offer_nearest(grid)
  expect a.rider == 1 and b.rider == 1 and b.deadline == start + 35s
  expect_ended(grid, a)
  expect grid.look_up(1) == :offered(b)

  sim.sleep(15s)
  grid.remove(1)
  expect_ended(grid, b)
  grid.add(1, at(1010, 1000))
  c = try offer_nearest(grid)
  expect_ended(grid, b)
  expect grid.accept(c).rider == 1
}

test "thousands at one point are left out, are all put on offer, and all lapse" {
  grid = Grid.open()
  everyone = List.filled_by(5000, index => index + 1)
  for rider in everyone { grid.add(rider, passenger) }
  expect offer_nearest(grid, everyone) is none
  expect offer_nearest(grid, everyone[..4999])?.rider == 5000
  for rider in 1..5000 { expect offer_nearest(grid)?.rider == rider }
  expect offer_nearest(grid) is none

  sim.sleep(15s)
  expect grid.nearest(passenger, 3, 500).map(sighting => sighting.rider) == [1, 2, 3]
  expect listed(grid) == everyone
}

test "a removal is refused in the same words for an offer and for a claim" {
  grid = four_riders()
  _ = offer_to(grid, 1)
  _ = try grid.claim(sight(grid, 2))
  for rider in 1..=2 {
    expect grid.remove(rider) fails refusal
      and refusal == :claimed(rider)
      and "{refusal}" == "rider {rider} can't be removed while they're claimed or on offer"
  }

  sim.sleep(15s)
  grid.remove(1)
}
