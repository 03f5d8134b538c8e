// The words of each refusal, and which one a call gets if two things are wrong with it.
import rider_grid
import ./helpers { at, city, listed, offer_nearest, passenger, two_riders }

with rider_grid.Stripes = rider_grid.new(city)

test "a refusal says what was wrong" {
  grid = two_riders()
  expect grid.move(1, at(20_000, -1)) fails refusal and "{refusal}" == "(20000, -1) is off the map"
  expect grid.move(9, at(0, 0)) fails refusal and "{refusal}" == "rider 9 isn't on the map"
  expect grid.add(1, at(0, 0)) fails refusal and "{refusal}" == "rider 1 is already on the map"
  expect grid.offer_nearest(passenger, 500, 0s) fails refusal
    and "{refusal}" == "an offer has to last over 0s and at most 24 hours, and not 0s"

  offer = try offer_nearest(grid)
  held = grid.accept(offer)
  grid.release(held)
  expect grid.decline(offer) fails refusal
    and "{refusal}" == "this offer to rider 1 has already ended"
  expect grid.release(held) fails refusal
    and "{refusal}" == "this claim on rider 1 has already ended"
}

test "a bad time to answer is refused first, then a point off the map, and then the rider" {
  grid = two_riders()
  outside = at(20_000, 0)
  expect grid.add(1, outside) fails :off_map(_)
  expect grid.move(9, outside) fails :off_map(_)
  expect grid.nearest(outside, 0, 500) fails :off_map(_)
  expect grid.offer_nearest(outside, 500, 0s) fails :bad_answer_time(_)

  sighting = grid.within(passenger, 500)[0]
  grid.remove(1)
  expect grid.offer(sighting, 0s) fails :bad_answer_time(_)
  expect grid.offer(sighting, 15s) is none
  expect listed(grid) == [2]
}
