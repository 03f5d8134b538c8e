// Why the vector scans miss nobody.
part of places

spec fn count_up_to(distances: [Int], reach: Int) -> Int {
  distances.count(distance => distance <= reach)
}

// No reach has more of these distances than it has riders.
spec fn are_of_different_riders(distances: [Int], places: [Int], center: Spot) -> Bool {
  every reach in 0..hidden {
    count_up_to(distances, reach) <= count_within(places, center, reach)
  }
}

proof fn one_more_place(nearest: [Int], lane: Int, places: [Int], at: Int, center: Spot) {
  require 0 <= lane < nearest.size, 0 <= at < places.size
  require are_of_different_riders(nearest, places[..at], center)
  claim are_of_different_riders(
    nearest.with_item_at(lane, min(nearest[lane], squared_distance(places[at], center))),
    places[..at + 1],
    center,
  )
}

proof fn square_has_circle(place: Int, center: Spot, reach: Int, radius: Int, low: Int, high: Int) {
  require is_wanted(place, center, reach), 0 <= reach < hidden
  require 0 <= radius <= 2 * max_extent, reach < (radius + 1) * (radius + 1)
  require low == max(center.x - radius, 0) | (max(center.y - radius, 0) << y_shift)
  require high
    == min(center.x + radius, coordinate_mask)
      | (min(center.y + radius, coordinate_mask) << y_shift)
  claim is_between(place, low, high)

  spot = spot_of(place)
  prove center.x - radius <= spot.x <= center.x + radius
  prove center.y - radius <= spot.y <= center.y + radius
  borrows_nothing(
    place,
    max(center.x - radius, 0),
    max(center.y - radius, 0),
    min(center.x + radius, coordinate_mask),
    min(center.y + radius, coordinate_mask),
  )
}

proof fn borrows_nothing(place: Int, left: Int, top: Int, right: Int, bottom: Int) {
  require is_place(place), not is_hidden(place)
  require 0 <= left <= spot_of(place).x <= right < max_extent
  require 0 <= top <= spot_of(place).y <= bottom < max_extent
  claim is_between(place, left | (top << y_shift), right | (bottom << y_shift)) by bits
}

// The lanes have the bits of the places before `end`, and no others.
spec fn has_bits_before(
  in_square: [u64; pick_lanes],
  end: Int,
  places: [Int],
  low: Int,
  high: Int,
) -> Bool {
  every lane in 0..pick_lanes {
    every row in 0..64 {
      index = row * pick_lanes + lane
      has_bit(in_square[lane], row)
        == (index < min(end, places.size) and is_between(places[index], low, high))
    }
  }
}

spec fn are_in_reach(picked: [u16], places: [Int], center: Spot, reach: Int) -> Bool {
  every index in picked {
    index < places.size and squared_distance(places[index], center) <= reach
  }
}
