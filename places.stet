// A *place* is a rider's spot, and whether they're held, in one number. A search reads all of a
// cell's places with vector instructions, which costs less than keeping them in any order would.

part proofs/places

import masks
import ./tiles { Spot, max_extent }

// Each coordinate has a spare bit above it, which a subtraction sets if that coordinate goes
// negative.
const y_shift = 31
const borrows = max_extent | (max_extent << y_shift)
const coordinate_mask = max_extent - 1

// This bit is set for a rider who isn't free, and in a table's unused slots. It's more than the
// square of any distance on a map, so adding it to one puts the place out of every search's reach.
pub const hidden = 1 << 62

// How many places `reach_for` and `pick` read at once.
pub const lanes = 16
const pick_lanes = 8

pub const most_picked = 64 * pick_lanes

// Whether a number is hidden, or else has no bits but a spot's.
pub spec fn is_place(place: Int) -> Bool {
  is_hidden(place) or (place >= 0 and place & borrows == 0)
}

pub inline fn place_of(spot: Spot, is_held: Bool) -> Int {
  claim spot_of(result) == spot and is_hidden(result) == is_held and is_place(result)

  Int(spot.x) | (Int(spot.y) << y_shift) | (Int(is_held) * hidden)
}

pub inline fn spot_of(place: Int) -> Spot {
  Spot { x: i32(place & coordinate_mask), y: i32((place >> y_shift) & coordinate_mask) }
}

pub inline fn is_hidden(place: Int) -> Bool { place & hidden != 0 }

pub inline fn squared_distance(place: Int, center: Spot) -> Int {
  claim if is_hidden(place) {
    result >= hidden
  } else {
    result == spot_of(place).squared_distance(center)
  }

  across = (place & coordinate_mask) - Int(center.x)
  down = ((place >> y_shift) & coordinate_mask) - Int(center.y)
  (across * across + down * down) | (place & hidden)
}

pub spec fn count_within(places: [Int], center: Spot, reach: Int) -> Int {
  places.count(place => squared_distance(place, center) <= reach)
}

// Returns a squared distance within which there are at least `count` free riders, and usually few
// more. If it can't find one, it returns `hidden`.
pub simd fn reach_for(places: [Int], center: Spot, count: Int) -> Int {
  claim 0 <= result <= hidden
  claim result == hidden or count_within(places, center, result) >= count

  // Each lane finds the nearest of its own places, so these are all of different riders.
  var nearest = [hidden; lanes], at: Size = 0
  while at + lanes <= places.size {
    invariant at <= places.size and every k in 0..lanes { 0 <= nearest[k] <= hidden }

    // This is why a lane's rank counts riders.
    invariant are_of_different_riders(nearest, places[..at], center)

    for k in 0..lanes {
      proof one_more_place(nearest, k, places, at + k, center)
      nearest[k] = min(nearest[k], squared_distance(places[at + k], center))
    }

    at += lanes
  }

  var ranks = [0; lanes]
  for other in 0..lanes {
    invariant every j in 0..lanes { ranks[j] == count_up_to(nearest[..other], nearest[j]) }

    for k in 0..lanes { ranks[k] += Int(nearest[other] <= nearest[k]) }
  }

  var reach = hidden
  for k in 0..lanes {
    invariant 0 <= reach <= hidden and (reach == hidden or count_up_to(nearest, reach) >= count)

    reach = min(reach, if ranks[k] >= count { nearest[k] } else { hidden })
  }

  reach
}

pub spec fn is_wanted(place: Int, center: Spot, reach: Int) -> Bool {
  is_place(place) and squared_distance(place, center) <= reach
}

// Writes the index of each free rider's place that's within reach, in no particular order, and
// returns how many there are.
pub simd fn pick(places: [Int], center: Spot, reach: Int, edit picked: [u16; most_picked]) -> Size {
  require places.size <= most_picked, 0 <= reach < hidden
  claim result <= most_picked
  claim every index in picked[..result] {
    index < places.size and squared_distance(places[index], center) <= reach
  }

  claim every index in 0..places.size {
    if is_wanted(places[index], center, reach) { picked[..result].has(u16(index)) }
  }

  // The square around the circle is far quicker to test, and rules out nearly as many.
  radius = reach.isqrt()
  low = max(center.x - radius, 0) | (max(center.y - radius, 0) << y_shift)
  high =
    min(center.x + radius, coordinate_mask) | (min(center.y + radius, coordinate_mask) << y_shift)
  prove every place in places {
    if is_wanted(place, center, reach) { is_between(place, low, high) }
  } by {
    square_has_circle(place, center, reach, radius, low, high)
  }

  // Each lane has a bit for each of its own places, which is set if it's in the square.
  var in_square = [u64(0); pick_lanes], bit: u64 = 1, at: Size = 0
  while at + pick_lanes <= places.size {
    invariant at % pick_lanes == 0 and at <= places.size
    invariant at == most_picked or bit == u64(1) <<% (at / pick_lanes)
    invariant has_bits_before(in_square, at, places, low, high)

    for k in 0..pick_lanes {
      in_square[k] |= if is_between(places[at + k], low, high) { bit } else { 0 }
    }

    bit = bit <<% 1
    at += pick_lanes
  }

  // Every index is written, and the count decides whether it stays, since a branch would be hard to
  // predict.
  var count: Size = 0
  for k in 0..pick_lanes {
    invariant count <= most_picked and are_in_reach(picked[..count], places, center, reach)
    invariant every i in 0..at {
      if i % pick_lanes < k and is_wanted(places[i], center, reach) { picked[..count].has(u16(i)) }
    }

    var rest = in_square[k]
    while rest != 0 {
      invariant count <= most_picked and are_in_reach(picked[..count], places, center, reach)
      invariant every i in 0..at {
        if (i % pick_lanes < k or (i % pick_lanes == k and not has_bit(rest, i / pick_lanes)))
            and is_wanted(places[i], center, reach) {
          picked[..count].has(u16(i))
        }
      }

      index = masks.first_set_bit(rest) * pick_lanes + k
      picked[count] = u16(index)
      count += Int(squared_distance(places[index], center) <= reach)
      rest = masks.clear_first_set_bit(rest)
    }
  }

  for index in at..places.size {
    picked[count] = u16(index)
    count += Int(squared_distance(places[index], center) <= reach)
  }

  count
}

// Tests both coordinates at once. `low` and `high` are the places of a square's opposite corners.
inline fn is_between(place: Int, low: Int, high: Int) -> Bool {
  ((place -% low) | (high -% place)) & (borrows | hidden) == 0
}
