// A *place* is a rider's spot, and whether they're claimed, in one number. A search reads all of a
// cell's places with vector instructions, which costs less than keeping them in any order would.
import masks
import ./tiles { Spot, max_extent }

// Each coordinate has a spare bit above it, which a subtraction sets if that coordinate goes
// negative.
const y_shift = 31
const borrows = max_extent | (max_extent << y_shift)
const coordinate_mask = max_extent - 1

// This bit is set for a claimed rider, and in a table's unused slots. It's also more than the
// square of any distance on a map, so adding it to one puts the place out of every search's reach.
pub const hidden = 1 << 62

// How many places `reach_for` and `pick` read at once.
pub const lanes = 16
const pick_lanes = 8

pub const most_picked = 64 * pick_lanes

pub inline fn place_of(spot: Spot, is_claimed: Bool) -> Int {
  Int(spot.x) | (Int(spot.y) << y_shift) | (Int(is_claimed) * hidden)
}

pub inline fn spot_of(place: Int) -> Spot {
  Spot { x: i32(place & coordinate_mask), y: i32((place >> y_shift) & coordinate_mask) }
}

pub inline fn is_hidden(place: Int) -> Bool { place & hidden != 0 }

pub inline fn squared_distance(place: Int, center: Spot) -> Int {
  across = (place & coordinate_mask) - Int(center.x)
  down = ((place >> y_shift) & coordinate_mask) - Int(center.y)
  (across * across + down * down) | (place & hidden)
}

// Returns a squared distance within which there are at least `count` free riders, and usually few
// more. If it can't find one, it returns `hidden`.
pub simd fn reach_for(places: [Int], center: Spot, count: Int) -> Int {
  // Each lane finds the nearest of its own places, so these are all of different riders.
  var nearest = [hidden; lanes], at: Size = 0
  while at + lanes <= places.size {
    for k in 0..lanes {
      nearest[k] = min(nearest[k], squared_distance(places[at + k], center))
    }

    at += lanes
  }

  var ranks = [0; lanes]
  for other in 0..lanes {
    for k in 0..lanes { ranks[k] += Int(nearest[other] <= nearest[k]) }
  }

  var reach = hidden
  for k in 0..lanes {
    reach = min(reach, if ranks[k] >= count { nearest[k] } else { hidden })
  }

  reach
}

// Writes the index of each free rider's place that's within reach, in no particular order, and
// returns how many there are.
pub simd fn pick(places: [Int], center: Spot, reach: Int, edit picked: [u16; most_picked]) -> Size {
  require places.size <= most_picked, 0 <= reach < hidden

  // The square around the circle is far quicker to test, and rules out nearly as many.
  radius = reach.isqrt()
  low = max(center.x - radius, 0) | (max(center.y - radius, 0) << y_shift)
  high =
    min(center.x + radius, coordinate_mask) | (min(center.y + radius, coordinate_mask) << y_shift)

  // Each lane has a bit for each of its own places, which is set if it's in the square.
  var in_square = [u64(0); pick_lanes], bit: u64 = 1, at: Size = 0
  while at + pick_lanes <= places.size {
    for k in 0..pick_lanes {
      outside = ((places[at + k] -% low) | (high -% places[at + k])) & (borrows | hidden)
      in_square[k] |= if outside == 0 { bit } else { 0 }
    }

    bit = bit <<% 1
    at += pick_lanes
  }

  // Every index is written, and the count decides whether it stays, since a branch would be hard to
  // predict.
  var count: Size = 0
  for k in 0..pick_lanes {
    var rest = in_square[k]
    while rest != 0 {
      index = masks.first_set_bit(rest) * pick_lanes + k
      picked[count] = u16(index)
      count += Int(squared_distance(places[index], center) <= reach)
      rest = masks.clear_first_set_bit(rest)
    }
  }

  for index in at..places.size {
    picked[count] = u16(index)
    count += Int(squared_distance(places[index], center) <= reach)
  }

  count
}
