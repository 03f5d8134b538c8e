// A *place* is a rider's spot, and whether they're claimed, in one number. A search reads all of a
// cell's places with vector instructions, which costs less than keeping them in any order would.
import masks
import ./tiles { Spot, max_extent }

const y_shift = 30
const coordinate_mask = max_extent - 1

// This bit is set for a claimed rider, and in a table's unused slots. It's also more than the
// square of any distance on a map, so adding it to one puts the place out of every search's reach.
pub const hidden = 1 << 62

// How many places are read at once.
pub const lanes = 16

pub inline fn place_of(spot: Spot, is_claimed: Bool) -> Int {
  Int(spot.x) | (Int(spot.y) << y_shift) | (Int(is_claimed) * hidden)
}

pub inline fn spot_of(place: Int) -> Spot {
  Spot { x: i32(place & coordinate_mask), y: i32((place >> y_shift) & coordinate_mask) }
}

pub inline fn is_hidden(place: Int) -> Bool { place & hidden != 0 }

inline fn squared_distance(place: Int, center: Spot) -> Int {
  across = (place & coordinate_mask) - Int(center.x)
  down = ((place >> y_shift) & coordinate_mask) - Int(center.y)
  (across * across + down * down) | (place & hidden)
}

// Returns a squared distance within which there are at least `count` free riders, and usually few
// more. If it can't find one, it returns `hidden`.
pub simd fn reach_for(places: [Int], center: Spot, count: Int) -> Int {
  // Each lane finds the nearest of its own places, so these are all of different riders.
  var nearest = [hidden; lanes], at: Size = 0
  while at + lanes <= places.size {
    for k in 0..lanes {
      nearest[k] = min(nearest[k], squared_distance(places[at + k], center))
    }

    at += lanes
  }

  var ranks = [0; lanes]
  for other in 0..lanes {
    for k in 0..lanes { ranks[k] += Int(nearest[other] <= nearest[k]) }
  }

  var reach = hidden
  for k in 0..lanes {
    reach = min(reach, if ranks[k] >= count { nearest[k] } else { hidden })
  }

  reach
}

// Writes the index of each free rider's place that's within reach, from `start` on, until `picked`
// is nearly full. Returns how many it wrote, and where to go on from.
pub simd fn pick(
  places: [Int],
  start: Size,
  center: Spot,
  reach: Int,
  edit picked: [Size; 64],
) -> (Size, Size) {
  require reach < hidden

  var count: Size = 0, at = start
  while at + lanes <= places.size {
    var found = u64(masks.bitmask_x16(k => squared_distance(places[at + k], center) <= reach))

    // Most rows have one or none, so the first is written without a branch that's hard to predict.
    loop {
      picked[count] = at + masks.first_set_bit(found)
      count += Int(found != 0)
      found = masks.clear_first_set_bit(found)
      if found == 0 { break }
    }

    at += lanes
    if count + lanes > picked.size { return (count, at) }
  }

  for last in at..places.size {
    picked[count] = last
    count += Int(squared_distance(places[last], center) <= reach)
  }

  (count, places.size)
}
