import random

fn any_spot(edit rng: random.Rng, side: Int) -> Spot {
  Spot { x: i32(max_extent - 1 - rng.below(side)), y: i32(rng.below(side)) }
}

test "the vector scans agree with reading one rider at a time" (seed: u32) {
  var rng = random.new(seed)
  side = [1, 20, max_extent][rng.below(3)]
  center = any_spot(edit rng, side)
  share_claimed = rng.float()
  riders =
    List.filled_by(rng.below(300), _ => (any_spot(edit rng, side), rng.chance(share_claimed)))
  all = riders.map(((spot, is_claimed)) => place_of(spot, is_claimed))
  expect all.map(place => (spot_of(place), is_hidden(place))) == riders

  wanted = 1 + rng.below(lanes)
  reach = reach_for(all, center, wanted)
  var expected = List<Int>()
  for index, (spot, is_claimed) in riders {
    if not is_claimed and spot.squared_distance(center) <= reach { expected.push(index) }
  }

  expect reach == hidden or expected.size >= wanted

  var found = List<Int>(), picked: [Size; 64] = [0; 64], start: Size = 0
  while start < all.size {
    (count, next) = pick(all, start, center, min(reach, hidden - 1), edit picked)
    for index in picked[..count] { found.push(index) }
    start = next
  }

  expect found == expected
}
