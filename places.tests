import random
import ./id_table { blank }

fn any_spot(edit rng: random.Rng, side: Int) -> Spot {
  Spot { x: i32(max_extent - 1 - rng.below(side)), y: i32(rng.below(side)) }
}

test "the vector scans agree with reading one rider at a time" (seed: u32) {
  var rng = random.new(seed)
  side = [1, 20, max_extent][rng.below(3)]
  center = any_spot(edit rng, side)
  share_claimed = rng.float()
  riders = List.filled_by(
    min(rng.below(600), most_picked),
    _ => (any_spot(edit rng, side), rng.chance(share_claimed)),
  )
  all = riders.map(((spot, is_claimed)) => place_of(spot, is_claimed))
  expect all.map(place => (spot_of(place), is_hidden(place))) == riders

  wanted = 1 + rng.below(lanes)
  reach = reach_for(all, center, wanted)
  var expected = List<Int>()
  for index, (spot, is_claimed) in riders {
    if not is_claimed and spot.squared_distance(center) <= reach { expected.push(index) }
  }

  expect reach == hidden or expected.size >= wanted

  var picked = [u16(0); most_picked]
  count = pick(all, center, min(reach, hidden - 1), edit picked)
  expect picked[..count].map(index => Int(index)).sorted() == expected
}

test "an unused slot is never picked" {
  var picked = [u16(0); most_picked]
  center = Spot { x: i32(each(0, 9, max_extent - 1)), y: i32(each(0, 9, max_extent - 1)) }
  expect pick([blank; 20], center, each(0, 100, hidden - 1), edit picked) == 0
}
