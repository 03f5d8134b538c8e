import random

const origin = Spot { x: 0, y: 0 }

// Nominates each rider at a distance along the x axis, and returns the list in the same form.
fn listed(nominees: [(Int, Int)], radius: Int, limit: Int) -> List<(Int, Int)> {
  var shortlist = Shortlist(origin, radius * radius, limit)
  for (rider, x) in nominees {
    shortlist.nominate(Entry { spot: Spot { x: i32(x), y: 0 }, rider, version: 0 })
    if (rider + x) % 3 == 0 { shortlist.tidy() }
  }

  shortlist.finish().map(found => (found.entry.rider, Int(found.entry.spot.x)))
}

fn plainly_listed(nominees: [(Int, Int)], radius: Int, limit: Int) -> List<(Int, Int)> {
  var seen = Set<Int>(), found = List<(Int, Int)>()
  for (rider, x) in nominees.sorted_by(nominee => (nominee.1, nominee.0)) {
    if x <= radius and found.size < limit and seen.add(rider) { found.push((rider, x)) }
  }

  found
}

test "the radius is inclusive, and ties go to the lower id" {
  expect listed([(9, 5), (4, 6), (2, 5), (-1, 0)], 5, each(4, 100)) == [(-1, 0), (2, 5), (9, 5)]
  expect listed([(9, 5), (2, 5), (3, 5)], 5, 1) == [(2, 5)]
}

test "a rider who is nominated twice takes one place, the nearer" {
  expect listed([(1, 3), (1, 1), (2, 4), (1, 9)], 10, each(2, 100)) == [(1, 1), (2, 4)]
}

test "a shortlist agrees with sorting every nominee and keeping each rider's nearest" (seed: u32) {
  var rng = random.new(seed)
  limit = rng.choice([1, 2, 5, 32, 33, 40]) else panic("there are choices")
  nominees = List.filled_by(rng.below(300), _ => (rng.below(120), rng.below(60)))
  expect listed(nominees, 50, limit) == plainly_listed(nominees, 50, limit)
}
