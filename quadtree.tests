import random
import ./tiles { max_extent }

fn spot(x: Int, y: Int) -> Spot { Spot { x: i32(x), y: i32(y) } }

fn nearest_ids(tree: Quadtree, center: Spot, count: Int) -> List<Int> {
  var shortlist = Shortlist(center, Int.max_value(), count)
  tree.nominate_entries(edit shortlist)
  shortlist.finish().map(found => found.entry.rider)
}

test "a crowd can gather, move and leave, and is always found" (seed: u32) {
  var rng = random.new(seed)
  side = [1, 3, 100, max_extent - 50][rng.below(4)]
  spread = min(side, [1, 6, side][rng.below(3)])
  start = 50 + side - spread
  var tree = Quadtree(spot(50, 50), side), slots = Map<Int, Slot>(), spots = Map<Int, Spot>()

  for turn in 0..900 {
    id = turn % 150
    place = spot(start + rng.below(spread), start + rng.below(spread))
    if not spots.has(id) {
      tree.insert(Entry { spot: place, rider: id, version: 0 }, (rider, to) => {
        slots[rider] = to
      })

      spots[id] = place
    } else if turn / 150 % 3 == 1 {
      tree.shift(copy slots[id], place, (rider, to) => { slots[rider] = to })
      spots[id] = place
    } else {
      entry = tree.remove(copy slots[id], (rider, to) => { slots[rider] = to })
      expect entry.rider == id and entry.spot == spots.swap_remove(id)
    }

    if turn % 25 == 0 {
      center = if turn % 2 == 0 { place } else { spot(rng.below(side + 50), rng.below(side + 50)) }
      by_distance = spots.map((rider, at) => (at.squared_distance(center), rider)).sorted()
      expect nearest_ids(tree, center, 5) == by_distance.first_items(5).map(pair => pair.1)
    }
  }

  expect tree.root.quarters is none and tree.spare.size * 4 == tree.branches.size
}

test "ties at a crowded point go to the lowest ids, whatever they are" (seed: u32) {
  var rng = random.new(seed)
  first_id = [0, -100, Int.max_value() - 100][rng.below(3)]
  step = [1, -1, 1 << 56, 0x2545_f491_4f6c_dd1d][rng.below(4)]
  side = 1 + rng.below(2)
  var tree = Quadtree(spot(5, 5), side), slots = Map<Int, Slot>(), spots = Map<Int, Spot>()

  for turn in 0..600 {
    id = first_id +% rng.below(256) *% step
    place = spot(5 + rng.below(side), 5)
    if not spots.has(id) {
      tree.insert(Entry { spot: place, rider: id, version: 0 }, (rider, to) => {
        slots[rider] = to
      })

      spots[id] = place
    } else if rng.chance(0.7) {
      tree.shift(copy slots[id], place, (rider, to) => { slots[rider] = to })
      spots[id] = place
    } else {
      entry = tree.remove(copy slots[id], (rider, to) => { slots[rider] = to })
      expect entry.rider == id and entry.spot == spots.swap_remove(id)
    }

    if turn % 20 == 0 {
      center = spot(rng.below(12), 5)
      count = 1 + rng.below([4, 40, 300][rng.below(3)])
      by_distance = spots.map((rider, at) => (at.squared_distance(center), rider)).sorted()
      expect nearest_ids(tree, center, count) == by_distance.first_items(count).map(pair => pair.1)
    }
  }
}

test "no leaf holds much of a crowd, even one in a corner of a large cell" {
  var tree = Quadtree(spot(0, 0), 1_000_000)
  for id in 0..2500 {
    tree.insert(Entry { spot: spot(id % 50, id / 50), rider: id, version: 0 }, (_, _) => {})
  }

  expect tree.root.entries.is_empty()
  expect tree.branches.all(node => node.entries.size <= 2 * most_in_leaf)
}
