import random

type Id = Int where 0 <= it < 4
type Step = admit(Id, u8, u8) | evict(Id) | shift(Id, u8, u8) | toggle_claim(Id)

fn spot(x: Int, y: Int) -> Spot { Spot { x: i32(x), y: i32(y) } }

// The riders that a search of the whole cell finds.
fn offered(cell: Cell) -> Map<Int, Rider> {
  var shortlist = Shortlist(spot(0, 0), Int.max_value(), Int.max_value())
  cell.offer_riders(edit shortlist)
  Map.of(shortlist.finish(), found => {
    (found.entry.rider, Rider { spot: found.entry.spot, version: found.entry.version })
  })
}

test "a cell agrees with a plain map of riders" (steps: List<Step>) {
  var cell = Cell(), model = Map<Int, Rider>()
  for version, step in steps {
    match step {
      :admit(id, x, y) => if not model.has(id) {
        model[id] = Rider { spot: spot(x, y), version }
        cell.admit(id, model[id])
      }
      :evict(id) => expect cell.evict(id) == model.swap_remove(id)
      :shift(id, x, y) => {
        expect cell.shift(id, spot(x, y)) == model.has(id)
        if model.has(id) { model[id].spot = spot(x, y) }
      }
      :toggle_claim(id) => if edit model.get(id) is some(rider) {
        change: Change = if rider.hold is :claimed { :release } else { :claim }
        expect cell.apply(id, change, rider.version - 1) fails OutOfDate {}
        rider = Rider {
          ..rider,
          version: rider.version + 1,
          hold: if change is :claim { :claimed } else { :free },
        }

        expect cell.apply(id, change, rider.version - 1) == rider
      }
    }

    expect offered(cell) == model.filter((_, rider) => rider.hold is :free)
    for id in 0..4 { expect cell.get(id) == model.get(id) }
  }
}

test "a crowd is found before, while and after it has a quadtree" {
  var rng = random.new(1), cell = Cell(), model = Map<Int, Rider>()
  for turn in 0..8000 {
    id = turn % 4000
    if turn < 4000 {
      model[id] = Rider { spot: spot(rng.below(99), rng.below(99)), version: 0 }
      cell.admit(id, model[id])
      if cell.needs_index() { cell.index(spot(0, 0), 99) }
    } else {
      expect cell.evict(id) == model.swap_remove(id)
    }

    other = rng.below(4000)
    if edit model.get(other) is some(rider) {
      rider.spot = spot(rng.below(99), rng.below(99))
      expect cell.shift(other, rider.spot)
      change: Change = if rider.hold is :claimed { :release } else { :claim }
      rider = Rider {
        ..rider,
        version: rider.version + 1,
        hold: if change is :claim { :claimed } else { :free },
      }

      expect cell.apply(other, change, rider.version - 1) == rider
    }

    if turn == 4000 { expect cell.crowd is not none }
    if turn % 200 == 0 {
      expect_nearest(cell, model, spot(rng.below(120), rng.below(120)))
    }
  }

  expect cell.crowd is none
}

fn expect_nearest(cell: Cell, model: Map<Int, Rider>, center: Spot) {
  var shortlist = Shortlist(center, Int.max_value(), 8)
  cell.offer_riders(edit shortlist)
  free = model.filter_map((id, rider) => rider.entry(id))
  expected = free.sorted_by(entry => (entry.spot.squared_distance(center), entry.rider))
  expect shortlist.finish().map(found => found.entry) == expected.first_items(8)
}
