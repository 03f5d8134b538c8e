import random

type Id = Int where 0 <= it < 4
type Second = Int where 0 <= it < 4

type Step =
  | admit(Id, u8, u8, Second?)
  | evict(Id)
  | shift(Id, u8, u8)
  | toggle_claim(Id)
  | offer(Id, Second)
  | answer(Id, Bool, Second)
  | lapse(Id, Second)
  | lapse_some(Second)

fn time(second: Int) -> MonotonicTime { MonotonicTime.distant_past() + 1s * second }

// Tries a change, which should leave the rider with this hold, or be refused if there's none.
fn expect_change(edit cell: Cell, id: Int, edit rider: Rider, change: Change, hold: Hold?) {
  expect cell.apply(id, change, rider.version - 1) fails OutOfDate {}
  if hold is some(next) {
    rider = Rider { ..rider, version: rider.version + 1, hold: next }
    expect cell.apply(id, change, rider.version - 1) == rider
  } else {
    expect cell.apply(id, change, rider.version) fails OutOfDate {}
  }
}

fn is_late(rider: Rider, second: Int) -> Bool {
  rider.hold is :offered(deadline) and time(second) >= deadline
}

fn plain_lapse(edit rider: Rider, second: Int) {
  if is_late(rider, second) {
    rider = Rider { ..rider, version: rider.version + 1, hold: :free }
  }
}

fn spot(x: Int, y: Int) -> Spot { Spot { x: i32(x), y: i32(y) } }

// The riders that a search of the whole cell finds.
fn found_riders(cell: Cell) -> Map<Int, Rider> {
  var shortlist = Shortlist(spot(0, 0), Int.max_value(), Int.max_value())
  cell.nominate_free_riders(edit shortlist)
  Map.of(shortlist.finish(), found => {
    (found.entry.rider, Rider { spot: found.entry.spot, version: found.entry.version })
  })
}

test "a cell agrees with a plain map of riders" (steps: List<Step>) {
  var cell = Cell(), model = Map<Int, Rider>()
  for version, step in steps {
    match step {
      :admit(id, x, y, deadline) => if not model.has(id) {
        model[id] = Rider { spot: spot(x, y), version }
        if deadline is some(second) { model[id].hold = :offered(time(second)) }
        cell.admit(id, model[id])
      }
      :evict(id) => expect cell.evict(id) == model.swap_remove(id)
      :shift(id, x, y) => {
        expect cell.shift(id, spot(x, y)) == model.has(id)
        if model.has(id) { model[id].spot = spot(x, y) }
      }
      :toggle_claim(id) => if edit model.get(id) is some(rider) {
        match rider.hold {
          :free => expect_change(edit cell, id, edit rider, :claim, :claimed)
          :claimed => expect_change(edit cell, id, edit rider, :release, :free)
          :offered(_) => for change in [Change.claim, Change.release] {
            expect_change(edit cell, id, edit rider, change, none)
          }
        }
      }
      :offer(id, second) => if edit model.get(id) is some(rider) {
        hold: Hold? = if rider.hold is :free { :offered(time(second)) } else { none }
        expect_change(edit cell, id, edit rider, :offer(time(second)), hold)
      }
      :answer(id, is_yes, second) => if edit model.get(id) is some(rider) {
        is_open = rider.hold is :offered(_) and not is_late(rider, second)
        change: Change = if is_yes { :accept(time(second)) } else { :decline(time(second)) }
        hold: Hold? = if not is_open { none } else if is_yes { :claimed } else { :free }
        expect_change(edit cell, id, edit rider, change, hold)
      }
      :lapse(id, second) => {
        if edit model.get(id) is some(rider) { plain_lapse(edit rider, second) }
        expect cell.lapse(id, time(second)) == model.get(id)
      }
      :lapse_some(second) => {
        for id in model.keys() { plain_lapse(edit model[id], second) }
        cell.lapse_some(time(second))
      }
    }

    expect found_riders(cell) == model.filter((_, rider) => rider.hold is :free)
    expect cell.is_empty_for_searches() == model.all((_, rider) => rider.hold is :claimed)
    for id in 0..4 { expect cell.get(id) == model.get(id) }
    for second in 0..4 {
      expect cell.has_overdue_offer(time(second)) == model.any((_, rider) => is_late(rider, second))
    }
  }
}

test "a crowd is found before, while and after it has a quadtree" {
  var rng = random.new(1), cell = Cell(), model = Map<Int, Rider>()
  for turn in 0..8000 {
    id = turn % 4000
    if turn < 4000 {
      model[id] = Rider { spot: spot(rng.below(99), rng.below(99)), version: 0 }
      cell.admit(id, model[id])
      if cell.needs_index() { cell.index(spot(0, 0), 99) }
    } else {
      expect cell.evict(id) == model.swap_remove(id)
    }

    other = rng.below(4000)
    if edit model.get(other) is some(rider) {
      rider.spot = spot(rng.below(99), rng.below(99))
      expect cell.shift(other, rider.spot)
      change: Change = if rider.hold is :claimed { :release } else { :claim }
      rider = Rider {
        ..rider,
        version: rider.version + 1,
        hold: if change is :claim { :claimed } else { :free },
      }

      expect cell.apply(other, change, rider.version - 1) == rider
    }

    if turn == 4000 { expect cell.crowd is not none }
    if turn % 200 == 0 {
      expect_nearest(cell, model, spot(rng.below(120), rng.below(120)))
    }
  }

  expect cell.crowd is none
}

test "a crowd's offers lapse a batch at a time, and its quadtree gets those riders back" {
  var cell = Cell(), model = Map<Int, Rider>()
  for id in 0..4000 {
    model[id] = Rider { spot: spot(id % 99, id / 99), version: 0 }
    cell.admit(id, model[id])
    if cell.needs_index() { cell.index(spot(0, 0), 99) }
    expect_change(edit cell, id, edit model[id], :offer(time(id % 2)), :offered(time(id % 2)))
  }

  expect_change(edit cell, 1, edit model[1], :accept(time(0)), :claimed)
  expect_change(edit cell, 3, edit model[3], :decline(time(0)), :free)
  cell.lapse_some(time(0))
  expect cell.crowd is not none and found_riders(cell).size == 1 + most_lapsed_at_once

  while cell.has_overdue_offer(time(0)) { cell.lapse_some(time(0)) }
  for id in 0..4000 { plain_lapse(edit model[id], 0) }
  expect found_riders(cell) == model.filter((_, rider) => rider.hold is :free)
}

fn expect_nearest(cell: Cell, model: Map<Int, Rider>, center: Spot) {
  var shortlist = Shortlist(center, Int.max_value(), 8)
  cell.nominate_free_riders(edit shortlist)
  free = model.filter_map((id, rider) => rider.entry(id))
  expected = free.sorted_by(entry => (entry.spot.squared_distance(center), entry.rider))
  expect shortlist.finish().map(found => found.entry) == expected.first_items(8)
}
