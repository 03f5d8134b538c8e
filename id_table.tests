import random

fn row_of(table: IdTable<2>, id: Int) -> (Int, Int)? {
  slot = try table.find(id)
  (table.value(0, slot), table.value(1, slot))
}

test "a table agrees with a Map as it fills and empties" (seed: u32, stride: Int) {
  var rng = random.new(seed), table = IdTable<2>(), model = Map<Int, (Int, Int)>()
  id_count = [3, 12, 200][rng.below(3)]
  for turn in 0..600 {
    // Now and then it's the id that marks the unused slots.
    id = if rng.below(50) == 0 { table.vacant } else { rng.below(id_count) *% (stride | 1) }
    expect row_of(table, id) == model.get(id)
    is_filling = rng.below(600) > turn
    match table.find(id) {
      none => if is_filling {
        table.add(id, [turn, -turn])
        model[id] = (turn, -turn)
      }
      some(slot) => if not is_filling {
        table.remove(slot)
        model.swap_remove(id)
      }
    }

    expect table.size() == model.size
  }

  expect table.column(0).count(value => value != blank) == model.size
  for id, row in model {
    expect row_of(table, id) == row
    table.remove(try table.find(id))
  }

  expect table.slots <= fewest_slots
}
