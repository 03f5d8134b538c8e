type Id = Int where 0 <= it < 4
type Step = admit(Id, u8, u8) | evict(Id) | shift(Id, u8, u8) | toggle_claim(Id)

fn spot(x: Int, y: Int) -> Spot { Spot { x: i32(x), y: i32(y) } }

// The riders that a search of the whole cell finds.
fn offered(cell: Cell) -> Map<Int, Rider> {
  var shortlist = Shortlist(spot(0, 0), Int.max_value(), Int.max_value())
  cell.offer_riders(edit shortlist)
  Map.of(shortlist.finish(), found => {
    (found.entry.rider, Rider { spot: found.entry.spot, version: found.entry.version })
  })
}

test "a cell agrees with a plain map of riders" (steps: List<Step>) {
  var cell = Cell(spot(0, 0), 256), model = Map<Int, Rider>()
  for version, step in steps {
    match step {
      :admit(id, x, y) => if not model.has(id) {
        model[id] = Rider { spot: spot(x, y), version }
        cell.admit(id, model[id])
      }
      :evict(id) => expect cell.evict(id) == model.swap_remove(id)
      :shift(id, x, y) => {
        expect cell.shift(id, spot(x, y)) == model.has(id)
        if model.has(id) { model[id].spot = spot(x, y) }
      }
      :toggle_claim(id) => if edit model.get(id) is some(rider) {
        change: Change = if rider.is_claimed { :release } else { :claim }
        expect cell.apply(id, change, rider.version - 1) fails OutOfDate {}
        rider = Rider { ..rider, version: rider.version + 1, is_claimed: not rider.is_claimed }
        expect cell.apply(id, change, rider.version - 1) == rider
      }
    }

    expect offered(cell) == model.filter((_, rider) => not rider.is_claimed)
    for id in 0..4 { expect cell.get(id) == model.get(id) }
  }
}
