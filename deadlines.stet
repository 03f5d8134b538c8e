// The deadlines of the offers that are open in one cell, by rider and in the order that they come.
import sorted { SortedMap }

// A cell with no offers has no index, so it pays only for this pointer.
pub type Deadlines { index: Box<Index>? }

type Index { by_rider: Map<Int, MonotonicTime>, in_order: SortedMap<(MonotonicTime, Int), ()> }
  claim @in_order.is_valid()
  claim every id: Int {
    every deadline: MonotonicTime {
      @in_order.has((deadline, id)) == (@by_rider.get(id) == deadline)
    }
  }

pub fn Deadlines.new() -> Deadlines {
  claim every id: Int { result.of(id) is none }

  Deadlines { index: none }
}

pub inline fn Deadlines.of(self, id: Int) -> MonotonicTime? { (try @index).by_rider.get(id) }

pub inline fn Deadlines.is_empty(self) -> Bool {
  claim if result {
    every id: Int { @of(id) is none }
  }

  @index is none
}

pub fn Deadlines.add(edit self, id: Int, deadline: MonotonicTime) {
  proved require @of(id) is none
  claim @of(id) == deadline
  claim every other: Int { other == id or @of(other) == (old self).of(other) }

  var index = @index.take() else Box.of(Index { by_rider: Map(), in_order: SortedMap() })
  index.by_rider[id] = deadline
  _ = index.in_order.put((deadline, id), ())
  @index = index
}

pub fn Deadlines.remove(edit self, id: Int) {
  claim @of(id) is none
  claim every other: Int { other == id or @of(other) == (old self).of(other) }

  edit index = @index else return
  if index.by_rider.swap_remove(id) is some(deadline) { _ = index.in_order.remove((deadline, id)) }
  if index.by_rider.is_empty() { @index = none }
}

// Returns a rider whose deadline has come, if there is one.
pub inline fn Deadlines.first_due(self, now: MonotonicTime) -> Int? {
  claim if result is some(id) {
    @of(id) is some(deadline) and deadline <= now
  } else {
    every id: Int {
      if @of(id) is some(deadline) { now < deadline }
    }
  }

  (deadline, id) = (try (try @index).in_order.first()).key
  if deadline <= now { id } else { none }
}
