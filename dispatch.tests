// Claims and releases, and dispatches to riders who move just as they are chosen.
import sim
import ./tests/helpers { at, city, ids, town }

with Stripes = new(town)

test "a claim follows its rider, who is hidden until they're released" {
  grid = Grid.open()
  grid.add(1, at(5, 5))
  sighting = grid.within(at(5, 5), 0)[0]
  grid.move(1, at(25, 25))
  held = grid.claim(sighting) else panic("a move doesn't spoil a sighting")
  expect held.position == at(25, 25) and grid.look_up(1) == :claimed(held)

  grid.move(1, at(35, 5))
  expect grid.claim(sighting) is none and grid.claim_nearest(at(5, 5), 100) is none
  expect grid.remove(1) fails :claimed(1)

  grid.release(held)
  expect ids(grid.within(at(35, 5), 0)) == [1]
}

test "a claim and a release work whatever position they carry" {
  grid = Grid.open()
  grid.add(1, at(5, 5))
  position = each(at(5, 5), at(44, 39), at(-1, 0), at(Int.max_value(), Int.min_value()))
  sighting = grid.within(at(5, 5), 0)[0]
  held = try grid.claim(Sighting { ..sighting, position })
  expect held.position == at(5, 5)
  grid.release(Claim { ..held, position })
  expect ids(grid.within(at(5, 5), 0)) == [1]
}

test "anyone may release a claim from look_up, which ends the first dispatcher's hold" {
  grid = Grid.open()
  grid.add(1, at(5, 5))
  first = try grid.claim_nearest(at(5, 5), 0)
  other = Grid.open()
  some(:claimed(found)) = other.look_up(1) else panic("the rider is claimed")
  other.release(found)
  expect ids(grid.within(at(5, 5), 0)) == [1]
  expect grid.release(first) fails :already_released(1)
}

test "an old sighting or claim does nothing to the rider's next dispatcher" {
  grid = Grid.open()
  grid.add(1, at(5, 5))
  sighting = grid.within(at(5, 5), 0)[0]
  first = grid.claim(sighting) else panic("the rider is free")
  grid.release(first)
  if each(false, true) {
    grid.remove(1)
    grid.add(1, at(5, 5))
  }

  expect grid.claim(sighting) is none
  second = grid.claim_nearest(at(5, 5), 0) else panic("the rider is free again")
  expect grid.release(first) fails :already_released(1)
  expect grid.look_up(1) == :claimed(second)
}

// Stands between a dispatch and the map, and makes some moves just before its first try at a claim.
type Meanwhile { grid: Grid, moves: List<(Int, Point)> }

Meanwhile is Stripes {
  fn apply(
    edit self,
    cell: Int,
    layout: Layout,
    id: Int,
    change: Change,
    seen_version: Int,
    posted: Size,
  ) -> Rider? fails OutOfDate | Unmarked | WrongMap {
    for (rider, position) in replace(edit @moves, []) {
      @grid.move(rider, position) catch refusal { panic("{refusal}") }
    }

    Stripes.apply(cell, layout, id, change, seen_version, posted)
  }

  forward open_grid,
    begin_search,
    end_search,
    earliest_search,
    recent_horizon,
    keep_horizon,
    sweep,
    book_sweep,
    due_sweeps,
    cross_off,
    address,
    get,
    read_cell,
    read_block,
    post,
    unmark,
    shift,
    lapse,
    lapse_some,
    issue_ticket,
    cancel_ticket,
    begin_adding,
    begin_moving,
    begin_removing,
    begin_signing_off,
    open_trip,
    arrive,
    record,
    close,
    leave_old_entry,
    end_ride
}

// Dispatches within 500 of (1000, 1000), by a claim or by an offer, with these moves
// between its first search and its try.
fn dispatch(grid: Grid, by_offer: Bool, take moves: List<(Int, Point)>) -> (Int, Point)? {
  with Stripes = Meanwhile { grid, moves } {
    if by_offer {
      grid.offer_nearest(at(1000, 1000), 500, 15s).map(won => (won.rider, won.position))
    } else {
      grid.claim_nearest(at(1000, 1000), 500).map(won => (won.rider, won.position))
    }
  }
}

test "a dispatch passes over a rider who has left its radius, and leaves them as they were"
    with Stripes = new(city) {
  grid = Grid.open()
  grid.add(1, at(1010, 1000))
  sighting = grid.within(at(1010, 1000), 0)[0]
  has_second = each(true, false)
  if has_second { grid.add(2, at(1000, 1500)) }

  won = dispatch(grid, each(false, true), [(1, at(15_000, 15_000))])
  expect if has_second { won == (2, at(1000, 1500)) } else { won is none }
  expect grid.within(at(15_000, 15_000), 0)
    == [Sighting { ..sighting, position: at(15_000, 15_000) }]
  expect grid.claim(sighting)?.position == at(15_000, 15_000)
}

test "one step over the radius is outside it, even in the same cell" with Stripes = new(city) {
  grid = Grid.open()
  grid.add(1, at(1300, 1400))
  by_offer = each(false, true)
  expect dispatch(grid, by_offer, [(1, at(1301, 1400))]) is none

  grid.move(1, at(1300, 1400))
  expect dispatch(grid, by_offer, []) == (1, at(1300, 1400))
}

test "a rider who has moved inside the radius is dispatched, though another is now nearer"
    with Stripes = new(city) {
  grid = Grid.open()
  grid.add(1, at(1010, 1000))
  grid.add(2, at(1000, 1100))
  expect dispatch(grid, each(false, true), [(1, at(1300, 1400))]) == (1, at(1300, 1400))
}

test "a claim of a sighting isn't bound by the radius of its search" with Stripes = new(city) {
  grid = Grid.open()
  grid.add(1, at(1010, 1000))
  sightings = grid.nearest(at(1000, 1000), 1, 500)
  expect ids(sightings) == [1]

  grid.move(1, at(15_000, 15_000))
  won = try grid.claim(sightings[0])
  expect won.rider == 1 and won.position == at(15_000, 15_000)
}

test "an accept that read the clock in time is too late once any call has found the lapse"
    with Stripes = new(city) {
  grid = Grid.open()
  grid.add(1, at(1010, 1000))
  offer = try grid.offer(grid.within(at(1000, 1000), 500)[0], 15s)
  in_time = Clock.monotonic()
  sim.sleep(15s)
  finder = each(0..6)
  match finder {
    0 => {}
    1 => expect ids(grid.within(at(1000, 1000), 500)) == [1]
    2 => expect grid.look_up(1) is some(:free(_))
    3 => expect grid.accept(offer) fails :already_ended(1)
    4 => expect grid.sign_off(1) is :free(_)
    else => expect grid.decline(offer) fails :already_ended(1)
  }

  // This is the rest of that accept.
  expect (grid.try_apply(1, offer.position, :accept(in_time), offer.version) is none)
    == (finder > 0)
}
