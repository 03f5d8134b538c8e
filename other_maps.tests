// A Grid that's used on a map of another layout.
import sim
import tasks
import ./tests/helpers { at, city, listed, passenger, town, two_riders }

type Call =
  | add
  | move
  | remove
  | sign_off
  | look_up
  | nearest
  | within
  | claim
  | claim_nearest
  | release
  | offer
  | offer_nearest
  | accept
  | decline
  | sweep

// Returns a town where rider 1 is claimed, 2 is free and 4 is on offer.
fn busy_town() -> List<Stripe> {
  var stripes = new(town)
  with Stripes = edit stripes {
    grid = Grid.open()
    for rider in 1..=2 { grid.add(rider, at(5, 5)) }
    _ = grid.claim_nearest(at(5, 5), 0)
    grid.add(4, at(6, 6))
    _ = grid.offer_nearest(at(6, 6), 0, 15s)
  }

  stripes
}

// Makes a call that a Grid of the busy town's own would answer, if `place` is in the town.
// `position` is for a sighting, a claim or an offer.
fn make_call(grid: Grid, call: Call, place: Point, position: Point) {
  offer = Offer { rider: 4, position, deadline: Clock.monotonic() + 15s, version: 1 }
  match call {
    :add => grid.add(3, place)
    :move => grid.move(2, place)
    :remove => grid.remove(2)
    :sign_off => _ = grid.sign_off(2)
    :look_up => _ = grid.look_up(2)
    :nearest => _ = grid.nearest(place, 1, 5)
    :within => _ = grid.within(place, 5)
    :claim => _ = grid.claim(Sighting { rider: 2, position, version: 0 })
    :claim_nearest => _ = grid.claim_nearest(place, 5)
    :release => grid.release(Claim { rider: 1, position, version: 1 })
    :offer => _ = grid.offer(Sighting { rider: 2, position, version: 0 }, 15s)
    :offer_nearest => _ = grid.offer_nearest(place, 5, 15s)
    :accept => _ = grid.accept(offer)
    :decline => grid.decline(offer)
    :sweep => _ = grid.sweep()
  }
}

// The town is provided outside the isolated task, as a server's maps are. A panic partway through a
// change to it would end the whole run.
fn expect_only_a_panic(layout: Layout, call: Call, place: Point, position: Point) {
  grid = with Stripes = new(layout) { Grid.open() }
  before = busy_town()
  var stripes = copy before
  with Stripes = edit stripes {
    sim.allow_panics(1)
    expect tasks.isolated(() => make_call(grid, call, place, position)) fails tasks.StopReport {
      reason: :panic,
      ..,
    }
  }

  for key, stripe in stripes { expect stripe.is_like(before[key]) }
}

// A table of ids has no `==`, so this looks in those for the ids that the calls name.
fn Stripe.is_like(self, other: Stripe) -> Bool {
  named = [1, 2, 3, 4]
  named.all(id => @cell.get(id) == other.cell.get(id)) and match (@role, other.role) {
    (:unused_cell, :unused_cell) => true
    (:cell(a), :cell(b)) => a == b
    (:lane(a), :lane(b)) => a == b
    (:block(a), :block(b)) => a == b
    (:home(a), :home(b)) => a.gate == b.gate
      and named.all(
        id => a.address_book.inside.stripe_of(id) == b.address_book.inside.stripe_of(id)
      )
    else => false
  }
}

test "a Grid can't be used on a map with another layout" {
  call = each(Call.all)

  // A position that's off the map sends a claim or a release by way of the rider's home.
  position = each(at(5, 5), at(-1, -1))
  with Stripes = busy_town() { make_call(Grid.open(), call, at(5, 5), position) }

  layout = each(
    Layout { ..town, width: 46 },
    Layout { ..town, height: 9 },
    Layout { ..town, cell_side: 20 },
  )
  expect_only_a_panic(layout, call, at(5, 5), position)
}

type Length = Int where 1 <= it <= 90

// The other map's cells have the keys of every kind of stripe in the town, and of none.
test "a Grid of any other layout ends only its call's task, and leaves the map as it was" (
  width: Length,
  height: Length,
  cell_side: Length,
  call: Call,
  x: u8,
  y: u8,
) {
  layout = Layout { width, height, cell_side }
  place = at(x % width, y % height)
  if layout != town { expect_only_a_panic(layout, call, place, place) }
}

test "a Grid from another map doesn't panic in a call that never reaches this one" {
  stranger = with Stripes = new(Layout { width: 100, height: 100, cell_side: 10 }) { Grid.open() }
  with Stripes = new(city) {
    grid = two_riders()
    expect stranger.add(3, passenger) fails :off_map(_)
    expect stranger.nearest(at(5, 5), 0, 500).is_empty()
    expect stranger.offer_nearest(at(5, 5), 500, 0s) fails :bad_answer_time(_)
    expect listed(grid) == [1, 2]
  }
}

test "a ride that ends in one city doesn't free the rider with that id in another" {
  (stranger, ride) = with Stripes = new(Layout { ..town, width: 90 }) {
    grid = Grid.open()
    grid.add(1, at(5, 5))
    (grid, try grid.claim_nearest(at(5, 5), 0))
  }

  with Stripes = new(town) {
    grid = Grid.open()
    grid.add(1, at(5, 5))
    held = try grid.claim_nearest(at(5, 5), 0)
    expect held == ride  // So only the Grid's layout can tell the two apart.

    sim.allow_panics(1)
    expect tasks.isolated(() => stranger.release(ride)) fails tasks.StopReport(_)
    expect grid.look_up(1) == :claimed(held)
    expect grid.claim_nearest(at(5, 5), 100) is none
    grid.release(held)
  }
}
