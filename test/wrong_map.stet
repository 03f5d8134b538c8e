// Checks in a built program that a Grid from another map ends only the isolated task that uses it.
import rider_grid { Claim, Grid, Layout, Offer, Point, Sighting }
import tasks
import ./support/crew { Broken }

const town = Layout { width: 200, height: 100, cell_side: 10 }
const stand = Point { x: 5, y: 5 }

type Call =
  | add
  | move
  | remove
  | sign_off
  | look_up
  | nearest
  | within
  | claim
  | claim_nearest
  | release
  | offer
  | offer_nearest
  | accept
  | decline
  | sweep

fn make_call(grid: Grid, call: Call, held: Claim, offer: Offer, sighting: Sighting) {
  match call {
    :add => grid.add(4, stand)
    :move => grid.move(3, Point { x: 55, y: 55 })
    :remove => grid.remove(3)
    :sign_off => _ = grid.sign_off(3)
    :look_up => _ = grid.look_up(3)
    :nearest => _ = grid.nearest(stand, 1, 5)
    :within => _ = grid.within(stand, 5)
    :claim => _ = grid.claim(sighting)
    :claim_nearest => _ = grid.claim_nearest(stand, 5)
    :release => grid.release(held)
    :offer => _ = grid.offer(sighting, 1h)
    :offer_nearest => _ = grid.offer_nearest(stand, 5, 1h)
    :accept => _ = grid.accept(offer)
    :decline => grid.decline(offer)
    :sweep => _ = grid.sweep()
  }
}

fn misuse(stranger: Grid) {
  with rider_grid.Stripes = rider_grid.new(town) {
    grid = Grid.open()
    for rider in 1..=3 { grid.add(rider, stand) }
    held = grid.claim_nearest(stand, 0) else panic("rider 1 is free")
    offer = grid.offer_nearest(stand, 0, 1h) else panic("rider 2 is free")
    sighting = grid.within(stand, 0)[0]

    for call in Call.all {
      tasks.isolated(
        () => make_call(stranger, call, held, offer, sighting)
      ) catch tasks.StopReport { reason: :panic, .. } {
        continue
      }

      fail Broken { rule: "{call} didn't panic" }
    }

    grid.release(held)
    grid.decline(offer)
    if grid.within(stand, 0).map(found => found.rider) != [1, 2, 3] {
      fail Broken { rule: "the map was changed" }
    }
  }
}

fn main() {
  for side in [100, 2000] {
    other = Layout { width: side, height: side, cell_side: 10 }
    misuse(with rider_grid.Stripes = rider_grid.new(other) { Grid.open() })
  }

  Console.print("each call ended just its own task")
}
