// Checks the rules on real threads and the real clock, with thousands of riders in a few cells.
//
// Every rider stays in the district, and two threads throw them all from cell to cell. Riders with
// an even id are never claimed, so each search of the district has to list each of them once.
import random
import rider_grid { Claim, Grid, Layout, Point }
import ./support/crew { Broken }

const city = Layout { width: 2000, height: 2000, cell_side: 100 }
const middle = Point { x: 1000, y: 1000 }
const district_radius = 300
const rider_count = 5000
const searches_each = 300

// The dispatchers' own record of who is held.
type Ledger { held: Set<Int> = Set(), claims: Int = 0 }

fn Ledger.hold(edit self, rider: Int) -> Bool {
  @claims += 1
  @held.add(rider)
}

fn Ledger.let_go(edit self, rider: Int) { @held.swap_remove(rider) }

fn Ledger.claim_count(self) -> Int { @claims }

locked port Office = Ledger { hold, let_go, claim_count }

fn in_district(edit rng: random.Rng) -> Point {
  Point { x: middle.x + rng.between(-200, 200), y: middle.y + rng.between(-200, 200) }
}

fn move_riders(edit rng: random.Rng) {
  grid = Grid.open()
  while not crew.is_over() {
    for _ in 0..1000 {
      // Half of the moves go to a few riders, so that both threads often move the same one.
      rider = rng.below(if rng.chance(0.5) { 4 } else { rider_count })
      grid.move(rider, in_district(edit rng))
    }
  }
}

fn dispatch() {
  grid = Grid.open()
  for _ in 0..searches_each {
    found = grid.within(middle, district_radius)
    if Set.of(found.map(sighting => sighting.rider)).size != found.size {
      fail Broken { rule: "a rider was listed twice" }
    }

    if found.count(sighting => sighting.rider % 2 == 0) != rider_count / 2 {
      fail Broken { rule: "a free rider was missed" }
    }

    // Both dispatchers go for the same riders.
    var claims = List<Claim>()
    for sighting in found {
      if sighting.rider % 2 == 0 or sighting.rider >= 200 { continue }
      held = grid.claim(sighting) else continue
      if not Office.hold(held.rider) { fail Broken { rule: "a rider was claimed twice" } }
      claims.push(held)
    }

    for held in claims {
      Office.let_go(held.rider)
      grid.release(held)
    }
  }
}

fn main() {
  with rider_grid.Stripes = rider_grid.new(city), Office = Ledger {} {
    grid = Grid.open()
    var setup = random.new(0)
    for rider in 0..rider_count { grid.add(rider, in_district(edit setup)) }

    crew.run(threads: 4, leaders: 2, thread => {
      var rng = random.new(thread)
      if thread < 2 { dispatch() } else { move_riders(edit rng) }
    })

    if grid.within(middle, district_radius).size != rider_count {
      fail Broken { rule: "a rider was lost" }
    }

    if grid.sweep() != 0 { fail Broken { rule: "an old entry outlived every search" } }
    Console.print("the rules held, through {Office.claim_count()} claims")
  }
}
