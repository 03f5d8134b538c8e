// Checks offers of 50 microseconds on real threads and the real clock, while their only rider
// crosses between two cells without a pause.
import rider_grid { Claim, Grid, Layout, Point }
import ./support/crew { Broken }
import ./support/phases { wait_for, wait_until }

const city = Layout { width: 20_000, height: 20_000, cell_side: 250 }
const passenger = Point { x: 1000, y: 1000 }
const radius = 500
const answer_time = 50us
const rounds = 20_000

type Phase = lapsing | accepting

locked port Progress = phases.Board<Phase>

// The dispatchers' own record of whether one has a claim.
type Ledger { is_held: Bool = false }

fn Ledger.hold(edit self) -> Bool { not replace(edit @is_held, true) }

fn Ledger.let_go(edit self) { @is_held = false }

locked port Office = Ledger { hold, let_go }

fn cross_back_and_forth() {
  grid = Grid.open()
  while not crew.is_over() {
    for _ in 0..1000 {
      grid.move(1, Point { x: 990, y: 1000 })
      grid.move(1, Point { x: 1010, y: 1000 })
    }
  }
}

fn ride(grid: Grid, held: Claim) {
  if not Office.hold() { fail Broken { rule: "two threads had a claim at once" } }
  wait_until(Clock.monotonic() + 2us)
  Office.let_go()
  grid.release(held)
}

fn make_offers() {
  grid = Grid.open()
  for _ in 0..rounds {
    offer = grid.offer_nearest(passenger, radius, answer_time)
      else fail Broken { rule: "an offer missed the rider" }
    wait_until(offer.deadline)
    if offer.rider != 1 or grid.within(passenger, radius).map(seen => seen.rider) != [1] {
      fail Broken { rule: "a search didn't list the rider once" }
    }
  }

  // The other dispatcher often has the rider, so a round goes on until it gets an offer.
  Progress.begin(:accepting)
  var offers = 0, accepted = 0
  while offers < rounds {
    offer = grid.offer_nearest(passenger, radius, answer_time) else continue
    offers += 1
    wait_until(offer.deadline - 1us * (offers % 4))
    held = grid.accept(offer) catch :already_ended(_) { continue }
    accepted += 1
    ride(grid, held)
  }

  Console.print("the rules held, and {accepted} of {offers} answers were in time")
}

fn claim_and_release() {
  grid = Grid.open()
  _ = wait_for(Progress, phase => phase is :accepting)
  while not crew.is_over() {
    if grid.claim_nearest(passenger, radius) is some(held) { ride(grid, held) }
  }
}

fn main() {
  with rider_grid.Stripes = rider_grid.new(city),
      Office = Ledger {},
      Progress = phases.new(Phase.lapsing) {
    Grid.open().add(1, Point { x: 1010, y: 1000 })
    crew.run(threads: 3, leaders: 1, thread => match thread {
      0 => cross_back_and_forth()
      1 => make_offers()
      else => claim_and_release()
    })
  }
}
