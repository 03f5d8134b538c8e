// Checks offers of 50 microseconds on real threads and the real clock, while their only rider
// crosses between two cells without a pause.
import cores
import rider_grid { Claim, Grid, Layout, Point }

const city = Layout { width: 20_000, height: 20_000, cell_side: 250 }
const passenger = Point { x: 1000, y: 1000 }
const radius = 500
const answer_time = 50us
const rounds = 20_000

data Broken { rule: Text }

type Phase = starting | lapsing | accepting | over

// The threads' own record of how far they've got, and of whether one has a claim.
type Ledger { current: Phase = :starting, is_held: Bool = false }

fn Ledger.begin(edit self, phase: Phase) { @current = phase }

fn Ledger.phase(self) -> Phase { @current }

fn Ledger.hold(edit self) -> Bool { not replace(edit @is_held, true) }

fn Ledger.let_go(edit self) { @is_held = false }

locked port Office = Ledger { begin, phase, hold, let_go }

unique type Shift {} cleanup Office.begin(:over)

fn cross_back_and_forth() {
  grid = Grid.open()
  Office.begin(:lapsing)
  while Office.phase() is not :over {
    for _ in 0..1000 {
      grid.move(1, Point { x: 990, y: 1000 })
      grid.move(1, Point { x: 1010, y: 1000 })
    }
  }
}

fn wait_until(time: MonotonicTime) {
  while Clock.monotonic() < time {}
}

fn ride(grid: Grid, held: Claim) {
  if not Office.hold() { fail Broken { rule: "two threads had a claim at once" } }
  wait_until(Clock.monotonic() + 2us)
  Office.let_go()
  grid.release(held)
}

fn make_offers() {
  _shift = Shift {}
  grid = Grid.open()
  while Office.phase() is :starting {}
  for _ in 0..rounds {
    offer = grid.offer_nearest(passenger, radius, answer_time)
      else fail Broken { rule: "an offer missed the rider" }
    wait_until(offer.deadline)
    if offer.rider != 1 or grid.within(passenger, radius).map(seen => seen.rider) != [1] {
      fail Broken { rule: "a search didn't list the rider once" }
    }
  }

  // The other dispatcher often has the rider, so a round goes on until it gets an offer.
  Office.begin(:accepting)
  var offers = 0, accepted = 0
  while offers < rounds {
    offer = grid.offer_nearest(passenger, radius, answer_time) else continue
    offers += 1
    wait_until(offer.deadline - 1us * (offers % 4))
    held = grid.accept(offer) catch :already_ended(_) { continue }
    accepted += 1
    ride(grid, held)
  }

  Console.print("the rules held, and {accepted} of {offers} answers were in time")
}

fn claim_and_release() {
  grid = Grid.open()
  while Office.phase() is :starting | :lapsing {}
  while Office.phase() is :accepting {
    if grid.claim_nearest(passenger, radius) is some(held) { ride(grid, held) }
  }
}

fn main() {
  with rider_grid.Stripes = rider_grid.new(city), Office = Ledger {} {
    Grid.open().add(1, Point { x: 1010, y: 1000 })
    cores.each(3, thread => match thread {
      0 => cross_back_and_forth()
      1 => make_offers()
      else => claim_and_release()
    })
  }
}
