// Races an accept against a signing off, on real threads and the real clock, while their only rider
// crosses between two cells without a pause.
import clock { Timer }
import cores
import rider_grid { Claim, Grid, Layout, Offer, Point }

const city = Layout { width: 20_000, height: 20_000, cell_side: 250 }
const passenger = Point { x: 1000, y: 1000 }
const west = Point { x: 990, y: 1000 }
const east = Point { x: 1010, y: 1000 }
const radius = 500
const rounds = 20_000

data Broken { rule: Text }

// Both threads make their call at about the time that comes with the offer.
type Phase = starting | ringing(Offer, MonotonicTime) | answered(Claim?) | over

type Ledger { current: Phase = :starting }

fn Ledger.begin(edit self, phase: Phase) {
  if @current is not :over { @current = phase }
}

fn Ledger.phase(self) -> Phase { @current }

locked port Office = Ledger { begin, phase }

unique type Shift {} cleanup Office.begin(:over)

// Sleeps if the wait gets long, since the other thread may need this core.
fn wait_for(is_wanted: fn(Phase) -> Bool) -> Phase {
  start = Clock.monotonic()
  loop {
    phase = Office.phase()
    if phase is :over or is_wanted(phase) { return phase }
    if Clock.monotonic() - start > 100us { _ = Timer.sleep(50us) }
  }
}

fn wait_until(time: MonotonicTime) {
  while Clock.monotonic() < time {}
}

fn cross_back_and_forth() {
  grid = Grid.open()
  while Office.phase() is not :over {
    for _ in 0..1000 {
      for place in [west, east] {
        grid.move(1, place) catch :unknown_rider(_) {}
      }
    }
  }
}

fn accept_offers() {
  _shift = Shift {}
  grid = Grid.open()
  while wait_for(phase => phase is :ringing(_, _)) is :ringing(offer, time) {
    wait_until(time)
    var held: Claim? = none
    { held = grid.accept(offer) } catch :already_ended(_) {}
    Office.begin(:answered(held))
  }
}

fn offer_and_sign_off() {
  _shift = Shift {}
  grid = Grid.open()
  var accepted = 0
  for round in 0..rounds {
    offer = grid.offer_nearest(passenger, radius, 15s)
      else fail Broken { rule: "an offer missed the rider" }
    time = Clock.monotonic() + 5us
    Office.begin(:ringing(offer, time))
    wait_until(time + 1us * (round % 3 - 1))
    status = grid.sign_off(1)
    :answered(claim) = wait_for(phase => phase is :answered(_)) else return

    // The rider may have moved between one call and the other.
    is_agreed = match (status, claim) {
      (:claimed(found), some(held)) => found == Claim { ..held, position: found.position }
      (:offered(found), none) => found == Offer { ..offer, position: found.position }
      else => false
    }

    if not is_agreed {
      fail Broken { rule: "the accept and the signing off disagree" }
    }

    if claim is some(held) {
      grid.release(held)
      accepted += 1
    }

    if not grid.within(passenger, radius).is_empty() {
      fail Broken { rule: "a search listed a rider who had signed off" }
    }

    grid.add(1, east)
  }

  Console.print("the rules held, and {accepted} of {rounds} accepts came first")
}

fn main() {
  with rider_grid.Stripes = rider_grid.new(city), Office = Ledger {} {
    Grid.open().add(1, east)
    cores.each(3, thread => match thread {
      0 => cross_back_and_forth()
      1 => accept_offers()
      else => offer_and_sign_off()
    })
  }
}
