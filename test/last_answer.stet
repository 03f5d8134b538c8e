// Races an accept against a signing off, on real threads and the real clock, while their only rider
// crosses between two cells without a pause.
import rider_grid { Claim, Grid, Layout, Offer, Point }
import ./support/crew { Broken }
import ./support/phases { wait_for, wait_until }

const city = Layout { width: 20_000, height: 20_000, cell_side: 250 }
const passenger = Point { x: 1000, y: 1000 }
const west = Point { x: 990, y: 1000 }
const east = Point { x: 1010, y: 1000 }
const radius = 500
const rounds = 20_000

// Both threads make their call at about the time that comes with the offer.
type Phase = starting | ringing(Offer, MonotonicTime) | answered(Claim?)

locked port Progress = phases.Board<Phase>

fn cross_back_and_forth() {
  grid = Grid.open()
  while not crew.is_over() {
    for _ in 0..1000 {
      for place in [west, east] {
        grid.move(1, place) catch :unknown_rider(_) {}
      }
    }
  }
}

fn accept_offers() {
  grid = Grid.open()
  while wait_for(Progress, phase => phase is :ringing(_, _)) is some(:ringing(offer, time)) {
    wait_until(time)
    var held: Claim? = none
    { held = grid.accept(offer) } catch :already_ended(_) {}
    Progress.begin(:answered(held))
  }
}

fn offer_and_sign_off() {
  grid = Grid.open()
  var accepted = 0
  for round in 0..rounds {
    offer = grid.offer_nearest(passenger, radius, 15s)
      else fail Broken { rule: "an offer missed the rider" }
    time = Clock.monotonic() + 5us
    Progress.begin(:ringing(offer, time))
    wait_until(time + 1us * (round % 3 - 1))
    status = grid.sign_off(1)
    some(:answered(claim)) = wait_for(Progress, phase => phase is :answered(_)) else return

    // The rider may have moved between one call and the other.
    is_agreed = match (status, claim) {
      (:claimed(found), some(held)) => found == Claim { ..held, position: found.position }
      (:offered(found), none) => found == Offer { ..offer, position: found.position }
      else => false
    }

    if not is_agreed {
      fail Broken { rule: "the accept and the signing off disagree" }
    }

    if claim is some(held) {
      grid.release(held)
      accepted += 1
    }

    if not grid.within(passenger, radius).is_empty() {
      fail Broken { rule: "a search listed a rider who had signed off" }
    }

    grid.add(1, east)
  }

  Console.print("the rules held, and {accepted} of {rounds} accepts came first")
}

fn main() {
  with rider_grid.Stripes = rider_grid.new(city), Progress = phases.new(Phase.starting) {
    Grid.open().add(1, east)
    crew.run(threads: 3, leaders: 1, thread => match thread {
      0 => cross_back_and_forth()
      1 => accept_offers()
      else => offer_and_sign_off()
    })
  }
}
