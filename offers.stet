// Offers: a hold on a rider that becomes a claim if they accept it in time.
//
// Nothing happens at a deadline. The offer is *overdue* from then on, and the first call to come
// across it lapses it, under its cell's lock. An answer takes that lock too, so only one succeeds.
part of rider_grid

const longest_answer_time = 24h

// A search that listed only riders who are left out is repeated for this many times as many.
const widening = 8

// Offers a ride to a rider, who has `answer_time` to accept it. Returns none just when a claim of
// the sighting would.
pub fn Grid.offer(self, sighting: Sighting, answer_time: Duration) -> Offer? fails Refusal
    uses Stripes, Clock {
  check_answer_time(answer_time)
  deadline = Clock.monotonic() + answer_time
  rider = try @apply(sighting.rider, sighting.position, :offer(deadline), sighting.version)
  offer_to(sighting.rider, rider, deadline)
}

// Offers a ride to the nearest rider who isn't in `left_out`, choosing as `claim_nearest` does.
// Returns none only after a search that found nobody else free within `radius`.
pub fn Grid.offer_nearest(
  self,
  center: Point,
  radius: Size,
  answer_time: Duration,
  left_out: [Int] = [],
) -> Offer? fails Refusal uses Stripes, Clock {
  check_answer_time(answer_time)
  spot = @spot_at(center) else fail :off_map(center)
  reach = reach_of(radius)
  unwanted = Set.of(left_out)

  // Those who are left out are usually the nearest, but a long list may have few who are near.
  var count = 1 + min(unwanted.size, runners_up)
  loop {
    sightings = @nearest(center, count, radius)
    var has_tried = false
    for sighting in sightings {
      if unwanted.has(sighting.rider) { continue }
      deadline = Clock.monotonic() + answer_time
      change: Change = :offer_within(spot, reach, deadline)
      if @apply(sighting.rider, sighting.position, change, sighting.version) is some(rider) {
        return offer_to(sighting.rider, rider, deadline)
      }

      has_tried = true
    }

    if has_tried {
      count = max(count, runners_up)
    } else if sightings.size < count {
      return none
    } else {
      // There may be others beyond those who were left out.
      count = min(widening * count, unwanted.size + runners_up)
    }
  }
}

// Turns an open offer into a claim, wherever the rider is now. They're never free in between.
pub fn Grid.accept(self, offer: Offer) -> Claim fails Refusal uses Stripes, Clock {
  claim_on(offer.rider, @answer(offer, :accept(Clock.monotonic())))
}

// Frees the rider of an open offer. That's also how to withdraw one.
pub fn Grid.decline(self, offer: Offer) fails Refusal uses Stripes, Clock {
  _ = @answer(offer, :decline(Clock.monotonic()))
}

fn Grid.answer(self, offer: Offer, change: Change) -> Rider fails Refusal {
  @apply(offer.rider, offer.position, change, offer.version) else {
    // If this answer was too late, the offer has to lapse before the caller is told that it has.
    _ = @find_rider(offer.rider)
    fail :already_ended(offer.rider)
  }
}

fn check_answer_time(time: Duration) fails Refusal {
  if time <= 0s or time > longest_answer_time { fail :bad_answer_time(time) }
}

fn offer_to(id: Int, rider: Rider, deadline: MonotonicTime) -> Offer {
  Offer { rider: id, position: rider.spot.point(), deadline, version: rider.version }
}
