// Offers: a hold on a rider that becomes a claim if they accept it in time.
//
// Nothing happens at a deadline. The offer is *overdue* from then on, and the first call to come
// across it lapses it, under its cell's lock. An answer takes that lock too, so only one succeeds.
part of rider_grid

const longest_answer_time = 24h

// Offers a ride to a rider, who has `answer_time` to accept it. Returns none just when a claim of
// the sighting would.
pub fn Grid.offer(self, sighting: Sighting, answer_time: Duration) -> Offer? fails Refusal
    uses Stripes, Clock {
  check_answer_time(answer_time)
  deadline = Clock.monotonic() + answer_time
  rider = try @apply(sighting.rider, sighting.position, :offer(deadline), sighting.version)
  offer_to(sighting.rider, rider, deadline)
}

// Turns an open offer into a claim, wherever the rider is now. They're never free in between.
pub fn Grid.accept(self, offer: Offer) -> Claim fails Refusal uses Stripes, Clock {
  claim_on(offer.rider, @answer(offer, :accept(Clock.monotonic())))
}

// Frees the rider of an open offer. That's also how to withdraw one.
pub fn Grid.decline(self, offer: Offer) fails Refusal uses Stripes, Clock {
  _ = @answer(offer, :decline(Clock.monotonic()))
}

fn Grid.answer(self, offer: Offer, change: Change) -> Rider fails Refusal {
  @apply(offer.rider, offer.position, change, offer.version) else {
    // If this answer was too late, the offer has to lapse before the caller is told that it has.
    _ = @find_rider(offer.rider)
    fail :already_ended(offer.rider)
  }
}

fn check_answer_time(time: Duration) fails Refusal {
  if time <= 0s or time > longest_answer_time { fail :bad_answer_time(time) }
}

fn offer_to(id: Int, rider: Rider, deadline: MonotonicTime) -> Offer {
  Offer { rider: id, position: rider.spot.point(), deadline, version: rider.version }
}
