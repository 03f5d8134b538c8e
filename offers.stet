// Offers: a hold on a rider that becomes a claim if they accept it in time.
//
// Nothing happens at a deadline. The offer is *overdue* from then on, and the first call to come
// across it lapses it, under its cell's lock. An answer takes that lock too, so only one succeeds.
// This code runs between locks.
part of rider_grid

const longest_answer_time = 24h

// A search that listed only riders who are left out is repeated for this many times as many.
const widening = 8

// Offers a ride to a rider, who has `answer_time` to accept it. Returns none just when a claim of
// the sighting would.
pub fn Grid.offer(self, sighting: Sighting, answer_time: Duration) -> Offer? fails Refusal
    uses Stripes, Clock {
  claim fails == not (0s < answer_time <= 24h)
  claim before Stripes.apply(_, _, id, change, seen, _) {
    id == sighting.rider
      and seen == sighting.version
      and change is :offer(_)
      and is_timed_from_now(change.outcome(), answer_time)
  }

  claim if succeeds and result is some(made) { is_as_taken(made) }

  check_answer_time(answer_time)
  deadline = Clock.monotonic() + answer_time
  rider = try @try_apply(sighting.rider, sighting.position, :offer(deadline), sighting.version)
  offer_to(sighting.rider, rider, deadline)
}

// Offers a ride to the nearest rider who isn't in `left_out`, choosing as `claim_nearest` does.
// Returns none only after a search that found nobody else free within `radius`.
pub fn Grid.offer_nearest(
  self,
  center: Point,
  radius: Size,
  answer_time: Duration,
  left_out: [Int] = [],
) -> Offer? fails Refusal uses Stripes, Clock {
  claim fails
    == not (0s < answer_time <= 24h
      and 0 <= center.x < @layout.width
      and 0 <= center.y < @layout.height)

  // Whatever other threads do, it doesn't so much as try a rider who is left out.
  claim before Stripes.apply(_, _, id, _, _, _) { not left_out.has(id) }

  // The offer has the rider as their cell had them, inside the radius. Nobody else is taken, even
  // for a moment.
  claim if succeeds and result is some(made) {
    is_as_taken(made) and squared_distance(made.position, center) <= radius * radius
  }

  claim every Stripes.apply(_, _, id, _, _, _) returned answer {
    if answer is some(rider) {
      succeeds and result is some(made) and made.rider == id and made.version == rider.version
    }
  }

  // It gives up only after a search that had room for more, and listed nobody else.
  claim if succeeds and result is none {
    last Grid.nearest(_, _, wanted, _) returned found
      and found.size < wanted
      and every sighting in found { left_out.has(sighting.rider) }
  }

  claim before Grid.nearest(_, from, _, distance) { from == center and distance == radius }

  // It only tries riders whom its latest search listed, and takes them anywhere in the radius.
  claim before Stripes.apply(_, _, id, _, seen, _) {
    last Grid.nearest returned found
      and any tried in found { tried.rider == id and tried.version == seen }
  }

  claim before Stripes.apply(_, _, _, change, _, _) {
    change is :offer_within(from, reach, _)
      and from.point() == center
      and reach == min(radius, 2 * max_extent).power(2)
      and is_timed_from_now(change.outcome(), answer_time)
  }

  check_answer_time(answer_time)
  spot = @spot_at(center) else fail :off_map(center)
  unwanted = Set.of(left_out)

  // Those who are left out are usually the nearest, but a long list may have few who are near.
  var count = 1 + min(unwanted.size, runners_up)
  loop {
    sightings = @nearest(center, count, radius)
    var has_tried = false
    for sighting in sightings {
      if unwanted.has(sighting.rider) { continue }
      deadline = Clock.monotonic() + answer_time
      change: Change = :offer_within(spot, reach_of(radius), deadline)
      if @try_apply(sighting.rider, sighting.position, change, sighting.version) is some(rider) {
        return offer_to(sighting.rider, rider, deadline)
      }

      has_tried = true
    }

    if has_tried {
      count = max(count, runners_up)
    } else if sightings.size < count {
      return none
    } else {
      // There may be others beyond those who were left out.
      count = min(widening * count, unwanted.size + runners_up)
    }
  }
}

// Whether it's an offer for this long, from a time that this call has read.
spec fn is_timed_from_now(hold: Hold, answer_time: Duration) -> Bool {
  any Clock.monotonic() returned now { hold == :offered(now + answer_time) }
}

// Whether it says what the rider's cell did, when this call put them on offer.
spec fn is_as_taken(offer: Offer) -> Bool {
  any Stripes.apply(_, _, id, _, _, _) returned some(rider) {
    id == offer.rider
      and rider.spot.point() == offer.position
      and rider.version == offer.version
      and rider.hold == :offered(offer.deadline)
  }
}

// Turns an open offer into a claim, wherever the rider is now. They're never free in between.
pub fn Grid.accept(self, offer: Offer) -> Claim fails Refusal uses Stripes, Clock {
  claim before Stripes.apply(_, _, id, change, seen, _) {
    id == offer.rider
      and seen == offer.version
      and change is :accept(now)
      and Clock.monotonic returned now
  }

  claim if succeeds {
    any Stripes.apply(_, _, id, _, _, _) returned some(rider) { result == claim_on(id, rider) }
  }

  claim_on(offer.rider, @answer(offer, :accept(Clock.monotonic())))
}

// Frees the rider of an open offer. That's also how to withdraw one.
pub fn Grid.decline(self, offer: Offer) fails Refusal uses Stripes, Clock {
  claim before Stripes.apply(_, _, id, change, seen, _) {
    id == offer.rider
      and seen == offer.version
      and change is :decline(now)
      and Clock.monotonic returned now
  }

  _ = @answer(offer, :decline(Clock.monotonic()))
}

fn Grid.answer(self, offer: Offer, change: Change) -> Rider fails Refusal {
  // It's refused just when no step took the answer.
  claim if succeeds {
    Stripes.apply(id: offer.rider) returned some(result)
  } else {
    Grid.find_rider(_, offer.rider) called
      and every Stripes.apply(_, _, _, _, _, _) returned answer { answer is none }
  }

  @try_apply(offer.rider, offer.position, change, offer.version) else {
    // If this answer was too late, the offer has to lapse before the caller is told that it has.
    _ = @find_rider(offer.rider)
    fail :already_ended(offer.rider)
  }
}

fn check_answer_time(time: Duration) fails Refusal {
  if time <= 0s or time > longest_answer_time { fail :bad_answer_time(time) }
}

fn offer_to(id: Int, rider: Rider, deadline: MonotonicTime) -> Offer {
  Offer { rider: id, position: rider.spot.point(), deadline, version: rider.version }
}
