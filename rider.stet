// One rider, and the rules for claiming them and for their offers.

part proofs/holds

import ./shortlist { Entry }
import ./tiles { Spot }

// Whether a dispatcher has the rider. An offer has its deadline, and is kept past that until a call
// comes across it and lapses it.
pub type Hold = free | claimed | offered(MonotonicTime)

// All that the grid knows of a rider. Only the cell that they're in has it. `version` goes up with
// each change of `hold`, and `serial` with each trip to another cell.
pub data Rider { spot: Spot, version: Int, hold: Hold = :free, serial: Int = 0 }

// The `_within` changes need the rider to be within reach, a squared distance, of a spot. An offer
// has its deadline, and each way of ending one has a time that the caller read from the clock.
pub type Change =
  | claim
  | claim_within(Spot, Int)
  | release
  | offer(MonotonicTime)
  | offer_within(Spot, Int, MonotonicTime)
  | accept(MonotonicTime)
  | decline(MonotonicTime)
  | lapse(MonotonicTime)

pub spec fn Change.is_allowed_at(self, spot: Spot) -> Bool {
  match self {
    :claim_within(center, reach) | :offer_within(center, reach, _) =>
      spot.squared_distance(center) <= reach
    else => true
  }
}

pub spec fn Hold.allows(self, change: Change) -> Bool {
  match self {
    :free => change is :claim | :claim_within(_, _) | :offer(_) | :offer_within(_, _, _)
    :claimed => change is :release
    :offered(deadline) => match change {
      :accept(now) | :decline(now) => now < deadline
      :lapse(now) => deadline <= now
      else => false
    }
  }
}

pub spec fn Change.outcome(self) -> Hold {
  match self {
    :claim | :claim_within(_, _) | :accept(_) => :claimed
    :offer(deadline) | :offer_within(_, _, deadline) => :offered(deadline)
    :release | :decline(_) | :lapse(_) => :free
  }
}

// Whether the rider is as the caller saw them, is held as the change needs, and is within any reach
// that it has.
pub spec fn Rider.accepts(self, change: Change, seen_version: Int) -> Bool {
  @version == seen_version and @hold.allows(change) and change.is_allowed_at(@spot)
}

// Whether this is the rider after that one change.
pub spec fn Rider.follows(self, before: Rider, change: Change) -> Bool {
  @version == before.version + 1
    and @hold == change.outcome()
    and @spot == before.spot
    and @serial == before.serial
}

pub spec fn Rider.is_overdue(self, now: MonotonicTime) -> Bool {
  @hold is :offered(deadline) and deadline <= now
}

// The rider as a call at this time should find them.
pub spec fn Rider.is_as_of(self, before: Rider, now: MonotonicTime) -> Bool {
  if before.is_overdue(now) { @follows(before, :lapse(now)) } else { self == before }
}

// Changes how a rider is held, if their version is the one that the caller saw and the change is
// allowed. Returns false, and changes nothing, if not.
pub fn Rider.apply(edit self, change: Change, seen_version: Int) -> Bool {
  claim result == (old self).accepts(change, seen_version)
  claim self
    == if result {
      Rider { ..old self, version: old @version + 1, hold: change.outcome() }
    } else {
      old self
    }

  if @version != seen_version { return false }
  @hold = match (@hold, change) {
    (:free, :claim) => :claimed
    (:free, :claim_within(center, reach)) if @is_within(center, reach) => :claimed
    (:free, :offer(deadline)) => :offered(deadline)
    (:free, :offer_within(center, reach, deadline)) if @is_within(center, reach) =>
      :offered(deadline)
    (:claimed, :release) => :free
    (:offered(deadline), :accept(now)) if now < deadline => :claimed
    (:offered(deadline), :decline(now)) if now < deadline => :free
    (:offered(deadline), :lapse(now)) if now >= deadline => :free
    else => return false
  }

  @version += 1
  true
}

inline fn Rider.is_within(self, center: Spot, reach: Int) -> Bool {
  @spot.squared_distance(center) <= reach
}

// Returns what a search finds of the rider, which is nothing while they're held.
pub fn Rider.entry(self, id: Int) -> Entry? {
  if @hold is :free { Entry { spot: @spot, rider: id, version: @version } } else { none }
}
