// One rider, and the rule for claiming them.
import ./shortlist { Entry }
import ./tiles { Spot }

// Whether a dispatcher has the rider.
pub type Hold = free | claimed

// All that the grid knows of a rider. Only the cell that they're in has it. `version` goes up with
// each claim and release, and `serial` with each trip to another cell.
pub data Rider { spot: Spot, version: Int, hold: Hold = :free, serial: Int = 0 }

// `claim_within` is a claim that needs the rider to be within reach, a squared distance, of a spot.
pub type Change = claim | claim_within(Spot, Int) | release

pub spec fn Change.is_allowed_at(self, spot: Spot) -> Bool {
  if self is :claim_within(center, reach) { spot.squared_distance(center) <= reach } else { true }
}

pub spec fn Hold.allows(self, change: Change) -> Bool {
  match self {
    :free => change is :claim | :claim_within(_, _)
    :claimed => change is :release
  }
}

pub fn Change.outcome(self) -> Hold {
  match self {
    :claim | :claim_within(_, _) => :claimed
    :release => :free
  }
}

// Whether the rider is as the caller saw them, is held as the change needs, and is within any reach
// that it has.
pub spec fn Rider.accepts(self, change: Change, seen_version: Int) -> Bool {
  @version == seen_version and @hold.allows(change) and change.is_allowed_at(@spot)
}

// Whether this is the rider after that one change.
pub spec fn Rider.follows(self, before: Rider, change: Change) -> Bool {
  @version == before.version + 1
    and @hold == change.outcome()
    and @spot == before.spot
    and @serial == before.serial
}

// Claims a free rider or releases a claimed one, if their version is the one that the caller saw
// and they're within any reach that the claim has. Returns false, and changes nothing, if not.
pub fn Rider.apply(edit self, change: Change, seen_version: Int) -> Bool {
  claim result == (old self).accepts(change, seen_version)
  claim self
    == if result {
      Rider { ..old self, version: old @version + 1, hold: change.outcome() }
    } else {
      old self
    }

  is_allowed = match change {
    :claim => @hold is :free
    :claim_within(center, reach) => @hold is :free and @spot.squared_distance(center) <= reach
    :release => @hold is :claimed
  }

  if @version != seen_version or not is_allowed { return false }
  @hold = change.outcome()
  @version += 1
  true
}

// Returns what a search finds of the rider, which is nothing while they're claimed.
pub fn Rider.entry(self, id: Int) -> Entry? {
  if @hold is :free { Entry { spot: @spot, rider: id, version: @version } } else { none }
}
