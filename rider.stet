// One rider, and the rule for claiming them.
import ./shortlist { Entry }
import ./tiles { Spot }

// All that the grid knows of a rider. Only the cell that they're in has it. `version` goes up with
// each claim and release, and `serial` with each trip to another cell.
pub data Rider { spot: Spot, version: Int, is_claimed: Bool = false, serial: Int = 0 }

// `claim_within` is a claim that needs the rider to be within reach, a squared distance, of a spot.
pub type Change = claim | claim_within(Spot, Int) | release

pub spec fn Change.is_allowed_at(self, spot: Spot) -> Bool {
  if self is :claim_within(center, reach) { spot.squared_distance(center) <= reach } else { true }
}

// Whether the rider is as the caller saw them, free for a claim or claimed for a release, and
// within any reach that the claim has.
pub spec fn Rider.accepts(self, change: Change, seen_version: Int) -> Bool {
  @version == seen_version and @is_claimed == (change is :release) and change.is_allowed_at(@spot)
}

// Whether this is the rider after one claim or release.
pub spec fn Rider.follows(self, before: Rider) -> Bool {
  @version == before.version + 1
    and @is_claimed != before.is_claimed
    and @spot == before.spot
    and @serial == before.serial
}

// Claims a free rider or releases a claimed one, if their version is the one that the caller saw
// and they're within any reach that the claim has. Returns false, and changes nothing, if not.
pub fn Rider.apply(edit self, change: Change, seen_version: Int) -> Bool {
  claim result == (old self).accepts(change, seen_version)
  claim self
    == if result {
      Rider { ..old self, version: old @version + 1, is_claimed: change is not :release }
    } else {
      old self
    }

  if @version != seen_version or @is_claimed != (change is :release) { return false }
  if change is :claim_within(center, reach) and @spot.squared_distance(center) > reach {
    return false
  }

  @is_claimed = not @is_claimed
  @version += 1
  true
}

// Returns what a search finds of the rider, which is nothing while they're claimed.
pub fn Rider.entry(self, id: Int) -> Entry? {
  if @is_claimed { none } else { Entry { spot: @spot, rider: id, version: @version } }
}
