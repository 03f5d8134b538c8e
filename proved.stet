// Laws about several calls. This file is only here for its proofs, and users can't import it.
import ./rider { Change, Rider }

pub data Attempt { change: Change, seen_version: Int }

// A free rider can be claimed. From then on nothing that anyone tries succeeds, short of a release
// with that claim's own version. Returns how many calls succeeded.
pub fn claim_then_try(edit rider: Rider, attempts: [Attempt]) -> Int {
  require rider.hold is :free
  require not attempts.has(Attempt { change: :release, seen_version: rider.version + 1 })
  claim result == 1 and rider.hold is :claimed

  var successes = Int(rider.apply(:claim, copy rider.version))
  for attempt in attempts {
    if rider.apply(attempt.change, attempt.seen_version) { successes += 1 }
  }

  successes
}

// A version is good for one change. After that it never works again, whatever has happened since.
// Returns whether it worked the first time and the second.
pub fn use_version_twice(edit rider: Rider, between: [Attempt], last: Change) -> (Bool, Bool) {
  claim result == (true, false)

  version = rider.version
  first: Change = match rider.hold {
    :free => :claim
    :claimed => :release
    :offered(deadline) => :lapse(deadline)
  }

  has_worked = rider.apply(first, version)
  for attempt in between { _ = rider.apply(attempt.change, attempt.seen_version) }

  (has_worked, rider.apply(last, version))
}
