// Laws about several calls. This file is only here for its proofs, and users can't import it.
import ./rider { Change, Rider }

pub data Attempt { change: Change, seen_version: Int }

// Once a dispatcher has claimed a rider, nothing that anyone else tries succeeds, until the rider
// is released with that claim's own version. Returns how many of the attempts succeeded.
pub fn claim_then_try(edit rider: Rider, seen_version: Int, attempts: [Attempt]) -> Int {
  require not attempts.has(Attempt { change: :release, seen_version: seen_version + 1 })
  claim result == 0

  if not rider.apply(:claim, seen_version) { return 0 }
  var successes = 0
  for attempt in attempts {
    if rider.apply(attempt.change, attempt.seen_version) { successes += 1 }
  }

  successes
}

// A version is good for one change. After that it never works again, whatever has happened since.
pub fn use_version_again(
  edit rider: Rider,
  first: Attempt,
  between: [Attempt],
  last: Change,
) -> Bool {
  claim not result

  if not rider.apply(first.change, first.seen_version) { return false }
  for attempt in between {
    invariant rider.version > first.seen_version

    _ = rider.apply(attempt.change, attempt.seen_version)
  }

  rider.apply(last, first.seen_version)
}
