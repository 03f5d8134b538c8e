// Laws about any series of claims, offers and answers, which call a rider's own `apply`. Nothing
// runs these.
part of rider

data Attempt { change: Change, seen_version: Int }

// A free rider can be claimed. From then on nothing that anyone tries succeeds, short of a release
// with that claim's own version. Returns how many calls succeeded.
fn claim_then_try(edit rider: Rider, attempts: [Attempt]) -> Int {
  require rider.hold is :free
  require not attempts.has(Attempt { change: :release, seen_version: rider.version + 1 })
  claim result == 1 and rider.hold is :claimed

  var successes = Int(rider.apply(:claim, copy rider.version))
  for attempt in attempts {
    if rider.apply(attempt.change, attempt.seen_version) { successes += 1 }
  }

  successes
}

// A version is good for one change. After that it never works again, whatever has happened since.
// Returns whether it worked the first time and the second.
fn use_version_twice(edit rider: Rider, between: [Attempt], last: Change) -> (Bool, Bool) {
  claim result == (true, false)

  version = rider.version
  first: Change = match rider.hold {
    :free => :claim
    :claimed => :release
    :offered(deadline) => :lapse(deadline)
  }

  has_worked = rider.apply(first, version)
  for attempt in between { _ = rider.apply(attempt.change, attempt.seen_version) }

  (has_worked, rider.apply(last, version))
}

// An offer ends once, in one way. Whatever anyone tries, the rider keeps it until one call with its
// version succeeds, and no other does. Returns the changes with that version that succeeded.
fn offer_then_try(edit rider: Rider, deadline: MonotonicTime, attempts: [Attempt]) -> List<Change> {
  require rider.hold is :free

  spec offered = Rider { ..old rider, version: old rider.version + 1, hold: :offered(deadline) }

  claim result.size <= 1 and result.is_empty() == (rider == offered)
  claim every ending in result { is_a_way_to_end(ending, deadline) }
  claim every attempt in attempts {
    if attempt.seen_version == offered.version and is_a_way_to_end(attempt.change, deadline) {
      result.size == 1
    }
  }

  _ = rider.apply(:offer(deadline), copy rider.version)
  version = rider.version
  var endings = List<Change>()
  for attempt in attempts {
    invariant if endings.is_empty() { rider == offered } else { rider.version > version }

    if rider.apply(attempt.change, attempt.seen_version) and attempt.seen_version == version {
      endings.push(attempt.change)
    }
  }

  endings
}

spec fn is_a_way_to_end(change: Change, deadline: MonotonicTime) -> Bool {
  match change {
    :accept(now) | :decline(now) => now < deadline
    :lapse(now) => now >= deadline
    else => false
  }
}

// A rider never has two holders, by offers, by claims or by one of each. This counts the holders by
// what they were told, whatever anyone tries, and returns how many there are in the end.
fn count_holders(edit rider: Rider, attempts: [Attempt]) -> Int {
  require rider.hold is :free
  claim result == if rider.hold is :free { 0 } else { 1 }

  var holders = 0
  for attempt in attempts {
    if not rider.apply(attempt.change, attempt.seen_version) { continue }
    holders += match attempt.change {
      :claim | :claim_within(_, _) | :offer(_) | :offer_within(_, _, _) => 1
      :accept(_) => 0
      :release | :decline(_) | :lapse(_) => -1
    }
  }

  holders
}
