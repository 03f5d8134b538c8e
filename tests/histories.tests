// Threads make any calls about one rider at once. Their answers have to be those of a plain rider
// who takes the calls one at a time, each at some moment while it ran.
import random
import rider_grid { Claim, Grid, Layout, Offer, Point, Status }
import ./helpers { TickingClock, peek_at_clock, race }

const street = Layout { width: 30, height: 10, cell_side: 10 }

// A claim or an offer has a radius around the street's far end.
type Call =
  | add(Int)
  | move(Int)
  | remove
  | sign_off
  | look_up
  | search
  | claim(Size)
  | release
  | offer(Size, Duration)
  | accept
  | decline

// What tells one offer from another.
data Terms { version: Int, deadline: MonotonicTime }

type State = absent | absent_on_ride | free(Int) | claimed(Int) | offered(Int, Terms)
type Answer = done | refused | state(State) | found(List<Int>)

// `terms` are those of the latest offer that the thread had made or looked up, once the call ended.
data Record {
  call: Call,
  answer: Answer,
  terms: Terms,
  start: Int,
  end: Int,
  start_time: MonotonicTime,
  end_time: MonotonicTime,
}

fn plain_answer(edit state: State, record: Record) -> Answer {
  (next, answer): (State, Answer) = match (record.call, state) {
    (:add(x), :absent) | (:move(x), :free(_)) => (:free(x), :done)
    (:add(x), :absent_on_ride) | (:move(x), :claimed(_)) => (:claimed(x), :done)
    (:move(x), :offered(_, terms)) => (:offered(x, terms), :done)
    (:remove, :free(_)) => (:absent, :done)
    (:sign_off, :free(_)) | (:sign_off, :offered(_, _)) => (:absent, :state(state))
    (:sign_off, :claimed(_)) => (:absent_on_ride, :state(state))
    (:look_up, :absent_on_ride) => (state, :state(:absent))
    (:look_up, _) => (state, :state(state))
    (:search, :free(x)) => (state, :found([x]))
    (:claim(radius), :free(x)) if 29 - x <= radius => (:claimed(x), :found([x]))
    (:offer(radius, _), :free(x)) if 29 - x <= radius => (:offered(x, record.terms), :found([x]))
    (:accept, :offered(x, terms)) if terms == record.terms => (:claimed(x), :found([x]))
    (:decline, :offered(x, terms)) if terms == record.terms => (:free(x), :done)
    (:search, _) | (:claim(_), _) | (:offer(_, _), _) => (state, :found([]))
    (:release, :claimed(x)) => (:free(x), :done)
    (:release, :absent_on_ride) => (:absent, :done)
    else => (state, :refused)
  }

  state = next
  answer
}

// The states that a call may find the rider in. It may take an offer as lapsed only if it ended
// after the deadline, and as open only if it began before then or that makes no difference to it.
fn possible_states(state: State, record: Record) -> List<State> {
  :offered(x, terms) = state else return [state]
  if record.end_time < terms.deadline { return [state] }
  var open = copy state, lapsed = State.free(x)
  is_same = plain_answer(edit open, record) == plain_answer(edit lapsed, record)
  if record.start_time < terms.deadline or is_same { [state, :free(x)] } else { [:free(x)] }
}

fn terms_of(offer: Offer) -> Terms { Terms { version: offer.version, deadline: offer.deadline } }

fn at(x: Int) -> Point { Point { x, y: 5 } }

fn real_answer(grid: Grid, edit held: Claim?, edit latest: Offer, call: Call) -> Answer {
  match call {
    :add(x) => grid.add(1, at(x))
    :move(x) => grid.move(1, at(x))
    :remove => grid.remove(1)
    :release => grid.release(held.take() else panic("only a holder releases"))
    :search => return :found(grid.within(at(0), 29).map(sighting => sighting.position.x))
    :claim(radius) => {
      held = grid.claim_nearest(at(29), radius)
      return :found(if held is some(won) { [won.position.x] } else { [] })
    }
    :offer(radius, time) => {
      latest = grid.offer_nearest(at(29), radius, time) else return :found([])
      return :found([latest.position.x])
    }
    :accept => {
      won = grid.accept(latest)
      held = won
      return :found([won.position.x])
    }
    :decline => grid.decline(latest)
    :look_up => return :state(state_of(grid.look_up(1), edit latest))
    :sign_off => return :state(state_of(grid.sign_off(1), edit latest))
  }

  :done
}

fn state_of(status: Status?, edit latest: Offer) -> State {
  match status {
    none => :absent
    some(:free(sighting)) => :free(sighting.position.x)
    some(:claimed(won)) => :claimed(won.position.x)
    some(:offered(offer)) => {
      latest = offer
      :offered(offer.position.x, terms_of(offer))
    }
  }
}

// Whether some order of the calls explains them. No call can go before one that had ended when it
// started.
fn is_explained(state: State, records: [Record]) -> Bool {
  for at, record in records {
    if records.any(other => other.end < record.start) { continue }
    for found in possible_states(state, record) {
      var next = copy found, rest = copy records
      if plain_answer(edit next, record) != record.answer { continue }
      _ = rest.remove(at)
      if is_explained(next, rest) { return true }
    }
  }

  records.is_empty()
}

type Counter { count: Int = 0 }

fn Counter.next(edit self) -> Int {
  @count += 1
  @count
}

locked port Order = Counter { next }

fn make_calls(calls: [Call]) -> List<Record> {
  grid = Grid.open()
  var held: Claim? = none, records = List<Record>()
  var latest = Offer { rider: 1, position: at(0), deadline: peek_at_clock(), version: -1 }
  for planned in calls {
    call: Call = if planned is :claim(_) | :accept and held is not none {
      :release
    } else {
      planned
    }

    start_time = peek_at_clock()
    start = Order.next()
    answer = real_answer(grid, edit held, edit latest, call) catch _ { :refused }
    end = Order.next()
    end_time = peek_at_clock()
    records.push(Record { call, answer, terms: terms_of(latest), start, end, start_time, end_time })
    if call is :move(_) { _ = grid.sweep() }
  }

  records
}

fn check_history(plans: [List<Call>], readings_per_tick: Int) {
  clock = TickingClock { readings_per_tick }
  with rider_grid.Stripes = rider_grid.new(street), Clock = take clock, Order = Counter {} {
    before = make_calls([:add(0)])
    during = race(plans.size, thread => make_calls(plans[thread])).flatten()
    after = make_calls([:search, :look_up, :move(29), :search])
    expect is_explained(:absent, before + during + after)
  }
}

test "calls act one at a time while a rider leaves and returns" {
  others: List<Call> = [:move(15), :add(25), :remove, :claim(29), :search]
  other = others[each(0..others.size)]
  check_history([[:remove, :add(12), :move(3)], [other, other, :search], [:move(21), :look_up]], 2)
}

test "any calls from three threads act as if they came one at a time" (seed: u32) {
  var rng = random.new(seed), plans = List<List<Call>>()
  for _ in 0..3 {
    var plan = List<Call>()
    for _ in 0..4 {
      x = rng.below(30)
      calls: List<Call> = [
        :add(x),
        :move(x),
        :move(x),
        :remove,
        :look_up,
        :search,
        :claim(29),
        :claim(29),
      ]
      plan.push(calls[rng.below(calls.size)])
    }

    plans.push(plan)
  }

  check_history(plans, 1 + rng.below(4))
}

test "a rider crosses in and out of the radius while two threads dispatch" (seed: u32) {
  var rng = random.new(seed)
  radius = rng.below(29)
  edge = 29 - radius

  // The edge and the point just outside it are usually in one cell.
  places = [edge, edge - 1, edge + rng.below(radius + 1), rng.below(edge)]
  moves = List.filled_by(4, _ => Call.move(places[rng.below(places.size)]))
  dispatches: List<Call> = [:claim(radius), :look_up, :claim(radius), :search]
  check_history([[Call.move(edge)] + moves, dispatches, dispatches], 1 + rng.below(4))
}

test "offers are made, answered and left to lapse among any other calls" (seed: u32) {
  var rng = random.new(seed), plans = List<List<Call>>()
  for _ in 0..3 {
    x = rng.below(30)
    offer: Call = :offer([29, x][rng.below(2)], 1us * (1 + rng.below(8)))
    starts: List<Call> = [offer, offer, :look_up, :move(x)]
    answers: List<Call> = [:accept, :accept, :decline, :search]
    others: List<Call> = [:add(x), :move(x), :remove, :look_up, :search, :claim(29), offer, :accept]
    plans.push([starts, others, answers, others].map(calls => calls[rng.below(calls.size)]))
  }

  check_history(plans, 1 + rng.below(2))
}

test "a rider signs off and comes back while they're claimed and released" {
  others: List<List<Call>> = [
    [:move(15), :move(25), :search],
    [:sign_off, :add(25), :look_up],
    [:add(5), :claim(29), :claim(29)],
  ]
  other = others[each(0..others.size)]
  check_history([[:claim(29), :claim(29), :search], [:sign_off, :add(12), :sign_off], other], 2)
}

test "a rider signs off among offers and any other calls" (seed: u32) {
  var rng = random.new(seed), plans = List<List<Call>>()
  for _ in 0..3 {
    x = rng.below(30)
    offer: Call = :offer(29, 1us * (1 + rng.below(8)))
    starts: List<Call> = [offer, offer, :claim(29), :move(x)]
    endings: List<Call> = [:sign_off, :sign_off, :accept, :move(x)]
    returns: List<Call> = [:add(x), :add(x), :sign_off, :accept, :decline]
    others: List<Call> = [:add(x), :remove, :sign_off, :look_up, :search, :claim(29), offer]
    plans.push([starts, endings, returns, others].map(calls => calls[rng.below(calls.size)]))
  }

  check_history(plans, 1 + rng.below(2))
}
