// The grid against a plain table of riders, which each search reads from end to end.
import random
import rider_grid { Claim, Grid, Layout, Offer, Point, Status }
import ./helpers { PlainRider, TickingClock, places, plain_nearest }

type Length = Int where 1 <= it <= 60

fn plain_rider(status: Status) -> PlainRider {
  match status {
    :free(sighting) => PlainRider { position: sighting.position }
    :claimed(held) => PlainRider { position: held.position, is_claimed: true }
    :offered(offer) => PlainRider { position: offer.position, deadline: offer.deadline }
  }
}

test "random calls get the plain table's answers" (
  width: Length,
  height: Length,
  cell_side: Length,
  has_offers: Bool,
  has_sign_offs: Bool,
  seed: u32,
) {
  var rng = random.new(seed)
  id_count = [3, 20, 150][rng.below(3)]
  readings_per_tick = 1 + rng.below(20)
  clock = TickingClock { readings_per_tick }
  with rider_grid.Stripes = rider_grid.new(Layout { width, height, cell_side }),
      Clock = take clock {
    grid = Grid.open()
    var riders = Map<Int, PlainRider>(), claims = List<Claim>()
    var offers = List<Offer>(), open = List<Offer>()
    for _ in 0..400 {
      id = rng.below(id_count)
      point = Point { x: rng.below(width), y: rng.below(height) }
      radius = rng.below(90)

      if has_sign_offs and rng.chance(0.15) {
        leaver = rng.below(id_count)
        if riders.swap_remove(leaver) is some(rider) {
          expect plain_rider(grid.sign_off(leaver)) == rider
          open.retain(offer => offer.rider != leaver)
        } else {
          expect grid.sign_off(leaver) fails :unknown_rider(_)
        }
      }

      match rng.below(if has_offers { 19 } else { 12 }) {
        0..=2 => if riders.has(id) {
          expect grid.add(id, point) fails :already_added(_)
        } else {
          grid.add(id, point)
          is_claimed = claims.any(held => held.rider == id)
          riders[id] = PlainRider { position: point, is_claimed }
        }
        3..=6 => if riders.has(id) {
          grid.move(id, point)
          riders[id].position = point
        } else {
          expect grid.move(id, point) fails :unknown_rider(_)
        }
        7 => if not riders.has(id) {
          expect grid.remove(id) fails :unknown_rider(_)
        } else if not riders[id].is_free() {
          // However they came to be held, the words have to be true of them.
          held_as = if riders[id].is_claimed { "claimed" } else { "on offer" }
          expect grid.remove(id) fails refusal
            and refusal is :claimed(_)
            and "{refusal}".contains(held_as)
        } else {
          grid.remove(id)
          riders.swap_remove(id)
        }
        8 => {
          won = grid.claim_nearest(point, radius)
          expected = plain_nearest(riders, point, 1, radius).first()
          expect won.map(held => (held.rider, held.position)) == expected
          if won is some(held) {
            riders[held.rider].is_claimed = true
            claims.push(held)
          }
        }
        9 => if not claims.is_empty() {
          held = claims.swap_remove(rng.below(claims.size))

          // A claim that's lost can always be had from the map.
          grid.release(
            if rng.chance(0.5) and grid.look_up(held.rider) is some(:claimed(found)) {
              found
            } else {
              held
            }
          )

          if edit riders.get(held.rider) is some(rider) { rider.is_claimed = false }
          expect grid.release(held) fails :already_released(_)
        }
        10 => {
          count = rng.below(40)
          expect places(grid.nearest(point, count, radius))
            == plain_nearest(riders, point, count, radius)
        }
        11 => {
          expect places(grid.within(point, radius))
            == plain_nearest(riders, point, id_count, radius)
        }
        12..=14 => {
          // No deadline comes while the clock only ticks, in the middle of a call.
          time = 1s * rng.below(4) + 500ms
          left_out = List.filled_by(rng.below(2 * id_count), _ => rng.below(id_count + 2))
          start = Clock.monotonic()
          made = grid.offer_nearest(point, radius, time, left_out)
          others = riders.filter((other, _) => not left_out.has(other))
          expect made.map(offer => (offer.rider, offer.position))
            == plain_nearest(others, point, 1, radius).first()
          if made is some(offer) {
            expect start + time <= offer.deadline <= Clock.monotonic() + time
            riders[offer.rider].deadline = offer.deadline
            offers.push(offer)
            open.push(offer)
          }
        }
        15..=16 => if rng.choice(offers.last_items(5)) is some(offer) {
          is_yes = rng.chance(0.5)
          if open.find(offer) is some(at) {
            _ = open.remove(at)
            riders[offer.rider].deadline = none
            riders[offer.rider].is_claimed = is_yes
            if is_yes { claims.push(grid.accept(offer)) } else { grid.decline(offer) }
          } else if is_yes {
            expect grid.accept(offer) fails :already_ended(_)
          } else {
            expect grid.decline(offer) fails :already_ended(_)
          }
        }
        17 => expect grid.look_up(id).map(status => plain_rider(status)) == riders.get(id)
        else => {
          Clock.readings += readings_per_tick * 1_000_000  // A second passes.
          now = Clock.monotonic()
          for offer in open {
            if offer.deadline <= now { riders[offer.rider].deadline = none }
          }

          open.retain(offer => offer.deadline > now)
        }
      }
    }
  }
}
