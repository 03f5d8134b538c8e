// The grid against a plain table of riders, which each search reads from end to end.
import random
import rider_grid { Claim, Grid, Layout, Point }
import ./helpers { PlainRider, TickingClock, places, plain_nearest }

type Length = Int where 1 <= it <= 60

test "random calls get the plain table's answers" (
  width: Length,
  height: Length,
  cell_side: Length,
  seed: u32,
) {
  var rng = random.new(seed)
  id_count = [3, 20, 150][rng.below(3)]
  clock = TickingClock { readings_per_tick: 1 + rng.below(20) }
  with rider_grid.Stripes = rider_grid.new(Layout { width, height, cell_side }),
      Clock = take clock {
    grid = Grid.open()
    var riders = Map<Int, PlainRider>(), claims = List<Claim>()
    for _ in 0..400 {
      id = rng.below(id_count)
      point = Point { x: rng.below(width), y: rng.below(height) }
      radius = rng.below(90)
      match rng.below(12) {
        0..=2 => if riders.has(id) {
          expect grid.add(id, point) fails :already_added(_)
        } else {
          grid.add(id, point)
          riders[id] = PlainRider { position: point }
        }
        3..=6 => if riders.has(id) {
          grid.move(id, point)
          riders[id].position = point
        } else {
          expect grid.move(id, point) fails :unknown_rider(_)
        }
        7 => if not riders.has(id) {
          expect grid.remove(id) fails :unknown_rider(_)
        } else if riders[id].is_claimed {
          expect grid.remove(id) fails :claimed(_)
        } else {
          grid.remove(id)
          riders.swap_remove(id)
        }
        8 => {
          won = grid.claim_nearest(point, radius)
          expected = plain_nearest(riders, point, 1, radius).first()
          expect won.map(held => (held.rider, held.position)) == expected
          if won is some(held) {
            riders[held.rider].is_claimed = true
            claims.push(held)
          }
        }
        9 => if not claims.is_empty() {
          held = claims.swap_remove(rng.below(claims.size))
          grid.release(held)
          riders[held.rider].is_claimed = false
          expect grid.release(held) fails :already_released(_)
        }
        10 => {
          count = rng.below(40)
          expect places(grid.nearest(point, count, radius))
            == plain_nearest(riders, point, count, radius)
        }
        else => {
          expect places(grid.within(point, radius))
            == plain_nearest(riders, point, id_count, radius)
        }
      }
    }
  }
}
