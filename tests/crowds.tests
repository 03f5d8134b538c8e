// Cells with so many riders that they have a quadtree, against a plain table.
import random
import rider_grid { Claim, Grid, Layout, Point }
import ./helpers { PlainRider, places, plain_nearest }

// The last column and the last row overhang the map.
const city = Layout { width: 280, height: 250, cell_side: 100 }

// A test in cell.tests checks that this many get a quadtree.
const crowd_size = 4000

// The part of a cell that's on the map.
data Patch { left: Int, top: Int, width: Int, height: Int }

const patches = [
  Patch { left: 100, top: 0, width: 100, height: 100 },
  Patch { left: 0, top: 100, width: 100, height: 100 },
  Patch { left: 200, top: 200, width: 80, height: 50 },
]

fn Patch.any_point(self, edit rng: random.Rng) -> Point {
  Point { x: @left + rng.below(@width), y: @top + rng.below(@height) }
}

test "a crowd gathers in any cell, is dispatched, and moves on to another" {
  first = each(0..patches.size)
  var rng = random.new(first), riders = Map<Int, PlainRider>(), claims = List<Claim>()
  with rider_grid.Stripes = rider_grid.new(city) {
    grid = Grid.open()
    for turn in 0..2 * crowd_size {
      id = turn % crowd_size
      patch = patches[(first + turn / crowd_size) % patches.size]
      point = patch.any_point(edit rng)
      if turn < crowd_size { grid.add(id, point) } else { grid.move(id, point) }
      riders.get_or_insert(id, PlainRider { position: point }).position = point

      other = rng.below(id + 1)
      riders[other].position = patch.any_point(edit rng)
      grid.move(other, riders[other].position)

      if turn % 10 == 0 and grid.claim_nearest(point, 20) is some(held) {
        expect riders[held.rider] == PlainRider { position: held.position }
        riders[held.rider].is_claimed = true
        claims.push(held)
      } else if turn % 20 == 5 and not claims.is_empty() {
        held = claims.swap_remove(rng.below(claims.size))
        grid.release(held)
        riders[held.rider].is_claimed = false
      }

      if turn % 150 == 0 {
        anywhere = Point { x: rng.below(city.width), y: rng.below(city.height) }
        for (center, count, radius) in [(point, 8, 50), (point, 500, 9), (anywhere, 40, 400)] {
          expect places(grid.nearest(center, count, radius))
            == plain_nearest(riders, center, count, radius)
        }
      }
    }
  }
}
