// Checks on real threads that no search misses a rider where cells keep filling and emptying.
//
// A few riders jump about a street of small cells, so searches take marks off all the time while
// moves put them back on. In stress.stet, a cell is hardly ever empty.
import random
import rider_grid { Grid, Layout, Point }
import ./support/crew

const street = Layout { width: 200, height: 10, cell_side: 10 }
const rider_count = 2
const searches_each = 2_000_000

data Missed { listed: List<Int> }

fn any_point(edit rng: random.Rng) -> Point { Point { x: rng.below(street.width), y: 5 } }

fn move_riders(edit rng: random.Rng) {
  grid = Grid.open()
  while not crew.is_over() {
    for _ in 0..1000 { grid.move(rng.below(rider_count), any_point(edit rng)) }
  }
}

fn search(edit rng: random.Rng) {
  grid = Grid.open()
  everyone = List.filled_by(rider_count, rider => rider)
  for _ in 0..searches_each {
    listed = grid.within(any_point(edit rng), street.width).map(sighting => sighting.rider)
    if listed.sorted() != everyone { fail Missed { listed } }
  }
}

fn main() {
  with rider_grid.Stripes = rider_grid.new(street) {
    for rider in 0..rider_count { Grid.open().add(rider, Point { x: 0, y: 5 }) }
    crew.run(threads: 4, leaders: 3, thread => {
      var rng = random.new(thread)
      if thread < 3 { search(edit rng) } else { move_riders(edit rng) }
    })

    Console.print("every search listed every rider once")
  }
}
