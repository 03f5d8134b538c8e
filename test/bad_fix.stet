// Checks on real threads that a dispatch keeps to its radius, while a phone with a bad fix throws
// the nearest rider across the map and back.
import rider_grid { Grid, Layout, Point }
import ./support/crew

const city = Layout { width: 20_000, height: 20_000, cell_side: 250 }
const passenger = Point { x: 1000, y: 1000 }
const radius = 500
const near = Point { x: 1010, y: 1000 }
const far = Point { x: 15_000, y: 15_000 }
const at_the_radius = Point { x: 1000, y: 1500 }
const dispatches = 100_000

type WrongDispatch = nobody | rider(Int, Point)

fn jump_about() {
  grid = Grid.open()
  while not crew.is_over() {
    for _ in 0..1000 {
      grid.move(1, far)
      grid.move(1, near)
    }
  }
}

fn dispatch() {
  grid = Grid.open()
  for _ in 0..dispatches {
    won = grid.claim_nearest(passenger, radius) else fail WrongDispatch.nobody
    if not [(1, near), (2, at_the_radius)].has((won.rider, won.position)) {
      fail WrongDispatch.rider(won.rider, won.position)
    }

    grid.release(won)
  }
}

fn main() {
  with rider_grid.Stripes = rider_grid.new(city) {
    Grid.open().add(1, near)
    Grid.open().add(2, at_the_radius)
    crew.run(threads: 2, leaders: 1, thread => if thread == 0 { dispatch() } else { jump_about() })
    Console.print("every dispatch was inside its radius")
  }
}
