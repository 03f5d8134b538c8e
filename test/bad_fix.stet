// Checks on real threads that a dispatch keeps to its radius, while a phone with a bad fix throws
// the nearest rider across the map and back.
import cores
import rider_grid { Grid, Layout, Point }

const city = Layout { width: 20_000, height: 20_000, cell_side: 250 }
const passenger = Point { x: 1000, y: 1000 }
const radius = 500
const near = Point { x: 1010, y: 1000 }
const far = Point { x: 15_000, y: 15_000 }
const at_the_radius = Point { x: 1000, y: 1500 }
const dispatches = 100_000

type WrongDispatch = nobody | rider(Int, Point)

type Roster { has_mover: Bool = false, is_done: Bool = false }

fn Roster.start_moving(edit self) { @has_mover = true }

fn Roster.is_moving(self) -> Bool { @has_mover }

fn Roster.clock_off(edit self) { @is_done = true }

fn Roster.is_over(self) -> Bool { @is_done }

locked port Office = Roster { start_moving, is_moving, clock_off, is_over }

unique type Shift {} cleanup Office.clock_off()

fn jump_about() {
  grid = Grid.open()
  Office.start_moving()
  while not Office.is_over() {
    for _ in 0..1000 {
      grid.move(1, far)
      grid.move(1, near)
    }
  }
}

fn dispatch() {
  _shift = Shift {}
  grid = Grid.open()
  while not Office.is_moving() {}
  for _ in 0..dispatches {
    won = grid.claim_nearest(passenger, radius) else fail WrongDispatch.nobody
    if not [(1, near), (2, at_the_radius)].has((won.rider, won.position)) {
      fail WrongDispatch.rider(won.rider, won.position)
    }

    grid.release(won)
  }
}

fn main() {
  with rider_grid.Stripes = rider_grid.new(city), Office = Roster {} {
    Grid.open().add(1, near)
    Grid.open().add(2, at_the_radius)
    cores.each(2, thread => if thread == 0 { dispatch() } else { jump_about() })
    Console.print("every dispatch was inside its radius")
  }
}
