// Drives a group of riders together through every cell, with no sweep, and prints the peak of the
// program's memory in bytes. Its arguments are the map's side, and how many threads search it.
import io
import rider_grid { Grid, Layout, Point }
import /test/support/crew

const cell_side = 250
const group_size = 200

data Missed { listed: Int }

// Goes along the first row, back along the second, and so on.
fn drive(grid: Grid) {
  cells_across = grid.layout.width / cell_side
  for row in 0..cells_across {
    for step in 0..cells_across {
      column = if row % 2 == 0 { step } else { cells_across - 1 - step }
      for rider in 0..group_size {
        grid.move(rider, Point { x: column * cell_side + rider, y: row * cell_side })
      }
    }
  }
}

fn expect_everyone(grid: Grid) {
  listed = grid.within(Point { x: 0, y: 0 }, 2 * grid.layout.width).map(found => found.rider)
  if listed.sorted() != List.filled_by(group_size, rider => rider) {
    fail Missed { listed: listed.size }
  }
}

// `Process.resource_usage` would count the memory of whatever started this program.
fn peak_bytes() -> Int {
  for line in io.read_text("/proc/self/status").lines() {
    if line.words().list() is ["VmHWM:", number, "kB"] and number.to_int() is some(kilobytes) {
      return kilobytes * 1024
    }
  }

  panic("a process's status has its peak")
}

fn main() {
  [some(side), some(searchers)] =
    Env.args().map(arg => arg.to_int()) else panic("give the map's side and a number of searchers")
  layout = Layout { width: side, height: side, cell_side }
  with rider_grid.Stripes = rider_grid.new(layout) {
    for rider in 0..group_size { Grid.open().add(rider, Point { x: 0, y: 0 }) }
    crew.run(threads: 1 + searchers, leaders: 1, thread => {
      grid = Grid.open()
      if thread == 0 { return drive(grid) }
      while not crew.is_over() { expect_everyone(grid) }
    })

    expect_everyone(Grid.open())
  }

  Console.print("{peak_bytes()}")
}
