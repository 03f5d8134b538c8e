// Drives a group of riders together through every cell, with no sweep, and checks the peak of the
// program's memory. A peak never falls, so the run that's allowed the most goes last.
import cores
import io
import rider_grid { Grid, Layout, Point }

const cell_side = 250
const group_size = 200
const status_file: Path = "/proc/self/status"

data Missed { listed: Int }
data TooMuchMemory { side: Int, searchers: Int, peak: Int }

type Roster { is_driving: Bool = true }

fn Roster.park(edit self) { @is_driving = false }

fn Roster.is_over(self) -> Bool { not @is_driving }

locked port Office = Roster { park, is_over }

unique type Shift {} cleanup Office.park()

// Goes along the first row, back along the second, and so on.
fn drive(grid: Grid) {
  _shift = Shift {}
  cells_across = grid.layout.width / cell_side
  for row in 0..cells_across {
    for step in 0..cells_across {
      column = if row % 2 == 0 { step } else { cells_across - 1 - step }
      for rider in 0..group_size {
        grid.move(rider, Point { x: column * cell_side + rider, y: row * cell_side })
      }
    }
  }
}

fn expect_everyone(grid: Grid) {
  listed = grid.within(Point { x: 0, y: 0 }, 2 * grid.layout.width).map(found => found.rider)
  if listed.sorted() != List.filled_by(group_size, rider => rider) {
    fail Missed { listed: listed.size }
  }
}

// `Process.resource_usage` would count the memory of whatever started this program.
fn peak_bytes() -> Int {
  for line in io.read_text(status_file).lines() {
    if line.words().list() is ["VmHWM:", number, "kB"] and number.to_int() is some(kilobytes) {
      return kilobytes * 1024
    }
  }

  panic("a process's status has its peak")
}

fn check_memory(side: rider_grid.Extent, searchers: Int, most_bytes: Int) {
  layout = Layout { width: side, height: side, cell_side }
  with rider_grid.Stripes = rider_grid.new(layout), Office = Roster {} {
    for rider in 0..group_size { Grid.open().add(rider, Point { x: 0, y: 0 }) }
    cores.each(1 + searchers, thread => {
      grid = Grid.open()
      if thread == 0 { return drive(grid) }
      while not Office.is_over() { expect_everyone(grid) }
    })

    expect_everyone(Grid.open())
  }

  peak = peak_bytes()
  if peak >= most_bytes { fail TooMuchMemory { side, searchers, peak } }
  Console.print("a side of {side} and {searchers} searchers: at most {peak / 1000} KB")
}

fn main() {
  if not io.exists(status_file) and Env.get("SKIP_FILE") is some(skip_file) {
    return io.save("{skip_file}", "this system doesn't say how much memory a program has used")
  }

  check_memory(20_000, 2, 10_000_000)
  check_memory(20_000, 0, 10_000_000)
  check_memory(50_000, 0, 40_000_000)
}
