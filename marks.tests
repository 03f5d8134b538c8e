import random

const start = MonotonicTime.distant_past() + 1s

test "a cell that has its mark on is marked in its block, however late each step is" (seed: u32) {
  var rng = random.new(seed), mark = Mark(), block = Block()
  var unsent = List<Size>(), posted = List<Size>()
  for _ in 0..200 {
    match rng.below(4) {
      0 => if not mark.is_on() { unsent.push(mark.stamp + 1) }
      1 => if rng.choice(unsent.last_items(4)) is some(stamp) {
        block.post(9, Notice { stamp })
        posted.push(stamp)
      }
      2 => if rng.choice(posted.last_items(4)) is some(stamp) { mark.confirm(stamp) }
      else => {
        mark.take_off()
        unsent.push(mark.stamp)
      }
    }

    if mark.is_on() { expect block.worth_reading(start) == 1 << 9 }
  }
}

test "a cell that has lost its mark is still read by the searches that may need its old entries" {
  var block = Block()
  block.post(63, Notice { stamp: 2, newest: start })
  block.post(63, Notice { stamp: 1 })
  expect block.worth_reading(start) >> 63 == 1
  expect block.worth_reading(start + 1us) == 0
}
