// A hash table from a rider's id to a row of `n` numbers, laid out for threads that take turns.
//
// Fetching memory that another core has written takes far longer than anything else here. So the
// ids, which seldom change, have a column to themselves, and each core finds a slot in its own
// cached copy of it. It can then fetch the value while it's still waiting for the table's lock.

// What an unused slot has in each of its `n` values.
pub const blank = -1

const fewest_slots = 4

// `words` has the column of ids, then each column of values, and last the number of rows, which
// changes too often to be a field. An id is in the first slot that had room, from `first_choice`
// on. `vacant` is the id of the unused slots, of which there's always one. It's changed if a row
// needs it.
pub type IdTable<n> { words: List<Int> = [], slots: Size = 0, vacant: Int = Int.min_value() }

pub fn IdTable.new() -> IdTable<n> { IdTable {} }

pub fn IdTable.size(self) -> Int { @words.last() else 0 }

// Returns an id's slot, which is good until a row is added or removed.
pub inline fn IdTable.find(self, id: Int) -> Size? {
  if @slots == 0 or id == @vacant { return none }
  slot = @probe(id)
  if @words[slot] == id { slot } else { none }
}

pub inline fn IdTable.ids(self) -> [Int] { @words[..@slots] }

pub inline fn IdTable.column(self, column: Size) -> [Int] {
  @words[(column + 1) * @slots..(column + 2) * @slots]
}

pub inline fn IdTable.value(self, column: Size, slot: Size) -> edit Int {
  @words[(column + 1) * @slots + slot]
}

// Starts to fetch all that adding, changing or removing this id's row is likely to touch.
pub inline fn IdTable.prefetch(self, id: Int) {
  slot = @first_choice(id)
  for column in 1..=n { @words.prefetch(column * @slots + slot) }
  @words.prefetch(@words.size - 1)
}

pub inline fn IdTable.prefetch_value(self, column: Size, id: Int) {
  @words.prefetch((column + 1) * @slots + @first_choice(id))
}

pub fn IdTable.add(edit self, id: Int, row: [Int; n]) {
  if id == @vacant { @change_vacant() }
  size = @size() + 1
  if 4 * size > 3 * @slots { @resize(size) }

  slot = @probe(id)
  if @words[slot] == id { panic("an id has one row") }
  @set(slot, id, row)
  @words[@words.size - 1] = size
}

pub fn IdTable.remove(edit self, slot: Size) {
  // The rows that follow move up into the hole, unless that would put one before its first choice.
  var hole = slot, at = @next(slot)
  while @words[at] != @vacant {
    if @steps(@first_choice(@words[at]), at) >= @steps(hole, at) {
      for column in 0..=n {
        @words[column * @slots + hole] = @words[column * @slots + at]
      }

      hole = at
    }

    at = @next(at)
  }

  @set(hole, copy @vacant, [blank; n])
  size = @size() - 1
  @words[@words.size - 1] = size
  if @slots > fewest_slots and 8 * size < 3 * (@slots - fewest_slots) { @resize(size) }
}

// Returns the slot that has this id, or else the one where it would go.
inline fn IdTable.probe(self, id: Int) -> Size {
  var slot = @first_choice(id)
  while @words[slot] != id and @words[slot] != @vacant { slot = @next(slot) }
  slot
}

inline fn IdTable.first_choice(self, id: Int) -> Size { Int(mix(id).mul_high(u64(@slots))) }

inline fn IdTable.next(self, slot: Size) -> Size {
  if slot + 1 < @slots { slot + 1 } else { 0 }
}

inline fn IdTable.steps(self, from: Size, to: Size) -> Int {
  to - from + if to < from { @slots } else { 0 }
}

inline fn IdTable.set(edit self, slot: Size, id: Int, row: [Int; n]) {
  @words[slot] = id
  for column in 0..n { @value(column, slot) = row[column] }
}

// Makes the table about three fifths full once it has `size` rows.
fn IdTable.resize(edit self, size: Int) {
  // Vector code reads a column eight slots at a time.
  slots = if size < fewest_slots { fewest_slots } else { (size * 8 / 5).round_up(8) }
  var words = List.filled((n + 1) * slots + 1, blank)
  words[..slots].fill(@vacant)
  words[words.size - 1] = size

  before = replace(edit self, IdTable { words, slots, vacant: @vacant })
  for from, id in before.ids() {
    if id == @vacant { continue }
    to = @probe(id)
    for column in 0..=n {
      @words[column * slots + to] = before.words[column * before.slots + from]
    }
  }
}

fn IdTable.change_vacant(edit self) {
  var unused = @vacant
  while unused == @vacant or @find(unused) is not none { unused = unused +% 0x2545_f491_4f6c_dd1d }
  for edit id in @words[..@slots] {
    if id == @vacant { id = unused }
  }

  @vacant = unused
}

// Spreads ids evenly, even those that were picked for one home by another hash.
pub inline fn mix(id: Int) -> u64 {
  once = u64.wrap(id) *% 0xbf58_476d_1ce4_e5b9
  (once ^ (once >> 32)) *% 0x94d0_49bb_1331_11eb
}
