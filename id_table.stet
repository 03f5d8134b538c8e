// A hash table from a rider's id to a row of `n` numbers, laid out for threads that take turns.
//
// Fetching memory that another core has written takes far longer than anything else here. So the
// ids, which seldom change, have a column to themselves, and each core finds a slot in its own
// cached copy of it. It can then fetch the value while it's still waiting for the table's lock.

part proofs/id_table

// What an unused slot has in each of its `n` values.
pub const blank = -1

const fewest_slots = 4

// `words` has the column of ids, then each column of values, and last the number of rows, which
// changes too often to be a field. An id is in the first slot that had room, from `first_choice`
// on. `vacant` is the id of the unused slots, of which there's always one. It's changed if a row
// needs it.
pub type IdTable<n> {
  words: List<Int> = [],
  slots: Size = 0,
  vacant: Int = Int.min_value(),
  // The plain map that the table stands for.
  pub readonly rows: ProofOnly<SpecMap<Int, [Int; n]>> = proof_only(SpecMap()),
}

// A type that keeps a table claims this of it.
pub spec fn IdTable.is_valid(self) -> Bool {
  @is_laid_out() and @size() == @used() and (@slots == 0 or @used() < @slots)
}

pub fn IdTable.new() -> IdTable<n> {
  claim result.is_valid() and every id: Int { not result.rows.has(id) }

  IdTable {}
}

pub fn IdTable.size(self) -> Int { @words.last() else 0 }

// Returns an id's slot, which is good until a row is added or removed.
pub inline fn IdTable.find(self, id: Int) -> Size? {
  proved require @is_laid_out()
  claim if result is some(slot) { @is_used(slot) and @ids()[slot] == id } else { not @rows.has(id) }

  if @slots == 0 or id == @vacant { return none }
  slot = @probe(id)
  if @words[slot] == id { slot } else { none }
}

pub inline fn IdTable.ids(self) -> [Int] { @words[..@slots] }

pub inline fn IdTable.column(self, column: Size) -> [Int] {
  @words[(column + 1) * @slots..(column + 2) * @slots]
}

pub inline fn IdTable.value(self, column: Size, slot: Size) -> Int {
  @words[(column + 1) * @slots + slot]
}

pub inline fn IdTable.set_value(edit self, column: Size, slot: Size, value: Int) {
  proved require @is_valid() and @is_used(slot) and column < n
  claim @is_valid() and @is_used(slot) and @ids() == (old self).ids()
  claim identical(@rows, with_value(old @rows, @ids()[slot], column, value))

  @words[(column + 1) * @slots + slot] = value
  @rows = proof_only(with_value(@rows, @words[slot], column, value))
}

// Starts to fetch all that adding, changing or removing this id's row is likely to touch.
pub inline fn IdTable.prefetch(self, id: Int) {
  slot = first_choice(id, @slots)
  for column in 1..=n { @words.prefetch(column * @slots + slot) }
  @words.prefetch(@words.size - 1)
}

pub inline fn IdTable.prefetch_value(self, column: Size, id: Int) {
  @words.prefetch((column + 1) * @slots + first_choice(id, @slots))
}

pub fn IdTable.add(edit self, id: Int, row: [Int; n]) {
  proved require @is_valid()
  claim @is_valid() and not (old @rows).has(id)
  claim identical(@rows, (old @rows).with_entry(id, row))

  if id == @vacant { @change_vacant() }
  size = @size() + 1
  if 4 * size > 3 * @slots { @resize(size) }

  slot = @probe(id)
  if @words[slot] == id { panic("an id has one row") }
  spec before = self
  @set(slot, id, row)
  @rows = proof_only(@rows.with_entry(id, row))
  proof row_is_added(before, self, slot, id, row)
  @set_size(size)
}

pub fn IdTable.remove(edit self, slot: Size) {
  proved require @is_valid() and @is_used(slot)
  claim @is_valid() and identical(@rows, (old @rows).without((old self).ids()[slot]))

  spec stop = @ids().find(@vacant) else 0
  @rows = proof_only(@rows.without(@words[slot]))

  // The rows that follow move up into the hole, unless that would put one before its first choice.
  var hole = slot, at = @next(slot)
  while @words[at] != @vacant {
    invariant @has_hole(hole, at, stop) and @slots == old @slots
    invariant @used() == (old self).used() and @size() == (old self).size()

    if steps(first_choice(@words[at], @slots), at, @slots) >= steps(hole, at, @slots) {
      spec before = self
      @copy_row(at, hole)
      proof hole_moves(before, self, hole, at, stop)
      hole = at
    }

    at = @next(at)
  }

  spec with_hole = self
  @set(hole, copy @vacant, [blank; n])
  proof hole_is_closed(with_hole, self, hole, at, stop)
  size = @size() - 1
  @set_size(size)
  if @slots > fewest_slots and 8 * size < 3 * (@slots - fewest_slots) { @resize(size) }
}

// Returns the slot that has this id, or else the one where it would go.
inline fn IdTable.probe(self, id: Int) -> Size {
  proved require @is_shaped() and @slots > 0
  claim result < @slots and (@words[result] == id or @words[result] == @vacant)
  claim @leads_to(result, id)

  var slot = first_choice(id, @slots)
  while @words[slot] != id and @words[slot] != @vacant { slot = @next(slot) }

  slot
}

inline fn IdTable.next(self, slot: Size) -> Size {
  if slot + 1 < @slots { slot + 1 } else { 0 }
}

inline fn IdTable.set(edit self, slot: Size, id: Int, row: [Int; n]) {
  proved require @is_shaped() and slot < @slots
  claim @differs_at(old self, slot) and identical(@rows, old @rows)
  claim @words[slot] == id and @has_row(slot, row)

  @words[slot] = id
  for column in 0..n { @words[(column + 1) * @slots + slot] = row[column] }
}

inline fn IdTable.copy_row(edit self, from: Size, to: Size) {
  proved require @is_shaped() and from < @slots and to < @slots
  claim @differs_at(old self, to) and identical(@rows, old @rows)
  claim @has_copy(to, old self, from)

  for column in 0..=n {
    @words[column * @slots + to] = @words[column * @slots + from]
  }
}

inline fn IdTable.set_size(edit self, size: Int) {
  proved require @is_laid_out() and @slots > 0
  claim @is_laid_out() and @size() == size and @ids() == (old self).ids()
  claim @vacant == old @vacant and @slots == old @slots and identical(@rows, old @rows)

  @words[@words.size - 1] = size
}

// Makes the table about three fifths full once it has `size` rows.
fn IdTable.resize(edit self, size: Int) {
  proved require @is_laid_out() and @used() <= size
  claim @is_laid_out() and @used() == (old self).used() and @size() == size < @slots
  claim @vacant == old @vacant and identical(@rows, old @rows)

  // Vector code reads a column eight slots at a time.
  slots = if size < fewest_slots { fewest_slots } else { (size * 8 / 5).round_up(8) }
  var words = List.filled((n + 1) * slots + 1, blank)
  words[..slots].fill(@vacant)
  words[words.size - 1] = size

  before = replace(edit self, IdTable { words, slots, vacant: @vacant, rows: @rows })
  for from, id in before.ids() {
    invariant @has_moved_in(before, from) and @slots == slots and @size() == size

    if id == @vacant { continue }
    to = @probe(id)
    spec partial = self
    @copy_row_of(before, from, to)
    proof row_moves_in(before, partial, self, from, to)
  }
}

inline fn IdTable.copy_row_of(edit self, other: IdTable<n>, from: Size, to: Size) {
  proved require @is_shaped() and other.is_shaped() and from < other.slots and to < @slots
  claim @differs_at(old self, to) and identical(@rows, old @rows)
  claim @has_copy(to, other, from)

  for column in 0..=n {
    @words[column * @slots + to] = other.words[column * other.slots + from]
  }
}

fn IdTable.change_vacant(edit self) {
  proved require @is_valid()
  claim @is_valid() and @vacant != old @vacant and identical(@rows, old @rows)

  var unused = @vacant
  while unused == @vacant or @find(unused) is not none { unused = unused +% 0x2545_f491_4f6c_dd1d }
  for edit id in @words[..@slots] {
    if id == @vacant { id = unused }
  }

  @vacant = unused
  proof vacant_is_changed(old self, self)
}

inline fn first_choice(id: Int, slots: Size) -> Size {
  claim result < slots or slots == 0

  Int(mix(id).mul_high(u64(slots)))
}

// How far it is from one slot to another, going forward and round the end.
inline fn steps(from: Size, to: Size, slots: Size) -> Int {
  to - from + if to < from { slots } else { 0 }
}

// Spreads ids evenly, even those that were picked for one home by another hash.
pub inline fn mix(id: Int) -> u64 {
  once = u64.wrap(id) *% 0xbf58_476d_1ce4_e5b9
  (once ^ (once >> 32)) *% 0x94d0_49bb_1331_11eb
}
