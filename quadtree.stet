// The entries of one cell, indexed so that a crowd doesn't slow searches down. A square with too
// many is split into quarters, so a search reads only the few dozen that are near its center.
//
// A single point with too many is split too, into four ranges of ids. Ties go to the lower id, so a
// search reads only the first few dozen there.
import ./shortlist { Entry, Shortlist }
import ./tiles { Extent, Spot, squared_gap }

// A leaf is split when it has more than `most_in_leaf`, and four are merged when they're down to
// `most_to_merge`. The gap keeps one rider's comings and goings from doing both over and over.
const most_in_leaf = 24
const most_to_merge = 10

// Where an entry is stored. When that changes, the tree says so by calling its caller's `moved`.
pub data Slot { leaf: u32, at: u32 }

// `side` is a power of two, so that quarters fit exactly.
data Square { x: i32, y: i32, side: i32 }

// A node that has been split has no entries, and its four quarters are in a row from `quarters`.
// Its riders' ids differ only in their low `id_bits`.
type Node {
  square: Square,
  id_bits: u8 = 64,
  parent: u32,
  quarters: u32? = none,
  entries: List<Entry> = [],
}

// The root is node 0, and the others are in `branches`. `spare` has the start of each row of four
// nodes that a merge has freed.
pub type Quadtree { root: Node, branches: List<Node>, spare: List<u32> }

pub fn Quadtree.new(corner: Spot, side: Extent) -> Quadtree {
  square = Square { x: corner.x, y: corner.y, side: i32(1 << u64(side - 1).bit_width()) }
  Quadtree { root: Node { square, parent: 0 }, branches: [], spare: [] }
}

// Adds an entry, and calls `moved` with its rider and slot, as for any others that it displaces.
pub fn Quadtree.insert(edit self, entry: Entry, moved: fn(Int, Slot)) {
  require @root.square.has(entry.spot)

  var leaf: u32 = 0
  while @node(leaf).quarters is some(first) { leaf = first + @node(leaf).quarter_for(entry) }

  moved(entry.rider, @push(leaf, entry))
  if @node(leaf).entries.size > most_in_leaf { @split(leaf, moved) }
}

pub fn Quadtree.remove(edit self, slot: Slot, moved: fn(Int, Slot)) -> Entry {
  entry = @node(slot.leaf).entries.swap_remove(slot.at)
  if @node(slot.leaf).entries.get(slot.at) is some(other) { moved(other.rider, slot) }

  var leaf = slot.leaf
  while leaf != 0 and @node(leaf).entries.size <= most_to_merge {
    leaf = @node(leaf).parent
    if not @merge(leaf, moved) { break }
  }

  entry
}

// Gives an entry a new spot.
pub fn Quadtree.shift(edit self, slot: Slot, spot: Spot, moved: fn(Int, Slot)) {
  if @node(slot.leaf).square.has(spot) {
    @node(slot.leaf).entries[slot.at].spot = spot
  } else {
    entry = @remove(slot, moved)
    @insert(Entry { ..entry, spot }, moved)
  }
}

// Nominates every entry that could make the shortlist, and some that can't.
pub fn Quadtree.nominate_entries(self, edit shortlist: Shortlist) {
  @nominate_from(@root, edit shortlist)
}

fn Quadtree.nominate_from(self, node: Node, edit shortlist: Shortlist) {
  claim shortlist.carries_on(old shortlist)

  first = node.quarters else return node.nominate_own_entries(edit shortlist)
  if node.square.is_point() {
    _ = @nominate_lowest_ids(node, copy shortlist.limit, edit shortlist)
    return
  }

  // The nearest quarter comes first, so that the reach is short by the time of the others.
  nearest = node.square.nearest_quarter(shortlist.center)
  for step in 0..4 {
    quarter = nearest ^ u32(step)
    if node.square.quarter(quarter).squared_gap(shortlist.center) <= shortlist.reach {
      // allow(may-not-terminate): each level halves the side, so there are at most 31.
      @nominate_from(@node(first + quarter), edit shortlist)
    }
  }
}

// Nominates the `wanted` lowest ids of a node that's one point, and the rest of their leaves.
// Returns how many it nominated.
fn Quadtree.nominate_lowest_ids(self, node: Node, wanted: Int, edit shortlist: Shortlist) -> Int {
  claim shortlist.carries_on(old shortlist)

  first = node.quarters else {
    node.nominate_own_entries(edit shortlist)
    return node.entries.size
  }

  var nominated = 0
  for quarter in first..first + 4 {
    // allow(may-not-terminate): each level uses two bits of the ids, so there are at most 32.
    nominated += @nominate_lowest_ids(@node(quarter), wanted - nominated, edit shortlist)
    if nominated >= wanted { break }
  }

  nominated
}

fn Quadtree.node(self, number: u32) -> edit Node {
  if number == 0 { @root } else { @branches[number - 1] }
}

fn Quadtree.push(edit self, leaf: u32, entry: Entry) -> Slot {
  edit entries = @node(leaf).entries
  entries.push(entry)
  Slot { leaf, at: u32(entries.size - 1) }
}

// A quarter may be left with too many, in which case its next entry splits it.
fn Quadtree.split(edit self, leaf: u32, moved: fn(Int, Slot)) {
  first = @spare.pop() else {
    @branches.grow_by(4, Node { square: @root.square, parent: leaf })
    u32(@branches.size - 3)
  }

  for quarter in u32(0)..4 {
    @node(first + quarter) = @node(leaf).empty_quarter(quarter, leaf)
  }

  @node(leaf).quarters = first
  for entry in replace(edit @node(leaf).entries, []) {
    moved(entry.rider, @push(first + @node(leaf).quarter_for(entry), entry))
  }
}

// Makes a node a leaf again, if its quarters are leaves with few enough entries.
fn Quadtree.merge(edit self, parent: u32, moved: fn(Int, Slot)) -> Bool {
  first = @node(parent).quarters else panic("a parent has quarters")
  quarters = @branches[first - 1..first + 3]
  if quarters.any(node => node.quarters is not none) { return false }
  if quarters.sum(node => node.entries.size) > most_to_merge { return false }

  for leaf in first..first + 4 {
    for entry in replace(edit @node(leaf).entries, []) { moved(entry.rider, @push(parent, entry)) }
  }

  @node(parent).quarters = none
  @spare.push(first)
  true
}

fn Node.nominate_own_entries(self, edit shortlist: Shortlist) {
  claim shortlist.carries_on(old shortlist)

  for entry in @entries { shortlist.nominate(entry) }
  shortlist.tidy()
}

fn Node.empty_quarter(self, quarter: u32, parent: u32) -> Node {
  if @square.is_point() {
    Node { square: @square, id_bits: @id_bits - 2, parent }
  } else {
    Node { square: @square.quarter(quarter), parent }
  }
}

fn Node.quarter_for(self, entry: Entry) -> u32 {
  if not @square.is_point() { return @square.nearest_quarter(entry.spot) }

  // With the sign bit flipped, negative ids come first.
  rank = u64.wrap(entry.rider) ^ (1 << 63)
  u32((rank >> (@id_bits - 2)) & 3)
}

fn Square.is_point(self) -> Bool { @side == 1 }

fn Square.has(self, spot: Spot) -> Bool {
  0 <= Int(spot.x) - @x < @side and 0 <= Int(spot.y) - @y < @side
}

// A quarter's low bit is set if it has the greater x, and its high bit if it has the greater y.
fn Square.nearest_quarter(self, spot: Spot) -> u32 {
  half = @side >> 1
  u32(spot.x >= Int(@x) + half) + 2 * u32(spot.y >= Int(@y) + half)
}

fn Square.quarter(self, quarter: u32) -> Square {
  half = @side >> 1
  Square { x: @x + half * i32(quarter & 1), y: @y + half * i32(quarter >> 1), side: half }
}

fn Square.squared_gap(self, spot: Spot) -> Int {
  squared_gap(spot.x, @x, @side) + squared_gap(spot.y, @y, @side)
}
