// The riders who are in one cell of the map. Nothing here knows about locks or about other cells.

part proofs/cell

import ./crowd { Crowd }
import ./deadlines { Deadlines }
import ./id_table { IdTable }
import ./places { is_hidden, most_picked, place_of, spot_of }
import ./rider { Change, Hold, Rider }
import ./shortlist { Entry, Shortlist }
import ./tiles { Extent, Spot }

const place_column = 0
const version_column = 1
const serial_column = 2

// Scanning this many slots takes about a microsecond, and a search of a quadtree is then quicker.
const most_slots_scanned = 4096

// This many take about 20 us to lapse, after which other threads get a turn at the cell.
const most_lapsed_at_once = 64

// A rider who is on offer is hidden from searches as a claimed one is, and also has a deadline.
pub type Cell { residents: IdTable<3>, crowd: Box<Crowd>?, deadlines: Deadlines }
  claim @residents.is_valid()
  claim every _, row in @residents.rows { places.is_place(row[place_column]) }
  claim every id: Int {
    @deadlines.of(id) is none
      or (@residents.rows.get(id) is some(row) and is_hidden(row[place_column]))
  }

// The claims describe a cell by this, as if it were a plain map of riders.
pub spec fn Cell.rider(self, id: Int) -> Rider? {
  row = try @residents.rows.get(id)
  Rider {
    spot: spot_of(row[place_column]),
    version: row[version_column],
    hold: hold_of(row[place_column], @deadlines, id),
    serial: row[serial_column],
  }
}

pub spec fn Cell.has_same_riders(self, before: Cell) -> Bool {
  every id: Int { @rider(id) == before.rider(id) }
}

pub spec fn Cell.has_same_others(self, before: Cell, id: Int) -> Bool {
  every other: Int { other == id or @rider(other) == before.rider(other) }
}

// Whether nobody here is free, or could become so with no call.
pub spec fn Cell.has_only_claimed_riders(self) -> Bool {
  every id: Int { (@rider(id)?.hold else :claimed) is :claimed }
}

pub spec fn Cell.has_nobody_overdue(self, now: MonotonicTime) -> Bool {
  every id: Int {
    if @rider(id) is some(rider) { not rider.is_overdue(now) }
  }
}

// Whether all that has changed is that some offers which were overdue have lapsed.
pub spec fn Cell.has_only_lapsed(self, before: Cell, now: MonotonicTime) -> Bool {
  every id: Int {
    @rider(id) == before.rider(id)
      or (before.rider(id) is some(earlier)
        and @rider(id) is some(rider)
        and rider.is_as_of(earlier, now))
  }
}

// Since the caller saw them, the rider's hold has changed, they've left the change's reach, or
// their deadline has come.
pub data OutOfDate {}

pub fn Cell.new() -> Cell {
  claim every id: Int { result.rider(id) is none }

  Cell { residents: IdTable(), crowd: none, deadlines: Deadlines() }
}

pub fn Cell.get(self, id: Int) -> Rider? {
  claim result == @rider(id)

  @rider_in(try @residents.find(id))
}

pub fn Cell.admit(edit self, id: Int, rider: Rider) {
  claim @rider(id) == rider and @has_same_others(old self, id)

  @residents.add(id, [place_of(rider.spot, rider.hold is not :free), rider.version, rider.serial])
  if rider.hold is :offered(deadline) { @deadlines.add(id, deadline) }
  if edit @crowd is some(crowd) and rider.entry(id) is some(entry) { crowd.add(entry) }
}

pub fn Cell.evict(edit self, id: Int) -> Rider? {
  claim result == (old self).rider(id)
  claim @rider(id) is none and @has_same_others(old self, id)

  @residents.prefetch(id)
  slot = try @residents.find(id)
  rider = @rider_in(slot)
  @residents.remove(slot)
  if rider.hold is :offered(_) { @deadlines.remove(id) }
  if edit @crowd is some(crowd) {
    if rider.hold is :free { crowd.remove(id) }
    if @places().size <= most_slots_scanned { @crowd = none }
  }

  rider
}

// Moves a rider to another spot in this cell. Returns false if they aren't here.
pub inline fn Cell.shift(edit self, id: Int, spot: Spot) -> Bool {
  claim result == ((old self).rider(id) is not none)
  claim @rider(id) == (old self).rider(id).map(rider => Rider { ..rider, spot })
  claim @has_same_others(old self, id)

  @residents.prefetch_value(place_column, id)
  slot = @residents.find(id) else {
    @residents.prefetch(id)  // They're probably about to be admitted.
    return false
  }

  is_held = is_hidden(@residents.value(place_column, slot))
  @residents.set_value(place_column, slot, place_of(spot, is_held))
  if edit @crowd is some(crowd) and not is_held { crowd.shift(id, spot) }
  true
}

// Changes how a rider is held, and returns them as they then are, or none if they aren't here.
pub fn Cell.apply(edit self, id: Int, change: Change, seen_version: Int) -> Rider? fails OutOfDate {
  spec before = (old self).rider(id)

  claim fails == (before is some(rider) and not rider.accepts(change, seen_version))
  claim if succeeds and before is some(rider) {
    @rider(id) is some(changed) and changed.follows(rider, change)
  } else {
    @rider(id) == before
  }

  claim if succeeds { result == @rider(id) }
  claim @has_same_others(old self, id)

  @residents.prefetch_value(place_column, id)
  @residents.prefetch_value(version_column, id)
  slot = try @residents.find(id)
  var rider = @rider_in(slot)
  earlier = rider.hold
  if not rider.apply(change, seen_version) { fail OutOfDate {} }

  if earlier is :offered(_) { @deadlines.remove(id) }
  if rider.hold is :offered(deadline) { @deadlines.add(id, deadline) }
  @residents.set_value(place_column, slot, place_of(rider.spot, rider.hold is not :free))
  @residents.set_value(version_column, slot, rider.version)
  if edit @crowd is some(crowd) {
    if rider.entry(id) is some(entry) {
      crowd.add(entry)
    } else if earlier is :free {
      crowd.remove(id)
    }
  }

  rider
}

// Frees a rider whose offer is overdue. Returns them as they then are, or none if they aren't here.
pub fn Cell.lapse(edit self, id: Int, now: MonotonicTime) -> Rider? {
  claim if (old self).rider(id) is some(before) {
    result is some(rider) and rider.is_as_of(before, now)
  } else {
    result is none
  }

  claim result == @rider(id) and @has_same_others(old self, id)

  rider = try @get(id)
  @apply(id, :lapse(now), rider.version) catch OutOfDate(_) { rider }
}

pub inline fn Cell.has_overdue_offer(self, now: MonotonicTime) -> Bool {
  claim result == not @has_nobody_overdue(now)

  @deadlines.first_due(now) is not none
}

// Frees a batch of the riders whose offers are overdue.
pub fn Cell.lapse_some(edit self, now: MonotonicTime) {
  claim @has_only_lapsed(old self, now)

  for _ in 0..most_lapsed_at_once {
    id = @deadlines.first_due(now) else return
    _ = @lapse(id, now)
  }
}

// Whether a search, now or later, can find nobody here until there's a release or an arrival. A
// cell with a crowd would take too long to check, so it never counts as empty.
pub fn Cell.is_empty_for_searches(self) -> Bool {
  claim if result { @has_only_claimed_riders() }

  @crowd is none and @deadlines.is_empty() and @places().all(is_hidden)
}

pub fn Cell.needs_index(self) -> Bool { @crowd is none and @places().size > most_slots_scanned }

// Has searches use a quadtree of the cell's square, until most of its riders have left.
pub fn Cell.index(edit self, corner: Spot, side: Extent) {
  claim @has_same_riders(old self)

  var crowd = Crowd(corner, side)
  for slot, place in @places() {
    if not is_hidden(place) { crowd.add(@entry_in(slot)) }
  }

  @crowd = Box.of(crowd)
}

// What a quadtree nominates is only tested.
pub spec fn Cell.has_quadtree(self) -> Bool { @crowd is not none }

// The shortlist has each free rider who could make it, and has gained nothing else.
pub spec fn Cell.has_nominated(self, shortlist: Shortlist, before: Shortlist) -> Bool {
  @has_added_only_its_own(shortlist, before) and every id: Int {
    if @rider(id)?.entry(id) is some(entry) {
      shortlist.accounts_for(entry) or @has_enough_nearer(entry, shortlist)
    }
  }
}

spec fn Cell.has_added_only_its_own(self, shortlist: Shortlist, before: Shortlist) -> Bool {
  every entry: Entry {
    if shortlist.holds(entry) {
      before.holds(entry) or @rider(entry.rider)?.entry(entry.rider) == entry
    }
  }
}

// Whether the list could be filled with free riders of this cell who are nearer.
spec fn Cell.has_enough_nearer(self, entry: Entry, shortlist: Shortlist) -> Bool {
  nearer = entry.spot.squared_distance(shortlist.center) - 1
  places.count_within(@places(), shortlist.center, nearer) >= shortlist.limit
}

pub fn Cell.nominate_free_riders(self, edit shortlist: Shortlist) {
  claim shortlist.carries_on(old shortlist)
  claim @has_quadtree() or @has_nominated(shortlist, old shortlist)

  if @crowd is some(crowd) { return crowd.nominate_free_riders(edit shortlist) }

  if @places().size >= 2 * places.lanes { return @scan(edit shortlist) }
  proof slots_are_the_riders(self)
  for slot, place in @places() {
    invariant every earlier in 0..slot { @has_nominated_slot(earlier, shortlist) }

    if places.squared_distance(place, shortlist.center) <= shortlist.reach {
      shortlist.nominate(@entry_in(slot))
    }
  }

  proof all_are_nominated(self, shortlist)
}

fn Cell.scan(self, edit shortlist: Shortlist) {
  claim shortlist.carries_on(old shortlist) and @has_nominated(shortlist, old shortlist)

  // Other cores have written some of these, so every cache line is asked for at once.
  all = @places()
  proof slots_are_the_riders(self)
  for slot in 0..all.size by 8 { all.prefetch(slot) }

  var reach = shortlist.reach
  if shortlist.limit <= places.lanes and not shortlist.is_full() {
    reach = min(reach, places.reach_for(all, shortlist.center, shortlist.limit))
  }

  var picked = [u16(0); most_picked]
  for start in 0..all.size by most_picked {
    invariant every earlier in 0..min(start, all.size) { @has_nominated_slot(earlier, shortlist) }

    part = all[start..min(start + most_picked, all.size)]
    count = places.pick(part, shortlist.center, min(reach, shortlist.reach), edit picked)
    spec before = shortlist
    for at, index in picked[..count] {
      invariant shortlist.carries_on(before) and @has_added_only_its_own(shortlist, old shortlist)
      invariant every done in picked[..at] { shortlist.accounts_for(@entry_in(start + done)) }

      shortlist.nominate(@entry_in(start + index))
    }

    prove every slot in start..start + part.size { @has_nominated_slot(slot, shortlist) } by {
      if not places.is_wanted(part[slot - start], before.center, min(reach, before.reach)) {
        is_rightly_left_out(self, slot, before, reach)
      }
    }

    if count > 2 * places.lanes { shortlist.tidy() }
  }

  proof all_are_nominated(self, shortlist)
}

inline fn Cell.places(self) -> [Int] { @residents.column(place_column) }

inline fn Cell.entry_in(self, slot: Size) -> Entry {
  Entry {
    spot: spot_of(@residents.value(place_column, slot)),
    rider: @residents.ids()[slot],
    version: @residents.value(version_column, slot),
  }
}

inline fn Cell.rider_in(self, slot: Size) -> Rider {
  place = @residents.value(place_column, slot)
  Rider {
    spot: spot_of(place),
    version: @residents.value(version_column, slot),
    hold: hold_of(place, @deadlines, @residents.ids()[slot]),
    serial: @residents.value(serial_column, slot),
  }
}

inline fn hold_of(place: Int, deadlines: Deadlines, id: Int) -> Hold {
  if not is_hidden(place) { return :free }
  if deadlines.of(id) is some(deadline) { :offered(deadline) } else { :claimed }
}
