// A search from start to finish: it joins a lane, reads cells ring by ring, and then looks up the
// riders who moved meanwhile. This code runs between locks.
part of rider_grid

// Keeps a search in its lane. The cleanup runs even if a limit stops the search's task, which would
// otherwise hold back every old entry for good.
unique type Pin { lane: Int, number: Int } cleanup Stripes.end_search(lane, number)

// Returns the `count` free riders who are nearest to `center`, or as many as there are within
// `radius` of it. The nearest is first, and of two that are equally near, the lower id.
//
// However riders move meanwhile, none is listed twice. One who stays free and within `radius`
// throughout is listed, unless `count` others were seen at least as near as their farthest point.
pub fn Grid.nearest(self, center: Point, count: Size, radius: Size) -> List<Sighting> fails Refusal
    uses Stripes, Clock {
  // Whatever the cells hold, and whatever other threads do.
  claim if succeeds {
    result.size <= count and is_listed_in_order(result, center, radius)
  }

  claim fails == not (0 <= center.x < @layout.width and 0 <= center.y < @layout.height)

  claim before Stripes.read_cell(_, _) {
    Stripes.begin_search returned _ and Stripes.end_search never called
  }

  claim before Stripes.read_block(_, _) { Stripes.begin_search returned _ }

  // It walks the whole radius, and then looks up the riders whose old entries it came across.
  claim before Tiling.walk_rings(cells, from, first_reach, _) {
    cells == @cells
      and from.point() == center
      and first_reach == min(radius, 2 * max_extent).power(2)
  }

  claim if succeeds and count > 0 {
    Tiling.walk_rings called and after Tiling.walk_rings returned _ { Grid.look_up_moved called }
  }

  // One search, with room for `count`, is handed from each step to the next.
  claim before Grid.look_up_moved(_, given) {
    given.shortlist.limit == count
      and any Grid.visit_cells(_, walked, _) returned _ { identical(given, walked) }
  }

  claim before sightings_from(given, _) {
    any Grid.look_up_moved(_, done) returned _ { identical(given, done.shortlist) }
  }

  claim if succeeds and count > 0 { sightings_from returned result }

  // Its lane, the cells and the blocks are all given one time, from before it read any of them.
  claim before Stripes.begin_search(lane, _, began) {
    lane == @lane and Clock.monotonic returned began
  }

  claim before Stripes.read_cell(_, reader) { Stripes.begin_search(began: reader.began) called }
  claim before Stripes.read_block(_, began) { Stripes.begin_search(began: began) called }

  // It ends its own search, and no other.
  claim if succeeds {
    Stripes.end_search.calls.size == Stripes.begin_search.calls.size <= 1
      and after Stripes.begin_search(lane, _, _) returned number {
        Stripes.end_search(lane, number) called
      }
  }

  spot = @spot_at(center) else fail :off_map(center)
  if count == 0 { return [] }

  reach = reach_of(radius)
  var search = Search { began: Clock.monotonic(), shortlist: Shortlist(spot, reach, count) }
  number = Stripes.begin_search(@lane, @layout, search.began) catch wrong { wrong.stop() }
  pin = Pin { lane: @lane, number }
  @visit_cells(edit search, reach)
  _ = take pin

  @look_up_moved(edit search)
  sightings_from(search.shortlist, proof_only(radius))
}

// A radius of twice the longest side already covers any map, and its square fits in an Int.
inline fn reach_of(radius: Size) -> Int { min(radius, 2 * max_extent).pow(2) }

// No rider is listed twice or outside the radius, and each is ahead of those who come later.
spec fn is_listed_in_order(sightings: [Sighting], center: Point, radius: Int) -> Bool {
  every j, later in sightings {
    squared_distance(later.position, center) <= radius * radius
      and every earlier in sightings[..j] {
        earlier.rider != later.rider
          and (squared_distance(earlier.position, center), earlier.rider)
            < (squared_distance(later.position, center), later.rider)
      }
  }
}

spec fn squared_distance(a: Point, b: Point) -> Int {
  (a.x - b.x) * (a.x - b.x) + (a.y - b.y) * (a.y - b.y)
}

// Returns all the free riders within `radius` of `center`, in the same order as `nearest`.
pub fn Grid.within(self, center: Point, radius: Size) -> List<Sighting> fails Refusal
    uses Stripes, Clock {
  claim if succeeds { is_listed_in_order(result, center, radius) }
  claim if succeeds {
    Grid.nearest(self, center, Size.largest(), radius) returned result
  }

  @nearest(center, Size.largest(), radius)
}

inline fn Grid.visit_cells(self, edit search: Search, reach: Int) {
  claim search.carries_on(old search)

  var blocks = BlocksRead {}, is_first = true
  @cells.walk_rings(copy search.shortlist.center, reach, (column, row) => {
    claim Grid.visit(column: column, row: row) called and result == search.shortlist.reach
    claim search.carries_on(old search) and has_every_note(search)

    @visit(edit search, edit blocks, column, row, replace(edit is_first, false))
    search.shortlist.reach
  })
}

// Reads a cell, unless its block has said that there's nothing in it.
inline fn Grid.visit(
  self,
  edit search: Search,
  edit blocks: BlocksRead,
  column: Size,
  row: Size,
  is_first: Bool,
) {
  claim search.carries_on(old search)
  claim Stripes.read_cell(cell_key(row * @cells.columns + column)) returned :done | :is_empty
    or (blocks.answer_about(column, row) is some(answer)
      and not has_bit(answer, bit_of(column, row)))

  // A block is told that a cell has lost its mark only by that cell's own notice.
  claim before Stripes.post(block, bit, notice) {
    block == block_key(@cells, column, row)
      and bit == bit_of(column, row)
      and Stripes.unmark(cell_key(row * @cells.columns + column)) returned some(notice)
  }

  // Asking a block only pays when it could save reading several cells.
  is_near = is_first or search.shortlist.reach < @cells.side * @cells.side / 4
  if is_near or blocks.is_worth_reading(@cells, column, row, search.began) {
    cell = cell_key(row * @cells.columns + column)
    if read_lapsing(cell, edit search) is :is_empty and Stripes.unmark(cell) is some(notice) {
      Stripes.post(block_key(@cells, column, row), bit_of(column, row), notice)
    }
  }

  search.shortlist.tidy()
}

// Reads a cell, once the offers there that were overdue when the search began have lapsed.
inline fn read_lapsing(cell: Int, edit search: Search) -> Stripes.read_cell {
  claim search.carries_on(old search) and has_every_note(search)

  // It lapses no offer early, since `nearest` reads cells with a time that came from the clock.
  claim before Stripes.lapse_some(_, now) {
    last Stripes.read_cell(_, reader) returned _ and now == reader.began
  }

  loop {
    invariant search.carries_on(old search) and has_every_note(search)

    answer = Stripes.read_cell(cell, edit search)
    if answer is not :has_overdue_offer { return answer }
    Stripes.lapse_some(cell, search.began)
  }
}

// Whether a search has everyone whom the cells that were read so far have noted.
spec fn has_every_note(search: Search) -> Bool {
  every Stripes.read_cell(_, reader) returned _ { search.moved.has_all(reader.moved) }
}

// An old entry only says whom to look for. It may be from just before the search, within the same
// tick of the clock, and so can't be trusted for where they are.
inline fn Grid.look_up_moved(self, edit search: Search) {
  claim search.shortlist.carries_on(old search.shortlist)
  claim every id in old search.moved { Grid.find_rider(_, id) called }
  claim every Grid.find_rider(_, id) returned found {
    if found?.entry(id) is some(entry) { search.shortlist.accounts_for(entry) }
  }

  for id in search.moved {
    if @find_rider(id) is some(rider) and rider.entry(id) is some(entry) {
      search.shortlist.nominate(entry)
    }
  }
}

inline fn sightings_from(take shortlist: Shortlist, radius: ProofOnly<Size>) -> List<Sighting> {
  proved require shortlist.first_reach <= radius * radius
  claim result.size <= shortlist.limit
  claim is_listed_in_order(result, shortlist.center.point(), radius)

  // Whoever was nominated within reach is listed, or else the list is full.
  claim every entry: Entry {
    if shortlist.accounts_for(entry)
        and entry.spot.squared_distance(shortlist.center) <= shortlist.first_reach {
      result.size == shortlist.limit or any sighting in result { sighting.rider == entry.rider }
    }
  }

  shortlist.finish().map(found => sighting_of(found.entry))
}

fn sighting_of(entry: Entry) -> Sighting {
  Sighting { rider: entry.rider, position: entry.spot.point(), version: entry.version }
}
