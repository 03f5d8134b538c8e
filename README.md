# rider_grid

A map of riders that many threads share. Some threads report where the riders are, while others
search for the nearest free one, and claim them or offer them a ride. Each call locks one cell at a
time, and a search never misses a rider who crosses from one cell to another while it runs.

## Using it
Add the package with `stet add PATH taxi/rider_grid`, and write `may use Clock` under its entry in
your package.stet.

```stet
import cores
import taxi/rider_grid { Grid, Layout, Point }

fn main() {
  city = Layout { width: 20_000, height: 20_000, cell_side: 250 }  // in meters, say
  with rider_grid.Stripes = rider_grid.new(city) {
    Grid.open().add(7, Point { x: 990, y: 1000 })

    cores.each(2, thread => {
      grid = Grid.open()  // one for each thread
      if thread == 0 {
        grid.move(7, Point { x: 1010, y: 1000 })
      } else if grid.claim_nearest(Point { x: 1000, y: 1000 }, 500) is some(ride) {
        Console.print("rider {ride.rider} is on the way")
        grid.release(ride)
      }
    })
  }
}
```

| Call | What it does |
|-|-|
| `add(rider, position)` | Puts a free rider on the map. Any Int will do as an id. |
| `move(rider, position)` | Reports a new position, from any thread, whether or not the rider is free. |
| `remove(rider)` | Takes a free rider off the map. |
| `sign_off(rider)` | Takes any rider off the map, and returns what `look_up` would have. An open offer ends, and a ride goes on. |
| `look_up(rider)` | Says where a rider is, with their claim or their offer if they have one. |
| `nearest(center, count, radius)` | Lists up to `count` free riders within the radius, nearest first. |
| `within(center, radius)` | Lists all of them. |
| `claim(sighting)` | Claims a listed rider wherever they are now, unless they've been claimed, made an offer, removed or signed off since. |
| `claim_nearest(center, radius)` | Searches, and claims a rider who is within the radius at that moment. It goes on to others if one has left it, or another dispatcher wins. |
| `release(claim)` | Makes the rider free again, or just ends the ride if they've signed off. |
| `offer(sighting, answer_time)` | Holds a listed rider until a deadline, just when `claim` would take them. The time is over zero and at most 24 hours. |
| `offer_nearest(center, radius, answer_time, left_out)` | Does that for the nearest rider whose id isn't in the list `left_out`, which is optional. It chooses as `claim_nearest` does. |
| `accept(offer)` | Turns an open offer into a claim, wherever the rider is now. |
| `decline(offer)` | Frees the rider of an open offer. That's also how to withdraw it. |
| `sweep()` | Removes the old entries that no search needs. Moves do that too, so it's optional. |

Positions are whole numbers on a flat map, whose sides can be up to 2^30. A call that's refused
fails with a `Refusal`, and changes nothing.

An offer that isn't answered lapses by itself: its rider is free from the deadline on, which is a
time on `Clock.monotonic()`. `accept` and `decline` then fail with `already_ended`, as they do for
any offer that has ended, so be ready for that whenever you answer one.

A rider who signs off during a ride is off the map at once, and their dispatcher releases the claim
as usual. **Until then, `add` refuses them as `still_claimed`,** or a second dispatcher could take
them. `look_up` no longer has that claim, so if its dispatcher may never release it, keep the one
that `sign_off` returns.

A `with` provides one map, and calls act on the map of the nearest `with`. **A `Grid`, a sighting, a
claim or an offer is good only on the map that it came from, and you have to see to that.** A `Grid`
panics on a map with another layout, but nothing else is checked: two maps with the same layout
can't be told apart, and another map's sighting, claim or offer may act on this map's rider of that
id.

demo/main.stet is a whole program, with 5,000 riders and four threads. It serves its passengers by
offers, which some riders decline and some never answer. Build it with
`stet build demo/main.stet -o tmp/demo`, and run `tmp/demo`.

## How it works
- **Locks.** The state is a list of stripes, each locked by itself: one for each cell, 64 that
  record which cell each rider is in, 16 that record the searches under way, and one for each block
  of 64 cells (stripes.stet). Searches share a cell's lock. In a list of over 128, Stet's runtime
  may give several stripes the same lock. Today it does that for those that are 256 apart. The
  package leaves that to the runtime, and is to have no locks of its own.
- **Moves.** A move inside a cell takes only that cell's lock. A move to another cell is a few steps
  that any thread can finish, so a thread that stalls between them holds nobody up (trips.stet).
- **Old entries.** Such a move leaves an old entry, marked with the time, until every search that
  began by then has ended (old_entries.stet, searches.stet). A search that comes across one looks
  up where the rider is now.
- **Searches** widen ring by ring until no cell could have a nearer rider (tiles.stet), and keep one
  entry for each rider (shortlist.stet). They pass over the cells that a block says are empty
  (marks.stet).
- **Cells** keep their riders in a flat table, which a search scans with vector instructions
  (id_table.stet, places.stet). One with over about 3,000 riders also has a quadtree (crowd.stet),
  which divides the riders at a crowded point by id.
- **Claims** check and raise the rider's version under the lock of their cell (rider.stet).
  `claim_nearest` checks its radius in that same step.
- **Offers** and their answers work the same way (offers.stet), and a cell keeps its offers in the
  order of their deadlines (deadlines.stet). Nothing runs at a deadline. The first call to come
  across an overdue offer lapses it under the cell's lock, and a search does that for a whole cell
  before it reads it. A rider on offer keeps their cell marked and leaves old entries, as a free one
  does.
- **Signing off** takes the rider out of their cell in one step, however they're held. If they were
  claimed, the stripe that had their address keeps the claim's version in its place, until the
  release (trips.stet).

## Speed
bench/rush_hour.stet is a rush hour with 20,000 riders, most of them in three districts. Two threads
report 20 million positions while two others serve 2 million passengers. On a shared machine with
four cores that takes about 4 s and 12 MB, of which the benchmark's own lists are 2.5 MB. Most of
the time goes to passing locks and memory between cores, so it varies with where the threads run.
The best short runs went at a rate of 1.5 s.

bench/main.stet times single calls, with 10,000 or 100,000 riders all over a city, in one district
or in one cell. On one thread a move takes 0.05 to 0.7 us, a search for 8 riders about 1 us, and a
`claim_nearest` with its release 0.4 to 0.9 us.

test/offer_speed.stet times calls among 5,000 or 60,000 riders who are all on offer, or whose offers
have all lapsed. A search takes up to about 2 us, a move 0.2 us, and an `offer_nearest` with its
answer 2 us. `offer_nearest` also reads its whole `left_out` list, and searches past those on it who
are nearest.

A `sign_off` costs about what a `remove` does, and up to twice that for a rider who is claimed or on
offer.

Choose cells so that your busiest district covers a dozen or more, since threads in one cell compete
for its lock. Don't make them much smaller than that: each takes about 90 bytes, and about 400 once
riders have passed through it, and a move to another cell costs several times as much as one inside
it. `new` makes every cell at once, and the program ends if they don't fit in memory.

Four things are slower than you might expect:
- The first search to reach a cell after offers there have run out pays 0.1 to 0.4 us for each.
  That's about 1 ms if 5,000 in one cell ran out with no search in between, and 15 to 30 ms for
  60,000. It lets go of the lock after every 64, so moves carry on meanwhile.
- In a cell with no quadtree, a search that reaches many riders at one point reads them all, which
  can take about 10 us.
- If a row has a multiple of 128 cells, those in a column share one or two locks. Threads that
  worked in different cells of one column were five times slower.
- Old entries only go once the clock has moved on. While it stands still, as it does in a Stet test
  until something sleeps, they pile up and every search reads them.

## What's proved and what's tested
The rules are in NOTES.md. Claims are beside the code, and the longer arguments are in proofs/.

### Proved of a whole search
Whatever other threads do, a search lists no rider twice, none outside its radius, and no more than
were asked for. They're nearest first, with ties by id. It's refused just when its center is off the
map.

### Proved of a whole dispatch
Whatever other threads do, the rider whom `claim_nearest` returns was within its radius at the
moment of the claim, and the claim has that position. It claims nobody else, even for a moment.

### Proved of a whole offer
Whatever other threads do:
- `offer_nearest` never so much as tries a rider who is left out. The rider whom it returns was
  within its radius when they were put on offer, and it takes nobody else, even for a moment. It
  returns none only after a search that had room for more riders, and listed only those who are left
  out.
- An offer has the position and the deadline that the rider's cell had. The deadline is the time
  given, after a reading of the clock during the call.
- Making one is refused just when its time is out of range, or its center is off the map.

### Proved of a whole signing off
Whatever other threads do, its answer has the rider as they left their cell, and it doesn't return
until their address book has been told. It makes no release and no decline on the way. It's refused
only if the book had no address for them, and has then taken nobody off the map.

### Proved of single steps, and of their order
**Finding riders**
- A walk visits every cell that's still within reach, and none twice. No rider in a cell is nearer
  than the walk takes that cell to be.
- A visit reads the cell, unless that cell's own block has said not to.
- A block never says that of a cell which has a rider who is free or on offer, the open trip of one
  out of it, or an old entry that the search could need, however late or often its notices come. The
  law is about one cell and its block (proofs/blocks.stet), and no two cells share a bit.
- A cell is only read when it has no offer left whose deadline had come when the search began.
- Reading a cell offers only its free riders, and each of them who's in reach, unless the cell has
  enough nearer ones to fill the list. That covers the vector scans, but **not a cell with a
  quadtree**.
- Reading a cell also notes each open trip and needed old entry that's in reach. No visit forgets a
  note, and the riders who were noted are looked up and offered after the walk.
- A rider who was offered within the radius is on the final shortlist, unless it's full of riders
  who rank ahead of them. Nobody is on it who wasn't offered. It has room for as many as were asked
  for, and it's the search's answer.

**Claiming them**
- A claim or a release changes a rider only if it has their current version and they are free or
  claimed, respectively, and for `claim_nearest`, within its radius. It's refused only if not. An
  offer needs just what a claim does. A claimed record then refuses everything but that claim's
  release, and a version that has been used never works on that record again.
- Unless its rider signs off, a record that's on offer stays so until just one step ends the offer:
  an accept or a decline that read the clock before the deadline, or a lapse that read it at or
  after. An accept makes it claimed in that one step. Whatever is tried on a record, it never has
  two holders (proved.stet).
- Looking a rider up only finds an offer that was open at a time during the call.
- `claim_nearest` only tries riders whom its latest search listed, keeps to its center and radius,
  and gives up only when that search listed nobody.
- The cells and the address books store what a plain map would, through every change of their
  tables.
- No other step changes the version of a rider in a cell. A trip carries the version and the claim
  or offer unchanged, and its ticket lets the rider in once.
- A rider who is claimed or on offer can't be removed. One who's added again starts above the
  version that they left with (proofs/versions.stet).

**Signing off**
- One step takes the rider out of their cell, held as they were, except that an overdue offer has
  lapsed. It changes nobody else.
- An address book that drops a claimed rider's address keeps their ride in the same step. Only a
  release with the claim's version ends it, and the rider can't be added until then. It ends once,
  even if the signing off is recorded again, and ending it gives them no address.
- A release succeeds just when it has freed the rider or ended such a ride, and never does both.
- A rider who's added after signing off starts above the version that they left with
  (proofs/versions.stet).

**Old entries**
- Only a sweep removes old entries, and only those from before the horizon that it's given.
- Every such horizon was found by reading the clock and then asking all 16 lanes, either just then
  or before a lane kept it. It's no later than that reading, or the start of any search that a lane
  had.
- A search joins its lane before it reads a cell or a block, and reads no cell after it has left,
  except to look up a rider. It stays there until it's ended, and one that returns has ended no
  other.
- The trip to another cell of a rider who is free or on offer is only closed by leaving an old
  entry.
- An old entry's time is read after its rider has been sent to the new cell.

### Only tested
A proof here sees one stripe, or one thread's calls. That the steps of several threads add up to the
rules is tested:
- That a search misses no moving rider, that no rider has two dispatchers, and that sweeps spare
  what a search needs. tests/races.tests simulates many orders of threads, and rider_grid.tests
  holds calls up at chosen steps. On real threads, test/stress.stet has 5,000 riders in a few cells,
  and test/quiet_street.stet has two in cells that keep emptying.
- That a rider is in one cell at a time and can be found by their address, that a search lists them
  only where they were, and that racing calls about one rider act as if they came one at a time,
  even if the rider is removed and added again (tests/histories.tests).
- That `claim_nearest` tries the nearest first, follows a rider who has moved inside its radius, and
  goes on to others when one has left it (rider_grid.tests, and on real threads test/bad_fix.stet).
- That an offer ends once and has one holder while its rider moves, that a rider whose offer has
  lapsed is free to every call and is listed exactly once, and that no accept succeeds after a call
  has found the lapse (tests/offers.tests, tests/races.tests, tests/histories.tests,
  rider_grid.tests, and on real threads test/short_offers.stet).
- That `claim_nearest`'s tested rules hold for `offer_nearest` too, and that it takes the nearest
  rider who isn't left out (rider_grid.tests, tests/model.tests).
- That no call finds a rider once they've signed off, that an accept which races a signing off
  agrees with its answer, and that a release which races one still finds the ride
  (tests/sign_off.tests, tests/races.tests, tests/histories.tests, rider_grid.tests, and on real
  threads test/last_answer.stet). That a ride's memory is given back (trips.tests).
- That `add` and `move` put a rider in the right cell, and that whole calls give a plain table's
  answers (tests/model.tests).
- Quadtrees, by themselves (quadtree.tests, cell.tests) and through a `Grid` (tests/crowds.tests).
- That no call locks the whole map. stripes.tests stops each kind of call before every step, until
  another thread has made a move. test/as_a_package.sh adds the package to a new project, which the
  compiler refuses if there's an `atomic` block anywhere in it. Neither depends on timing.
- That calls stay quick in a crowd of 60,000, even at one point (test/crowd_speed.stet), and when
  they're all on offer or their offers have lapsed (test/offer_speed.stet).
- That calls end, and don't panic.

### Checked at run time, or assumed
Most indexes and sums are proved, and the rest are checked as they run. So is that a `Grid` is used
on a map of its own layout, that a key names the right kind of stripe, and that no cell has an id
twice.

All of this relies on the monotonic clock never going backward, from one thread to another too.
