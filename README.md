# rider_grid

A map of riders that many threads share. Some threads report where the riders are, while others
search for the nearest free one, and claim them or offer them a ride. Each call locks one cell at a
time, and a search never misses a rider who crosses from one cell to another while it runs.

## Using it
Add the package with `stet add PATH taxi/rider_grid`, and write `may use Clock` under its entry in
your package.stet.

```stet
import cores
import taxi/rider_grid { Grid, Layout, Point }

fn main() {
  city = Layout { width: 20_000, height: 20_000, cell_side: 250 }  // in meters, say
  with rider_grid.Stripes = rider_grid.new(city) {
    Grid.open().add(7, Point { x: 990, y: 1000 })

    cores.each(2, thread => {
      grid = Grid.open()  // one for each thread
      if thread == 0 {
        grid.move(7, Point { x: 1010, y: 1000 })
      } else if grid.claim_nearest(Point { x: 1000, y: 1000 }, 500) is some(ride) {
        Console.print("rider {ride.rider} is on the way")
        grid.release(ride)
      }
    })
  }
}
```

| Call | What it does |
|-|-|
| `add(rider, position)` | Puts a rider on the map, free unless they're still on a ride. Any Int will do as an id. |
| `move(rider, position)` | Reports a new position, from any thread, whether or not the rider is free. |
| `remove(rider)` | Takes a free rider off the map. |
| `sign_off(rider)` | Takes any rider off the map, and returns what `look_up` would have. An open offer ends, and a ride goes on. |
| `look_up(rider)` | Says where a rider is, with their claim or their offer if they have one. |
| `nearest(center, count, radius)` | Lists up to `count` free riders within the radius, nearest first. |
| `within(center, radius)` | Lists all of them. |
| `claim(sighting)` | Claims a listed rider wherever they are now, unless they've been claimed, made an offer, removed or signed off since. |
| `claim_nearest(center, radius)` | Searches, and claims a rider who is within the radius at that moment. It goes on to others if one has left it, or another dispatcher wins. |
| `release(claim)` | Makes the rider free again, or just ends the ride if they're off the map. |
| `offer(sighting, answer_time)` | Holds a listed rider until a deadline, just when `claim` would take them. The time is over zero and at most 24 hours. |
| `offer_nearest(center, radius, answer_time, left_out)` | Does that for the nearest rider whose id isn't in the list `left_out`, which is optional. It chooses as `claim_nearest` does. |
| `accept(offer)` | Turns an open offer into a claim, wherever the rider is now. |
| `decline(offer)` | Frees the rider of an open offer. That's also how to withdraw it. |
| `sweep()` | Removes the old entries that no search needs. Moves between cells do that too, all over the map, so it's optional. |

Positions are whole numbers on a flat map, whose sides can be up to 2^30. A call that's refused
fails with a `Refusal`, and changes nothing.

**A claim never expires, even if its dispatcher has stopped.** If a task is ended by a panic or a
limit while it holds a rider, or partway through a claim or a release, the rider may stay claimed.
The map can't tell that from a real ride. To free them, `look_up` the rider and `release` the claim
that it gives. If they've signed off, `add` them first.

An offer that isn't answered lapses by itself, even if its dispatcher has stopped: its rider is free
from the deadline on, which is a time on `Clock.monotonic()`. `accept` and `decline` then fail with
`already_ended`, as they do for any offer that has ended, so be ready for that whenever you answer
one.

A rider who signs off during a ride is off the map at once, and their dispatcher releases the claim
as usual. If they're added before that, they come back still claimed, on the same ride: they can
move or sign off again, no search lists them, and `look_up` gives their claim. Any copy of the claim
ends the ride, once in all, and frees them if they're on the map then.

A `with` provides one map, and calls act on the map of the nearest `with`. **A `Grid`, a sighting, a
claim or an offer is good only on the map that it came from, and you have to see to that.** A `Grid`
panics on a map with another layout. That changes nothing there, and inside `tasks.isolated` it ends
only that task. Nothing else is checked: two maps with the same layout can't be told apart, and
another map's sighting, claim or offer may act on this map's rider of that id.

demo/main.stet is a whole program, with 5,000 riders and four threads. It serves its passengers by
offers, which some riders decline and some never answer. Build it with
`stet build demo/main.stet -o tmp/demo`, and run `tmp/demo`.

## How it works
- **Locks.** The state is a list of stripes, each locked by itself: one for each cell, 64 that
  record which cell each rider is in, 16 *lanes* that record the searches under way, and one for
  each block of 64 cells (stripes.stet). Searches share a cell's lock. In a list of over 128, Stet's
  runtime may give several stripes the same lock. Today it does that for those that are 256 apart.
  The package leaves that to the runtime, and is to have no locks of its own.
- **Moves.** A move inside a cell takes only that cell's lock. A move to another cell is a few steps
  that any thread can finish, so a thread that stalls between them holds nobody up (trips.stet).
- **Old entries.** Such a move leaves an old entry, marked with the time, until every search that
  began by then has ended (old_entries.stet, lanes.stet). A search that comes across one looks
  up where the rider is now.
- **Sweeps.** A cell that gets an old entry books a sweep for 5 ms later, and the mover's lane keeps
  the booking (sweeps.stet). Moves that leave old entries also sweep the cells that are due, in
  every lane, one cell at a time. So the memory comes back even if nobody returns there.
- **Searches** widen ring by ring until no cell could have a nearer rider (tiles.stet), and keep one
  entry for each rider (shortlist.stet). They pass over the cells that a block says are empty
  (marks.stet).
- **Cells** keep their riders in a flat table, which a search scans with vector instructions
  (id_table.stet, places.stet). One with over about 3,000 riders also has a quadtree (crowd.stet),
  which divides the riders at a crowded point by id.
- **Claims** check and raise the rider's version under the lock of their cell (rider.stet).
  `claim_nearest` checks its radius in that same step.
- **Offers** and their answers work the same way (offers.stet), and a cell keeps its offers in the
  order of their deadlines (deadlines.stet). Nothing runs at a deadline. The first call to come
  across an overdue offer lapses it under the cell's lock, and a search does that for a whole cell
  before it reads it. A rider on offer keeps their cell marked and leaves old entries, as a free one
  does.
- **Signing off** takes the rider out of their cell in one step, however they're held. If they were
  claimed, the stripe that had their address keeps the claim's version in its place, until the
  release or until they're added again and take it with them (trips.stet).

## Speed
bench/rush_hour.stet is a rush hour with 20,000 riders, most of them in three districts. Two threads
report 20 million positions while two others serve 2 million passengers. On a shared machine with
four cores that takes about 4 s and 12 MB, of which the benchmark's own lists are 2.5 MB. Most of
the time goes to passing locks and memory between cores, so it varies with where the threads run.
The best short runs went at a rate of 1.5 s.

bench/main.stet times single calls, with 10,000 or 100,000 riders all over a city, in one district
or in one cell. On one thread a move takes 0.05 to 0.7 us, a search for 8 riders about 1 us, and a
`claim_nearest` with its release 0.4 to 0.9 us.

test/offer_speed.stet times calls among 5,000 or 60,000 riders who are all on offer, or whose offers
have all lapsed. A search takes up to about 2 us, a move 0.2 us, and an `offer_nearest` with its
answer 2 us. `offer_nearest` also reads its whole `left_out` list, and searches past those on it who
are nearest.

A `sign_off` costs about what a `remove` does, and up to twice that for a rider who is claimed or on
offer.

Choose cells so that your busiest district covers a dozen or more, since threads in one cell compete
for its lock. Don't make them much smaller than that: each takes about 90 bytes, and about 450 once
riders have passed through it, and a move to another cell costs several times as much as one inside
it. `new` makes every cell at once, and the program ends if they don't fit in memory.

While riders go on crossing between cells, an old entry takes memory only for a few milliseconds, or
for as long as an earlier search runs. That costs up to 0.2 us for each cell that's swept.
bench/group.stet drives 200 riders together through 40,000 cells with no `sweep`, in 22 MB.

Four things are slower than you might expect:
- The first search to reach a cell after offers there have run out pays 0.1 to 0.4 us for each.
  That's about 1 ms if 5,000 in one cell ran out with no search in between, and 15 to 30 ms for
  60,000. It lets go of the lock after every 64, so moves carry on meanwhile.
- In a cell with no quadtree, a search that reaches many riders at one point reads them all, which
  can take about 10 us.
- If a row has a multiple of 128 cells, those in a column share one or two locks. Threads that
  worked in different cells of one column were five times slower.
- Old entries only go once the clock has moved on. While it stands still, as it does in a Stet test
  until something sleeps, they pile up and every search reads them.

## What's proved and what's tested
The rules are in NOTES.md. Claims are beside the code, and the longer arguments are in proofs/.

**The main promises are proved in parts, and only tested as wholes:** that a search misses no free
rider, that a rider never has two dispatchers, that old entries last while a search needs them, and
that a rider who has signed off stays gone. A proof here sees one thread's call, or one *step*,
which is the work done under one lock. It doesn't see how the steps of several threads add up.

### Proved of whole calls
These hold whatever other threads do.
- **A search** lists no rider twice, no position outside its radius, and no more riders than were
  asked for. They're nearest first, with ties by id. `nearest` is refused just when its center is
  off the map.
- **`claim_nearest` and `offer_nearest`** return a rider who was within the radius when they were
  taken, with their position at that moment. They only try riders whom their latest search listed,
  and take nobody else, even for a moment.
- **`claim_nearest`** returns none only after a search that listed nobody.
- **`offer_nearest`** never tries a rider who is left out. It returns none only after a search that
  had room for more riders, and listed only those who are left out.
- **A new offer** has the position and the deadline that the map has for it. The deadline is the
  time to answer, counted from a moment during the call. Making one is refused just when that time
  is out of range, or its center is off the map.
- **`look_up`** never returns an offer whose deadline had come before the call.
- **`sign_off`** answers with the rider as they were when it took them out of their cell, and never
  releases or declines to make them free first. It's refused only if the map had no record of their
  cell, and has then taken nobody off.
- **`add`** is refused just when its position is off the map, or it has found the rider on the map.
- **`release`** succeeds just when it has freed the rider, or ended the ride of one who signed off.
  It never does both.

### Proved of steps
That each call takes the right steps, and no others, is proved only in part. For example, it's only
tested that `remove` spares a claimed rider, and that `sign_off` leaves their ride for its
dispatcher to end.

**Searching**
- A search comes to every cell that could still have a near enough rider, and to none twice.
- It skips such a cell only if the cell's block says that it's empty. A block never says that while
  the cell has a rider who is free or on offer, even one who's on their way out, or an old entry
  that the search could need (proofs/blocks.stet).
- Before it reads a cell, every offer there that ran out before the search began has lapsed.
- Reading a cell finds only free riders, and every one who is near enough to make the list. **That
  isn't proved of a crowded cell with a quadtree,** which it has from about 3,000 riders until about
  half of them have left.
- Reading a cell also notes each unclaimed rider who has moved out since the search began, if they
  left from a place that's near enough. The search looks them all up before it answers.
- Of the riders whom it finds, a search keeps the nearest, up to the number asked for. Copying their
  ids, positions and versions into the answer is only tested.

**Claims and offers**
- Claiming a rider or making them an offer works just when they're free and the caller has their
  current version. For `claim_nearest` and `offer_nearest`, they also have to be within the radius.
- Only a release with the claim's version frees a claimed rider, and a version works only once.
- Unless its rider signs off, an offer ends in just one of three ways. It's accepted or declined by
  a call that read the clock before the deadline, or it lapses at the deadline or later. Accepting
  it makes the rider claimed, and they're never free in between.
- No series of claims, offers, answers and releases gives a rider in a cell two holders
  (proofs/holds.stet).
- A move keeps the rider's version, and their claim or offer. They enter the new cell once, however
  many threads help to finish the move.
- The tables of riders, and of which cell each is in, hold what a plain `Map` would.

**Leaving the map**
- The step that removes a rider refuses one who is claimed or on offer.
- Signing off takes the rider out of their cell in one step, still claimed or on offer, unless the
  offer has run out. It changes nobody else.
- A claimed rider's ride is then kept, until it ends or they're added. Ending it takes the claim's
  version, works once, and doesn't put them back on the map.
- A rider who is added while their ride is kept starts out claimed, with that claim's version. Any
  other starts out free, above the version that they left with. So earlier sightings, offers and
  ended claims don't match (proofs/versions.stet).

**Other maps**
- A step that's given a `Grid`'s layout refuses it just when it isn't the map's, and then changes
  nothing.

**Old entries**
- A rider who is free or on offer leaves an old entry when they move to another cell. Its time is
  read after they've been sent there.
- A search is recorded as under way from before its first cell until after its last. One that
  returns has cleared no other search's record.
- Only a sweep removes old entries. It goes by a check of all the searches under way, and removes
  only entries that are older than that check and than each of those searches.
- Each old entry has a sweep booked that's late enough to remove it. A move that returns has given
  its lane any sweep that it booked. How the lane keeps those is only tested.

### Only tested
- That a search misses no moving rider, that no rider has two dispatchers, and that sweeps spare
  what a search needs. tests/races.tests simulates many orders of threads, and rider_grid.tests
  holds calls up at chosen steps. On real threads, test/stress.stet has 5,000 riders in a few cells,
  and test/quiet_street.stet has two in cells that keep emptying.
- That a rider is in one cell at a time and can be found by their address, that a search lists them
  only where they were, and that racing calls about one rider act as if they came one at a time,
  even if the rider is removed and added again (tests/histories.tests).
- That `claim_nearest` tries the nearest first, follows a rider who has moved inside its radius, and
  goes on to others when one has left it (rider_grid.tests, and on real threads test/bad_fix.stet).
- That an offer ends once and has one holder while its rider moves, that a rider whose offer has
  lapsed is free to every call and is listed exactly once, and that no accept succeeds after a call
  has found the lapse (tests/offers.tests, tests/races.tests, tests/histories.tests,
  rider_grid.tests, and on real threads test/short_offers.stet).
- That `claim_nearest`'s tested rules hold for `offer_nearest` too, and that it takes the nearest
  rider who isn't left out (rider_grid.tests, tests/model.tests).
- That no call finds a rider once they've signed off, that an accept which races a signing off
  agrees with its answer, and that a release which races one still finds the ride
  (tests/sign_off.tests, tests/races.tests, tests/histories.tests, rider_grid.tests, and on real
  threads test/last_answer.stet). That a ride's memory is given back (trips.tests).
- That a rider who keeps coming back during a ride is never free, and that a release which races
  their return succeeds (the same tests, and on real threads test/back_on_ride.stet).
- That `add` and `move` put a rider in the right cell, that `look_up` reports them as they are, and
  that whole calls, `within` included, give a plain table's answers and refusals
  (tests/model.tests).
- Quadtrees, by themselves (quadtree.tests, cell.tests) and through a `Grid` (tests/crowds.tests).
- That a stopped dispatcher's claim lasts, and that its offer lapses (tests/stopped.tests).
- That old entries go with no `sweep`, wherever they were left and by whichever handle
  (rider_grid.tests, old_entries.tests), and that their memory comes back (test/group_memory.sh).
- That each call checks its `Grid`'s layout before it changes anything, and that its panic ends only
  an isolated task (rider_grid.tests, and in a built program test/wrong_map.stet).
- That no call locks the whole map. stripes.tests stops each kind of call before every step, until
  another thread has made a move. test/as_a_package.sh adds the package to a new project, which the
  compiler refuses if there's an `atomic` block anywhere in it. Neither depends on timing.
- That calls stay quick in a crowd of 60,000, even at one point (test/crowd_speed.stet), and when
  they're all on offer or their offers have lapsed (test/offer_speed.stet).
- That calls end, and don't panic.

### Checked at run time, or assumed
Most indexes and sums are proved, and the rest are checked as they run. So is that a `Grid` is used
on a map of its own layout, that a key names the right kind of stripe, and that no cell has an id
twice.

All of this relies on the monotonic clock never going backward, from one thread to another too.
