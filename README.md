# rider_grid

This is a Stet package for dispatching motorcycle taxis. It keeps a map of riders that many threads
share. Some threads report where the riders are, while others search for the nearest free rider, and
claim them or offer them a ride.

The map is divided into square cells, and a call locks only one cell at a time, so threads seldom
wait for each other. Even so, a search doesn't miss a rider who crosses from one cell to another
while it runs, and two dispatchers never get the same rider.

## Dispatching a rider
In an empty folder, make a project and add this package to it. PATH is where you keep the package.

```sh
stet new . tool empty
stet add PATH taxi/rider_grid
```

The package reads the clock, so it needs your permission for that. In package.stet, add the indented
line `may use Clock` under the line that begins `package taxi/rider_grid`. Then put this program in
src/main.stet. One of its threads moves rider 7 into the next cell, while the other claims the rider
who is nearest to a passenger.

```stet
import cores
import taxi/rider_grid { Grid, Layout, Point }

const city = Layout { width: 20_000, height: 20_000, cell_side: 250 }  // in meters, say
const passenger = Point { x: 1000, y: 1000 }

fn main() {
  // The `with` goes around the threads, so that they share one map.
  with rider_grid.Stripes = rider_grid.new(city) {
    Grid.open().add(7, Point { x: 990, y: 1000 })
    Grid.open().add(8, Point { x: 1000, y: 1400 })

    cores.each(2, thread => {
      grid = Grid.open()  // Each thread opens its own handle on the map.
      if thread == 0 {
        grid.move(7, Point { x: 1010, y: 1000 })
      } else if grid.claim_nearest(passenger, 500) is some(ride) {
        Console.print("rider {ride.rider} is on the way")
        for other in grid.within(passenger, 500) { Console.print("rider {other.rider} is free") }
        grid.release(ride)
      }
    })
  }
}
```

Run it with `stet run src/main.stet`. Whichever thread is first, it prints this:

```text
rider 7 is on the way
rider 8 is free
```

For a larger example, demo/main.stet has 5,000 riders and four threads, and makes offers that some
riders decline or never answer. Build it with `stet build demo/main.stet -o tmp/demo`, and run
`tmp/demo`.

## The calls
A search returns a *sighting* of each free rider that it lists. A *claim* holds a rider until it's
released, and an *offer* holds one until they answer or its deadline comes. A rider who moves to
another cell may leave an *old entry* behind, so that the searches under way can still find them.

| Call | What it does |
|-|-|
| `add(rider, position)` | Puts a rider on the map, free unless they're still on a ride. Any Int will do as an id. |
| `move(rider, position)` | Reports a new position, from any thread, whether or not the rider is free. |
| `remove(rider)` | Takes a free rider off the map. |
| `sign_off(rider)` | Takes any rider off the map, and returns what `look_up` would have. An open offer ends, and a ride goes on. |
| `look_up(rider)` | Says where a rider is, with their claim or their offer if they have one. |
| `nearest(center, count, radius)` | Lists up to `count` free riders within the radius, nearest first. |
| `within(center, radius)` | Lists all of them. |
| `claim(sighting)` | Claims a listed rider wherever they are now, unless they've been claimed, made an offer, removed or signed off since. |
| `claim_nearest(center, radius)` | Searches, and claims a rider who is within the radius at that moment. It goes on to others if one has left it, or another dispatcher wins. |
| `release(claim)` | Makes the rider free again, or just ends the ride if they're off the map. |
| `offer(sighting, answer_time)` | Holds a listed rider until a deadline, just when `claim` would take them. The time is over zero and at most 24 hours. |
| `offer_nearest(center, radius, answer_time, left_out)` | Does that for the nearest rider whose id isn't in the list `left_out`, which is optional. It chooses as `claim_nearest` does. |
| `accept(offer)` | Turns an open offer into a claim, wherever the rider is now. |
| `decline(offer)` | Frees the rider of an open offer. That's also how to withdraw it. |
| `sweep()` | Removes the old entries that no search needs. Moves between cells do that too, all over the map, so it's optional. |

A call that's refused fails with a `Refusal`, and changes nothing. NOTES.md has the finer rules.

## Limits and warnings
Positions are whole numbers on a flat map, whose sides can be up to 2^30. They run from 0 to one
less than the width or the height, and any other position or center is refused.

**A claim never expires, even if its dispatcher has stopped.** If a task is ended by a panic or a
limit while it holds a rider, or partway through a claim or a release, the rider may stay claimed.
The map can't tell that from a real ride. To free them, `look_up` the rider and `release` the claim
that it gives. If they've signed off, `add` them first.

**An offer that isn't answered lapses by itself,** even if its dispatcher has stopped. Its rider is
free from the deadline on, which is a time on `Clock.monotonic()`. `accept` and `decline` then fail
with `already_ended`, as they do for any offer that has ended, so be ready for that whenever you
answer one.

**A ride goes on after its rider signs off.** They're off the map at once, and their dispatcher
releases the claim as usual. If they're added before that, they come back still claimed: they can
move or sign off again, no search lists them, and `look_up` gives their claim. Any copy of the claim
ends the ride, once in all, and frees them if they're on the map then.

**A `Grid`, a sighting, a claim or an offer is good only on the map that it came from, and you have
to see to that.** A `with` provides one map, and calls act on the map of the nearest `with`. A
`Grid` panics on a map with another layout. That changes nothing there, and inside `tasks.isolated`
it ends only that task. Nothing else is checked: two maps with the same layout can't be told apart,
and another map's sighting, claim or offer may act on this map's rider of that id.

The package relies on the monotonic clock never going backward, even from one thread to another.

## Speed and memory
With up to 100,000 riders and one thread, a move takes up to 0.7 us, and a search for 8 riders or a
claim with its release takes about 1 us (bench/main.stet). An offer with its answer takes about 2
us. A `sign_off` costs about what a `remove` does, or twice that if the rider is claimed or on
offer. On four cores, 20,000 riders report 20 million positions while 2 million passengers are
served, in about 4 s and 12 MB (bench/rush_hour.stet). That time varies a lot with where the threads
run.

**Choose cells so that your busiest district covers a dozen or more,** since threads in one cell
compete for its lock. Don't make them much smaller than that. Each takes about 90 bytes, or about
450 once riders have passed through it, and a move to another cell costs several times as much as
one inside it. `new` makes every cell at once, and the program ends if they don't fit in memory.

While riders go on crossing between cells, an old entry takes memory only for a few milliseconds, or
for as long as an earlier search runs. Moves pay up to 0.2 us for each cell that they clear.

These things are slower than you might expect:
- The first search to reach a cell after offers there have run out pays 0.1 to 0.4 us for each.
  That's about 1 ms for 5,000, and 15 to 30 ms for 60,000. Moves in that cell carry on meanwhile.
- `offer_nearest` reads its whole `left_out` list, and searches past those on it who are nearest.
- In a cell with fewer than about 3,000 riders, a search that reaches many at one point reads them
  all, which can take about 10 us.
- Stet's runtime may give several cells the same lock, and today it does that for those that are 256
  apart. So if a row has a multiple of 128 cells, those in a column share one or two locks. Threads
  that worked in different cells of one column were five times slower.
- Old entries only go once the clock has moved on, and until then they pile up and every search
  reads them. In a Stet test the clock is simulated. Unless something sleeps, it moves rarely, and
  may stay where it is for over a thousand moves.

## What is proved, and what is only tested
Stet's compiler proves some statements about the code for every input. Its proofs here see one
thread's call, or the work that's done under one lock, and not how the work of several threads adds
up. **So the main promises are proved in parts, and only tested as wholes.**

These are proved, whatever other threads do:
- A search lists no rider twice, no position outside its radius, and no more riders than were asked
  for. The nearest is first, and a tie goes to the lower id.
- `claim_nearest` and `offer_nearest` take only the rider whom they return, who was within the
  radius at that moment. `offer_nearest` never tries a rider who is left out. Each returns none only
  after a search that listed nobody it could take.
- A new offer's deadline is the time to answer, counted from a moment during the call. `look_up`
  never returns an offer whose deadline had come before the call.
- `sign_off` answers with the rider as they were when it took them out of their cell, and never
  releases them or declines their offer first.
- `add` is refused just when the position is off the map, or it has found the rider on the map.
- `release` succeeds just when it has freed the rider, or ended the ride of one who signed off.

These parts are proved too, each by itself:
- No series of claims, offers, answers and releases gives a rider in a cell two holders, or ends an
  offer twice. A move to another cell carries the rider's claim or offer along.
- A search reads every cell that could have a near enough rider, unless the map lists it as empty.
  Reading a cell finds its free riders who are near enough to be listed. **That is only tested for a
  crowded cell,** from when it has about 3,000 riders until about half of them have left.
- A sweep removes only the old entries that are older than every search that it found under way.
- A rider who signs off during a ride and is added before its release comes back with that claim.

These are only tested:
- A search misses no free rider who stays in its area, and lists them only where they really were.
  Old entries last while a search needs them, and their memory then comes back with no `sweep`.
- A rider never has two dispatchers while threads move them, answer their offer or sign them off.
- A rider is free to every call once their offer has lapsed, and can't accept it after that's found.
- A rider who has signed off stays gone, and their ride can still be released.
- The other answers and refusals match those of a plain table of riders. For example, dispatches try
  the nearest rider first, and `remove` spares one who is claimed.
- No call locks the whole map, and calls stay quick in a crowd of 60,000.
- A `Grid` from another map changes nothing and ends only its own task.
- Calls end, and otherwise don't panic. The indexes and sums that aren't proved to be in range are
  checked as the program runs.

## Working on the package
The comment at the top of rider_grid.stet says what its files do, and which run under a lock. Run
`stet prove --thorough` for the proofs, and `stet test --thorough --scripts` for the tests. The
.tests files simulate many orders of threads, and the programs in test/ use real ones.
