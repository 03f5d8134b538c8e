# Reviews

## 2027-01-09, at cd22ff5
**No bug found.**

### What was tried
- **Against a plain table.** 1,440 runs of random calls, with old sightings, claims and offers used
  again. The maps went from 1 by 1 to 2^30 by 2^30, with up to 12,000 ids, crowds at one point and
  in the far corner, and ids at both ends of Int. Every answer agreed.
- **On real threads.** Two minutes of adds, moves, removals, signings off, claims and offers of 1 to
  3 us, racing on as few as one rider. No rider was missed, claimed twice, or listed after signing
  off, and no release was wrongly refused.
- **Stopped calls.** 6,600 tasks were stopped by a limit on their time. No rider was lost, and no
  old entry was held back.
- **Crowds.** With 300,000 riders at a point, on a line or scattered, a search for 8 took at most
  0.2 ms. It took 3.4 ms from the middle of a ring of them. Moves in a cell of 20,000 waited at most
  5 ms while three threads listed it without a pause.
- The demo, and README.md's example in a new project.

### For the owner to decide
These are gaps that README.md or NOTES.md names, and that could hurt a user.
1. **A lost claim can keep a rider off the map for good.** Add rider 1, claim them and sign them
   off, and keep neither the claim nor `sign_off`'s answer. `add` is then refused as
   `still_claimed`, `remove` as `unknown_rider`, and `look_up` finds nobody. No call gives the claim
   back. Should one?
2. **A rider can't come back during their ride.** Claim rider 1 and sign them off, as when their app
   restarts with a passenger on the back. `add` and `move` are refused until the release, so the map
   can't follow the rest of that ride. This is the open question in NOTES.md.
3. **A stopped dispatcher leaves its rider claimed.** Of 300 tasks that were stopped in a loop of
   `claim_nearest` and `release`, 51 did. A claim never expires, and `look_up` shows it just as it
   does a real ride. NOTES.md says that a stopped call "may still take effect", but README.md
   doesn't warn of it.

The owner has already accepted these two, and both are as README.md says:
- On two maps of one layout, add and claim rider 1 on each. Releasing the first map's claim on the
  second succeeds, and a second dispatcher can then take that map's rider during their ride.
- A map of 2^30 by 2^30 with cells of 1 ends the program for lack of memory.

### What's called proved
Each of these slips was planted in a copy, and the claims of the function that it's in were still
proved. README.md now says that these things are only tested.
- `sign_off` ends the ride itself. README.md had "It makes no release".
- A search gives every rider version 0. It had that the shortlist is "the search's answer".
- `look_up` gives version 0, so its offer can't be accepted. It had that the offer "was open".
- `remove` takes a claimed rider off the map. It had that they "can't be removed".
- `within` refuses a center that's on the map. It had "refused just when its center is off the map".

## 2027-01-09, a second look, at 0b44357
**No bug found.** This review looked where the one above didn't.

### What was tried
- **Quadtrees on real threads, and more threads than cores.** For two minutes, 4 to 256 threads
  drove 7,300 riders in waves round four cells, with sides of 1 to 2^26. Others searched for 1 to
  100,000, swept, made offers that left 300 riders out, and signed riders off during rides. No rider
  was missed, listed twice, held twice or listed after signing off.
- **Other ways of being stopped.** About 165,000 tasks were stopped by a limit on memory or a cancel
  as they listed up to 200,000 riders, and 55,000 more by a cancel or a limit on time in a loop of
  short searches or moves. No rider was lost, no old entry was held back, and searches stayed quick.
- **In an HTTP server** on four cores, with a new `Grid` for each request. Twelve callers made
  500,000 moves, searches and offers. Each of the 2,000 riders who weren't left out got one offer,
  and the 100 who were left out were in every search.
- **Changing one argument.** 100,000 ids in steps of 55 sizes, such as powers of 2 and of 10, took
  0.2 to 0.3 s to add, move, offer and sign off. A search across 4 million empty cells took 22 ms,
  and one along a map of 1 by a million 11 ms. Answer times out to the ends of Duration were
  refused.
- **Memory over time.** It held at 11 MB through 40 s of 20,000 riders moving, while new ids came
  and signed off.
- `stet release` passes, and the rush hour took README.md's 4 s in three runs of four (once 8.5 s).

### For the owner to decide
1. **Riders who travel as a group leave memory behind, unless the program calls `sweep`.** README.md
   says that `sweep` is optional, and that a cell takes about 400 bytes once riders have passed
   through it. On a map of 20,000 by 20,000 with cells of 250, move 200 riders together through each
   cell in turn, on one thread and with no search. The program goes from 2 MB to 41 MB, or about 6
   KB a cell. With two threads searching the whole map, 5,000 riders took 198 MB, and 200 on a map
   of 50,000 by 50,000 took 267 MB. That last run took 21 MB with a `sweep` after each row of cells,
   and 24 MB with riders who moved at random. More laps added little, and every answer was right. Is
   that acceptable, with a warning in README.md, or should the memory come back by itself?
2. **A `Grid` used on the wrong map can end the whole process.** README.md says only that it panics.
   Open one on a map of 100 by 100, and use it inside `tasks.isolated` on a map of 200 by 100.
   `look_up` ends just that task, but `move` ends the program, and so loses every map's riders and
   claims. It's the caller's mistake, but a server with several cities could make it in one request.

Also noticed: removing a rider who is on offer says that they "can't be removed until they're
released", though an offer is declined and not released.
