# Reviews

## 2027-01-09, at cd22ff5
**No bug found.**

### What was tried
- **Against a plain table.** 1,440 runs of random calls, with old sightings, claims and offers used
  again. The maps went from 1 by 1 to 2^30 by 2^30, with up to 12,000 ids, crowds at one point and
  in the far corner, and ids at both ends of Int. Every answer agreed.
- **On real threads.** Two minutes of adds, moves, removals, signings off, claims and offers of 1 to
  3 us, racing on as few as one rider. No rider was missed, claimed twice, or listed after signing
  off, and no release was wrongly refused.
- **Stopped calls.** 6,600 tasks were stopped by a limit on their time. No rider was lost, and no
  old entry was held back.
- **Crowds.** With 300,000 riders at a point, on a line or scattered, a search for 8 took at most
  0.2 ms. It took 3.4 ms from the middle of a ring of them. Moves in a cell of 20,000 waited at most
  5 ms while three threads listed it without a pause.
- The demo, and README.md's example in a new project.

### For the owner to decide
These are gaps that README.md or NOTES.md names, and that could hurt a user.
1. **A lost claim can keep a rider off the map for good.** Add rider 1, claim them and sign them
   off, and keep neither the claim nor `sign_off`'s answer. `add` is then refused as
   `still_claimed`, `remove` as `unknown_rider`, and `look_up` finds nobody. No call gives the claim
   back. Should one?
2. **A rider can't come back during their ride.** Claim rider 1 and sign them off, as when their app
   restarts with a passenger on the back. `add` and `move` are refused until the release, so the map
   can't follow the rest of that ride. This is the open question in NOTES.md.
3. **A stopped dispatcher leaves its rider claimed.** Of 300 tasks that were stopped in a loop of
   `claim_nearest` and `release`, 51 did. A claim never expires, and `look_up` shows it just as it
   does a real ride. NOTES.md says that a stopped call "may still take effect", but README.md
   doesn't warn of it.

The owner has already accepted these two, and both are as README.md says:
- On two maps of one layout, add and claim rider 1 on each. Releasing the first map's claim on the
  second succeeds, and a second dispatcher can then take that map's rider during their ride.
- A map of 2^30 by 2^30 with cells of 1 ends the program for lack of memory.

### What's called proved
Each of these slips was planted in a copy, and the claims of the function that it's in were still
proved. README.md now says that these things are only tested.
- `sign_off` ends the ride itself. README.md had "It makes no release".
- A search gives every rider version 0. It had that the shortlist is "the search's answer".
- `look_up` gives version 0, so its offer can't be accepted. It had that the offer "was open".
- `remove` takes a claimed rider off the map. It had that they "can't be removed".
- `within` refuses a center that's on the map. It had "refused just when its center is off the map".
