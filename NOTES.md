# Notes

## Rules that must always hold
1. A search lists every free rider who stays inside the searched area while it runs, however often
   they move. It lists nobody twice, and only at a place where they were, and were free, meanwhile.
2. A rider never has two holders, whether by offers, by claims or by one of each.
3. `claim_nearest` and `offer_nearest` take only the rider whom they return, who is inside the
   radius at that moment and wasn't left out. Nobody else is taken, even for a moment.
4. An offer ends once, in one way: it's accepted, it's declined, it lapses or its rider signs off.
   From its deadline on, its rider is free to every call that begins, with no other call needed
   first, and once any call has found that it has lapsed, it can't be accepted. A rider who accepts
   is never free between the offer and the claim.
5. Signing off never makes a rider free, even for a moment. Once it has returned, no call that
   begins lists or takes them until they're added again. If they were on a ride, they aren't free
   until they're back and it's released, however often they come and go, and its first release is
   never refused.
6. An old entry is removed only after every search that could need it has ended.
7. Without calls of `sweep`, the memory for old entries doesn't grow with the number of cells that a
   group has left behind.
8. No call locks the whole map, and the package has no locks but those of Stet's runtime.
9. A handle from a map of another layout never changes this map, or ends more than the isolated task
   that used it.

## Other rules
- A rider exactly at the radius is inside it.
- The searched area of a search for the nearest few is the circle out to the last rider listed, or
  the whole radius if fewer were found than were asked for.
- A move changes neither a rider's version, nor their offer or its deadline.
- `claim_nearest` and `offer_nearest` try riders in the order of their search. One who has moved
  since but is still inside the radius is taken, even if another is now nearer, and the answer has
  their position at that moment. Earlier sightings of one who is passed over still work.
- The list of riders to leave out may have any length, repeats and unknown ids.
- Of two things that are wrong with a call, a bad time to answer is reported first, then a point
  that's off the map, and then anything about the rider. A search for 0 riders still needs a center
  that's on the map.
- An offer's time runs from just before the rider is taken, so after any search. A call that's under
  way at the deadline may take the offer as open or as lapsed. The deadline that counts is the
  map's, and not the one in the caller's copy.
- Anyone may answer an offer or release a claim, also with a copy from `look_up` or `sign_off`,
  however much later. The first dispatcher's own answer or release is then refused.
- `remove` refuses a rider who is on offer as `claimed`, as it does one who is claimed. `move`,
  `remove` and `sign_off` refuse an id that isn't on the map as `unknown_rider`.
- A sighting, an offer or an ended claim from before a rider was removed or signed off doesn't work
  after they're added again.
- Once a rider has signed off and any ride of theirs is over, they take no more memory than one who
  was removed.
- A handle from a map of another layout panics only in a call that reaches the map. One that's
  refused for its arguments alone, or that asks for no riders, is answered as on its own map.
- Only a rider who is free or on offer clears old entries away by crossing to another cell. While
  none does, what's left stays until a `sweep`.
- A call whose task is stopped partway, as by a limit on its time, may still take effect later, and
  can leave a few dozen bytes behind. A stopped search holds no old entries back.
