# Notes

## Open questions
None.

## Rules that must always hold
1. A free rider who stays inside the searched area throughout a search is listed, however often
   they move.
2. No search lists a rider twice.
3. A search lists a rider only at a place where they were, and were free, while it ran.
4. A rider is never held by two dispatchers.
5. An old entry is removed only after every search that could need it has ended.
6. No call locks the whole map.
7. `claim_nearest` never returns a rider who is outside its radius when they're claimed.
8. A rider whom `claim_nearest` passes over is never claimed by it, even for a moment.

## Other rules
- A map's points run from 0 up to its width and height, leaving those out. A position or a search's
  center anywhere else is refused.
- A rider exactly at the radius is inside it. Of two who are equally near, the lower id is first.
- The searched area of a search for the nearest few is the circle out to the last rider listed, or the
  whole radius if fewer were found than were asked for.
- A move doesn't change a rider's version.
- A rider who moves during a search is listed at any one of the places where they were.
- `claim_nearest` tries riders in the order of its search. One who has moved since but is still inside
  the radius is claimed, even if another is now nearer, and the claim has their position at that
  moment. One who has left it is passed over: they stay free, and earlier sightings of them still
  work. It returns none only after a search that found nobody free within the radius.
- A claimed rider can't be removed, and a claim never expires.
- Whoever has a claim may release it, also one from `look_up`. That ends the first dispatcher's hold,
  and their own release is then refused.
- A sighting or a claim from before a rider was removed doesn't work after they're added again.
- A call whose task is stopped partway, as by a limit on its time, may still take effect later, and
  can leave a few dozen bytes behind. A stopped search holds no old entries back.
