# Notes

## Open questions
- **Does a move change a rider's version?** SPEC.md doesn't say. Here it doesn't, since a rider who
  reports often could then never be claimed. A claim says where the rider is at that moment, and a
  dispatcher who finds that too far can release them.
- **What is "the searched area" of a search for the nearest few?** Here it's the circle that reaches
  the last rider listed, or the whole radius if fewer were found than were asked for.
- **May cells share a lock?** SPEC.md asks for one for each cell. Each has its own stripe, but Stet's
  runtime spreads the stripes over 256 locks, so a long search of one cell holds up moves in every
  256th. Separate locks would mean writing our own, in place of Stet's locked values.
- **Who may release a claim?** Here it's anyone who has it, and `look_up` gives it to anyone. Nothing
  tells a lost claim from one that's in use, so releasing a wrong one lets a second dispatcher take a
  rider who is on a ride. The alternative is a claim that names its dispatcher, or that expires.

## Rules that must always hold
1. A free rider who stays inside the searched area throughout a search is listed, however often
   they move.
2. No search lists a rider twice.
3. A search lists a rider only at a place where they were, and were free, while it ran.
4. A rider is never held by two dispatchers.
5. An old entry is removed only after every search that could need it has ended.
6. No call locks the whole map.
7. `claim_nearest` never returns a rider who is outside its radius when they're claimed.
8. A rider whom `claim_nearest` passes over is never claimed by it, even for a moment.

## Other rules
- A map's points run from 0 up to its width and height, leaving those out. A position or a search's
  center anywhere else is refused.
- A rider exactly at the radius is inside it. Of two who are equally near, the lower id is first.
- A rider who moves during a search is listed at any one of the places where they were.
- `claim_nearest` tries riders in the order of its search. One who has moved since but is still inside
  the radius is claimed, even if another is now nearer, and the claim has their position at that
  moment. One who has left it is passed over: they stay free, and earlier sightings of them still
  work. It returns none only after a search that found nobody free within the radius.
- A claimed rider can't be removed, and a claim never expires. If one is lost, `look_up` returns it,
  so that it can be released.
- A sighting or a claim from before a rider was removed doesn't work after they're added again.
- A call whose task is stopped partway, as by a limit on its time, may still take effect later, and
  can leave a few dozen bytes behind. A stopped search holds no old entries back.
