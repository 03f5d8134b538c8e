# Notes

## Rules that must always hold
1. A free rider who stays inside the searched area throughout a search is listed, however often
   they move.
2. No search lists a rider twice.
3. A search lists a rider only at a place where they were, and were free, while it ran.
4. A rider never has two holders, whether by offers, by claims or by one of each.
5. An old entry is removed only after every search that could need it has ended.
6. No call locks the whole map.
7. `claim_nearest` and `offer_nearest` never return a rider who is outside the radius when they're
   taken.
8. A rider whom one of those passes over is never taken by it, even for a moment. That includes
   everyone whom `offer_nearest` was asked to leave out.
9. An offer ends once, in one way: it's accepted, it's declined, it lapses or its rider signs off.
10. From an offer's deadline on, its rider is free to every call that begins, with no other call
    needed first. So one whose offer lapsed before a search began is covered by rules 1 and 2.
11. Once any call has found that an offer has lapsed, it can't be accepted.
12. Once `sign_off` has returned, no call that begins afterward lists the rider, claims them or
    makes them an offer, until they're added again.
13. Signing off never makes a rider free, even for a moment, and nor does a release that comes
    before they're added again.
14. A rider who signs off during a ride is never free until it's released, however often they come
    back, and its first release is never refused.
15. A handle from a map of another layout never changes this map, or ends more than the isolated
    task that used it.
16. Without sweeps, the memory for old entries doesn't grow with the number of cells that a group
    has left behind.

## Other rules
- A map's points run from 0 up to its width and height, leaving those out. A position or a search's
  center anywhere else is refused.
- A rider exactly at the radius is inside it. Of two who are equally near, the lower id is first.
- The searched area of a search for the nearest few is the circle out to the last rider listed, or the
  whole radius if fewer were found than were asked for.
- A move doesn't change a rider's version.
- A rider who moves during a search is listed at any one of the places where they were.
- `claim_nearest` tries riders in the order of its search. One who has moved since but is still inside
  the radius is claimed, even if another is now nearer, and the claim has their position at that
  moment. One who has left it is passed over: they stay free, and earlier sightings of them still
  work. It returns none only after a search that found nobody free within the radius.
- `offer_nearest` chooses in the same way, and returns none only after a search that found nobody
  free within the radius but those left out. Its list may have any length, repeats and unknown ids.
- An offer to a sighting succeeds just when a claim of it would.
- An offer's time is over zero and at most 24 hours. Any other is refused, before the rider or the
  center is looked at. The time runs from just before the rider is taken, so after any search.
- A rider who is on offer isn't listed, and can't be claimed or made another offer. A move changes
  neither the offer nor its deadline.
- Accepting an offer gives an ordinary claim, wherever the rider is, and they're never free in
  between. Declining one frees them at once.
- Whoever has an offer may accept or decline it, also one from `look_up`. Once it has ended, both are
  refused as `already_ended`. The deadline that counts is the map's, and not the one in their copy.
- A call that's under way at a deadline may take the offer as open or as lapsed.
- A rider who is claimed or on offer can't be removed, and either is refused as `claimed`. A claim
  never expires.
- Whoever has a claim may release it, also one from `look_up`. That ends the first dispatcher's hold,
  and their own release is then refused.
- A sighting from before an offer no longer works, however the offer ends.
- `sign_off` takes any rider off the map, and answers as `look_up` would have at that moment. Any
  other id is refused as `unknown_rider`. An open offer ends with it.
- A ride goes on after its rider signs off. Its claim, which is also the one in `sign_off`'s answer,
  can be released once, however much later. Until then, adding them brings them back with that
  claim, and they're like any claimed rider.
- Once a rider has signed off and any ride of theirs is over, they take no more memory than one who
  was removed.
- A sighting, an offer or an ended claim from before a rider was removed or signed off doesn't work
  after they're added again.
- A handle from a map of another layout panics in every call that reaches the map. One that's
  refused for its arguments alone, or that asks for no riders, is answered as it would be on its own
  map.
- Old entries that no search needs are removed a few milliseconds later, as any rider who is free or
  on offer crosses to another cell. While none does, what's left stays until a `sweep`.
- A call whose task is stopped partway, as by a limit on its time, may still take effect later, and
  can leave a few dozen bytes behind. A stopped search holds no old entries back.
