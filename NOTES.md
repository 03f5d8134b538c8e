# Notes

## Open questions
- **Does a move change a rider's version?** SPEC.md doesn't say. Here it doesn't, since a rider who
  reports often could then never be claimed. A claim says where the rider is at that moment, and a
  dispatcher who finds that too far can release them.
- **What is "the searched area" of a search for the nearest few?** Here it's the circle that reaches
  the last rider listed, or the whole radius if fewer were found than were asked for.

## Rules that must always hold
1. A free rider who stays inside the searched area throughout a search is listed, however often
   they move.
2. No search lists a rider twice.
3. A search lists a rider only at a place where they were, and were free, while it ran.
4. A rider is never held by two dispatchers.
5. An old entry is removed only after every search that could need it has ended.
6. No call locks the whole map.
