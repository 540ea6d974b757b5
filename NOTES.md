# Notes

## Open questions about the spec
- Does a correction carry the whole law, or only what it changes? Here it carries only its own
  clauses, so a town that hears the correction first knows nothing else of the decree.
- Can a clause be garbled twice? Then it would have two towns and days, so here it can't. Later
  copyists pass a garbled clause on as they found it.
- Which of two copies wins if they were copied equally often? Here, the one that came first.
- What does canceling an amendment do? Here the wording that it replaced comes back. That's the
  newer decree's doing, so it doesn't count as an older decree displacing a newer one.

## Rules that must always hold
1. No town knows a decree before a courier brings it, unless the decree was issued there.
2. An older decree never displaces a newer one.
3. Between rival copies of a decree, the one copied fewer times wins.
4. Every garbled clause can be traced to one town and one day.
5. No courier makes headway on a closed road.
6. The same file and seed always tell the same story, and the map and the diaries agree on it.
