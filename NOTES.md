# Notes

## Open questions about the spec
- Does a correction carry the whole law, or only what it changes? Here it carries only its own
  clauses, so a town that hears the correction first knows nothing else of the decree.
- Can a clause be garbled twice? Then it would have two towns and days, so here it can't. Later
  copyists pass a garbled clause on as they found it.
- Which of two copies wins if they were copied equally often? Here, the one that came first.
- What does canceling an amendment do? Here the wording that it replaced comes back. That's the
  newer decree's doing, so it doesn't count as an older decree displacing a newer one.

## Rules that must always hold
1. No town knows a decree before a courier brings it, unless the decree was issued there.
2. An older decree never displaces a newer one.
3. Between rival copies of a decree, the one copied fewer times wins.
4. Every garbled clause can be traced to one town and one day.
5. No courier makes headway on a closed road.
6. The same file and seed always tell the same story, and the map and the diaries agree on it.

## Other rules that a user would notice
- Any of Unicode's line or page breaks ends a line of the file.
- Of two decrees issued on one day, the one later in the file is newer.
- A town may correct a decree that it hasn't heard. That doesn't teach it the decree's words.
- A cancellation also strikes out the amendments of a decree that the town never heard.
- Letters are opened in the morning, oldest decree first, and can leave again that day.
- Equally good copies that arrive together are opened in the order that they set out, and then in
  the file's order of couriers.
- A courier leaves each stop with fresh copies, so a letter is copied once for each road. He rides
  his route back again unless he's `one way`. Each scheduled day sends a new rider.
- A town passes on only what it believes is in force. So some towns never hear a decree that was
  canceled or wholly replaced before a courier could take it further.
- A courier takes a decree down a road once, and again only if the town gets a better copy. No copy
  goes back to a town that it came through.
- A courier waits in town while the road is closed, and shelters on the road if it closes under him.
  A closure includes its last day. A road can't be closed in every season.
- A ride at another speed is rounded up to whole days.
- The copy copied fewer times wins even if it's the garbled one.
- A garble changes only a clause's words, and never a decree's date or what it amends or cancels.
- A garble depends on the seed, the day, the clause, and the names of the decree, the courier and
  the two towns. So unrelated edits to the file leave it as it was.
- A letter is old news if a newer decree on its matter got there first, unless it's just another
  copy of one that the town still obeys.
- Towns without positions are placed by their roads, and then moved apart if they'd overlap.
- A viewer that can't animate shows the story's middle day. In a story of over 1,000 days, the
  map's date skips some days, but none on which a letter is issued, sets out or arrives.
- All of a map's sheets show the same day. A sheet's timeline covers only its own matter's days, and
  its cursor waits at either end.
