# Notes

## Rules that must always hold
1. No town knows a decree before a courier brings it, unless the decree was issued there.
2. An older decree never displaces a newer one.
3. Between rival copies of a decree, the one copied fewer times wins, even if it's the garbled one.
4. Every garbled clause can be traced to one town and one day.
5. No courier makes headway on a closed road.
6. The same file and seed always tell the same story, and the map and the diaries agree on it. Their
   chance garbles, with those of `confuse` lines, last from one version of the program to the next.
7. A correction is called too soon exactly when its town hasn't had the decree that it names by the
   end of that day, and `news` and the diary agree.
8. While a town takes a cancellation to stand, it obeys no clause of the decree canceled, nor of any
   older correction that leads back to it, even if it never heard that decree or the steps between.
9. Which apostrophe is typed in a name or a topic, ’ or ', never changes what it refers to.
10. A character knows a decree exactly when she has been in a town that already had it, or present
    at its mention with someone who knew it.
11. Characters and scenes never change what any town hears or believes.
12. Rules 2 to 5 and 8 hold for characters too. Neither reading nor hearing adds a copying or a
    garble.
13. A `slip` changes the first whole word that matches, and nothing else: not the rest of its clause,
    another clause, a copy that doesn't descend from one made in its town, which letters travel, or
    when any town or character hears a decree.
14. No clause, title or headline loses a word off the map's edge without showing that it was cut.

## Other rules that a user would notice

### The file
- Any of Unicode's line or page breaks ends a line of the file. Other control characters, and marks
  of text direction, are refused.
- A topic is compared and printed with its case folded, so "Maß" comes out as "mass".
- An apostrophe prints as ' in a topic, as it was declared in a name, and as it was written in a
  clause. The words of a `confuse` line, and a `slip`'s old word, match only with the clause's own
  apostrophe. The opening quote ‘ isn't one.

### Couriers
- A courier rides his route back again unless he's `one way`. Each scheduled day sends a new rider.
- A courier leaves each stop with fresh copies of only what that town believes is in force. So a
  letter is copied once for each road, and some towns never hear a decree that was canceled or
  wholly replaced on its way.
- A courier takes a decree down a road once, and again only if the town gets a better copy. No copy
  goes back to a town that it came through.
- A courier waits in town while the road is closed, and shelters on the road if it closes under him.
  A diary's "held up" counts only the days spent sheltering on the last road.
- A closure includes its last day. A road can't be closed in every season.
- A ride at another speed is rounded up to whole days.

### Letters and beliefs
- Letters are opened in the morning, oldest decree first, and can leave again that day.
- Of two copies that were copied equally often, a town or a character keeps the one that came first.
  Those that reach a town together are opened in the order that they set out, and then in the file's
  order of couriers.
- A letter is old news if a newer decree on its matter got there first, unless it's just another
  copy of one that the town still obeys.
- A correction carries only its own clauses, so a town that hears it first, or issues it too soon,
  knows nothing else of the decree.
- Canceling an amendment brings back the wording that it replaced. That's the newer decree's doing,
  so it doesn't count as an older decree displacing a newer one.
- Going by a newer decree is a change of belief, even over the same clauses. So is a clause that
  comes, goes, or has other words or another source.

### Garbles
- A garble changes only a clause's words, and never a decree's date or what it amends or cancels.
- A chance garble changes one word, or blots one if the clause has none to confuse. For chance and
  for `confuse` lines, words are told by spaces alone, and £ and % count as punctuation. So "three"
  doesn't match in "three-score" or "three—no", and £5 can become £50.
- A chance garble depends on the seed, the day, the clause, and the names of the decree, the courier
  and the two towns. So unrelated edits to the file leave it as it was, though retyping an
  apostrophe in one of those names, or in the topic, can change it.
- Punctuation that a `slip` has around both its old and its new words is ignored, so
  `writes Mt. for St.` doesn't double the period. An old word that's nothing but punctuation, such
  as &, matches itself and is replaced. So does a dash or an ellipsis that touches no word.

### Characters
- A character who waits for a road to open is still in town, so she reads there and can be in its
  scenes. She "leaves" on the day that she really sets out.
- A mention passes on only the decree that it names, even one that's no longer in force. A decree
  can be mentioned before it's issued, which is too soon.
- A character or a decree that a scene names twice counts once, where it's first named.

### The map
- Towns without positions are placed by their roads, and then moved apart if they'd overlap.
- A viewer that can't animate shows the story's middle day. In a story of over 1,000 days, the
  map's date skips some days, but none on which a letter is issued, sets out or arrives, a
  character leaves or arrives, or a scene is set.
- All of a map's sheets show the same day. A sheet's timeline covers only its own matter's days, and
  its cursor waits at either end.
- A character's tag shows her belief at the day's end. It stays in town until midday on the day that
  she leaves, so a still picture of that day shows her there.
