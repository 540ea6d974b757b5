# Reviews

## 2027-01-08, of 9a132bc

One bug, in which word a `slip` changes. None in the post, beliefs, characters or scenes.

Tried:
- A day-by-day model of my own, on 1,500 random novels with closures, corrections, slips and scenes.
  It agreed on the diaries' arrivals, `beliefs`, what `follow` reads and hears, `scenes` and the
  "never made" lines. 1,000 of their maps were well formed. I saw three stills in Chromium, but
  played no animation.
- About 40 slips with odd words and punctuation. Markup in names. A file that's empty, cut short,
  doubled or UTF-16, or has a byte order mark. The largest `--day`, and `-o` by a link to the input.
- 500 amendments in 100 towns, 2,000 scenes, and a story of a million days: each under 4 s. One
  courier through 1,000 towns, with 50 decrees: 15 s for a diary.

The cases below are changes to this file:

    empire E, garbles 0%
    town Aurel
    town Orm
    town Kesh
    road Aurel - Orm, takes 3 days
    road Orm - Kesh, takes 4 days
    courier Post, rides Aurel - Orm - Kesh, every 7 days
    decree Tax, from Aurel, on day 1
      rate: Pay three measures.
    slip Tax, at Orm, in rate, writes thirty for three

### Bug: a slip misses a word beside a dash, and changes a later one without warning
- **Input:** make the clause `rate: Pay three—no more—within three days.`, and run `diary FILE Kesh`.
- **Right answer:** "Pay thirty—no more—within three days." The ticket and README.md say that the
  first whole word that matches is changed, ignoring the punctuation around it. NOTES.md tells words
  by spaces, which suits "three-score", but "three—no" is two words to any novelist.
- **The program:** "Pay three—no more—within thirty days.", with exit code 0. So Kesh gets the wrong
  deadline, and not the wrong rate. With `Pay three—no more.` or `Pay three…or die.`, it refuses the
  file: `the clause on "rate" has no word "three"`.

### For the owner to decide
Each of these could be meant, but could hurt. The worst come first.

1. **Should a seed be able to undo a chosen slip?** This is NOTES.md's open question, and the ticket
   says "whatever the seed". Remove `, garbles 0%`, and run `garbles FILE --seed 156`. Aurel writes
   "thirteen", and Orm's slip is never made. That's so for 5 of the seeds 1 to 200. Only `garbles`
   warns, and not if some other copy does get the slip. Her own slips collide too: add
   `slip Tax, at Aurel, in rate, writes bushels for measures`, and nobody gets "thirty bushels".
2. **Should `garbles` count characters?** With these lines added, it says "Nobody obeys it.", while
   `follow FILE Tam` has him believe "Pay thirty measures." from day 10 on.

       decree Repeal, from Kesh, on day 2, cancels Tax
       town Dun
       road Kesh - Dun, takes 2 days
       character Mira, in Kesh
       character Tam, in Dun
       journey Mira, rides Kesh - Dun, on day 8
       scene Inn, in Dun, on day 10, with Mira, with Tam, mentions Tax

3. **Should % and £ be part of a word?** As punctuation, they give these, with no warning:

   | Clause | `writes` | Result |
   |-|-|-|
   | Within 10 days pay 10%. | 20% for 10% | Within 20 days pay 10%. |
   | Pay 10%. | 20% or more for 10% | Pay 20% or more%. |
   | Pay £10. | about £20 for £10 | Pay £about £20. |

4. **Should a clause that looks like something else be reported?** An indented
   `#2: Widows pay none.` is dropped as a comment. A clause that's wrapped onto the line
   `6:30 at the latest.` is cut there, and towns obey a new clause on "6".
5. **Should a slip be able to name any word?** In `Pay the king’s share.`, `writes queen's for king's`
   is refused with `has no word "king's"`, though the two look alike. In `Pay 1,000 coins.`,
   `writes 100 for 1,000` is refused with `has no word "1"`, and there's no other way to write it.
6. **Should a diary explain a wait in town?** Add
   `closure Snow, on Aurel - Orm, from day 1, until day 50`. Orm's diary has Tax come "53 days old"
   down a three-day road, and never mentions the snow.
7. **Should the map's headline show the changed word?** A long clause is cut after about 80 letters,
   so a slip beyond that is quoted as a garble with nothing changed.

## 2027-01-08, a second review, of d3a4a82

Two small bugs, both in how the story is shown. The code is as it was, so the bug above still stands.

Tried:
- The animation, in Chromium. Paused on each day, both examples (salt.empire without its cast) match
  their `--day` stills to within a pixel. The cast I only looked at, on one day. Maps of ten sheets,
  of 39,000 days and of 300 characters play at over 30 frames a second.
- 800 random empires with extreme positions and speeds, towns with no road, overlapping closures and
  odd words, through `map` and `garbles`: no panic, broken SVG or garble that changes nothing.
- 20 invisible or odd characters in names. Pipes, the program's own output as its input, a full disk,
  and `-o` to a link, a folder or a hard link to the input.
- 100 towns that all have roads to each other, 3,000 couriers, 3,000 clauses, and 300 characters who
  ride together: each under 2 s.

The cases below are changes to this file, unless they name another:

    empire E, garbles 0%
    town Aurel
    town Kesh
    road Aurel - Kesh, takes 3 days
    courier Cart, rides Aurel - Kesh, on day 1, speed 10%
    decree Tax, from Aurel, on day 1
      rate: Pay three measures.
      due: Pay by winter.

### Bug: a clause in capitals runs off the map, and loses words without warning
- **Input:** make the first clause this, run `map FILE -o map.svg`, and open that in Chromium in a
  window of 1440 by 900, or put it in a page with `<img>`.

      rate: EVERY HOUSE AND EVERY FARM OF THE CROWNLANDS SHALL NOT PAY MORE THAN THREE MEASURES.

- **Right answer:** the whole clause beside the map, wrapped to fit as other clauses are. It's the
  only place where the map gives the decree's words, and capitals are natural in a proclamation.
- **The program:** "NOT" falls outside the picture, with no mark of a cut. So the map has the opposite
  law: "…OF THE CROWNLANDS SHALL / PAY MORE THAN THREE MEASURES." In a window that's wider than the
  picture, "NOT" shows beyond the paper's edge. The font was Liberation Serif, the map's second choice.

### Bug: `follow` and `diary` report a change of belief when nothing has changed
- **Input:** add these lines, and run `follow FILE Mira` or `diary FILE Kesh`.

      courier Herald, rides Aurel - Kesh, on day 5
      character Mira, in Kesh
      decree Relief, from Aurel, on day 5, amends Tax
        due: Pay by spring.
        rate: Pay two measures.

- **Right answer:** one "now believes", on day 8. Tax comes on day 31, as old news that Relief has
  wholly replaced, and README.md says that `follow` lists "each change of belief". Swap Relief's two
  clauses, which means the same, and that's what the program prints.
- **The program:** on day 31 it says "Mira now believes:" and "Kesh now believes:" again, over the same
  two clauses of Relief in the other order. So the older decree seems to have changed their minds.

### For the owner to decide
Each of these could be meant, but could hurt. The worst come first.

1. **Should a map of many sheets scroll?** The browser shrinks them all into one window. Add eight
   unrelated decrees to salt.empire, and at 1440 by 800 the map is a strip 142 pixels wide, in which
   no word can be read. It takes the browser's zoom, or `--about`.
2. **Should a few close towns shrink every name?** With just five towns, at `100 100`, `105 102`,
   `400 300`, `700 200` and `703 195`, as for two cities with their ports, all names and letters are
   drawn at a fifth of their size. Names are under 3 pixels high, on a map that's nearly empty.
3. **Should a # later in a line start a comment, or be refused?** With `town Aurel, in West` and
   `town Kesh, in West # border fort`, Kesh is in a province of its own, named "West # border fort".
   `beliefs FILE 5` then no longer says that West is divided.
4. **Should the animation skip quiet years?** Add a decree on day 39000 to salt.empire, and the whole
   story of the Salt Tax goes by in 0.2 s of a 90 s loop. She can't ask for a range of days.
5. **Should "until day" mean one thing?** In the file it includes that day, and in `garbles` it
   doesn't. For small.empire that says "Kesh obeys it from day 17 until day 37", and `beliefs` has
   Kesh put right on day 37.
6. **Should the map say who never hears?** For salt.empire its headline is "Dunmere is the last to
   hear of Salt Relief.", though five towns never do. `news` names them.
