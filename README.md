# Orders Crossing the Empire

This program tells a novelist who has heard what in her invented empire. You list your towns, roads,
couriers and decrees in a text file. The program carries the letters and lets copyists garble them.
Then it prints the diary of any town, or draws an animated map of what each province believes. If
you add characters, it follows their travels and checks their scenes.

## A first empire

In examples/small.empire, a tax is caught by floods on its way to Kesh, and its repeal takes another
road:

    town Aurel, in Crownlands
    town Orm, in Westmarch, garbles 50%
    town Kesh, in Westmarch

    road Aurel - Orm, takes 3 days
    road Orm - Kesh, takes 4 days
    road Aurel - Kesh, takes 6 days
    closure Floods, on Aurel - Kesh, from day 4, until day 30

    courier The Post, rides Aurel - Kesh, every 7 days
    courier The Herald, rides Aurel - Orm - Kesh, on day 10

    decree Salt Tax, from Aurel, on day 1
      rate: Every house shall pay three measures of salt.
    decree Repeal, from Aurel, on day 10, cancels Salt Tax
      debtors: Those jailed for the tax are to be freed.

From the project's top folder, build the program and ask for the diary of Kesh:

    stet build && cp tmp/main tmp/orders
    tmp/orders diary examples/small.empire Kesh

It prints this:

    The diary of Kesh

    Day 17 (17 Spring)
      The Herald brings Repeal (cancels Salt Tax) from Orm, 7 days old.
        Copied twice: at Aurel on day 10, at Orm on day 13.
        Garbled at Orm on day 13, in "debtors": Those jailed for the tax are to be fined.
      Kesh now believes:
        debtors: Those jailed for the tax are to be fined. [Repeal, garbled at Orm on day 13]

    Day 34 (34 Spring)
      The Post brings Salt Tax from Aurel, 33 days old.
        Held up on the way for 27 days: Floods.
        Copied once: at Aurel on day 1.
        Old news: Repeal got here first.

    Day 37 (37 Spring)
      The Post brings Repeal (cancels Salt Tax) from Aurel, 27 days old.
        Copied once: at Aurel on day 31.
        It replaces the town's copy, which was copied twice.
      Kesh now believes:
        debtors: Those jailed for the tax are to be freed. [Repeal]

Now draw the map, and open tmp/small.svg in a browser:

    tmp/orders map examples/small.empire -o tmp/small.svg

The letters move along the roads. On day 17 Kesh's land takes the repeal's color, and is hatched
because Orm's copyist wrote "fined" for "freed". On day 34 a red hourglass marks the tax as old news,
and on day 37 a better copy clears the hatching.

## The commands

These use examples/salt.empire, which is larger and has characters:

    tmp/orders map examples/salt.empire -o tmp/salt.svg           # an animated map
    tmp/orders map examples/salt.empire --day 48 -o tmp/day.svg   # a still picture
    tmp/orders diary examples/salt.empire Skarn                   # each letter that arrives
    tmp/orders beliefs examples/salt.empire 48                    # every town, on day 48
    tmp/orders news examples/salt.empire --about "Salt Tax"       # who hears last, or never
    tmp/orders garbles examples/salt.empire --seed 12             # each garble, and who obeyed it
    tmp/orders follow examples/salt.empire Mira                   # where she goes, what she learns
    tmp/orders scenes examples/salt.empire                        # who's there, and what they know

`--about`, `--seed` and `-o` work with every command, and `map --seconds 60` sets the animation's
length. The exit code is 1 for a mistake in the file, 2 for a bad request and 3 if writing failed.

## Reading the map

The map has a sheet for each decree and its corrections. A town's color shows only the newest of
them that it has heard, and not which older ones it has missed, which `beliefs` lists. Its land is
hatched while it obeys a garbled clause. A red hourglass shows where old news arrived last. A
timeline beside the map shows every town's beliefs at once. A map of one sheet fits the browser's
window. With more, it opens 1,380 pixels wide, and you scroll down to the rest.

Beside the map, each clause is shown whole and wrapped to fit, even in the middle of a word that's
longer than a line. Titles, headlines and the timeline's names fit, or are cut with "…". An ink blot
marks any garble, though the map's key calls it "a copyist's slip".

Each character is a tag with her name, pinned to where she is, and colored and hatched by her own
belief. The animation covers every letter, journey and scene.

## Describing an empire

The file is UTF-8. Each line is a keyword, a name and some phrases, separated by commas, and a line
that starts with # is a comment. List seasons, and decrees or scenes of one day, earliest first.
Other lines and phrases can come in any order. In names and topics, capitals don't matter, and ’ is
the same as '. Phrases in bold are required.

| Line | Phrases |
|-|-|
| empire NAME | `seed 1`; `garbles 5%`, the chance of a garble in each clause of each copy |
| season NAME | **`lasts 90 days`**. List them in order. Without any, there are four of 90 days, from Spring to Winter |
| town NAME | `in PROVINCE`; `garbles 20%` for its own copyist; `at 120 340` (east and south), for all towns or none |
| road A - B | **`takes 4 days`**; `by sea` |
| closure REASON | **`on A - B`**; **`in SEASON`** for every year, or **`from day 4, until day 30`** |
| courier NAME | **`rides A - B - C`** (or `sails`); **`on day 9`**, or **`every 7 days`** with `from day 2` and `until day 90` if you like; `speed 200%`; `one way`; `carries DECREE`, repeated as needed, to take no others |
| decree NAME | **`from TOWN`**; **`on day 3`**; `amends DECREE` or `cancels DECREE`. Indent its clauses below it, as `topic: words` |
| confuse salt - silt | None. Copyists may take these words for each other |
| slip DECREE | **`at TOWN`**; **`in TOPIC`**; **`writes thirty for three`**, with one or more new words and one old word |
| character NAME | **`in TOWN`**, where she is on day 1 |
| journey CHARACTER | **`rides A - B - C`** (or `sails`); **`on day 3`**; `speed 50%` |
| scene NAME | **`in TOWN`**; **`on day 20`**; `with CHARACTER` and `mentions DECREE`, each repeated as needed |

A correction's clause replaces any on the same topic in the first decree and its earlier
corrections. A cancellation strikes out the decree that it names, and every older correction that
leads back to that decree through any mix of amendments and cancellations. That includes an older
repeal. If the cancellation is itself canceled, a town obeys what it would without it.

If a town issues a correction, and hasn't had the decree that it names by the end of that day, `news`
and that town's diary say "Too soon", and when the decree comes, if ever. You may mean it, so the
story and the exit code stay as they are.

## Choosing a slip

Most garbles come by chance, from the seed. A slip is a garble that you choose, because your plot
needs it:

    slip Salt Tax, at Orm, in rate, writes thirty for three

When Orm copies Salt Tax for a courier, its copyist makes that change in the clause on `rate`, and no
other there, whatever the seed or his `garbles` chance. Orm's own copy stays as it was. The old word
matches a whole word, ignoring capitals and the punctuation around it. Only the first match changes,
and it keeps its initial capital and its punctuation. The result travels like any other garble.

For a slip, a word ends at a space, a dash (—, – or two or more hyphens) or an ellipsis (… or three
or more periods), and those marks stay as written. So "three" matches in "three—no more", but not in
"three-score". An old word with a dash inside, such as `3–4`, matches as a whole.

For a slip, % and every currency sign are part of the word, and not punctuation. Write the old word
with its sign, and the new words replace both: `writes half for 10%` turns "Pay 10%." into
"Pay half.", and "Pay £5." has no word "5".

But a clause is garbled at most once, so if Orm's copy of it is already garbled, he passes that on.
To keep chance from getting there first, give the towns before Orm `garbles 0%`. `garbles` ends with
each slip that's never made, whether for that reason or because its town never copies the decree.

It's a mistake in the file if the decree itself lacks the topic, if the clause as issued lacks the
old word or would stay as it is, or if the town already has a slip in that clause.

## Characters and scenes

A character makes her journeys in order of day, one way, moving as a courier does. She's in a town on
the days that she arrives and leaves, too. A journey must start where she last stopped, and no
sooner, or it's a mistake in the file.

Each day in a town, once its letters are opened, she reads its copy of every decree that it has had,
in force or not. She keeps what she learns, and settles it by a town's rules. No town learns from her.

Scenes come after the day's reading, and before anyone leaves. A character is present if she's named
and in that town. For each decree mentioned, all present hear the least copied version that any of
them holds, from the first named on a tie.

`follow` lists her travels, each new decree or better copy, and each change of belief. `scenes` says
who is "Absent", and which mentions are "Too soon" because neither the town nor anyone present has
heard of them. Neither changes the exit code. Then it gives their beliefs before the scene's talk.

## Limits

The file has these limits:
- Numbers of days go up to 1,000,000.
- A # later in a line is no comment, but an indented line that starts with # is one.
- A clause takes just one line, and a second line with a colon is another clause.
- A comma ends a phrase, so a slip can't name a topic or words that have one inside.

The `garbles` report has these:
- It counts only towns, so it can say "Nobody obeys it." while a character does.
- Its "until day 37" leaves that day out, though `until day` in the file includes its day.

The map has these:
- A few close pairs of towns with positions shrink every name on the map.
- A headline may be cut before the garbled word, and doesn't say who never hears. `garbles` and
  `news` tell you those things.
- The animation doesn't skip quiet years.
- Characters' tags keep clear of towns' names and of each other where there's room, and otherwise
  pass under the names. Tags can overlap as they move, and can cover a province's name, or the words
  for a closure or old news.
- Clauses, titles, headlines and the timeline's names fit in Liberation Serif and DejaVu Serif, for
  the letters, numbers and signs that each of them has. The map asks for Georgia first, then
  Liberation Serif, and then the viewer's own serif font. It hasn't been measured in Georgia, but
  leaves room for any font that's no wider than DejaVu Serif.

No empire is refused for its size, but a large one takes space and time:
- A map takes 100 to 200 MB for 1,000 towns and 50 decrees, and about half a minute for 10,000 towns.
- With 200 characters who ride 30 roads each, a sheet grows by about 2 MB.
- A ride takes time for each closure on its way, so a million-day road at 1% speed that's closed
  every other day takes minutes.

## What's proved and what's tested

The proofs cover how the story is worked out, in every run that finishes. Reading your file, wording
the reports and drawing the map are only tested. A "matter" here is a decree with all its corrections.

These rules are proved of the post:
- Every decree is delivered in its own town on its own day. Any other letter that a town gets is a
  copy of one that the sending town already had, and comes at the end of a courier's ride.
- A town's letters are all for that town, and are in order of day.
- A courier keeps to the roads of his route. He sets out only when the road is open, and takes just
  the days of open road that he needs at his speed. That includes closures that repeat each year.
- Copying passes on each garble unchanged, and charges a new one to the town and day of that copy.
- Each copy has the slips that are chosen for the town that made it, in every clause that wasn't
  already garbled. That a slip changes nothing else is only tested.

These are proved of what a town believes on each day, given its letters:
- It believes nothing before the first arrives. Then it goes by the newest decree that has arrived.
- It obeys every topic of the decrees that it has heard and doesn't take to be canceled, each from
  the newest of them that speaks of it, and nothing else. A cancellation covers the decree that it
  names and every older correction that leads back to it. Once a cancellation is itself canceled,
  the same decrees stand as if the town had never heard it.
- The words are those of the least copied letter, or the first such to come. If they're garbled,
  the belief has that garble's town and day.
- `map`, `diary`, `garbles` and `beliefs` all work from the same belief on each day.
- A belief counts as new only if it goes by another decree, or a clause has come, gone, or changed
  its words or source. Clauses that only change places never count, for a town or a character.
- Each letter is judged rightly: whether it's the first copy, replaces one or is set aside, how often
  its rival was copied, and whether it's old news. The day on which a town first hears a decree is
  right too.
- A correction is found to be too soon exactly when its town has had no copy of the decree that it
  names by the end of that day. That `news` and the diary both print it is only tested.

These are proved of characters:
- A character sets out only from where she last stopped, and no sooner. She's never in two towns on
  one day.
- Once she's ready for a road, she leaves on its first open day, and takes just the days of open road
  that she needs. That her whole journey has the day, route and speed that you gave is only tested.
- She knows a decree exactly when she has been in a town that already had it, or present at its
  mention with someone who knew it. Her copy is the least copied that she could have got that way.
- Each copy that she holds is a letter that reached a town, with no copying or garble added.
- Each belief that `follow` and `map` give her is what a town would believe with her copies on that
  day. That they leave none of her beliefs out is only tested.

Every run checks that a matter's decrees are added oldest first, each with one clause on a topic.

The rest is only tested:
- Tests cover reading the file, including which decree a correction names, which road joins two
  towns, which days a season covers, and the order of journeys, their roads and scenes.
- A model moves every rider day by day, and works out cancellations for itself. It tests that
  couriers keep their schedules, and which decrees and copies they take, so that news does get
  through and the story ends.
- Another model lives through each of a character's days. It tests her travels, which of two equally
  good copies she keeps, who tells her, and what counts as news to her.
- Random novels test that characters and scenes change no town's letters, and what `scenes` warns of.
- Random empires are compared with and without their slips. That tests that a slip changes no other
  clause, no letter's travels, nobody's day of hearing, and no copy that didn't come through its
  town. The list of slips that are never made is tested on them too.
- Random clauses, and every symbol in Unicode, test which word a slip changes, and that the rest of
  the clause stays as it was.
- Tests cover the words of a chance garble, how often one is made, how long that takes, and that a
  seed repeats it.
- The reports are read back on random empires, and compared with the story or with each other. Those
  tests and fixed examples cover the wording, what held a letter up, and who hears last.
- Four maps, of one to three sheets, are played and compared with `beliefs` on every day, and four
  long ones at each change of color. Couriers, closures and marks are tested on one small empire,
  and the spacing of towns on maps of up to 220.
- Characters' pins and colors are played on two maps and compared with `scenes`. Still pictures of
  random empires test that tags cover no town's name, by an estimate of each name's width.
- Maps are measured in Chromium, to test that their words fit and that a map of several sheets
  scrolls. The window is 1440 by 900, and the maps have random names and clauses and each character
  of the two fonts. That test is skipped on a machine that lacks Chromium or either font.
