#!/bin/sh
# Runs every command on a large empire, and on one whose numbers are at their limit.
set -eu

# A grid of 900 towns, with a courier along each row and column, and a decree amended three times.
# Each row has 10 characters, who ride along it and have a scene in every town.
awk 'BEGIN {
  for (a = 0; a < 30; a++) {
    row = "T" a "x0"
    column = "T0x" a
    for (b = 0; b < 30; b++) printf "town T%dx%d, in P%d\n", a, b, a
    for (b = 1; b < 30; b++) {
      printf "road T%dx%d - T%dx%d, takes 2 days\n", a, b - 1, a, b
      printf "road T%dx%d - T%dx%d, takes 3 days\n", b - 1, a, b, a
      row = row " - T" a "x" b
      column = column " - T" b "x" a
    }
    print "courier Row " a ", rides " row ", every day"
    print "courier Column " a ", rides " column ", every day"
    cast = ""
    for (n = 0; n < 10; n++) {
      printf "character C%dx%d, in T%dx0\n", a, n, a
      printf "journey C%dx%d, rides %s, on day 40, speed 200%%\n", a, n, row
      cast = cast ", with C" a "x" n
    }
    for (b = 0; b < 30; b++) {
      printf "scene S%dx%d, in T%dx%d, on day %d%s, mentions D3\n", a, b, a, b, 40 + b, cast
    }
  }
  print "decree D0, from T0x0, on day 1\n rate: Pay ten."
  for (n = 1; n < 4; n++) {
    printf "decree D%d, from T0x0, on day %d, amends D%d\n rate: Pay %d.\n", n, 9 * n, n - 1, n
  }
}' > grid

"$PROGRAM" news grid -o out
grep -qF 'Last to hear: T29x29, on day 146.' out
"$PROGRAM" diary grid T29x29 -o out
grep -qF 'Copied 58 times' out
"$PROGRAM" beliefs grid 145 -o out
grep -qF 'T29x29 has heard nothing.' out
"$PROGRAM" garbles grid -o out
grep -qF 'garbled at T' out
"$PROGRAM" map grid -o out
grep -qF 'T29x29 is the last to hear of D3.' out
grep -qF '>C29x9<' out
"$PROGRAM" follow grid C29x9 -o out
grep -qF 'Reads D3 in T29x29.' out

# Only the first five rows have had D3 when their characters set out.
"$PROGRAM" scenes grid -o out
test "$(grep -c 'Too soon' out)" = 750

# Every town has a slip in every decree, but the first town's forestall all the others.
awk '/^town/ { for (n = 0; n < 4; n++) print "slip D" n ", at", $2, "in rate, writes owe for pay" }
  { print }' grid > slips
"$PROGRAM" garbles slips -o out
test "$(grep -c 'is never made' out)" = $((899 * 4))
"$PROGRAM" diary slips T29x29 -o out
grep -qF 'rate: Owe 3. [D3, garbled at T0x0 on day 27]' out

cat > ages <<END
town Near
town Far
road Near - Far, takes 1000000 days
closure Ice, on Near - Far, from day 1, until day 1000000
courier Snail, rides Near - Far, every 1000000 days
decree Greeting, from Near, on day 1000000
  word: Hello.
character Mira, in Far
journey Mira, rides Far - Near, on day 1000000
END
"$PROGRAM" news ages -o out
grep -qF 'Last to hear: Far, on day 2000001.' out
"$PROGRAM" map ages -o out
grep -qF '>Day 2000001<' out
"$PROGRAM" follow ages Mira -o out
grep -q '^Day 2000001 ' out
