import /src/reader
import /src/worlds

// Returns how Port's district is painted.
fn port_on(day: Day) -> Text {
  picture = draw(reader.read(worlds.valley), :still(day))
  fills = [("tax", "#e9ae4f"), ("repeal", "#8dbb84"), ("garbled", "url(#garbled)")]
  fills
    .filter(((_, fill)) => picture.contains("<g fill='{fill}'><use href='#district2'/>"))
    .map(((name, _)) => name)
    .join(" ")
}

expect port_on(2) == ""
expect port_on(3) == "tax garbled"
expect port_on(6) == "tax"
expect port_on(12) == "repeal"
expect port_on(Int.max_value()) == "repeal"

test "the timeline has a bar for each belief, as long as the days on which it was held" {
  picture = draw(reader.read(worlds.valley), :animated(none))

  // Port obeys the garble on days 3 to 5 of 23, and the bars run from 96 to 380.
  (_, some(bar)) = picture.cut_text("<g fill='url(#garbled)'><rect ") else panic("there's no bar")
  expect bar.starts_with("x='120.7'") and bar.words().get(2) == "width='37'"
  expect picture.contains(">COAST<") and picture.contains(">“Send 3 eels.”<")
}

test "names can't break the picture, and an empire with no decrees still has a map" {
  picture = draw(reader.read("empire <script>\ntown A&B, in </svg>"), :animated(none))
  expect picture.contains(">A&amp;B<") and not picture.contains("<script")
  expect picture.lower_ascii().count("</svg>") == 1
}

test "a lone town, or towns that are very close and very far, can be drawn" {
  others = each("", "town B, at 1 0\ntown C, at -1000000 1000000")
  empire = reader.read("town A, in P, at 0 0\n{others}\ndecree D, from A, on day 1\n a: b")
  picture = draw(empire, :animated(none))
  expect picture.contains(">Day 1<") and not picture.lower_ascii().contains("nan")
}

test "the sheets share one set of dates" {
  empire = reader.read("{worlds.valley}\ndecree Muster, from Port, on day 2\n men: Send ten.")
  picture = draw(empire, :animated(none))
  expect picture.count(">Day 7<") == 1 and picture.count("<use href='#date'/>") == 2
}

test "the animation has the day of each departure, arrival and scene, and no day beyond them" {
  decree = each("", "decree D, from A, on day 20\n a: b")
  scene_day = each(30, 9002)
  empire = reader.read("""
    town A
    town B
    road A - B, takes 5001 days
    character Mira, in A
    journey Mira, rides A - B, on day 7
    scene Inn, in A, on day {scene_day}
    {decree}
    """)

  picture = draw(empire, :animated(none))
  for day in [7, 5008, scene_day] { expect picture.contains(">Day {day}<") }
  for day in [6, max(5008, scene_day) + 1] { expect not picture.contains(">Day {day}<") }
}

test "a character is on every sheet, under the towns' names, even if no decree is issued" {
  decrees = each(0, 1, 2)
  timing: Timing = each(:animated(none), :still(1), :still(Int.max_value()))
  var file = "town A\ncharacter <Mira>, in A\n"
  for number in 0..decrees { file += "decree D{number}, from A, on day 5\n a: b\n" }
  sheets = draw(reader.read(file), timing).split_text("<use href='#names'/>").list()
  expect sheets.map(sheet => sheet.count(">&lt;Mira&gt;<")) == List.filled(max(decrees, 1), 1) + [0]
}
