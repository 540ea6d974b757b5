import /src/reader
import /src/worlds
import ./layout { Layout }
import ./reel { Reel }

test "the headlines tell the valley's story in order" {
  empire = reader.read(worlds.valley)
  story = Story.of(empire, empire.matters[0])
  lines = find(empire, story).map(event => "{event.day} {headline(empire, story, event)}")
  expect lines.join("\n") == """
    1 Aurel issues Tax.
    2 A copyist at Ford garbles Tax: “Send 30 eels.”
    10 Aurel issues Repeal (cancels Tax).
    14 Peak is the last to hear of Repeal.
    23 Peak is the last to hear of Tax.
    23 Old news at Peak: Tax arrives after Repeal.
    """
}

test "old news and a garble are each marked at their own town, from their own day" {
  day = each(1..30)
  empire = reader.read(worlds.valley)
  places = Layout.of(empire)
  reel = Reel { first: day, last: day, still_day: day, seconds: none }
  story = Story.of(empire, empire.matters[0])
  marks = draw_marks(Stage { empire, places, reel }, story, find(empire, story)).text()

  // Each mark is a symbol that's set off a little from its town.
  (ford, peak) = (places.towns.items[1], places.towns.items[4])
  for (symbol, point, is_due) in [
    (symbols.hourglass(), peak, day >= 23),
    (symbols.blot(), ford, day == 2),
  ] {
    drawn = marks.split_text("</g>\n</g>\n").filter(mark => mark.contains(symbol.text()))
    expect drawn.size == if is_due { 1 } else { 0 }
    expect drawn.all(mark => mark.contains("translate({svg.pair(point)})"))
  }
}
