import /src/reader
import /src/worlds

test "the headlines tell the valley's story in order" {
  empire = reader.read(worlds.valley)
  story = Story.of(empire, empire.matters[0])
  lines = find(empire, story).map(event => "{event.day} {headline(empire, story, event)}")
  expect lines.join("\n") == """
    1 Aurel issues Tax.
    2 A copyist at Ford garbles Tax: “Send 30 eels.”
    10 Aurel issues Repeal (cancels Tax).
    14 Peak is the last to hear of Repeal.
    23 Peak is the last to hear of Tax.
    23 Old news at Peak: Tax arrives after Repeal.
    """
}
