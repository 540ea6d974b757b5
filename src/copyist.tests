import ./empire { CourierId }
import ./reader
import ./travel

// Returns every way that a clause gets miscopied.
fn miscopies(text: Str, confusions: List<List<Text>> = []) -> Text {
  var rng = random.new(1), seen = Set<Text>()
  for _ in 0..60 { _ = seen.add(miscopy(text, confusions, edit rng)) }
  seen.keys().sorted().join(" | ")
}

expect miscopies("(Three) eels.") == "(Thirteen) eels. | (Thirty) eels."
expect miscopies("Send 25.") == "Send 2. | Send 250."
expect miscopies("Bells shall ring.") == "Bells shall not ring."
expect miscopies("Bells shall not ring.") == "Bells shall ring."
expect miscopies("Ärm yourselves!") == "Ä[blot] yourselves! | Ärm y[blot]!"

test "the novelist's own confusions take the place of the usual ones" {
  empire = reader.read("town A\nconfuse salt - sand\nconfuse Orm - worm")
  expect miscopies("Send salt to Orm.", empire.confusions)
    == "Send salt to Worm. | Send sand to Orm."
}

table Word | text: Str {
  negation | "not"
  verb     | "shall"
  number   | "0"
  dash     | "—"
  blot     | "s[blot]"
  capital  | "SALT,"
  foreign  | "塩"
}

test "a slip always changes the clause, and leaves some of it" (
  first: Word,
  rest: List<Word>,
  seed: u8,
) {
  text = ([first] + rest).map(word => word.text).join(" ")
  var rng = random.new(seed)
  garbled = miscopy(text, [], edit rng)
  expect garbled != text and not garbled.is_empty()
}

fn slips_in_400_seeds(chance: Int) -> Int {
  var empire = reader.read("""
    town A, garbles {chance}%
    town B, garbles 50%
    road A - B, takes 1 day
    courier Post, rides A - B, on day 1
    decree Tax, from A, on day 1
      rate: Pay.
    """)

  journey = travel.next_journey(empire, CourierId(0), 0, 1) else panic("the post rides on day 1")
  var count = 0
  for seed in 0..400 {
    empire.seed = seed
    count += slips(empire, empire.matters[0].decrees[0], journey).count(slip => slip is not none)
  }

  count
}

test "a copy is garbled as often as the sending town's copyist slips" {
  expect slips_in_400_seeds(0) == 0
  expect 70 <= slips_in_400_seeds(25) <= 130
  expect slips_in_400_seeds(100) == 400
}
