import ./empire { CourierId }
import ./reader
import ./travel

fn garbles_in_400_seeds(chance: Int) -> Int {
  var empire = reader.read("""
    town A, garbles {chance}%
    town B, garbles 50%
    road A - B, takes 1 day
    courier Post, rides A - B, on day 1
    decree Tax, from A, on day 1
      rate: Pay.
    """)

  ride = travel.next_ride(empire, CourierId(0), 0, 1) else panic("the post rides on day 1")
  var count = 0
  for seed in 0..400 {
    empire.seed = seed
    count += garbled_texts(empire, empire.matters[0].decrees[0], ride)
      .count(text => text is not none)
  }

  count
}

test "a copy is garbled as often as the sending town's chance says" {
  expect garbles_in_400_seeds(0) == 0
  expect 70 <= garbles_in_400_seeds(25) <= 130
  expect garbles_in_400_seeds(100) == 400
}

const errand = """
  town Aurel, garbles 50%
  town Kesh
  road Aurel - Kesh, takes 1 day
  courier Post, rides Aurel - Kesh, on day 5
  decree Tax, from Aurel, on day 1
    rate: Pay ten.
  """

// Returns what the last courier's copy of the last matter's last clause says, under each of 40
// seeds.
fn garbles_by_seed(file: Str) -> List<Text?> {
  var empire = reader.read(file)
  ride = travel.next_ride(empire, CourierId(empire.couriers.size - 1), 0, 1) else panic("he rides")
  decree = copy empire.matters[empire.matters.size - 1].decrees[0]
  var written = List<Text?>()
  for seed in 0..40 {
    empire.seed = seed
    written.push(garbled_texts(empire, decree, ride)[decree.clauses.size - 1])
  }

  written
}

test "another day, clause, decree, courier or town makes other garbles" {
  word = each("day 5", "rate", "Tax", "Post", "Aurel", "Kesh")
  expect garbles_by_seed(errand.replace(word, "{word}0")) != garbles_by_seed(errand)
}

test "a chance garble doesn't depend on where anything is in the file" {
  above = """
    town Orm
    town Pell
    road Orm - Pell, takes 1 day
    courier Mule, rides Orm - Pell, every day
    decree Muster, from Orm, on day 1
      men: Send ten.
    """

  longer = errand.replace("  rate:", "  due: Pay at dawn.\n  rate:")
  expect garbles_by_seed("{above}\n{longer}") == garbles_by_seed(errand)
}

test "a seed's garbles stay as the novel has them, in a file with curly apostrophes" {
  file = errand.replace("Aurel", "King’s Ford").replace("rate", "Widow’s share")
  expected: List<Text?> = [none, "Pay twenty.", none, none, none, "Pay twelve.", none, none]
  expect garbles_by_seed(file)[..8] == expected
}
