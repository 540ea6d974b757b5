// Small, busy empires for tests, in which roads close often and decrees cross each other.
import random

// Returns the file of an empire that has five towns, a road between each two, and one matter.
pub fn tangled(seed: Int) -> Text {
  var rng = random.new(seed)
  var text = "empire Tangle, seed {seed}, garbles 20%\n"
  text += "season Sun, lasts 7 days\nseason Frost, lasts 4 days\n"
  for town in 0..5 {
    text += "town T{town}, in P{town / 2}\n"
    for other in 0..town { text += road("T{town} - T{other}", edit rng) }
  }

  decree_count = rng.between(1, 5)
  for number in 0..decree_count { text += decree(number, edit rng) }
  for number in 0..rng.between(2, 8) { text += courier(number, decree_count, edit rng) }
  text
}

fn road(ends: Str, edit rng: random.Rng) -> Text {
  var text = "road {ends}, takes {rng.between(1, 8)} days\n"
  if rng.chance(0.3) { text += "closure Snow, on {ends}, in Frost\n" }
  if rng.chance(0.2) {
    text += "closure War, on {ends}, from day 5, until day {rng.between(5, 20)}\n"
  }

  text
}

fn decree(number: Int, edit rng: random.Rng) -> Text {
  var text = "decree D{number}, from T{rng.below(3)}, on day {4 * number + rng.between(1, 5)}"
  if number > 0 {
    if rng.chance(0.3) { return "{text}, cancels D{rng.below(number)}\n" }
    text += ", amends D{rng.below(number)}"
  }

  text += "\n  rate: Pay {number + 10} measures.\n"
  if rng.chance(0.5) { text += "  due: Pay before day {number + 20}.\n" }
  text
}

fn courier(number: Int, decree_count: Int, edit rng: random.Rng) -> Text {
  var town = rng.below(5)
  var text = "courier C{number}, rides T{town}"
  for _ in 0..rng.between(1, 3) {
    town = (town + rng.between(1, 4)) % 5
    text += " - T{town}"
  }

  if rng.chance(0.2) {
    text += ", on day {rng.between(1, 20)}"
  } else {
    text += ", every {rng.between(1, 9)} days, from day {rng.between(1, 9)}"
    if rng.chance(0.2) { text += ", until day {rng.between(9, 30)}" }
  }

  if rng.chance(0.5) { text += ", speed {rng.between(50, 400)}%" }
  if rng.chance(0.3) { text += ", one way" }
  if rng.chance(0.2) { text += ", carries D{rng.below(decree_count)}" }
  text + "\n"
}

// The tax is snowed in on its way to Peak, and its repeal gets there first. Port gets a garbled
// copy through Ford, and then a better one by barge. Nobody rides to Isle.
pub const valley = """
  empire The Valley, garbles 0%
  town Aurel, in Crown
  town Ford, in Crown, garbles 100%
  town Port, in Coast
  town Isle, in Coast
  town Peak
  road Aurel - Ford, takes 1 day
  road Ford - Port, takes 1 day
  road Aurel - Port, takes 5 days
  road Aurel - Peak, takes 3 days
  road Port - Peak, takes 2 days
  closure Snow, on Aurel - Peak, from day 2, until day 20
  courier Post, rides Aurel - Ford - Port, every day
  courier Barge, sails Aurel - Port, on day 1
  courier Mule, rides Aurel - Peak, on day 1, one way
  courier Herald, rides Port - Peak, on day 12, one way
  decree Tax, from Aurel, on day 1
    rate: Send 3 eels.
  decree Repeal, from Aurel, on day 10, cancels Tax
  """
