import ./empire { Clause, CourierId, Decree, Leg, RoadId, TownId }
import ./letter { Copying, Garble }
import ./travel { Crossing, Ride }

// Passes a decree of one clause from town 0 to town 1 and so on, a day at a time. `texts` has what
// each copyist writes in its place.
fn relayed(rank: Rank, texts: List<Text?>) -> Letter {
  clause = Clause { topic: "rate", text: "three", garble_key: "rate" }
  decree = Decree { name: "Tax", origin: TownId(0), day: 1, clauses: [clause] }
  var letter = Letter.original([decree, decree], rank)
  for at, text in texts {
    leg = Leg { road: RoadId(0), from: TownId(at), to: TownId(at + 1) }
    crossing = Crossing { leg, leaves: at + 1, arrives: at + 2 }
    letter = letter.copy_for(Ride { courier: CourierId(0), crossing }, [text])
  }

  letter
}

test "a garbled clause keeps the town and day on which it was first garbled" {
  letter = relayed(0, [none, "thirty", "thirteen", none])
  expect letter.garbles[0] == Garble { text: "thirty", made: Copying { town: TownId(1), day: 2 } }
}

test "the copy that was copied fewer times wins, even if it's the garbled one" {
  var archive = Archive.new(1)
  expect archive.receive(relayed(0, [none, none])) == :first_copy
  expect archive.receive(relayed(0, ["thirty"])) == :replaces(2)
  expect archive.receive(relayed(0, [none])) == :loses_to(1)
  expect archive.receive(relayed(0, [none, none, none])) == :loses_to(1)
  expect archive.copies[0] == relayed(0, ["thirty"])
}

test "a good copy of an older decree doesn't displace a poor copy of a newer one" {
  var archive = Archive.new(2)
  _ = archive.receive(relayed(1, [none, "thirty", none]))
  _ = archive.receive(relayed(0, [none]))
  expect archive.newest() == 1
}

test "a town has a letter from the day that it arrives" {
  letters = [relayed(0, [none, none])]
  expect Archive.on(2, letters, 1).newest() is none
  expect Archive.on(3, letters, 1).newest() == 0
}
