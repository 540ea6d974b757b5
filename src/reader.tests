import ./worlds

const three_towns = """
  town A
  town B
  town C
  road A - B, takes 2 days
  """

// Returns what's wrong with some lines that follow `three_towns`.
fn complaint(lines: Str) -> Text {
  _ = read("{three_towns}\n{lines}") catch mistake {
    return "{mistake.line}: {mistake.message.cut_text(". ").0}"
  }

  "nothing"
}

test "statements come in any order, and names in any case" {
  empire = read("""
    courier Post, rides kesh - ÅS, every 7 days, from day 2, until day 30, speed 150%
    closure Snow, on Ås - Kesh, in frost
    closure War, on Kesh - Ås, from day 3, until day 4
    road Ås - Kesh, takes 4 days, by sea
    town Ås, in North, at -5 10, garbles 50%
    town Kesh, in north, at 0 0
    season Sun, lasts 20 days
    season Frost, lasts 10 days
    empire Hills, seed 9, garbles 1%
    """)

  (first, second) = (TownId(0), TownId(1))
  expect empire.name == "Hills" and empire.seed == 9
  expect empire.towns == [
    Town { name: "Ås", province: "North", position: (-5, 10), garble_chance: 50 },
    Town { name: "Kesh", province: "North", position: (0, 0), garble_chance: 1 },
  ]

  snow = Closure { reason: "Snow", first: 21, last: 30, repeats_after: 30 }
  war = Closure { reason: "War", first: 3, last: 4 }
  expect empire.roads
    == [Road { ends: (first, second), days: 4, is_by_sea: true, closures: [snow, war] }]

  there = Leg { road: RoadId(0), from: second, to: first }
  back = Leg { road: RoadId(0), from: first, to: second }
  schedule = Schedule { first: 2, interval: 7, last: 30 }
  expect empire.couriers == [Courier { name: "Post", legs: [there, back], schedule, speed: 150 }]
}

test "a courier can ride once, and one way" {
  empire = read("{three_towns}\ncourier Spy, rides A - B, on day 9, one way")
  expect empire.couriers[0].legs.size == 1
  expect empire.couriers[0].schedule == Schedule { first: 9, interval: 1, last: 9 }
}

test "corrections join their decree's matter, by day and then by their place in the file" {
  empire = read("""
    {three_towns}
    decree Repeal, from A, on day 9, cancels tax
    decree Revival, from B, on day 9, amends Tax
      rate: Pay one.
    decree Muster, from B, on day 2
      Men: Send ten: no fewer.
    decree Relief, from A, on day 5, amends Tax
      rate: Pay two.
    decree Tax, from A, on day 1
      rate: Pay three.
    courier Herald, rides A - B, on day 9, carries repeal, carries Muster
    """)

  [tax, muster] = empire.matters else panic("expected two matters")
  expect tax.decrees.map(decree => decree.name).join(" ") == "Tax Relief Repeal Revival"
  expect tax.decrees[2].purpose == :cancels(0) and tax.strikes[2] == [0, 1]
  expect muster.decrees[0].clauses
    == [Clause { topic: "men", text: "Send ten: no fewer.", garble_key: "men" }]
  expect empire.couriers[0].errands.join(" ") == "Repeal Muster"
}

test "a file means the same, with its mistakes on the same lines, however its lines end" {
  file = worlds.tangled(each(0..5))
  ending = each("\r\n", "\r", "\u{b}", "\u{c}", "\u{85}", "\u{2028}", "\u{2029}")
  expect read(file.replace("\n", ending)) == read(file)
  expect complaint("town D{ending}{ending}town") == "7: this town needs a name"
}

expect read("# Nothing yet") fails Mistake { line: 1, .. }
expect complaint("village D") == `5: a line can't begin with "village"`
expect complaint("empire X\nempire Y") == "6: the empire already has a name"
expect complaint("season Rain") == "5: this season needs a length"
expect complaint("town") == "5: this town needs a name"
expect complaint("town b") == `5: there's already a town named "b"`
expect complaint("town D, garbels 5%") == `5: didn't expect "garbels 5%" here`
expect complaint("town D, in") == `5: didn't expect "in" here`
expect complaint("town D, garbles 101%").starts_with("5: expected a whole number from 0 to 100")
expect complaint("town D, at 1 2").starts_with("5: give every town a position")
expect read("town A, at 1 2\ntown B, at 1 2") fails Mistake { message: "A is already at 1 2", .. }
expect complaint("road A - D, takes 1 day") == `5: there's no town named "D"`
expect complaint("road A - A, takes 1 day") == "5: this road needs two different towns"
expect complaint("road B - A, takes 1 day") == "5: there's already a road between these towns"
expect complaint("road A - C") == "5: this road needs a length in days"
expect complaint("closure Mud, on A - B, in Rain") == `5: there's no season named "Rain"`

expect complaint("closure War, on A - B, from day 5, until day 4")
  == "5: the closure ends before it begins"

expect complaint("season Ice, lasts 9 days\nclosure Snow, on A - B, in Ice")
  == "6: the road A - B would be closed all year"

expect complaint("courier X, rides A - B - C, every day") == "5: there's no road between B and C"
expect complaint("courier X, rides A - B") == `5: this courier needs "every N days" or "on day N"`

expect complaint("courier X, rides A - B, every day, from day 5, until day 4")
  == "5: the schedule ends before it begins"

expect complaint("courier X, rides A - B, on day 1, carries Y") == `5: there's no decree named "Y"`
expect complaint("decree X, from A\n a: b") == "5: this decree needs a day"
expect complaint("decree X, from A, on day 1") == "5: this decree needs an indented clause below it"
expect complaint("decree X, from A, on day 1\n Pay.").starts_with("6: a clause needs a topic")
expect complaint("decree X, from A, on day 1\n a: b\n A: c").starts_with("7: this decree already")
expect complaint("decree X, from A, on day 1, cancels X").starts_with(`5: no decree named "X" was`)

expect complaint("decree X, from A, on day 2\n a: b\ndecree Y, from A, on day 1, cancels X")
  == `7: no decree named "X" was issued before this one`

expect complaint("confuse sea salt - silt") == "5: expected single words between dashes"

expect complaint("character M") == "5: this character needs a town"
expect complaint("character M, in D") == `5: there's no town named "D"`
expect complaint("journey M, rides A - B, on day 1") == `5: there's no character named "M"`

expect complaint("character D'Arcy, in A\ncharacter d’arcy, in B")
  == `6: there's already a character named "d’arcy"`

fn journey_complaint(phrases: Str) -> Text { complaint("character M, in A\njourney M, {phrases}") }

expect journey_complaint("rides A - B") == "6: this journey needs a day"
expect journey_complaint("on day 1") == "6: this journey needs a route"
expect journey_complaint("rides A - C, on day 1") == "6: there's no road between A and C"
expect journey_complaint("rides A - B, on day 1, every day") == `6: didn't expect "every day" here`

test "a journey starts where she last stopped, and no sooner" {
  must_start = "6: this journey must start where M last stopped"
  expect journey_complaint("rides B - A, on day 9") == "{must_start}: in A, on day 1 or later"

  second = each("rides B - A, on day 4", "rides A - B, on day 9")
  expect journey_complaint("{second}\njourney M, rides A - B, on day 3")
    == "{must_start}: in B, on day 5 or later"
}

expect complaint("scene S, in A") == "5: this scene needs a day"
expect complaint("scene S, on day 1") == "5: this scene needs a town"
expect complaint("scene S, in A, on day 1, with M") == `5: there's no character named "M"`
expect complaint("scene S, in A, on day 1, mentions X") == `5: there's no decree named "X"`

expect complaint("scene S, in A, on day 1\nscene s, in B, on day 1")
  == `6: there's already a scene named "s"`

test "a character or a decree that a scene names twice counts once, however it's spelled" {
  empire = read("""
    scene Inn, with d’arcy, mentions king’s tax, in A, with M, with D'Arcy, mentions King's Tax, on day 1
    {three_towns}
    character M, in A
    character D'Arcy, in B
    decree King's Tax, from A, on day 9
      rate: Pay.
    """)

  expect empire.scenes[0].cast == [CharacterId(1), CharacterId(0)]
  expect empire.scenes[0].mentions == ["King's Tax"]
}

const amended_tax = """
  decree Tax, from A, on day 1
    mercy: Widows pay for nothing.
    king's rate: Three measures.
  decree Relief, from A, on day 2, amends Tax
    due: Pay by spring.
  """

test "a slip can come before its decree, with its phrases in any order and its names in any case" {
  empire = read("""
    slip tax, Writes thirty FOR three, in King’s Rate, at b
    slip Tax, at C, in king's rate, writes bushels for measures
    slip Tax, at B, in mercy, writes for all for for
    {three_towns}
    {amended_tax}
    """)

  [mercy, rate] = empire.matters[0].decrees[0].clauses else panic("expected two clauses")
  expect rate.text == "Three measures."
  expect rate.chosen_slips == Map.of_pairs([
    (TownId(1), ChosenSlip { text: "Thirty measures.", line: 1 }),
    (TownId(2), ChosenSlip { text: "Three bushels.", line: 2 }),
  ])

  expect mercy.chosen_slips
    == Map.of_pairs([(TownId(1), ChosenSlip { text: "Widows pay for all nothing.", line: 3 })])
}

fn slip_complaint(slip: Str) -> Text { complaint("slip {slip}\n{amended_tax}") }

expect slip_complaint("Tax, in mercy, writes owe for pay") == "5: this slip needs a town"
expect slip_complaint("Tax, at A, writes owe for pay") == "5: this slip needs a topic"

test "a slip writes one or more new words for just one" {
  change = each(
    "",
    ", writes",
    ", writes owe",
    ", writes for pay",
    ", writes owe for",
    ", writes owe to pay",
    ", writes men owe for widows pay",
  )
  expect slip_complaint("Tax, at A, in mercy{change}")
    == `5: this slip needs "writes", new words, "for" and one old word`
}

test "a slip names a decree, a town, a topic of that very decree and a word of that clause" {
  expect slip_complaint("Toll, at A, in mercy, writes owe for pay")
    == `5: there's no decree named "Toll"`
  expect slip_complaint("Tax, at D, in mercy, writes owe for pay") == `5: there's no town named "D"`
  expect slip_complaint("Tax, at A, in due, writes owe for pay") == `5: Tax has no clause on "due"`
  expect slip_complaint("Relief, at A, in mercy, writes owe for pay")
    == `5: Relief has no clause on "mercy"`
  expect slip_complaint("Tax, at A, in mercy, writes ten for Three")
    == `5: the clause on "mercy" has no word "Three"`
}

expect slip_complaint("Tax, at A, in mercy, writes widows for WIDOWS")
  == "5: this slip would leave the clause as it is"

test "a slip can't be a town's second in a clause, or change a word that another slip wrote" {
  first = "Tax, at A, in king's rate, writes thirty for three"
  expect slip_complaint("{first}\nslip tax, at a, in King’s rate, writes eels for measures")
    == `6: Tax already has a slip at A in "king's rate"`
  expect slip_complaint("{first}\nslip Tax, at B, in king's rate, writes ten for thirty")
    == `6: the clause on "king's rate" has no word "thirty"`
}
