import ./reader

const salt_laws = """
  town A
  decree Tax, from A, on day 1
    rate: three
    due: autumn
  decree Relief, from A, on day 2, amends Tax
    rate: two
  decree Mercy, from A, on day 3, amends Relief
    rate: one
  decree Rigor, from A, on day 4, cancels Relief
  decree Repeal, from A, on day 5, cancels Tax
  decree Toll, from A, on day 6, amends Tax
    rate: four
  decree Restoration, from A, on day 7, cancels Repeal
  """

// Returns the clauses that a town obeys, and then the decrees that it passes on.
fn after_hearing(names: Str) -> Text {
  empire = reader.read(salt_laws)
  decrees = empire.matters[0].decrees
  law = Law.of(empire.matters[0], decrees.map(decree => names.words().has(decree.name)))
  obeyed = law.provisions.map((_, found) => decrees[found.decree].clauses[found.clause].text)
  "{obeyed.join(" ")} / {law.in_force(decrees).map(rank => decrees[rank].name).join(" ")}"
}

expect after_hearing("") == " / "
expect after_hearing("Tax") == "three autumn / Tax"
expect after_hearing("Relief") == "two / Relief"
expect after_hearing("Tax Relief") == "two autumn / Tax Relief"
expect after_hearing("Tax Relief Mercy") == "one autumn / Tax Mercy"
expect after_hearing("Tax Mercy Rigor") == "three autumn / Tax Rigor"
expect after_hearing("Tax Mercy Repeal") == " / Repeal"
expect after_hearing("Tax Repeal Toll") == "four / Repeal Toll"
expect after_hearing("Tax Relief Repeal Restoration") == "two autumn / Tax Relief Restoration"

data Correction { names: u8, is_cancellation: Bool, is_heard: Bool }

test "after any corrections, a repeal leaves only its own clauses, until it's canceled" (
  corrections: List<Correction>,
  is_first_heard: Bool,
) {
  var file = "town A\ndecree D0, from A, on day 1\n topic 0: Pay.\n"
  for at, correction in corrections {
    verb = if correction.is_cancellation { "cancels" } else { "amends" }
    file += "decree D{at + 1}, from A, on day 1, {verb} D{Int(correction.names) % (at + 1)}\n"
    file += " topic {at + 1}: Pay.\n"
  }

  heard = [is_first_heard] + corrections.map(correction => correction.is_heard)
  before = Law.of(reader.read(file).matters[0], heard)

  file += "decree Repeal, from A, on day 2, cancels D0\n debtors: Go free.\n"
  file += "decree Restore, from A, on day 3, cancels Repeal\n"
  empire = reader.read(file)
  expect Law.of(empire.matters[0], heard + [true, false]).provisions.keys() == ["debtors"]
  expect Law.of(empire.matters[0], heard + [true, true]).provisions == before.provisions
}
