test "a statement has a keyword, a subject, phrases in any order and indented lines" {
  var statements =
    split("\u{feff}# A note\r\n\r\nDecree  Salt Tax , On day 3,at Aurel\r\n\trate: 1, 2")
  expect statements.size == 1
  edit decree = statements[0]
  expect decree.line == 3 and decree.keyword == "decree" and decree.subject == "Salt Tax"
  expect decree.phrase("at") == "Aurel"
  expect decree.count("on day") == 3
  expect decree.indented_lines() == [IndentedLine { line: 4, text: "rate: 1, 2" }]
  decree.finish("")
}

test "a phrase is matched by whole words, and one that's left over is reported" {
  var statements = split("town Kesh, inland")
  expect statements[0].phrase("in") is none
  expect statements[0].finish("town Aurel") fails Mistake {
    line: 1,
    message: "didn't expect \"inland\" here. An example: town Aurel",
  }
}

test "a count is from 1 to a million" {
  var good = split("courier Post, every 1 day, every 1000000 days")
  expect good[0].count("every") == 1
  expect good[0].count("every") == 1_000_000

  var bad = split("courier Post, every {each("0", "-1", "1000001", "1.5", "few")} days")
  expect bad[0].count("every") fails Mistake { line: 1, .. }
}

test "a word processor's line break ends a comment" {
  expect split("# The end\u{2028}decree Repeal").map(found => found.subject).join("") == "Repeal"
}

expect split("\n  town Kesh") fails Mistake { line: 2, .. }
expect split("town K\u{1b}[31m") fails Mistake { line: 1, .. }
expect dashed_list("Ash-on-Sea – Kesh - Orm").join("|") == "Ash-on-Sea|Kesh|Orm"
