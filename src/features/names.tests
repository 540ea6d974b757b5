// Which spellings of a name are the same.
import random
import server/scenarios { run_command, write_file }
import /src/main { expect_output, with_empire }

// Every kind of name has an apostrophe, in each place where one is given or referred to.
const possessives = """
  empire Queen's Land, garbles 0%
  season Wolf's Moon, lasts 3 days
  season Lamb's Moon, lasts 9 days
  town King's Ford, in Earl's March
  town Will-o'-th'-Wisp, in Earl's March
  road King's Ford - Will-o'-th'-Wisp, takes 2 days
  closure Snow, on King's Ford - Will-o'-th'-Wisp, in Wolf's Moon
  courier Abbot's Mule, rides King's Ford - Will-o'-th'-Wisp, every day, carries Queen's Tax
  character D'Arcy, in King's Ford
  journey D'Arcy, rides King's Ford - Will-o'-th'-Wisp, on day 2
  scene Boar's Head, in King's Ford, on day 2, with D'Arcy, mentions Queen's Relief
  decree Queen's Tax, from King's Ford, on day 1
    widow's share: Pay three.
  decree Queen's Relief, from King's Ford, on day 5, amends Queen's Tax
    widow's share: Pay two.
  decree Queen's Rigor, from King's Ford, on day 9, cancels Queen's Relief
  """

fn retyped(text: Str, edit rng: random.Rng) -> Text {
  var typed = ""
  for c in text.chars {
    typed.push_char(if c == '\'' and rng.chance(0.5) { '’' } else { c })
  }

  typed
}

test "a town can be asked for by a name that's pasted from the file" with scenarios {
  expect_output(
    "town St\u{a0}Orm",
    "diary e St\u{a0}Orm",
    "The diary of St Orm\n\nNo letter ever arrives.",
  )
}

test "either apostrophe finds a town, a decree or a topic" with scenarios {
  expect_output(
    """
      empire E, garbles 0%
      town King’s Ford
      town Kesh
      road King's Ford - Kesh, takes 2 days
      courier Post, rides Kesh - King’s Ford, every 1 days
      decree Queen’s Tax, from Kesh, on day 1
        widow’s share: Pay three measures.
      decree Relief, from Kesh, on day 3, amends Queen's Tax
        widow's share: Pay a day’s bread.
      """,
    `diary e "King's Ford" --about "Queen's Tax"`,
    """
      The diary of King’s Ford

      Day 3 (3 Spring)
        Post brings Queen’s Tax from Kesh, 2 days old.
          Copied once: at Kesh on day 1.
        King’s Ford now believes:
          widow's share: Pay three measures. [Queen’s Tax]

      Day 5 (5 Spring)
        Post brings Relief (amends Queen’s Tax) from Kesh, 2 days old.
          Copied once: at Kesh on day 3.
        King’s Ford now believes:
          widow's share: Pay a day’s bread. [Relief]
      """,
  )
}

test "any mix of apostrophes gives the same report, or the same mistake" (seed: u32)
    with scenarios {
  cases = [
    ("", `diary e "King's Ford" --about "Queen's Relief"`, 0),
    ("", "beliefs e 7", 0),
    ("", "news e", 0),
    ("", `follow e "D'Arcy"`, 0),
    ("", "scenes e", 0),
    ("slip Queen's Tax, at King's Ford, in widow's share, writes ten for three", "garbles e", 0),
    ("scene Boar's Head, in King's Ford, on day 3", "news e", 1),
    ("season Wolf's Moon, lasts 1 day", "news e", 1),
    ("town King's Ford", "news e", 1),
    ("courier Abbot's Mule, rides King's Ford - Will-o'-th'-Wisp, on day 1", "news e", 1),
    ("decree Queen's Tax, from King's Ford, on day 2\n rate: Pay.", "news e", 1),
    (" widow's share: Pay.\n widow's share: Pay again.", "news e", 1),
  ]

  var rng = random.new(seed)
  with_empire(possessives, () => {
    for (last_lines, arguments, exit_code) in cases {
      file = "{possessives}\n{last_lines}"
      write_file("e", file)
      straight = run_command(arguments)
      write_file("e", retyped(file, edit rng))
      mixed = run_command(retyped(arguments, edit rng))
      expect straight.exit_code == exit_code and mixed.exit_code == exit_code
      expect mixed.stdout.replace("’", "'") == straight.stdout
      expect mixed.stderr.replace("’", "'") == straight.stderr
    }
  })
}
