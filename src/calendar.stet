// The empire's year, which is a list of seasons that repeats for ever.

// Days are counted from day 1, the first day of the first season.
pub type Day = Int where it >= 1
pub type Days = Int where it >= 1

pub data Season { name: Text, length: Days }
pub data Calendar { seasons: List<Season> } where seasons.size > 0

// The calendar of an empire that names no seasons of its own.
pub fn Calendar.usual() -> Calendar {
  names: List<Text> = ["Spring", "Summer", "Autumn", "Winter"]
  Calendar { seasons: names.map(name => Season { name, length: 90 }) }
}

pub fn Calendar.year_length(self) -> Days { @seasons.sum(season => season.length) }

// Returns a date such as "3 Winter", or after the first year, "3 Winter, year 2".
pub fn Calendar.describe(self, day: Day) -> Text {
  year = (day - 1) / @year_length() + 1
  in_year = if year == 1 { "" } else { ", year {year}" }
  var days_left = (day - 1) % @year_length()
  for season in @seasons {
    if days_left < season.length { return "{days_left + 1} {season.name}{in_year}" }
    days_left -= season.length
  }

  panic("the seasons fill the year")
}

expect Calendar.usual().describe(1) == "1 Spring"
expect Calendar.usual().describe(90) == "90 Spring"
expect Calendar.usual().describe(91) == "1 Summer"
expect Calendar.usual().describe(360) == "90 Winter"
expect Calendar.usual().describe(361) == "1 Spring, year 2"
