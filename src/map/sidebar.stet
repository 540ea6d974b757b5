// The column beside the map: the decrees, a timeline of every town's beliefs, and a key.
import markup
import unicode
import vectors { vec2 }
import /src/empire { Rank, TownId }
import /src/story { Story }
import ./events { Event }
import ./fitting
import ./stage { Stage }
import ./svg
import ./symbols

internal const width = 380.0
const indent = 30.0
const bar_left = 96.0
const row_height = 14.0

// A drawing that grows downward.
internal data Column { parts: List<Html> = [], height: F64 = 0.0 }

internal fn draw(stage: Stage, story: Story, moments: [Event]) -> Column {
  var column = Column {}
  for rank in 0..story.matter.decrees.size { column.add_decree(stage, story, rank) }
  column.add_timeline(stage, story, moments)
  column.add_key(has_characters: not stage.empire.characters.is_empty())
  column
}

fn Column.add_text(edit self, left: F64, size: Int, words: Str, ink: Str = svg.ink) {
  for line in fitting.wrapped(words, size, width - left) {
    @height += 1.25 * F64(size)
    @parts.push(svg.text(left, @height, size, line, ink))
  }
}

fn Column.add_decree(edit self, stage: Stage, story: Story, rank: Rank) {
  decree = story.matter.decrees[rank]
  @parts.push(svg.placed(vec2(10.0, @height + 14.0), 1.1, symbols.envelope(rank, false)))
  @add_text(indent, 15, story.title(rank))
  @add_text(indent, 11, "{stage.empire.towns[decree.origin].name}, day {decree.day}")
  for clause in decree.clauses { @add_text(indent, 12, "“{clause.text}”", svg.faded_ink) }
  @height += 8.0
}

fn Column.add_timeline(edit self, stage: Stage, story: Story, moments: [Event]) {
  @height += 16.0
  @parts.push(axis(story, @height))
  top = @height + 4.0
  provinces = stage.empire.provinces()
  for province in provinces {
    @height += 5.0
    if province.name is not none or provinces.size > 1 {
      @add_text(0.0, 10, unicode.upper(province.name else "In no province"), svg.faded_ink)
    }

    @height += 2.0
    for town in province.towns { @add_row(stage, story, town, moments) }
  }

  (first, end) = (F64(story.first_day()), F64(story.last_day() + 1))
  cursor: Html = """
    <path d='M0,{svg.number(@height - top)}V5l-4,-5h8l-4,5' stroke='{svg.ink}' fill='{svg.ink}'/>
    """
  @parts.push(stage.reel.moving([(first, vec2(bar_left, top)), (end, vec2(width, top))], cursor))
}

// Where a day begins on the timeline.
fn across(story: Story, day: Int) -> F64 {
  day_count = story.last_day() + 1 - story.first_day()
  bar_left + (width - bar_left) * F64(day - story.first_day()) / F64(day_count)
}

fn axis(story: Story, y: F64) -> Html {
  step = round_step(story.last_day() - story.first_day())
  var labels = List<Html>()
  for day in story.first_day().round_up(step)..=story.last_day() by step {
    middle = (across(story, day) + across(story, day + 1)) / 2.0
    labels.push(svg.text(middle, y, 10, "{day}", svg.faded_ink))
  }

  "{svg.text(0.0, y, 12, "Belief by day")}<g text-anchor='middle'>{labels}</g>"
}

// Returns the smallest round number that divides a span into at most six parts.
fn round_step(span: Int) -> Int {
  var power = 1
  while 5 * power * 6 < span { power *= 10 }
  [power, 2 * power].first_where(step => step * 6 >= span) else (5 * power)
}

expect [0, 6, 7, 30, 31, 100].map(round_step) == [1, 1, 2, 5, 10, 20]

fn Column.add_row(edit self, stage: Stage, story: Story, town: TownId, moments: [Event]) {
  name = fitting.shortened(stage.empire.towns[town].name, 11, bar_left - 8.0)
  blank = svg.rectangle(bar_left, @height, width - bar_left, row_height - 2.0)
  @parts.push(
    "{svg.text(8.0, @height + 10.0, 11, name)}<g fill='{symbols.unheard_color}'>{blank}</g>"
  )
  for spell in story.spells(town) {
    left = across(story, spell.from)
    right = if spell.until is some(day) { across(story, day) } else { width }
    bar = svg.rectangle(left, @height, right - left, row_height - 2.0)
    @parts.push(symbols.painted(bar, spell.belief))
  }

  for event in moments {
    if event.town == town and event.kind is :old_news(_) {
      @parts.push(
        svg.placed(vec2(across(story, event.day), @height + 6.0), 0.8, symbols.hourglass())
      )
    }
  }

  @height += row_height
}

fn Column.add_key(edit self, has_characters: Bool) {
  swatch = svg.rectangle(-10.0, -6.0, 20.0, 12.0)
  var entries: List<(Html, Str)> = [
    (
      "<g fill='{symbols.unheard_color}' stroke='{svg.faded_ink}'>{swatch}</g>",
      "has heard nothing",
    ),
    ("<g fill='url(#garbled)' stroke='{svg.faded_ink}'>{swatch}</g>", "obeys a garbled clause"),
    (symbols.hourglass(), "old news arrived last"),
    (symbols.blot(), "a copyist's slip"),
    (symbols.closed_road(vec2(-10.0, 0.0), vec2(10.0, 0.0), 1.0), "road closed"),
    (symbols.town(issues_decrees: true), "issues a decree"),
  ]

  if has_characters {
    entries.push((symbols.tag("A", ""), "a character, and her belief"))
  }

  @height += 4.0
  for row in entries.chunks(2) {
    @height += 19.0
    for at, (symbol, meaning) in row {
      entry: Html = "{symbol}{svg.text(18.0, 4.0, 12, meaning)}"
      @parts.push(svg.placed(vec2(10.0 + F64(at) * width / 2.0, @height), 1.0, entry))
    }
  }
}
