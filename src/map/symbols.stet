// The map's colors and symbols. Each symbol is drawn around the origin.
import markup
import /src/belief { Belief }
import /src/empire { Rank }
import ./layout { Point }
import ./svg

internal const unheard_color = "#ece2c6"
internal const alarm = "#a3241c"

const palette: List<Text> = [
  "#e9ae4f", "#8dbb84", "#a195d0", "#e28b7b", "#5fb0b7", "#d993bd", "#b9bd58", "#7b9fd9",
]

internal fn color(rank: Rank) -> Text {
  // Steps of the golden angle keep any number of further hues apart from their neighbors.
  palette.get(rank) else "hsl({rank * 137 % 360},45%,{58 + rank % 3 * 7}%)"
}

internal const hatching: Html = """
  <pattern id='garbled' width='7' height='7' patternUnits='userSpaceOnUse'
  patternTransform='rotate(45)'><rect width='2' height='7' fill='#4a2018' opacity='.42'/></pattern>
  """

// Fills a shape with the color of a belief's newest decree, and hatches it if a clause is garbled.
internal fn painted(shape: Html, belief: Belief) -> Html {
  plain: Html = "<g fill='{color(belief.newest)}'>{shape}</g>"
  if belief.readings.all(clause => clause.garbled is none) { return plain }
  "{plain}<g fill='url(#garbled)'>{shape}</g>"
}

internal fn town(issues_decrees: Bool) -> Html {
  if not issues_decrees {
    return "<circle r='4.5' fill='{svg.paper}' stroke='{svg.ink}' stroke-width='1.8'/>"
  }

  """
    <path d='M-8,7v-14h3.6v3h2.6v-3h3.6v3h2.6v-3h3.6v14h-5.5v-4a2.5,2.5 0 0 0 -5,0v4z'
    fill='{svg.ink}' stroke='{svg.paper}'/>
    """
}

internal const town_baseline = 19.0
internal const town_letters = 13

internal fn town_name(name: Str) -> Html { label(name, town_baseline, town_letters) }

internal fn envelope(rank: Rank, is_garbled: Bool) -> Html {
  stain: Html = if is_garbled {
    "<g transform='translate(5,3) scale(.75)'>{blot()}</g>"
  } else {
    ""
  }

  """
    <rect x='-11' y='-8' width='22' height='16' rx='2.5' fill='#fffdf6'/>
    <path d='M-9,-6h18v12h-18zl9,7l9,-7' fill='{color(rank)}' stroke='{svg.ink}'/>{stain}
    """
}

internal fn blot() -> Html {
  """
    <path fill='#1e1a2e' d='M-4,-2q-4,-6 2,-2q2,-6 4,0q7,-3 2,3q7,3 0,4q1,7 -4,2q-5,5 -4,-2q-7,-2 0,-5z'/>
    """
}

internal fn hourglass() -> Html {
  """
    <path d='M-5,-7h10v2l-4,5l4,5v2h-10v-2l4,-5l-4,-5z' fill='{alarm}' stroke='#fffdf6'
    stroke-width='2.5' paint-order='stroke'/>
    """
}

internal fn ring(ink: Str) -> Html {
  """
    <g fill='none' stroke='{ink}'><circle r='20' stroke-width='2' opacity='.7'/>
    <circle r='28' opacity='.5'/></g>
    """
}

internal fn closed_road(from: Point, to: Point, scale: F64) -> Html {
  line = svg.path([from, to])
  """
    <g stroke-width='{svg.number(4.0 * scale)}'><path d='{line}' stroke='#fffdf6'/>
    <path d='{line}' stroke='{alarm}' stroke-dasharray='5 5'/></g>
    """
}

// Centered words with a pale edge, which can be read on any color.
internal fn label(words: Str, y: F64, size: Int, ink: Str = svg.ink) -> Html {
  """
    <g text-anchor='middle' stroke='{svg.paper}' stroke-width='3' stroke-opacity='.75'
    stroke-linejoin='round' paint-order='stroke'>{svg.text(0.0, y, size, words, ink)}</g>
    """
}

internal const tag_height = 15.0
const tag_letters = 11

internal fn tag_width(name: Str) -> F64 { svg.text_width(name, tag_letters) + 14.0 }

internal fn tag_shape(name: Str) -> Html {
  width = tag_width(name)
  """
    <rect x='{svg.number(-width / 2.0)}' y='{-tag_height / 2.0}' width='{svg.number(width)}'
    height='{tag_height}' rx='{tag_height / 2.0}'/>
    """
}

// A character's marker. `colors` paints its shape while she believes anything.
internal fn tag(name: Str, colors: Html) -> Html {
  shape = tag_shape(name)
  """
    <g fill='{unheard_color}' stroke='#fffdf6' stroke-width='3'>{shape}</g>{colors}
    <g fill='none' stroke='{svg.ink}'>{shape}</g>
    <g font-style='italic'>{label(name, 3.7, tag_letters)}</g>
    """
}

internal fn pin(line: Html, scale: F64) -> Html {
  "<g stroke='{svg.ink}' stroke-width='{svg.number(1.2 * scale)}'>{line}</g>\n"
}
