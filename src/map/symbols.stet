// The map's colors and symbols. Each symbol is drawn around the origin.
import markup
import /src/empire { Rank }
import /src/story { Belief }
import ./svg

internal const unheard_color = "#ece2c6"

const palette: List<Text> = [
  "#e9ae4f", "#8dbb84", "#a195d0", "#e28b7b", "#5fb0b7", "#d993bd", "#b9bd58", "#7b9fd9",
]

internal fn color(rank: Rank) -> Text {
  // Steps of the golden angle keep any number of further hues apart from their neighbors.
  palette.get(rank) else "hsl({rank * 137 % 360},45%,{58 + rank % 3 * 7}%)"
}

internal const hatching: Html = """
  <pattern id='garbled' width='7' height='7' patternUnits='userSpaceOnUse'
  patternTransform='rotate(45)'><rect width='2' height='7' fill='#4a2018' opacity='.42'/></pattern>
  """

// Fills a shape with the color of a town's newest decree, and hatches it if the town obeys a
// garble.
internal fn painted(shape: Html, belief: Belief) -> Html {
  plain: Html = "<g fill='{color(belief.newest)}'>{shape}</g>"
  if belief.readings.all(clause => clause.garbled is none) { return plain }
  "{plain}<g fill='url(#garbled)'>{shape}</g>"
}

internal fn town(issues_decrees: Bool) -> Html {
  if not issues_decrees {
    return "<circle r='4.5' fill='{svg.paper}' stroke='{svg.ink}' stroke-width='1.8'/>"
  }

  """
    <path d='M-8,7v-14h3.6v3h2.6v-3h3.6v3h2.6v-3h3.6v14h-5.5v-4a2.5,2.5 0 0 0 -5,0v4z'
    fill='{svg.ink}' stroke='{svg.paper}'/>
    """
}

// Centered words with a pale edge, which can be read on any color.
internal fn label(words: Str, y: F64, size: Int, ink: Str = svg.ink) -> Html {
  """
    <g text-anchor='middle' stroke='{svg.paper}' stroke-width='3' stroke-opacity='.75'
    stroke-linejoin='round' paint-order='stroke'>{svg.text(0.0, y, size, words, ink)}</g>
    """
}
