// Small pieces of SVG.
import markup
import unicode
import ./layout { Point }

internal const ink = "#3a2e22"
internal const faded_ink = "#75664f"
internal const paper = "#f7efdc"

internal fn number(value: F64) -> Text { value.to_fixed(1).trim_suffix(".0") }

internal fn pair(point: Point) -> Text { "{number(point.x)},{number(point.y)}" }

internal fn path(points: [Point]) -> Text { "M{points.map(pair).join(" ")}" }

// Moves a symbol that's drawn around the origin.
internal fn placed(point: Point, scale: F64, symbol: Html) -> Html {
  "<g transform='translate({pair(point)}) scale({scale.to_fixed(2)})'>{symbol}</g>\n"
}

internal fn text(x: F64, y: F64, size: Int, words: Str, color: Str = ink) -> Html {
  "<text x='{number(x)}' y='{number(y)}' font-size='{size}' fill='{color}'>{words}</text>\n"
}

internal fn rectangle(x: F64, y: F64, width: F64, height: F64) -> Html {
  "<rect x='{number(x)}' y='{number(y)}' width='{number(width)}' height='{number(height)}'/>"
}

// A typical letter's width as a fraction of its size, for placing names on the map. Words that have
// to stay within a width go through `fitting`.
const letter_width = 0.52

internal fn text_width(words: Str, size: Int) -> F64 {
  letter_width * F64(size * unicode.display_width(words))
}
