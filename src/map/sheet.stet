// All that's needed to draw one matter.
import markup
import /src/empire { Empire }
import /src/story { Story }
import ./layout { Layout, Point }
import ./reel { Reel }
import ./svg

internal data Sheet { empire: read Empire, places: read Layout, story: Story, reel: Reel }

internal fn Sheet.place(self, point: Point, symbol: Html) -> Html {
  svg.placed(point, @places.symbol_scale(), symbol)
}
