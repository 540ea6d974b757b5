// What all of a map's sheets share: the empire, where its towns are, and the days that are shown.
import markup
import /src/empire { Empire }
import ./layout { Layout, Point }
import ./reel { Reel }
import ./svg

internal data Stage { empire: read Empire, places: read Layout, reel: Reel }

internal fn Stage.place(self, point: Point, symbol: Html) -> Html {
  svg.placed(point, @places.symbol_scale(), symbol)
}
