import test_tabs { BrowserTab, css }
import ../helpers/edits { without_log }
import ../helpers/games { played_by_default }
import ../helpers/page { open_game, put_save, text_of }
import ../helpers/panels { show_card }
import ../rules/game { Game }

with test_tabs

// The trust that each point of a cue's line is drawn at.
fn plotted(tab: BrowserTab, cue: Cue) -> List<Int> {
  points = tab.attribute(css("polyline.cue-{cue.name}"), "points") else ""
  points.words().list().map(point => 100 - ((point.cut(',').1 else "").to_int() else 100))
}

test "the chart runs from before a bird's first flight to after its last" {
  tab = open_game(played_by_default(4, 5))
  show_card(tab, "Needle")
  expect text_of(tab, ".trust-chart li") == "Sun 25 → 24% | Landmarks 12 → 28% | Compass 63 → 48%"
  lines = Cue.all.map(cue => plotted(tab, cue))
  expect lines.all(line => line.size == 21) and lines.map(line => line[0]) == [25, 12, 63]
  drawn = List.filled_by(20, i => lines.map(line => "{line[20 - i]}").join("/"))
  expect drawn == tab.texts(css(".shares")) and drawn[0] == "24/28/48"
  expect text_of(tab, ".seasons b") == "1 | 2 | 3 | 4"
}

test "each season is marked over just its own flights" {
  tab = open_game(Game(2))
  put_save(tab, without_log(played_by_default(3, 4)))
  for _ in 0..4 { tab.click(css("#next-step")) }
  tab.click("Release 6 birds")
  tab.click("Skip to the end")
  show_card(tab, "Tansy")
  expect text_of(tab, ".seasons b") == "3 | 4" and plotted(tab, :sun).size == 4
  (plot, bands) = (tab.bounding_box(css(".plot svg")), tab.bounding_boxes(css(".seasons div")))
  expect bands[0].x.is_near(plot.x, 0.5)
    and bands[1].x.is_near(plot.x + plot.width * 2.0 / 3.0, 0.5)
}
