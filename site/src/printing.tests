// Another reader's curve and name, on the open reader's poster.
import json
import test_tabs { BrowserTab, css, wait }
import ./carbons { Color }
import ./estimate { Estimate }
import ./sizes { TypeSize }
import ./testing/browser_storage { open_with }
import ./testing/pixels { color_at, has_dash_at, is_green }
import ./testing/samples { ann, cy, reader }
import ./testing/user_steps { compare_with, press, save_poster }
import ./testing/windows { Glass }

with test_tabs

test "the other's curve crosses each line at their edge, with no ticks or crosses" {
  set_time_limit(120s)
  tab = open_with([reader("Ann", ann()), reader("Cy", cy())])
  layout = Poster(Estimate(ann()), 1080, 0)
  places = [17, 17, 17, 14, 12, 8, 5, 2].map(edge => LastLegible(edge))
  for is_compared in [true, false] {
    if is_compared { compare_with(tab, "Cy") } else { press(tab, "Close the comparison") }
    for i, size in TypeSize.all {
      expect has_dash_at(tab, layout.crossing(size, places[i]), size) == is_compared
    }

    // The red pencil is still Ann's, and this is where a tick or a cross would pass.
    expect color_at(tab, "#poster", 45 + 990 * 14 / 20, 290).green < 100
    for piece in layout.lines[0].pieces {
      expect not is_green(tab, piece.x + 140 + 3, piece.y + 291 - 4)
    }
  }
}

fn saved_picture(tab: BrowserTab) -> List<u8> {
  wait(1m)
  save_poster(tab)
  tab.downloads().last()?.body else panic("it was saved")
}

test "the saved picture has both names" {
  set_time_limit(120s)
  (first, second) = (reader("Ann", ann()), reader("Cy", cy()))
  tab = open_with([first, second])
  compare_with(tab, "Cy")
  expect tab.name_of(css("#poster")).ends_with("with Cy’s dashed beside it")
  picture = saved_picture(tab)
  for (key, usual) in [("sitting", first), ("sitting-2", second)] {
    var renamed = copy usual
    renamed.name = "Di"
    tab.store(:local, key, json.encode(renamed))
    expect saved_picture(tab) != picture
    tab.store(:local, key, json.encode(usual))
    expect saved_picture(tab) == picture
  }
}

fn row(tab: BrowserTab, y: Int) -> List<Color> {
  List.filled_by(160, i => color_at(tab, "#poster", 2 * i, y))
}

test "on a small phone, the longest name is within the margins, and clear of its neighbors" {
  set_time_limit(180s)
  name = each("W", "鬱").repeat(20)
  tab = open_with([reader(name, ann()), reader(name, cy())], glass: Glass {
    width: 320,
    height: 540,
  })

  // The title's rule is above these, and the first caption is below.
  (above, below) = (row(tab, 110), row(tab, 128))
  compare_with(tab, "{name} (2)")
  expect row(tab, 110) == above and row(tab, 128) == below
  written = row(tab, 120)

  // How much ink there is depends on the fonts at hand, but each part of its place has some.
  expect written[40..150].chunks(22).all(part => part.any(color => color != carbons.paper))
  expect (written[..6] + written[155..]).all(color => color == carbons.paper)
}
