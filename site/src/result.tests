import test_tabs { BrowserTab, css, wait }
import ./carbons { Color, InkedSheet }
import ./estimate { Estimate }
import ./poster
import ./reading { Probe }
import ./sizes { TypeSize }
import ./testing/browser_storage { open_with }
import ./testing/page_words { column, count, headline, sharpen_it }
import ./testing/pixels { color_at, letter_at }
import ./testing/samples { sample_answers, sample_edges, unsigned }
import ./testing/user_steps { answer, save_poster }

with test_tabs

fn finished() -> BrowserTab { open_with([unsigned(sample_answers())]) }

test "the fortieth answer prints the poster" {
  tab = open_with([unsigned(sample_answers()[..39])])
  expect not tab.is_visible(css("#poster"))
  answer(tab, "k")
  expect tab.is_visible(css("#poster")) and not tab.is_visible(css("#sheet"))
}

test "the letter just before the red pencil is from the last legible sheet, at every size" {
  tab = finished()
  for i, size in TypeSize.all {
    edge = sample_edges[i]

    // The lines have 990 pixels between margins of 45, for twenty sheets.
    crossing = 45 + 990 * edge / 20
    top = poster.top_of(size)
    _ = letter_at(tab, "#poster", Probe { size, sheet: edge }, crossing - 12 - size.height, top)
    _ = letter_at(tab, "#poster", Probe { size, sheet: edge + 1 }, crossing + 12, top)
    _ = letter_at(tab, "#poster", Probe { size, sheet: 1 }, 45, top)
    expect color_at(tab, "#poster", crossing, top + size.height / 2).green < 100
  }
}

test "on a phone the poster is set again to fit, and its letters keep their size" {
  tab = finished()
  tab.resize(360, 700)
  wait(1s)
  expect tab.bounding_box(css("#poster")).width == 360.0
  expect not tab.overflows_horizontally(css("html"))
  _ = letter_at(tab, "#poster", Probe { size: :billboard, sheet: 12 }, 15, 150)
}

test "the words and the table give the same edges as the poster" {
  tab = finished()
  expect headline(tab) == "Your last legible carbon is no. 13"
  expect tab.texts(css("#summary")) == [
    "Its ink is 2.7% darker than the paper. The smallest legible type is Agate, as far as no. 4.",
  ]
  expect column(tab, 1)[..2] == ["Billboard, 280px", "Placard, 168px"]
  expect column(tab, 2) == ["12", "13", "13", "12", "11", "9", "7", "4"]
  expect column(tab, 3) == findings.by_size(Estimate(sample_answers())).map(row => row.range)
  expect column(tab, 4) == ["3.8%", "2.7%", "2.7%", "3.8%", "4.9%", "10%", "20%", "49%"]
  expect tab.has_text(css("main"), "This is a curiosity, and not an eye test.")
}

test "ten more letters are added to the first forty" {
  tab = finished()
  tab.click(sharpen_it)
  wait(1s)
  expect count(tab) == "Letter 41 of 50"
  for _ in 0..10 { answer(tab, "k") }

  expect tab.is_visible(css("#poster"))
  expect tab.count(css("circle.right, circle.missed")) == 50
}

test "a name goes on the poster, isn't taken for answers, and is kept" {
  tab = finished()
  expect tab.name_of(css("#poster")).starts_with("Along the edge of my sight")
  tab.type("Your name, for the poster", " Ron Vos ")
  tab.reload()
  expect tab.name_of(css("#poster")).starts_with("Along the edge of Ron Vos’s sight")
  expect tab.count(css("circle.right, circle.missed")) == 40
}

test "the poster is saved as a PNG with one pixel for each of the screen's" {
  tab = finished()
  tab.resize(1280, 800, pixel_ratio: 2.0)
  wait(1s)
  save_poster(tab)
  picture = tab.downloads()[0]
  expect picture.name == "last-legible-carbon.png" and picture.body[1..].starts_with("PNG")
  expect picture.body.be32(16) == 2160
}

test "a new title replaces the old one on the poster" {
  tab = finished()
  usual = title_row(tab)
  tab.type("Your name, for the poster", "Wilhelmina")
  expect title_row(tab) != usual
  tab.type("Your name, for the poster", "")
  expect title_row(tab) == usual
}

fn title_row(tab: BrowserTab) -> List<Color> {
  List.filled_by(40, i => color_at(tab, "#poster", 480 + 9 * i, 78))
}
