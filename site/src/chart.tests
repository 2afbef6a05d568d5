import test_tabs { BrowserTab, css }
import ./testing/browser_storage { open_with }
import ./testing/pixels { letter_on_sheet }
import ./testing/samples { ann, cy, reader, right, sample_answers, unsigned, wrong }
import ./testing/user_steps { answer, compare_with, open_reader, press, read_poster }

with test_tabs

test "the curve and its numbers are those that the answers imply" {
  tab = open_with([unsigned(sample_answers()[..39])])
  expect tab.texts(css(".pin text")) == ["12", "13", "13", "12", "11", "9", "7", "4"]
  expect tab.attribute(css("#curve"), "points")
    == "246,55 260,97 260,139 246,181 232,223 204,265 176,307 134,349"
}

test "each answer is marked in its own row and column" {
  tab = open_with([unsigned([right(:canon, 10), wrong(:pica, 3)])])
  expect tab.attribute(css("circle.right"), "cx") == "211"
  expect tab.attribute(css("circle.right"), "cy") == "176"
  expect tab.attribute(css("circle.missed"), "cx") == "113"
  expect tab.attribute(css("circle.missed"), "cy") == "312"
}

test "the band runs down the low end of each range, and back up the high end" {
  answers: List<Answer> = [right(:canon, 10)]
  edge = Estimate(answers).edge(:billboard)
  band = open_with([unsigned(answers)]).attribute(css("#band"), "points") else ""
  expect band.starts_with("{78 + 14 * edge.at_least},55 ")
  expect band.ends_with(" {78 + 14 * edge.at_most},55")
}

test "the chart follows each answer" {
  tab = open_with([unsigned([right(:canon, 10)])])
  before = tab.attribute(css("#curve"), "points")
  answer(tab, letter_on_sheet(tab).name)
  expect tab.count(css("circle.right")) == 2
  expect tab.attribute(css("#curve"), "points") != before
}

fn points_of(tab: BrowserTab, selector: Str) -> Text {
  tab.attribute(css(selector), "points") else panic("it has points")
}

test "another reader's curve and range are drawn to the scale of their own chart" {
  tab = open_with([reader("Ann", ann()), reader("Cy", cy())], open: 2)
  their_band = points_of(tab, "#band")
  expect tab.count(css(".rival")) == 0
  open_reader(tab, "Ann")
  own_band = points_of(tab, "#band")
  compare_with(tab, "Cy")

  // They cross: Cy is ahead at the top, and behind at the bottom.
  expect points_of(tab, "#curve") == "274,55 274,97 274,139 274,181 246,223 218,265 190,307 134,349"
  expect points_of(tab, ".rival polyline")
    == "316,55 316,97 316,139 274,181 246,223 190,265 148,307 106,349"
  expect points_of(tab, "#band") == own_band and points_of(tab, ".rival polygon") == their_band
  expect tab.texts(css("figcaption span"))
    == ["named", "missed", "Ann", "likely range", "Cy", "likely range"]
  expect tab.count(css("circle.right, circle.missed")) == 40
}

test "a friend's curve leaves out the sizes that they all missed" {
  set_time_limit(120s)
  tab = open_with([reader("Ann", ann())])
  press(tab, "Let a friend try")
  attempts = read_poster(tab, (probe, _) => {
    probe.size is :billboard | :placard | :headline | :primer and probe.sheet <= 15
  })

  known = Estimate(attempts.map(attempt => attempt.answer()))
  xs = TypeSize.all.map(size => 78 + 14 * known.edge(size).sheet)
  expect tab.count(css("g.rival")) == 2 and tab.count(css(".rival rect")) == 4
  expect points_of(tab, "#curve + g polyline") == "{xs[0]},55 {xs[1]},97 {xs[2]},139"

  // Primer stands alone, so its range is a bar.
  (alone, edge) = ("g.rival + g.rival", known.edge(:primer))
  expect tab.attribute(css("{alone} rect"), "x") == "{xs[5] - 4}"
  expect tab.attribute(css("{alone} line"), "x1") == "{78 + 14 * edge.at_least}"
  expect tab.attribute(css("{alone} line"), "x2") == "{78 + 14 * edge.at_most}"
  expect tab.texts(css(".legend-curve")) == ["You", "Friend"]
}
