import test_tabs { css }
import ./helpers { answers_with_edges, right, wrong }
import ./looking { answer, letter_on_sheet, return_with }

with test_tabs

test "the curve and its numbers are those that the answers imply" {
  tab = return_with(answers_with_edges([12, 13, 13, 12, 11, 9, 7, 4])[..39])
  expect tab.texts(css(".pin text")) == ["12", "13", "13", "12", "11", "9", "7", "4"]
  expect tab.attribute(css("#curve"), "points")
    == "246,55 260,97 260,139 246,181 232,223 204,265 176,307 134,349"
}

test "each answer is marked in its own row and column" {
  tab = return_with([right(:canon, 10), wrong(:pica, 3)])
  expect tab.attribute(css("circle.right"), "cx") == "211"
  expect tab.attribute(css("circle.right"), "cy") == "176"
  expect tab.attribute(css("circle.missed"), "cx") == "113"
  expect tab.attribute(css("circle.missed"), "cy") == "312"
}

test "the band runs down the low end of each range, and back up the high end" {
  answers: List<Answer> = [right(:canon, 10)]
  edge = Estimate(answers).edge(:billboard)
  band = return_with(answers).attribute(css("#band"), "points") else ""
  expect band.starts_with("{78 + 14 * edge.at_least},55 ")
  expect band.ends_with(" {78 + 14 * edge.at_most},55")
}

test "the chart follows each answer" {
  tab = return_with([right(:canon, 10)])
  before = tab.attribute(css("#curve"), "points")
  answer(tab, letter_on_sheet(tab).name)
  expect tab.count(css("circle.right")) == 2
  expect tab.attribute(css("#curve"), "points") != before
}
