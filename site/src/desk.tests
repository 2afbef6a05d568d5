import test_tabs { BrowserTab, css, open_tab, wait }
import ./carbons
import ./choosing
import ./estimate { Estimate }
import ./reading { Answer, Probe }
import ./stencil { Stencil }
import ./testing/browser_storage { saved_answers }
import ./testing/page_words { count, probe_on_sheet, verdict }
import ./testing/pixels { color_at, letter_on_sheet }
import ./testing/samples { other_than }
import ./testing/user_steps { answer }

with test_tabs

fn sit_down() -> BrowserTab {
  tab = open_tab("/")
  tab.click("Roll in the paper")
  wait(1s)
  for _ in 0..3 { answer(tab, "k") }

  tab
}

test "the letter that's drawn is the one that's scored, by key or by click" {
  tab = sit_down()
  first = letter_on_sheet(tab)
  answer(tab, first.name)
  expect verdict(tab) == "Yes, that was {first.capital}."
  second = letter_on_sheet(tab)
  tab.click(other_than(second).capital)
  expect verdict(tab) == "That was {second.capital}, not {other_than(second).capital}."
  expect count(tab) == "Letter 3 of 40"
}

test "each sheet is the most telling one, given the answers before it" {
  tab = sit_down()
  var answers = List<Answer>()
  for i in 0..8 {
    (probe, shown) = (probe_on_sheet(tab), letter_on_sheet(tab))
    expect probe == choosing.next_probe(Estimate(answers), :ten)
    named = if i % 3 == 0 { other_than(shown) } else { shown }
    answers.push(Answer { probe, shown, named })
    answer(tab, named.name)
  }
}

test "the chart is a first guess until the first answer, and then has only what was named" {
  tab = sit_down()
  expect_chart(tab, "A first guess at your edge", [14, 14, 14, 13, 12, 9, 7, 3])
  expect probe_on_sheet(tab) == Probe { size: :agate, sheet: 2 }
  answer(tab, other_than(letter_on_sheet(tab)).name)
  expect_chart(tab, "Your edge so far", List.filled(8, 0))
  expect probe_on_sheet(tab) == Probe { size: :paragon, sheet: 9 }
  answer(tab, letter_on_sheet(tab).name)
  expect_chart(tab, "Your edge so far", [14, 14, 13, 12, 10, 0, 0, 0])
}

fn expect_chart(tab: BrowserTab, heading: Str, edges: [Int]) {
  expect tab.texts(css(".note h2")) == [heading]
  expect tab.texts(css(".pin text")) == edges.map(sheet => "{sheet}")
}

test "a key isn't scored while the paper is empty" {
  tab = sit_down()
  tab.press("k")
  for x in 316..324 { expect color_at(tab, "#sheet", x, 170) == carbons.paper }
  tab.press("k")
  tab.click("R")
  wait(1s)
  expect count(tab) == "Letter 2 of 40"
}

test "a key that's held down answers once" {
  tab = sit_down()
  key = each("k", "enter")
  tab.key_down(key)
  wait(1s)
  tab.key_repeat(key)
  tab.key_up(key)
  expect count(tab) == "Letter 2 of 40"
}

test "other letters and the browser's shortcuts aren't answers" {
  tab = sit_down()
  for key in ["b", "5", "ctrl+c", "alt+d"] { answer(tab, key) }
  expect count(tab) == "Letter 1 of 40"
}

test "Space guesses once, even after a click on a key or on the desk" {
  tab = sit_down()
  answer(tab, "space")
  tab.click("K")
  wait(1s)
  expect tab.is_focused("Can’t see it? Guess for me")
  tab.click(css("#count"))
  answer(tab, "space")
  expect count(tab) == "Letter 4 of 40"
}

test "two tabs add to the same sitting, and a reload keeps it" {
  (first, second) = (sit_down(), sit_down())
  first.press("k")
  second.press("r")
  wait(1s)
  expect count(first) == "Letter 3 of 40" and count(second) == "Letter 3 of 40"
  expect probe_on_sheet(first) == probe_on_sheet(second)
  first.reload()
  expect count(first) == "Letter 3 of 40"
}

test "a letter that isn't one of the ten gets a hint, until the next answer" {
  tab = sit_down()
  tab.press("g")
  expect verdict(tab) == "There’s no G. Pick one of these ten."
  letter = letter_on_sheet(tab)
  if each(true, false) { tab.press(letter.name) } else { tab.click(letter.capital) }
  expect verdict(tab) == "Yes, that was {letter.capital}."
}

test "on any screen, the tiniest letter is copied to the canvas pixel for pixel" {
  (ratio, side) = each((0.5, 7), (1.0, 7), (1.5, 11), (3.0, 21))
  tab = sit_down()
  probe = probe_on_sheet(tab)
  expect probe.size == :agate
  letter = letter_on_sheet(tab)
  tab.resize(1280, 800, pixel_ratio: ratio)
  wait(1s)
  (left, top) = ((316.0 * ratio).round(), (166.0 * ratio).round())
  for i, color in Stencil(letter, side).print(probe.sheet) {
    (x, y) = (left + F64(i % side) + 0.5, top + F64(i / side) + 0.5)
    expect tab.color_at(css("#sheet"), x / ratio, y / ratio).r == color.red
  }
}

test "the letters vary, and guessing for the player is right only by luck" {
  set_time_limit(120s)
  tab = sit_down()
  for _ in 0..40 { answer(tab, "space") }

  answers = saved_answers(tab)
  expect Set.of(answers.map(given => given.shown)).size >= 8
  expect Set.of(answers.map(given => given.named)).size >= 8
  expect 1 <= answers.count(given => given.is_right()) <= 9
}
