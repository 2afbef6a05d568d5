// A reader who has just four letters to pick from.
import json
import test_tabs { BrowserTab, css, wait }
import ./cast { all_saved, ann, count, open_with, reader, saved_sitting }
import ./choosing
import ./estimate { Estimate }
import ./letters { Choices, Letter }
import ./looking { answer, letter_on_sheet, probe_on_sheet }

with test_tabs

const four: List<Letter> = [:h, :o, :s, :v]

fn keys(tab: BrowserTab) -> Text {
  List.filled_by(tab.count(css(".key")), i => tab.name_of(css(".key:nth-child({i + 1})"))).join("")
}

fn expect_four(tab: BrowserTab, shown_count: Str) {
  expect count(tab) == shown_count and keys(tab) == "HOSV" and four.has(letter_on_sheet(tab))
}

fn verdict(tab: BrowserTab) -> Text { tab.texts(css(".verdict"))[0] }

test "letters and guesses come from all of the four, and each sheet is the most telling for four" {
  set_time_limit(120s)
  tab = open_with([reader("Kit", ann(), answered: 1, choices: :four)])
  for number in 2..=40 {
    expect_four(tab, "Letter {number} of 40")
    so_far = saved_sitting(tab, 1)?.answers else []
    expect probe_on_sheet(tab) == choosing.next_probe(Estimate(so_far), :four)
    if number % 2 == 0 { answer(tab, "space") } else { looking.press(tab, guess) }
  }

  answers = saved_sitting(tab, 1)?.answers else []
  expect answers.map(given => given.choices) == [Choices.ten] + List.filled(39, Choices.four)
  expect Set.of(answers[1..].map(given => given.shown)) == Set.of(four)
  expect Set.of(answers[1..].map(given => given.named)) == Set.of(four)
  expect tab.is_visible(css("#poster"))
}

const guess = "Can’t see it? Guess for me"

test "any other letter is no answer, and gets a hint" {
  tab = open_with([reader("Kit", ann(), answered: 17, choices: :four)])
  (before, letter) = (all_saved(tab), letter_on_sheet(tab))
  for key in ["c", "d", "k", "n", "r", "z", "g"] {
    answer(tab, key)
    expect verdict(tab) == "There’s no {key.upper_ascii()}. Pick one of these four."
  }

  expect all_saved(tab) == before and letter_on_sheet(tab) == letter
}

test "a tab that hasn't heard that the choices have changed takes no answer, and follows" {
  tab = open_with([reader("Ann", ann(), answered: 17)])
  newer = reader("Ann", ann(), answered: 17, choices: :four)
  tab.store(:local, "sitting", json.encode(newer), is_heard: false)
  answer(tab, each("k", "h"))
  expect saved_sitting(tab, 1) == newer
  expect_four(tab, "Letter 18 of 40")
  expect verdict(tab) == "Type or tap the marked letter."
}
