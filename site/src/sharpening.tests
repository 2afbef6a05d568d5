// Going back to the poster, partway through sharpening.
import json
import random
import test_tabs { BrowserTab, css, open_blank_tab, open_tab, wait }
import ./estimate { Estimate }
import ./findings
import ./reading { Answer }
import ./sitting { Sitting }
import ./testing/browser_storage { older_text, open_with, open_with_text, saved_answers }
import ./testing/page_words { count, headline, probe_on_sheet, sharpen_it }
import ./testing/pixels { letter_on_sheet }
import ./testing/samples { ann, right, unsigned }
import ./testing/user_steps { answer, press, read_poster }
import ./testing/windows { Glass, expect_in_view, phone }

with test_tabs

const go_back = "Back to the poster"

fn expect_result_of(tab: BrowserTab, answers: [Answer]) {
  known = Estimate(answers)
  expect tab.is_visible(css("#poster")) and not tab.is_visible(go_back)
  expect headline(tab) == findings.headline(known)
  expect tab.texts(css("tbody tr"))
    == findings.by_size(known).map(row => "{row.size} {row.sheet} {row.range} {row.contrast}")
  expect tab.count(css("circle.right, circle.missed")) == answers.size
}

test "going back at once shows the player's own result as it was, without the friend's" {
  set_time_limit(120s)
  tab = open_with([unsigned(ann())], glass: phone)
  before = tab.screen()
  press(tab, "Let a friend try")
  _ = read_poster(tab, (_, _) => true)
  press(tab, sharpen_it)
  press(tab, "Throw them away")
  expect count(tab) == "Letter 41 of 50"
  press(tab, go_back)
  expect tab.screen() == before and saved_answers(tab) == ann()
}

test "going back keeps the answers so far, in every tab, and sharpening adds ten to those" {
  set_time_limit(120s)
  tab = open_with([unsigned(ann())], glass: phone)
  other = open_tab("/")
  press(tab, sharpen_it)
  for _ in 0..3 { answer(tab, "k") }

  answers = saved_answers(tab)
  expect answers.size == 43 and other.is_visible(go_back)
  press(tab, go_back)
  expect_result_of(tab, answers)
  expect_result_of(other, answers)
  tab.reload()
  expect_result_of(tab, answers)
  press(tab, sharpen_it)
  expect count(tab) == "Letter 44 of 53"
}

test "there's no way back during the warm-up or the first forty letters" {
  tab = open_with([unsigned([])], glass: phone)
  press(tab, "Roll in the paper")
  expect count(tab).starts_with("Warm-up 1") and not tab.is_visible(go_back)
  length = each(40, 50)
  later = open_with_text([older_text(ann()[..39], length)], glass: phone)
  expect count(later) == "Letter 40 of {length}" and not later.is_visible(go_back)
}

test "a sitting that was saved partway can go back, and is sharpened only up to a hundred" {
  set_time_limit(120s)
  (answered, is_offered) = each((90, true), (91, false), (93, false), (99, false))
  answers = ann() + List.filled(answered - 40, right(:pica, 10))
  glass = Glass { width: 320, height: 540 }
  tab = open_with_text([older_text(answers, 100)], glass: glass)
  expect count(tab) == "Letter {answered + 1} of 100"
  expect_in_view(tab, glass)
  press(tab, go_back)
  expect_result_of(tab, answers)
  expect saved_answers(tab) == answers and tab.is_visible(sharpen_it) == is_offered
}

type Step = name_letter | reload | back | back_from_small_window

test "whatever is done in two tabs, the poster for every answer so far is one press away" {
  set_time_limit(180s)
  var rng = random.new(each(0..3)), expected = ann()
  tabs = [open_with([unsigned(expected)], glass: phone), open_tab("/")]
  var steps = Step.all[..] + Step.all[..] + List.filled(8, Step.name_letter)
  rng.shuffle(edit steps)
  for step in steps {
    tab = tabs[rng.below(2)]
    if tab.is_visible(sharpen_it) {
      press(tab, sharpen_it)
      expect count(tab) == "Letter {expected.size + 1} of {expected.size + 10}"
    }

    match step {
      :name_letter => {
        expected.push(Answer { probe: probe_on_sheet(tab), shown: letter_on_sheet(tab), named: :k })
        answer(tab, "k")
      }
      :reload => tab.reload()
      :back => press(tab, go_back)
      :back_from_small_window => {
        tab.resize(200 + rng.below(280), 200 + rng.below(280))
        press(tab, go_back)
        tab.resize(phone.width, phone.height)
      }
    }

    wait(100ms)
    expect saved_answers(tab) == expected
    for each_tab in tabs {
      if step is :back | :back_from_small_window or not each_tab.is_visible(go_back) {
        expect_result_of(each_tab, expected)
      }
    }
  }
}

test "going back keeps the answers that couldn't be saved, and saves them if it can" {
  tab = open_with([unsigned(ann())], glass: phone)
  press(tab, sharpen_it)
  tab.set_storage_full(true)
  for _ in 0..2 { answer(tab, "k") }

  is_full = each(true, false)
  tab.set_storage_full(is_full)
  press(tab, go_back)
  expect tab.is_visible(css("#poster")) and tab.count(css("circle.right, circle.missed")) == 42
  expect saved_answers(tab).size == if is_full { 40 } else { 42 }
  expect tab.is_visible(css(".notices", showing: "couldn't be saved")) == is_full
}

test "going back keeps an answer from another tab that this one hasn't heard of" {
  tab = open_with_text([older_text(ann(), 50)], glass: phone)
  var newer = json.decode<Sitting>(tab.stored(:local, "sitting") else "")
  newer.record(right(:pica, 10))
  tab.store(:local, "sitting", json.encode(newer), is_heard: false)
  press(tab, go_back)
  expect saved_answers(tab) == newer.answers
  expect_result_of(tab, newer.answers)
}
