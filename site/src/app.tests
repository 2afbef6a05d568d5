import test_tabs { css, open_blank_tab, open_tab, wait }
import ./testing/browser_storage { open_with, open_with_text }
import ./testing/page_words { column, count, headline, probe_on_sheet }
import ./testing/pixels { letter_on_sheet }
import ./testing/samples { other_than, right, sample_answers, unsigned }
import ./testing/user_steps { answer }

with test_tabs

test "the first screen shows the whole stack, and takes no answers" {
  tab = open_tab("/")
  expect tab.count(css(".copy")) == 20
  answer(tab, "k")
  expect tab.is_visible("Roll in the paper") and tab.stored(:local, "sitting") is none
}

test "the warm-up isn't scored" {
  tab = open_tab("/")
  tab.click("Roll in the paper")
  wait(1s)
  for number in 1..=3 {
    expect count(tab) == "Warm-up {number} of 3, not scored"
    answer(tab, letter_on_sheet(tab).name)
  }

  expect count(tab) == "Letter 1 of 40"
  expect tab.stored(:local, "sitting") is none
}

test "a whole sitting finds the edge of someone who reads as far as the tenth sheet" {
  set_time_limit(180s)
  tab = open_tab("/")
  tab.click("Roll in the paper")
  wait(1s)
  for _ in 0..3 + 40 {
    letter = letter_on_sheet(tab)
    answer(tab, if probe_on_sheet(tab).sheet <= 10 { letter.name } else { other_than(letter).name })
  }

  expect headline(tab) == "Your last legible carbon is no. 10"
  expect column(tab, 2) == List.filled(8, "10")
}

test "starting over asks first, and keys aren't answers while it's asking" {
  tab = open_with([unsigned([right(:canon, 10)])])
  tab.click("Start over")
  answer(tab, "k")
  tab.click("Cancel")
  expect count(tab) == "Letter 2 of 40"
  tab.click("Start over")
  tab.click("Throw them away")
  tab.reload()
  expect tab.is_visible("Roll in the paper")
}

test "Space still guesses after thinking better of starting over" {
  tab = open_with([unsigned([right(:canon, 10)])])
  tab.click("Start over")
  tab.click("Cancel")
  answer(tab, "space")
  expect count(tab) == "Letter 3 of 40"
}

test "starting over during a friend's try gives the keys back to the player" {
  tab = open_with([unsigned(sample_answers())])
  tab.click("Let a friend try")
  tab.click("Start over")
  tab.click("Throw them away")
  tab.click("Roll in the paper")
  wait(1s)
  answer(tab, "k")
  expect count(tab) == "Warm-up 2 of 3, not scored"
}

test "saved answers that include a blank sheet aren't scored" {
  saved = `{"answers":[{"probe":{"size":"canon","sheet":18},"shown":"k","named":"k"}]}`
  tab = open_with_text([saved])
  expect count(tab) == "Letter 2 of 40"
  tab.store(:local, "sitting", saved.replace("18", "19"))
  tab.reload()
  expect tab.is_visible("Roll in the paper")
}

test "every screen fits a small phone" {
  answers = sample_answers()
  tab = open_with([unsigned(answers[..each(0, 10, 40)])])
  tab.resize(320, 640)
  wait(2s)
  expect not tab.overflows_horizontally(css("html"))
}

test "random clicks, keys and reloads never break the page" {
  set_time_limit(180s)
  answers = sample_answers()
  tab = open_with([unsigned(answers[..each(0, 38, 40)])])
  tab.run_random_steps(40)
  expect tab.is_visible("The Last Legible Carbon")
}
