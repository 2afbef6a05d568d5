// Each reader's sitting is kept apart from the rest.
import json
import test_tabs { css, wait }
import ./sitting { Sitting }
import ./testing/browser_storage { all_saved, key_of, open_with, saved_sitting }
import ./testing/page_words { count, sharpen_it, verdict }
import ./testing/samples { ann, bob, cy, reader }
import ./testing/user_steps { answer, press }

with test_tabs

test "an answer goes to the open reader alone, whatever their number" {
  set_time_limit(120s)
  answers = ann()
  sittings = List.filled_by(8, i => reader("", answers, answered: i + 1))
  open = each(1..=8)
  tab = open_with(sittings, open: open)
  expect count(tab) == "Letter {open + 1} of 40"
  answer(tab, "k")
  expect count(tab) == "Letter {open + 2} of 40"
  for i, before in sittings {
    expect (saved_sitting(tab, i + 1) == before) == (i + 1 != open)
  }
}

test "signing, sharpening, going back and starting over leave the others alone" {
  (first, third) = (reader("Ann", ann()), reader("Cy", cy()))
  tab = open_with([first, reader("", bob()), third], open: 2)
  tab.type("Your name, for the poster", "Bob")
  press(tab, sharpen_it)
  answer(tab, "k")
  press(tab, "Back to the poster")
  expect saved_sitting(tab, 2)?.answers.size == 41
  press(tab, "Start over")
  press(tab, "Throw them away")
  expect tab.is_visible("Roll in the paper")
  expect saved_sitting(tab, 2)?.answers.size == 0 and saved_sitting(tab, 2)?.name == "Bob"
  expect saved_sitting(tab, 1) == first and saved_sitting(tab, 3) == third
}

test "a tab that hasn't heard of another reader being opened takes no answer, and follows" {
  tab = open_with([reader("Ann", ann(), answered: 5), reader("Bob", bob(), answered: 29)], open: 2)
  tab.store(:local, "open-reader", "1", is_heard: false)
  before = all_saved(tab)
  answer(tab, "k")
  expect all_saved(tab) == before and count(tab) == "Letter 6 of 40"
  expect verdict(tab) == "Type or tap the marked letter."
}

test "a tab that hasn't heard of a reader's removal doesn't answer for them, or their successor" {
  set_time_limit(120s)
  number = each(1..=8)
  tab = open_with(List.filled(8, reader("Bob", bob(), answered: 2)), open: number)
  successor = each(reader("Cy", cy(), answered: 3), Sitting.vacant())
  tab.store(:local, key_of(number), json.encode(successor), is_heard: false)
  before = all_saved(tab)
  answer(tab, "k")
  expect all_saved(tab) == before
  expect count(tab) == if successor.is_vacant { "Letter 3 of 40" } else { "Letter 4 of 40" }
}

test "the question about starting over goes when another tab opens someone else" {
  tab = open_with([reader("Ann", ann()), reader("Bob", bob())])
  press(tab, "Start over")
  expect tab.is_visible("Throw them away")
  tab.store(:local, "open-reader", "2")
  wait(100ms)
  expect not tab.is_visible("Throw them away")
}

test "a friend's try ends when another tab opens someone else, even with the same answers" {
  tab = open_with([reader("Ann", ann()), reader("Twin", ann())])
  press(tab, "Let a friend try")
  tab.store(:local, "open-reader", "2")
  wait(100ms)
  expect tab.is_visible("Let a friend try")
}

test "a sitting that can't be read costs only its own reader" {
  tab = open_with([reader("Ann", ann()), reader("Bob", bob(), answered: 29)])
  tab.store(:local, "sitting", "\{")
  tab.reload()
  expect count(tab) == "Letter 30 of 40"
}
