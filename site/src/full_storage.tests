// Two tabs, after one of them has failed to save.
import json
import test_tabs { BrowserTab, css, open_tab, wait }
import ./testing/browser_storage { open_with, saved_answers, saved_sitting }
import ./testing/page_words { count }
import ./testing/samples { ann, bob, cy, reader }
import ./testing/user_steps { add_reader, answer, listed, open_reader, press, remove_reader }

with test_tabs

fn fail_to_save(tab: BrowserTab, key: Str) {
  tab.set_storage_full(true)
  answer(tab, key)
  tab.set_storage_full(false)
  expect count(tab).ends_with("not saved") and has_notice(tab)
}

fn has_notice(tab: BrowserTab) -> Bool { tab.screen().contains("couldn't be saved") }

test "a tab that failed to save catches up with another's answer, and then saves as usual" {
  set_time_limit(120s)
  first = open_with([reader("Ann", ann(), answered: 17)])
  second = open_tab("/")
  fail_to_save(first, "k")
  answer(second, "z")
  expect count(first) == "Letter 19 of 40" and not has_notice(first)
  for _ in 0..22 { answer(first, "r") }

  first.reload()
  expect first.is_visible(css("#poster"))
  expect saved_answers(first)[17..].map(given => given.named.capital).join("")
    == "Z" + "R".repeat(22)
}

test "it does so whatever the reader's number, and the other seven are left as they were" {
  set_time_limit(120s)
  (open, before) = (each(1..=8), reader("", ann(), answered: 17))
  (first, second) = (open_with(List.filled(8, before), open: open), open_tab("/"))
  fail_to_save(first, "k")
  answer(second, "z")
  expect count(first) == "Letter 19 of 40" and not has_notice(first)
  answer(first, "r")
  first.reload()
  expect count(first) == "Letter 20 of 40"
  for number in 1..=8 {
    expect (saved_sitting(first, number) == before) == (number != open)
  }
}

test "a tab that failed to save lets go of a reader whom another has removed" {
  set_time_limit(120s)
  first = open_with([reader("Ann", ann()), reader("Cy", cy(), answered: 5)], open: 2)
  second = open_tab("/")
  fail_to_save(first, "k")
  remove_reader(second, "Cy")
  add_reader(second, "Zed")
  expect first.texts(css("#open-reader")) == ["Open: Zed"] and not has_notice(first)
  rows: List<Text> = ["1. Ann: Last legible carbon no. 14", "2. Zed: No letters yet"]
  expect listed(first) == rows
  add_reader(first, "Kit")
  first.reload()
  expect listed(first) == rows + ["3. Kit: No letters yet"]
}

test "a tab that failed to save who's open follows the next one that another tab opens" {
  answers = ann()
  first = open_with(["Ann", "Bob", "Cy"].map(name => reader(name, answers, answered: 5)))
  second = open_tab("/")
  first.set_storage_full(true)
  open_reader(first, "Bob")
  first.set_storage_full(false)
  expect first.texts(css("#open-reader")) == ["Open: Bob"] and has_notice(first)
  open_reader(second, "Cy")
  expect first.texts(css("#open-reader")) == ["Open: Cy"] and not has_notice(first)
  open_reader(first, "Bob")
  expect second.texts(css("#open-reader")) == ["Open: Bob"]
}

test "a tab that hasn't heard of the other's save catches up at its next answer, and saves that" {
  tab = open_with([reader("Ann", ann(), answered: 17)])
  fail_to_save(tab, "k")
  tab.store(:local, "sitting", json.encode(reader("Ann", ann(), answered: 20)), is_heard: false)
  answer(tab, "r")
  expect count(tab) == "Letter 22 of 40" and not has_notice(tab)
  expect saved_answers(tab)[..20] == ann()[..20]
  expect saved_answers(tab)[20].named == :r
}

test "catching up needs no room, and the dropped answer stays dropped" {
  before = reader("Ann", ann(), answered: 17)
  tab = open_with([before])
  fail_to_save(tab, "k")
  tab.set_storage_full(true)
  for saved in [reader("Ann", ann(), answered: 17, choices: :four), before] {
    tab.store(:local, "sitting", json.encode(saved))
    wait(1s)
    expect count(tab) == "Letter 18 of 40" and not has_notice(tab)
  }

  fail_to_save(tab, "z")
  answer(tab, "r")
  expect saved_answers(tab)[17..].map(given => given.named.capital).join("") == "ZR"
}

test "another tab's save for someone else costs no unsaved answer" {
  tab = open_with([reader("Ann", ann(), answered: 17), reader("Bob", bob(), answered: 3)])
  fail_to_save(tab, "k")
  remove_reader(open_tab("/"), "Bob")
  expect count(tab) == "Letter 19 of 40, not saved" and has_notice(tab)
  answer(tab, "r")
  expect saved_answers(tab).size == 19
}

test "the notice shows in the drawer too, and once dismissed, waits for a new failure" {
  tab = open_with([reader("Ann", ann(), answered: 17), reader("Bob", bob(), answered: 3)])
  fail_to_save(tab, "k")
  press(tab, "Dismiss")
  tab.set_storage_full(true)
  answer(tab, "space")
  expect count(tab) == "Letter 20 of 40, not saved" and not has_notice(tab)
  remove_reader(tab, "Bob")
  expect tab.is_visible(css(".roster .notices", showing: "couldn't be saved"))
}
