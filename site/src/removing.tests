// Removing readers, and the numbers that they leave free.
import json
import test_tabs { css, open_tab }
import ./testing/browser_storage { all_saved, key_of, open_with, saved_sitting }
import ./testing/page_words { count, drawer_is_full }
import ./testing/samples { ann, bob, cy, eight_readers, reader }
import ./testing/user_steps { add_reader, answer, listed, press, remove_reader }

with test_tabs

test "a full drawer takes nobody until someone is removed, and the next gets their number" {
  set_time_limit(120s)
  sittings = eight_readers()
  tab = open_with(sittings)
  (rows, before) = (listed(tab), all_saved(tab))
  expect rows.size == 8 and tab.is_disabled("New reader") and tab.is_visible(drawer_is_full)
  remove_reader(tab, "Cy", reply: "Cancel")
  expect listed(tab) == rows and all_saved(tab) == before
  remove_reader(tab, "Cy")
  expect listed(tab) == rows[..2] + rows[3..] and not tab.is_visible(drawer_is_full)
  add_reader(tab, "Ann ")
  press(tab, "Roll in the paper")
  for _ in 0..3 + 2 { answer(tab, "k") }

  expect listed(tab)[..3]
    == ["1. Ann (1): Last legible carbon no. 14", rows[1], "3. Ann (3): Letter 3 of 40"]
  press(tab, "Close")
  press(tab, "Start over")
  press(tab, "Throw them away")
  expect listed(tab)[2] == "3. Ann (3): No letters yet"
  remove_reader(tab, "Ann (3)")
  expect listed(tab) == rows[..2] + rows[3..] and tab.texts(css("#open-reader")) == ["Open: Ann"]
  for i, kept in sittings {
    expect saved_sitting(tab, i + 1) == if i == 2 { none } else { some(kept) }
  }
}

test "removing the open reader opens the lowest number left, also after a reload" {
  tab = open_with([reader("Ann", ann()), reader("Bob", bob(), answered: 29), reader("Cy", cy())])
  remove_reader(tab, "Ann")
  press(tab, "Close")
  answer(tab, "space")
  tab.reload()
  expect listed(tab) == ["2. Bob: Letter 31 of 40", "3. Cy: Last legible carbon no. 17"]
  expect count(tab) == "Letter 31 of 40"
}

test "removing the last reader leaves an empty, unnamed reader 1" {
  tab = open_with([reader("Ann", ann(), answered: 0), reader("Bob", bob())])
  press(tab, "Roll in the paper")
  for name in each(["Ann", "Bob"], ["Bob", "Ann"]) { remove_reader(tab, name) }

  expect listed(tab) == ["1. Reader 1: No letters yet"]
  press(tab, "Close")
  expect tab.is_visible("Roll in the paper")
  expect all_saved(tab).all(((_, text)) => text?.contains("probe") == false)
}

test "a yes never removes someone who has taken the number since the question was asked" {
  tab = open_with([reader("Ann", ann()), reader("Bob", bob())])
  press(tab, "Readers")
  press(tab, "Remove Bob")
  successor = reader("Cy", cy())
  tab.store(:local, key_of(2), json.encode(successor), is_heard: each(true, false))
  press(tab, "Remove")
  expect saved_sitting(tab, 2) == successor
}

test "a new reader never takes the place of one that this tab hasn't heard of" {
  tab = open_with([reader("Ann", ann())])
  unheard = reader("Bob", bob())
  tab.store(:local, key_of(2), json.encode(unheard), is_heard: false)
  add_reader(tab, "Di")
  expect saved_sitting(tab, 2) == unheard and saved_sitting(tab, 3)?.name == "Di"
}

test "if another tab takes the last place while a name is typed, the page says so" {
  tab = open_with(eight_readers()[..7])
  press(tab, "Readers")
  press(tab, "New reader")
  add_reader(open_tab("/"), "Hal")
  expect tab.has_text(css("form"), drawer_is_full) and tab.is_disabled("Add reader")
}

test "only removing the open reader ends a friend's try, and the question says so" {
  tab = open_with([reader("Ann", ann()), reader("Bob", bob()), reader("Cy", cy())])
  press(tab, "Let a friend try")
  answer(tab, "k")
  remove_reader(tab, "Bob")
  expect count(tab) == "Letter 2 of 22"
  press(tab, "Remove Ann")
  expect tab.has_text(css("dialog.confirm"), "So will your friend’s answers.")
  press(tab, "Remove")
  expect not tab.is_visible(css("#count"))
}
