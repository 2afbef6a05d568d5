// A pinch magnifies the page for as long as the fingers stay down.
import test_tabs { BrowserTab, css, wait }
import ./testing/browser_storage { all_saved, open_with, saved_answers }
import ./testing/page_words {
  count, probe_on_sheet, request, sharpen_it, to_make_room, to_undo_pinch,
}
import ./testing/pixels { letter_on_sheet, pointed_at }
import ./testing/samples { ann, reader, unsigned }
import ./testing/user_steps { answer, tap_answer }
import ./testing/windows { expect_in_view, phone, resize, too_low }

with test_tabs

// This about doubles the page's size.
fn pinch(tab: BrowserTab) {
  y = 200.0 - tab.bounding_box(css("main")).y
  tab.finger_down(css("main"), 145.0, y, finger: 1)
  tab.finger_down(css("main"), 245.0, y, finger: 2)
  tab.finger_move(css("main"), 30.0, y, finger: 1)
  wait(1s)
}

fn let_go(tab: BrowserTab) {
  for finger in [1, 2] { tab.finger_up(finger: finger) }

  wait(1s)
}

// Fails unless the page asks to be zoomed back out, and takes no answer until it is.
fn pinch_and_type(tab: BrowserTab) {
  (before, saved) = (count(tab), all_saved(tab))
  pinch(tab)
  for key in ["c", "space"] { answer(tab, key) }

  expect tab.screen().contains("Zoom back out") and all_saved(tab) == saved
  let_go(tab)
  expect count(tab) == before and all_saved(tab) == saved
  expect_in_view(tab, phone)
}

test "a friend's try waits out a pinch, and goes on from the same letter" {
  tab = open_with([unsigned(ann())], glass: phone)
  tap_answer(tab, "Let a friend try")
  for _ in 0..2 { answer(tab, "k") }

  asked = pointed_at(tab)
  pinch_and_type(tab)
  expect count(tab).starts_with("Letter 3 of") and pointed_at(tab) == asked
  answer(tab, "c")
  expect count(tab).starts_with("Letter 4 of")
}

test "so does a sitting" {
  tab = open_with([unsigned(ann()[..17])], glass: phone)
  (probe, letter) = (probe_on_sheet(tab), letter_on_sheet(tab))
  pinch_and_type(tab)
  expect count(tab) == "Letter 18 of 40"
  expect probe_on_sheet(tab) == probe and letter_on_sheet(tab) == letter
  answer(tab, "c")
  expect count(tab) == "Letter 19 of 40"
}

test "a poster that nobody is trying can be pinched" {
  tab = open_with([unsigned(ann())], glass: phone)
  shown = tab.screen()
  pinch(tab)
  expect tab.screen() == shown
}

test "in a low window the welcome shows, and a pinch's request comes before the one for room" {
  tab = open_with([], glass: too_low)
  welcome = tab.screen()
  expect request(tab) is none and tab.is_visible("Roll in the paper")
  pinch(tab)
  expect tab.screen() == welcome
  let_go(tab)
  tap_answer(tab, "Roll in the paper")
  expect request(tab) == to_make_room
  pinch(tab)
  answer(tab, "c")
  expect request(tab) == to_undo_pinch
  let_go(tab)
  expect request(tab) == to_make_room
  resize(tab, phone)
  expect count(tab) == "Warm-up 1 of 3, not scored"
}

test "the way back to the poster is under a pinch's request, and keeps the answers" {
  tab = open_with([reader("Ann", ann())], glass: phone)
  tap_answer(tab, sharpen_it)
  for _ in 0..2 { answer(tab, "k") }

  pinch(tab)
  expect request(tab) == to_undo_pinch
  expect tab.bounding_box("Back to the poster").y > tab.bounding_box(css("#request")).y

  // A page test's click misses on a magnified page, so test/real_screen.py does that.
  tab.press_in("Back to the poster", "enter")
  expect tab.is_visible(css("#poster")) and request(tab) is none
  expect saved_answers(tab).size == 42
}
