// The last answer changes the whole screen, and in these windows it brings a button under the
// finger. "Stop" can bring up "Throw them away" in the same way. The page relies on Stet to drop a
// second tap there.
import test_tabs { BoundingBox, BrowserTab, css, wait }
import ./reading { Answer }
import ./testing/browser_storage { open_with }
import ./testing/page_words { count, sharpen_it }
import ./testing/samples { sample_answers, unsigned }
import ./testing/user_steps { answer, tap_answer }
import ./testing/windows { touch_screen }

with test_tabs

// Taps the middle of this part of the window, whatever is there.
fn tap_place(tab: BrowserTab, place: BoundingBox) {
  front = css(if tab.is_visible(css("dialog")) { "dialog" } else { "main" })
  whole = tab.bounding_box(front)
  (x, y) = (place.x + place.width / 2.0, place.y + place.height / 2.0)
  tab.finger_down(front, x - whole.x, y - whole.y)
  tab.finger_up()
}

fn double_tap(tab: BrowserTab, place: BoundingBox) {
  tap_place(tab, place)
  wait(200ms)
  tap_place(tab, place)
  wait(2s)
}

// A friend names every letter but the last.
fn read_to_last_letter(tab: BrowserTab) {
  tap_answer(tab, "Let a friend try")
  length = count(tab).strip_prefix("Letter 1 of ")?.to_int() else panic("the try states its length")
  for _ in 1..length { answer(tab, "k") }
}

test "a double tap on the player's last letter leaves the poster up" {
  tab = open_with([unsigned(sample_answers()[..39])], glass: touch_screen(320, 480))
  double_tap(tab, tab.bounding_box("K"))
  expect tab.is_visible(css("#poster"))
}

test "a double tap on a friend's last letter keeps their result" {
  set_time_limit(120s)
  tab = open_with([unsigned(sample_answers())], glass: touch_screen(667, 331))
  read_to_last_letter(tab)
  double_tap(tab, tab.bounding_box("R"))
  expect tab.is_visible("Let another friend try") and not tab.is_visible(css("dialog"))
}

test "a double tap on Stop doesn't also say yes, though that button comes up in its place" {
  tab = open_with([unsigned(sample_answers())], glass: touch_screen(320, 540))
  tap_answer(tab, "Let a friend try")
  answer(tab, "k")
  place = BoundingBox { ..tab.bounding_box("Stop"), width: 6.0 }
  double_tap(tab, place)
  expect tab.bounding_box("Throw them away").overlaps(place)
  tab.tap("Cancel")
  expect tab.has_text(css("#count"), "Letter 2 of")
}

// The first tap moves the keys, and scrolls them back into view.
test "a double tap on the switch answers nothing, and doesn't go back to the poster" {
  (width, height) = each((320, 540), (390, 664), (480, 304))
  tab = open_with([unsigned(sample_answers())], glass: touch_screen(width, height))
  tap_answer(tab, sharpen_it)
  tab.scroll_by(css(".keys"), 0.0, 120.0)
  wait(1s)
  double_tap(tab, tab.bounding_box("Four letters only"))
  expect count(tab) == "Letter 41 of 50" and tab.count(css(".key")) == 4
}
