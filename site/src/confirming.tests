// One press never throws away a friend's answers.
import test_tabs { BrowserTab, becomes_true, css, open_tab, wait }
import ./testing/page_words { anns_result, count, sharpen_it }
import ./testing/pixels { pointed_at }
import ./testing/samples { ann }
import ./testing/user_steps { answer, hand_over, press, read_poster, save_poster }
import ./testing/windows { expect_in_view, phone }

with test_tabs

fn is_asking(tab: BrowserTab) -> Bool { tab.is_visible(css("dialog", showing: friends_loss)) }

test "Stop ends a try at once if no letter has been answered" {
  tab = hand_over(ann(), glass: phone)
  expect count(tab) == "Letter 1 of 17"
  press(tab, "Stop")
  expect not is_asking(tab) and tab.is_visible(anns_result)
}

test "Stop asks once a friend has answered, and takes no answer meanwhile" {
  set_time_limit(120s)
  tab = hand_over(ann(), glass: phone)
  for _ in 0..12 { answer(tab, "k") }

  before = (pointed_at(tab), tab.bounding_box(css("#pointer")))
  press(tab, "Stop")
  expect is_asking(tab)
  answer(tab, "c")
  press(tab, "Cancel")
  expect count(tab) == "Letter 13 of 17"
  expect (pointed_at(tab), tab.bounding_box(css("#pointer"))) == before
  expect_in_view(tab, phone)
  press(tab, "Stop")
  press(tab, "Throw them away")
  expect tab.is_visible(anns_result)
}

test "Sharpen it asks while a friend's result is showing" {
  set_time_limit(120s)
  tab = hand_over(ann(), glass: phone)
  _ = read_poster(tab, (probe, _) => probe.sheet <= 15)
  (shown, saved) = (tab.screen(), tab.stored(:local, "sitting"))
  save_poster(tab)
  wait(1m)
  press(tab, sharpen_it)
  expect is_asking(tab)
  press(tab, "Cancel")
  expect tab.screen() == shown and tab.stored(:local, "sitting") == saved

  // The poster still has the friend's curve, to the last pixel.
  save_poster(tab)
  expect tab.downloads()[1].body == tab.downloads()[0].body
  press(tab, sharpen_it)
  press(tab, "Throw them away")
  expect count(tab) == "Letter 41 of 50"
  expect_in_view(tab, phone)
  answer(tab, "space")
  expect count(tab) == "Letter 42 of 50"
}

fn after_one_answer() -> BrowserTab {
  tab = hand_over(ann(), glass: phone)
  answer(tab, "k")
  tab
}

test "whatever is typed at the question, the try is as it was, and Space still guesses" {
  set_time_limit(120s)
  tab = after_one_answer()
  press(tab, "Stop")

  // A click beside the question may take the focus out of it.
  if each(false, true) {
    tab.point_at(css("dialog"), 5.0, -30.0)
    tab.pointer_down()
    tab.pointer_up()
  }

  for key in ["c", "g", each("escape", "space", "enter")] { answer(tab, key) }

  if is_asking(tab) { press(tab, "Cancel") }
  expect count(tab) == "Letter 2 of 17" and not tab.has_text(css(".verdict"), "There’s no G")
  answer(tab, "space")
  expect count(tab) == "Letter 3 of 17"
}

test "Stop also asks while the page is asking for more room, or to zoom in" {
  set_time_limit(120s)
  tab = after_one_answer()
  (width, height, ratio) = each((844, 260, 1.0), (240, 240, 1.0), (1280, 800, 0.33))
  for (reply, outcome) in [("Cancel", "Letter 2 of 17"), ("Throw them away", anns_result)] {
    tab.resize(width, height, pixel_ratio: ratio)
    expect becomes_true(1s, () => tab.is_visible(css(".request-card")))
    press(tab, "Stop")
    expect is_asking(tab)
    press(tab, reply)
    tab.resize(phone.width, phone.height)
    wait(600ms)
    expect tab.is_visible(outcome)
  }
}

test "Let another friend try doesn't ask, and nor does Sharpen it once the result is gone" {
  set_time_limit(120s)
  tab = hand_over(ann(), glass: phone)
  _ = read_poster(tab, (_, _) => true)
  press(tab, "Let another friend try")
  expect not is_asking(tab) and count(tab) == "Letter 1 of 17"
  press(tab, "Stop")
  press(tab, sharpen_it)
  expect not is_asking(tab) and count(tab) == "Letter 41 of 50"
}

test "the question goes if another tab ends the try" {
  tab = after_one_answer()
  press(tab, "Stop")
  expect is_asking(tab)
  press(open_tab("/"), sharpen_it)
  expect not is_asking(tab)
  answer(tab, "k")
  expect count(tab) == "Letter 42 of 50"
}
