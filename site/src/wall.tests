import test_tabs { BrowserTab, css, wait }
import ./testing/browser_storage { open_with }
import ./testing/samples { sample_answers, unsigned }
import ./testing/user_steps { answer }
import ./testing/windows { expect_in_view, phone }

with test_tabs

// The poster has been printing for a tenth of a second.
fn open_poster() -> BrowserTab { open_with([unsigned(sample_answers())], glass: phone) }

fn is_printing(tab: BrowserTab) -> Bool { tab.is_visible(css(".unprinted")) }

test "the poster is printed from the top down, in just over a second" {
  tab = open_poster()
  wait(510ms)
  (canvas, blank) = (tab.bounding_box(css("#poster")), tab.bounding_box(css(".unprinted")))
  expect blank.x == canvas.x and blank.width == canvas.width
  expect blank.y.is_near(canvas.y + canvas.height / 2.0, 1.0)
  expect blank.y + blank.height == canvas.y + canvas.height
  wait(600ms)
  expect not is_printing(tab)
}

test "someone who asks for less motion gets the whole poster at once" {
  tab = open_poster()
  tab.set_reduced_motion(true)
  expect not is_printing(tab)
}

fn expect_never_hidden(tab: BrowserTab) {
  for _ in 0..14 {
    expect not is_printing(tab)
    expect_in_view(tab, phone)
    wait(100ms)
  }
}

test "printing doesn't hide the letter from a friend who starts at once" {
  set_time_limit(120s)
  tab = open_poster()
  expect is_printing(tab)
  tab.tap("Let a friend try")
  expect_never_hidden(tab)
}

test "printing doesn't hide a friend's letter when the poster comes back from a small window" {
  set_time_limit(120s)
  tab = open_poster()
  tab.tap("Let a friend try")
  for _ in 0..12 { answer(tab, "k") }

  tab.resize(844, 260)
  wait(100ms)
  expect not tab.is_visible(css("#poster"))
  tab.resize(phone.width, phone.height)
  wait(100ms)
  expect_never_hidden(tab)
}

const page_styles: [u8] = embed "../style.css"
const wall_styles: [u8] = embed "wall.css"
const desk_styles: [u8] = embed "desk.css"
const sheet_styles: [u8] = embed "sheet.css"

// A page test finishes any CSS animation before it looks, so one could hide a letter unnoticed.
test "the styles around a letter have no animations" {
  for styles in [page_styles, wall_styles, desk_styles, sheet_styles] {
    expect not styles.contains("animation") and not styles.contains("transition")
  }
}
