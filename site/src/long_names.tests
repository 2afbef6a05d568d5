// The drawer at its fullest, with the longest names, in the smallest windows.
import test_tabs { BrowserTab, css, wait }
import ./testing/browser_storage { open_with }
import ./testing/page_words { headline }
import ./testing/samples { ann, cy, glasses_off, reader }
import ./testing/user_steps { compare_with, open_reader, press, remove_reader }
import ./testing/windows { Glass, expect_in_view }

with test_tabs

const ws = "WWWWWWWWWWWWWWWWWWWW"
const narrow_window = Glass { width: 320, height: 540 }

// The first three are finished.
fn full_drawer(glass: Glass) -> BrowserTab {
  finished = [reader(ws, ann()), reader(ws, cy()), reader(ws, glasses_off())]
  open_with(finished[..] + List.filled(5, reader(ws, ann(), answered: 29)), glass: glass)
}

fn expect_no_wider(tab: BrowserTab, glass: Glass, selector: Str) {
  boxes = tab.bounding_boxes(css(selector))
  expect not boxes.is_empty() and not tab.overflows_horizontally(css("html, {selector}"))
  for box in boxes {
    expect box.x >= 0.0 and box.x + box.width <= F64(glass.width)
  }
}

test "the drawer, its question and the list to compare with need no scrolling sideways" {
  set_time_limit(120s)
  glass = each(narrow_window, Glass { width: 280, height: 480 })
  tab = full_drawer(glass)
  press(tab, "Compare with")
  expect_no_wider(tab, glass, "[role=menu], [role=menuitem]")
  tab.press("escape")
  press(tab, "Readers")
  expect_no_wider(tab, glass, ".roster, .roster li, .who, .roster button")
  press(tab, "Remove {ws} (8)")
  expect_no_wider(tab, glass, "dialog.confirm")
}

test "at any width, all of a comparison shows without scrolling sideways" {
  set_time_limit(120s)
  tab = full_drawer(narrow_window)
  compare_with(tab, "{ws} (2)")
  expect headline(tab) == "{ws} (1) saw further at 2 sizes, and {ws} (2) at 3"
  if each(false, true) { compare_with(tab, "{ws} (3)") }
  for width in [280, 305, 320, 389, 390, 520, 521, 640, 641, 700, 1036, 1280] {
    glass = Glass { width, height: 540 }
    tab.resize(width, 540)
    wait(100ms)
    expect_no_wider(tab, glass, ".outcome h2, .report h2, .chart, .figures, .data-table, td")
    expect_no_wider(tab, glass, "th:not(:nth-child(6))")
    expect tab.bounding_boxes(css(".unbroken")).all(word => word.height < 20.0)
  }
}

test "on leaving the drawer, the letter and the keys are in view" {
  set_time_limit(120s)
  glass = each(narrow_window, Glass { width: 280, height: 480 }, Glass { width: 480, height: 304 })
  tab = full_drawer(glass)
  open_reader(tab, "{ws} (8)")
  expect_in_view(tab, glass)
  press(tab, "Readers")
  press(tab, "Close")
  expect_in_view(tab, glass)
  open_reader(tab, "{ws} (4)")
  expect_in_view(tab, glass)
  remove_reader(tab, "{ws} (8)")
  tab.press("escape")
  wait(100ms)
  expect_in_view(tab, glass)

  // So are a friend's.
  open_reader(tab, "{ws} (1)")
  for label in ["Let a friend try", "Readers", "Close"] { press(tab, label) }

  expect_in_view(tab, glass)
}
