// Windows to open the page in, and what's in view in one.
import test_tabs { BoundingBox, BrowserTab, css, wait }

pub data Glass { width: Int, height: Int, has_touch: Bool = false }

pub fn touch_screen(width: Int, height: Int) -> Glass { Glass { width, height, has_touch: true } }

pub const laptop = Glass { width: 1280, height: 900 }
pub const phone = touch_screen(390, 664)
pub const too_low = touch_screen(844, 260)

pub fn resize(tab: BrowserTab, glass: Glass) {
  tab.resize(glass.width, glass.height)
  wait(100ms)
}

// Fails unless the whole letter, that many keys and the guess button are on the screen, uncovered.
pub fn expect_in_view(tab: BrowserTab, glass: Glass, letters: Int = 10) {
  keys = tab.bounding_boxes(css(".key, .space-bar"))
  expect keys.size == letters + 1
  for key in keys {
    expect is_within(key, glass) and key.width >= 36.0 and key.height >= 36.0
  }

  // Nothing lies over the keys, from the middle of the first to the middle of the guess button.
  (first, last) = (keys[0], keys[letters])
  (x, y) = (first.x + first.width / 2.0, first.y + first.height / 2.0)
  (width, height) = (last.x + last.width / 2.0 - x, last.y + last.height / 2.0 - y)
  expect_shown(tab, glass, ".keys", BoundingBox { x, y, width, height })
  if tab.is_visible(css("#poster")) {
    expect_poster_letter_shown(tab, glass)
  } else {
    expect_sheet_letter_shown(tab, glass)
  }
}

// The arrow takes the 20 pixels below the letter.
fn expect_poster_letter_shown(tab: BrowserTab, glass: Glass) {
  letter = tab.bounding_box(css("#pointer"))
  with_arrow = BoundingBox { ..letter, height: letter.height + 20.0 }
  expect is_within(with_arrow, glass) and not with_arrow.overlaps(tab.bounding_box(css(".dock")))
  expect_shown(tab, glass, "#pointer", letter)
}

// Any letter could come next, so this looks at the square of the largest, which holds the rest.
fn expect_sheet_letter_shown(tab: BrowserTab, glass: Glass) {
  sheet = tab.bounding_box(css("#sheet"))
  expect sheet.width == 640.0 and sheet.height == 340.0
  expect tab.is_visible(css("#sheet-size"))
  letter = BoundingBox { x: sheet.x + 180.0, y: sheet.y + 30.0, width: 280.0, height: 280.0 }
  expect_shown(tab, glass, "#crop", letter)
}

// Pointing at a corner of this part of the element fails if it's cropped or covered there.
fn expect_shown(tab: BrowserTab, glass: Glass, element: Str, part: BoundingBox) {
  whole = tab.bounding_box(css(element))
  expect is_within(part, glass)
  (left, top) = (part.x - whole.x, part.y - whole.y)
  tab.point_at(css(element), left + 0.5, top + 0.5)
  tab.point_at(css(element), left + part.width - 1.0, top + part.height - 1.0)

  // It would also scroll, if it had to.
  expect tab.bounding_box(css(element)) == whole
}

pub fn is_within(box: BoundingBox, glass: Glass) -> Bool {
  box.x >= 0.0
    and box.y >= 0.0
    and box.x + box.width <= F64(glass.width)
    and box.y + box.height <= F64(glass.height)
}
