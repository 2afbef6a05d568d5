// Helpers with which a page test reads letters off a canvas, as a person with perfect sight would.
import json
import test_tabs { BoundingBox, BrowserTab, css, open_blank_tab, wait }
import ./carbons { Color, InkedSheet }
import ./challenge { Attempt }
import ./letters { Letter }
import ./player
import ./poster { Piece }
import ./reading { Answer, Probe, Question }
import ./sitting { Sitting }
import ./sizes { TypeSize }
import ./stencil { Side, Stencil }

// This asks about the pixel's middle, since its corner may be rounded into the pixel before it.
pub fn color_at(tab: BrowserTab, canvas: Str, x: Int, y: Int) -> Color {
  found = tab.color_at(css(canvas), F64(x) + 0.5, F64(y) + 0.5)
  Color { red: u8(found.r), green: u8(found.g), blue: u8(found.b) }
}

pub fn is_green(tab: BrowserTab, x: Int, y: Int) -> Bool {
  color = color_at(tab, "#poster", x, y)
  Int(color.green) > Int(color.red) + 20 and color.green > color.blue
}

// Looks across the poster, at each of these distances below `top`. The pencil is two pixels wide.
pub fn has_green(tab: BrowserTab, top: Int, rows: [Int]) -> Bool {
  width = tab.bounding_box(css("#poster")).width.to_int_clamped()
  rows.any(row => List.filled_by(width / 2, i => 2 * i).any(x => is_green(tab, x, top + row)))
}

// Finds the letter by looking at pixels that tell the ten apart. It fails unless they have exactly
// the colors of some letter of this size from this sheet.
pub fn letter_at(tab: BrowserTab, canvas: Str, probe: Probe, x: Int, y: Int) -> Letter {
  side = Side(probe.size.height)
  var left = Letter.all.map(letter => (letter, Stencil(letter, side).print(probe.sheet)))
  for i in 0..side * side {
    if left.any(((_, colors)) => colors[i] != left[0].1[i]) {
      seen = color_at(tab, canvas, x + i % side, y + i / side)
      left.retain(((_, colors)) => colors[i] == seen)
    }
  }

  expect left.size == 1
  (letter, colors) = left[0]
  darkest = colors.min_by(color => color.red) else panic("a letter has pixels")
  at = colors.find(darkest) else panic("it's one of them")
  expect color_at(tab, canvas, x + at % side, y + at / side) == darkest
  letter
}

// The size and the sheet that the paper's heading names.
pub fn probe_on_sheet(tab: BrowserTab) -> Probe {
  number = tab.texts(css("#sheet-number"))[0].replace("Carbon no. ", "")
  probe_named(tab.texts(css("#sheet-size"))[0], number)
}

pub fn probe_named(label: Str, number: Str) -> Probe {
  Probe {
    size: TypeSize.all.first_where(size => size.label == label) else panic("no such size"),
    sheet: InkedSheet(number.to_int() else panic("no such sheet")),
  }
}

pub fn letter_on_sheet(tab: BrowserTab) -> Letter {
  probe = probe_on_sheet(tab)
  letter_at(tab, "#sheet", probe, (640 - probe.size.height) / 2, (340 - probe.size.height) / 2)
}

// This is on the keys whether there are ten or four.
pub fn other_than(letter: Letter) -> Letter {
  if letter == :o { :v } else { :o }
}

// Presses a key, and waits for the next letter.
pub fn answer(tab: BrowserTab, key: Str) {
  tab.press(key)
  wait(player.feed_time + 50ms)
}

// The wait is long enough that the next press isn't taken for the second half of a double one.
pub fn press(tab: BrowserTab, label: Str) {
  tab.click(label)
  wait(600ms)
}

// The size and sheet that the arrow says it's under, and the letter that's really there.
pub fn pointed_at(tab: BrowserTab) -> (Probe, Letter) {
  (label, number) = tab.name_of(css("#pointer")).cut_text(", carbon no. ")
  probe = probe_named(label, number else "")
  (x, y) = pointer_position(tab)
  (probe, letter_at(tab, "#poster", probe, x, y))
}

pub fn pointer_position(tab: BrowserTab) -> (Int, Int) {
  (arrow, sheet) = (tab.bounding_box(css("#pointer")), tab.bounding_box(css("#poster")))
  ((arrow.x - sheet.x).round().to_int_clamped(), (arrow.y - sheet.y).round().to_int_clamped())
}

// Plays the rest of a friend's try. `gets_right` is also told how many letters of that line came
// before.
pub fn read_poster(tab: BrowserTab, gets_right: fn(Probe, Int) -> Bool) -> List<Attempt> {
  var attempts = List<Attempt>()
  while tab.is_visible(css("#pointer")) {
    ((probe, letter), (x, y)) = (pointed_at(tab), pointer_position(tab))
    earlier = attempts.count(attempt => attempt.piece.y == y)
    named = if gets_right(probe, earlier) { letter } else { other_than(letter) }
    question = Question { probe, letter, choices: :ten }
    attempts.push(Attempt { piece: Piece { question, x, y }, named })
    answer(tab, named.name)
  }

  attempts
}

// The browser makes the picture in real time, which `becomes_true` would skip past in three looks.
pub fn save_poster(tab: BrowserTab) {
  before = tab.downloads().size
  tab.click("Save")
  for _ in 0..1000 {
    if tab.downloads().size == before { wait(10ms) } else { break }
  }

  expect tab.downloads().size == before + 1
}

// Opens the page as someone who has already given these answers.
pub fn return_with(answers: [Answer]) -> BrowserTab {
  tab = open_blank_tab()
  save_and_visit(tab, answers)
  tab
}

fn save_and_visit(tab: BrowserTab, answers: [Answer]) {
  var saved = Sitting()
  for given in answers { saved.record(given) }

  tab.store(:local, "sitting", json.encode(saved))
  tab.visit("/")
}

pub data Glass { width: Int, height: Int }

// Opens the page in a window of this size, on a touch screen, with these answers already given.
pub fn open_on_phone(glass: Glass, answers: [Answer]) -> BrowserTab {
  tab = open_blank_tab()
  tab.add_touch_screen()
  tab.resize(glass.width, glass.height)
  save_and_visit(tab, answers)
  wait(100ms)
  tab
}

// Fails unless the whole letter, that many keys and the guess button are on the screen, uncovered.
pub fn expect_in_view(tab: BrowserTab, glass: Glass, letters: Int = 10) {
  keys = tab.bounding_boxes(css(".key, .space-bar"))
  expect keys.size == letters + 1
  for key in keys {
    expect is_within(key, glass) and key.width >= 36.0 and key.height >= 36.0
  }

  // Nothing lies over the keys, from the middle of the first to the middle of the guess button.
  (first, last) = (keys[0], keys[letters])
  (x, y) = (first.x + first.width / 2.0, first.y + first.height / 2.0)
  (width, height) = (last.x + last.width / 2.0 - x, last.y + last.height / 2.0 - y)
  expect_shown(tab, glass, ".keys", BoundingBox { x, y, width, height })
  if tab.is_visible(css("#poster")) {
    expect_poster_letter_shown(tab, glass)
  } else {
    expect_sheet_letter_shown(tab, glass)
  }
}

// The arrow takes the 20 pixels below the letter.
fn expect_poster_letter_shown(tab: BrowserTab, glass: Glass) {
  letter = tab.bounding_box(css("#pointer"))
  with_arrow = BoundingBox { ..letter, height: letter.height + 20.0 }
  expect is_within(with_arrow, glass) and not with_arrow.overlaps(tab.bounding_box(css(".dock")))
  expect_shown(tab, glass, "#pointer", letter)
}

// Any letter could come next, so this looks at the square of the largest, which holds the rest.
fn expect_sheet_letter_shown(tab: BrowserTab, glass: Glass) {
  sheet = tab.bounding_box(css("#sheet"))
  expect sheet.width == 640.0 and sheet.height == 340.0
  expect tab.is_visible(css("#sheet-size"))
  letter = BoundingBox { x: sheet.x + 180.0, y: sheet.y + 30.0, width: 280.0, height: 280.0 }
  expect_shown(tab, glass, "#crop", letter)
}

// Pointing at a corner of this part of the element fails if it's cropped or covered there.
fn expect_shown(tab: BrowserTab, glass: Glass, element: Str, part: BoundingBox) {
  whole = tab.bounding_box(css(element))
  expect is_within(part, glass)
  (left, top) = (part.x - whole.x, part.y - whole.y)
  tab.point_at(css(element), left + 0.5, top + 0.5)
  tab.point_at(css(element), left + part.width - 1.0, top + part.height - 1.0)

  // It would also scroll, if it had to.
  expect tab.bounding_box(css(element)) == whole
}

pub fn is_within(box: BoundingBox, glass: Glass) -> Bool {
  box.x >= 0.0
    and box.y >= 0.0
    and box.x + box.width <= F64(glass.width)
    and box.y + box.height <= F64(glass.height)
}

// Taps a key, and waits for the next letter.
pub fn tap_answer(tab: BrowserTab, key: Str) {
  tab.tap(key)
  wait(player.feed_time + 50ms)
}
