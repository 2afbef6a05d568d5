// Helpers with which a page test reads letters off a canvas, as a person with perfect sight would.
import json
import test_tabs { BrowserTab, css, open_blank_tab, wait }
import ./carbons { Color, InkedSheet }
import ./letters { Letter }
import ./player
import ./reading { Answer, Probe }
import ./sitting { Sitting }
import ./sizes { TypeSize }
import ./stencil { Side, Stencil }

// This asks about the pixel's middle, since its corner may be rounded into the pixel before it.
pub fn color_at(tab: BrowserTab, canvas: Str, x: Int, y: Int) -> Color {
  found = tab.color_at(css(canvas), F64(x) + 0.5, F64(y) + 0.5)
  Color { red: u8(found.r), green: u8(found.g), blue: u8(found.b) }
}

// Finds the letter by looking at pixels that tell the ten apart. It fails unless they have exactly
// the colors of some letter of this size from this sheet.
pub fn letter_at(tab: BrowserTab, canvas: Str, probe: Probe, x: Int, y: Int) -> Letter {
  side = Side(probe.size.height)
  var left = Letter.all.map(letter => (letter, Stencil(letter, side).print(probe.sheet)))
  for i in 0..side * side {
    if left.any(((_, colors)) => colors[i] != left[0].1[i]) {
      seen = color_at(tab, canvas, x + i % side, y + i / side)
      left.retain(((_, colors)) => colors[i] == seen)
    }
  }

  expect left.size == 1
  (letter, colors) = left[0]
  darkest = colors.min_by(color => color.red) else panic("a letter has pixels")
  at = colors.find(darkest) else panic("it's one of them")
  expect color_at(tab, canvas, x + at % side, y + at / side) == darkest
  letter
}

// The size and the sheet that the paper's heading names.
pub fn probe_on_sheet(tab: BrowserTab) -> Probe {
  number = tab.texts(css("#sheet-number"))[0].replace("Carbon no. ", "")
  probe_named(tab.texts(css("#sheet-size"))[0], number)
}

pub fn probe_named(label: Str, number: Str) -> Probe {
  Probe {
    size: TypeSize.all.first_where(size => size.label == label) else panic("no such size"),
    sheet: InkedSheet(number.to_int() else panic("no such sheet")),
  }
}

pub fn letter_on_sheet(tab: BrowserTab) -> Letter {
  probe = probe_on_sheet(tab)
  letter_at(tab, "#sheet", probe, (640 - probe.size.height) / 2, (340 - probe.size.height) / 2)
}

pub fn other_than(letter: Letter) -> Letter {
  if letter == :o { :z } else { :o }
}

// Presses a key, and waits for the next letter.
pub fn answer(tab: BrowserTab, key: Str) {
  tab.press(key)
  wait(player.feed_time + 50ms)
}

// Opens the page as someone who has already given these answers.
pub fn return_with(answers: [Answer]) -> BrowserTab {
  var saved = Sitting()
  for given in answers { saved.record(given) }

  tab = open_blank_tab()
  tab.store(:local, "sitting", json.encode(saved))
  tab.visit("/")
  tab
}
