// Reads letters and pencil lines off a canvas, as a person with perfect sight would.
import test_tabs { BrowserTab, css }
import ../carbons { Color }
import ../letters { Letter }
import ../poster
import ../reading { Probe }
import ../sizes { TypeSize }
import ../stencil { Side, Stencil }
import ./page_words { probe_named, probe_on_sheet }

// This asks about the pixel's middle, since its corner may be rounded into the pixel before it.
pub fn color_at(tab: BrowserTab, canvas: Str, x: Int, y: Int) -> Color {
  found = tab.color_at(css(canvas), F64(x) + 0.5, F64(y) + 0.5)
  Color { red: u8(found.r), green: u8(found.g), blue: u8(found.b) }
}

pub fn is_green(tab: BrowserTab, x: Int, y: Int) -> Bool {
  color = color_at(tab, "#poster", x, y)
  Int(color.green) > Int(color.red) + 20 and color.green > color.blue
}

// Looks across the poster, at each of these distances below `top`. The pencil is two pixels wide.
pub fn has_green(tab: BrowserTab, top: Int, rows: [Int]) -> Bool {
  width = tab.bounding_box(css("#poster")).width.to_int_clamped()
  rows.any(row => List.filled_by(width / 2, i => 2 * i).any(x => is_green(tab, x, top + row)))
}

// Whether a green curve crosses this line here. The pixels are far enough apart to meet a dash.
pub fn has_dash_at(tab: BrowserTab, x: Int, size: TypeSize) -> Bool {
  middle = poster.top_of(size) + size.height / 2
  [-3, 0, 3].any(down => [-2, 0, 2].any(across => is_green(tab, x + across, middle + down)))
}

// Finds the letter by looking at pixels that tell the ten apart. It fails unless they have exactly
// the colors of some letter of this size from this sheet.
pub fn letter_at(tab: BrowserTab, canvas: Str, probe: Probe, x: Int, y: Int) -> Letter {
  side = Side(probe.size.height)
  var left = Letter.all.map(letter => (letter, Stencil(letter, side).print(probe.sheet)))
  for i in 0..side * side {
    if left.any(((_, colors)) => colors[i] != left[0].1[i]) {
      seen = color_at(tab, canvas, x + i % side, y + i / side)
      left.retain(((_, colors)) => colors[i] == seen)
    }
  }

  expect left.size == 1
  (letter, colors) = left[0]
  darkest = colors.min_by(color => color.red) else panic("a letter has pixels")
  at = colors.find(darkest) else panic("it's one of them")
  expect color_at(tab, canvas, x + at % side, y + at / side) == darkest
  letter
}

pub fn letter_on_sheet(tab: BrowserTab) -> Letter {
  probe = probe_on_sheet(tab)
  letter_at(tab, "#sheet", probe, (640 - probe.size.height) / 2, (340 - probe.size.height) / 2)
}

// The size and sheet that the arrow says it's under, and the letter that's really there.
pub fn pointed_at(tab: BrowserTab) -> (Probe, Letter) {
  (label, number) = tab.name_of(css("#pointer")).cut_text(", carbon no. ")
  probe = probe_named(label, number else "")
  (x, y) = pointer_position(tab)
  (probe, letter_at(tab, "#poster", probe, x, y))
}

pub fn pointer_position(tab: BrowserTab) -> (Int, Int) {
  (arrow, canvas) = (tab.bounding_box(css("#pointer")), tab.bounding_box(css("#poster")))
  ((arrow.x - canvas.x).round().to_int_clamped(), (arrow.y - canvas.y).round().to_int_clamped())
}
