// Reads what the page says.
import test_tabs { BrowserTab, css }
import ../carbons { InkedSheet }
import ../reading { Probe }
import ../sizes { TypeSize }

pub const sharpen_it = "Sharpen it with 10 more letters"
pub const anns_result = "Your last legible carbon is no. 14"
pub const friends_loss = "Your friend’s answers will be thrown away."
pub const drawer_is_full = "The drawer is full, with eight readers. Remove one to add another."

pub const to_undo_pinch = "Zoom back out, to see the letter at its true size."
pub const to_zoom_in = "Zoom in, to make room for the smallest letters."

pub const to_make_room =
  "Turn your phone upright or enlarge the window, to make room for the letters."

fn only_text(tab: BrowserTab, selector: Str) -> Text {
  texts = tab.texts(css(selector))
  expect texts.size == 1
  texts[0]
}

pub fn count(tab: BrowserTab) -> Text { only_text(tab, "#count") }

pub fn headline(tab: BrowserTab) -> Text { only_text(tab, ".outcome h2") }

// What the page is asking for before it goes on, if anything.
pub fn request(tab: BrowserTab) -> Text? { tab.texts(css("#request")).first() }

// What's said above the keys, such as whether the last letter was right.
pub fn verdict(tab: BrowserTab) -> Text { only_text(tab, ".verdict") }

// The cells of the result's table, whose columns are numbered from 1.
pub fn column(tab: BrowserTab, number: Int) -> List<Text> {
  tab.texts(css("tbody tr > :nth-child({number})"))
}

// How the table writes a sheet.
pub fn as_figure(sheet: Int) -> Text {
  if sheet == 0 { "none" } else { "{sheet}" }
}

pub fn as_figures(sheets: [Int]) -> List<Text> { sheets.map(as_figure) }

// The size and the sheet that the paper's heading names.
pub fn probe_on_sheet(tab: BrowserTab) -> Probe {
  number = tab.texts(css("#sheet-number"))[0].replace("Carbon no. ", "")
  probe_named(tab.texts(css("#sheet-size"))[0], number)
}

pub fn probe_named(label: Str, number: Str) -> Probe {
  Probe {
    size: TypeSize.all.first_where(size => size.label == label) else panic("no such size"),
    sheet: InkedSheet(number.to_int() else panic("no such sheet")),
  }
}
