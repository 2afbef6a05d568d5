// Reads what the page says.
import test_tabs { BrowserTab, css }
import ../carbons { InkedSheet }
import ../reading { Probe }
import ../sizes { TypeSize }

pub fn count(tab: BrowserTab) -> Text { tab.texts(css("#count"))[0] }

pub fn headline(tab: BrowserTab) -> Text { tab.texts(css(".outcome h2"))[0] }

pub fn column(tab: BrowserTab, number: Int) -> List<Text> {
  tab.texts(css("tbody tr > :nth-child({number})"))
}

// The size and the sheet that the paper's heading names.
pub fn probe_on_sheet(tab: BrowserTab) -> Probe {
  number = tab.texts(css("#sheet-number"))[0].replace("Carbon no. ", "")
  probe_named(tab.texts(css("#sheet-size"))[0], number)
}

pub fn probe_named(label: Str, number: Str) -> Probe {
  Probe {
    size: TypeSize.all.first_where(size => size.label == label) else panic("no such size"),
    sheet: InkedSheet(number.to_int() else panic("no such sheet")),
  }
}
