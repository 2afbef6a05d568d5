// Opens the page with answers already saved, and reads back what it saves.
import json
import test_tabs { BrowserTab, open_blank_tab, wait }
import ../reading { Answer }
import ../sitting { Sitting }
import ./windows { Glass, laptop }

pub fn key_of(number: Int) -> Text {
  if number == 1 { "sitting" } else { "sitting-{number}" }
}

// Opens the page with these readers in the drawer, numbered from 1. `open` is who was opened last.
pub fn open_with(sittings: [Sitting], open: Int? = none, glass: Glass = laptop) -> BrowserTab {
  open_with_text(sittings.map(saved => json.encode(saved)), open: open, glass: glass)
}

// The same, for sittings that this build wouldn't have written.
pub fn open_with_text(sittings: [Text], open: Int? = none, glass: Glass = laptop) -> BrowserTab {
  tab = open_blank_tab()
  if glass.has_touch { tab.add_touch_screen() }
  tab.resize(glass.width, glass.height)
  for i, saved in sittings { tab.store(:local, key_of(i + 1), saved) }

  if open is some(number) { tab.store(:local, "open-reader", "{number}") }
  tab.visit("/")
  wait(100ms)
  tab
}

// A sitting as it was saved before there was a drawer.
pub fn older_text(answers: [Answer], length: Int, name: Str = "") -> Text {
  "\{\"answers\":{json.encode(copy answers)},\"length\":{length},\"name\":\"{name}\"}"
}

pub fn saved_sitting(tab: BrowserTab, number: Int) -> Sitting? {
  saved = json.decode<Sitting>(try tab.stored(:local, key_of(number)))
  if saved.is_vacant { none } else { saved }
}

// Those of reader 1.
pub fn saved_answers(tab: BrowserTab) -> List<Answer> {
  saved_sitting(tab, 1)?.answers else panic("reader 1 has been saved")
}

// All that the browser keeps.
pub fn all_saved(tab: BrowserTab) -> List<(Text, Text?)> {
  tab.stored_keys(:local).map(key => (key, tab.stored(:local, key)))
}
