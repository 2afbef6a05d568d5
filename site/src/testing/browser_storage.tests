// Opens the page with answers already saved, and reads back what it saves.
import json
import test_tabs { BrowserTab, open_blank_tab, wait }
import ../reading { Answer }
import ../sitting { Sitting }
import ./windows { Glass, laptop }

pub fn key_of(number: Int) -> Text {
  if number == 1 { "sitting" } else { "sitting-{number}" }
}

// Opens the page with these readers in the drawer, numbered from 1.
pub fn open_with(sittings: [Sitting], open: Int = 1, glass: Glass = laptop) -> BrowserTab {
  tab = open_blank_tab()
  tab.resize(glass.width, glass.height)
  for i, saved in sittings { tab.store(:local, key_of(i + 1), json.encode(saved)) }

  tab.store(:local, "open-reader", "{open}")
  tab.visit("/")
  wait(100ms)
  tab
}

// Opens the page as someone who has already given these answers.
pub fn return_with(answers: [Answer]) -> BrowserTab {
  tab = open_blank_tab()
  save_and_visit(tab, answers)
  tab
}

// Opens the page in a window of this size, on a touch screen, with these answers already given.
pub fn open_on_phone(glass: Glass, answers: [Answer]) -> BrowserTab {
  tab = open_blank_tab()
  tab.add_touch_screen()
  tab.resize(glass.width, glass.height)
  save_and_visit(tab, answers)
  wait(100ms)
  tab
}

fn save_and_visit(tab: BrowserTab, answers: [Answer]) {
  var saved = Sitting()
  for given in answers { saved.record(given) }

  tab.store(:local, "sitting", json.encode(saved))
  tab.visit("/")
}

pub fn saved_sitting(tab: BrowserTab, number: Int) -> Sitting? {
  saved = json.decode<Sitting>(try tab.stored(:local, key_of(number)))
  if saved.is_vacant { none } else { saved }
}

// Those of reader 1.
pub fn saved_answers(tab: BrowserTab) -> List<Answer> {
  saved_sitting(tab, 1)?.answers else panic("reader 1 has been saved")
}

// All that the browser keeps.
pub fn all_saved(tab: BrowserTab) -> List<(Text, Text?)> {
  tab.stored_keys(:local).map(key => (key, tab.stored(:local, key)))
}
