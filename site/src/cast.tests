// Some readers, and helpers with which a page test puts them in the drawer.
import json
import test_tabs { BrowserTab, css, open_blank_tab, role, wait }
import ./helpers { sitting_that_reads_to }
import ./letters { Choices }
import ./looking { Glass, answer, letter_on_sheet, other_than, press, probe_on_sheet }
import ./reading { Answer }
import ./sitting { Sitting }

pub const laptop = Glass { width: 1280, height: 900 }

// The answers of someone who reads as far as these sheets, from Billboard down.
pub fn ann() -> List<Answer> { sitting_that_reads_to([14, 14, 14, 14, 12, 10, 8, 4]) }
pub fn bob() -> List<Answer> { sitting_that_reads_to([15, 15, 15, 15, 13, 11, 9, 5]) }
pub fn cy() -> List<Answer> { sitting_that_reads_to([17, 17, 17, 14, 12, 8, 5, 2]) }
pub fn glasses_off() -> List<Answer> { sitting_that_reads_to([14, 14, 13, 11, 8, 4, 0, 0]) }

// Names of different lengths get different ids.
pub fn reader(
  name: Str,
  answers: [Answer],
  answered: Int = 40,
  choices: Choices = :ten,
) -> Sitting {
  var made = Sitting.begin(name.size, name, [])
  for given in answers[..answered] { made.record(given) }

  made.offer(choices)
  made
}

pub fn key_of(number: Int) -> Text {
  if number == 1 { "sitting" } else { "sitting-{number}" }
}

// Opens the page with these readers in the drawer, numbered from 1.
pub fn open_with(sittings: [Sitting], open: Int = 1, glass: Glass = laptop) -> BrowserTab {
  tab = open_blank_tab()
  tab.resize(glass.width, glass.height)
  for i, saved in sittings { tab.store(:local, key_of(i + 1), json.encode(saved)) }

  tab.store(:local, "open-reader", "{open}")
  tab.visit("/")
  wait(100ms)
  tab
}

pub fn saved_sitting(tab: BrowserTab, number: Int) -> Sitting? {
  saved = json.decode<Sitting>(try tab.stored(:local, key_of(number)))
  if saved.is_vacant { none } else { saved }
}

// All that the browser keeps.
pub fn all_saved(tab: BrowserTab) -> List<(Text, Text?)> {
  tab.stored_keys(:local).map(key => (key, tab.stored(:local, key)))
}

pub fn count(tab: BrowserTab) -> Text { tab.texts(css("#count"))[0] }

pub fn headline(tab: BrowserTab) -> Text { tab.texts(css(".outcome h2"))[0] }

pub fn column(tab: BrowserTab, number: Int) -> List<Text> {
  tab.texts(css("tbody tr > :nth-child({number})"))
}

// Names this many letters, and is right just as far as these sheets.
pub fn read_to(tab: BrowserTab, sheets: [Int], letters: Int) {
  for _ in 0..letters {
    (probe, letter) = (probe_on_sheet(tab), letter_on_sheet(tab))
    answer(
      tab,
      (if probe.sheet <= sheets[Int(probe.size)] { letter } else { other_than(letter) }).name,
    )
  }
}

fn pull_out_drawer(tab: BrowserTab) {
  if not tab.is_visible(css(".roster")) { press(tab, "Readers") }
}

// The rows of the drawer, which this leaves out.
pub fn listed(tab: BrowserTab) -> List<Text> {
  pull_out_drawer(tab)
  (numbers, names) = (tab.texts(css(".place")), tab.texts(css(".who strong")))
  standings = tab.texts(css(".who span"))
  List.filled_by(numbers.size, i => "{numbers[i]}. {names[i]}: {standings[i]}")
}

pub fn open_reader(tab: BrowserTab, label: Str) {
  pull_out_drawer(tab)
  press(tab, "Open {label}")
}

pub fn add_reader(tab: BrowserTab, name: Str) {
  pull_out_drawer(tab)
  press(tab, "New reader")
  give_name(tab, name)
}

pub fn give_name(tab: BrowserTab, name: Str) {
  tab.type("Name", name)
  press(tab, "Add reader")
}

pub fn remove_reader(tab: BrowserTab, label: Str, reply: Str = "Remove") {
  pull_out_drawer(tab)
  press(tab, "Remove {label}")
  expect tab.is_visible("Remove {label}?")
  press(tab, reply)
}

// Ann, and seven others who have each got a little further than the last.
pub fn eight_readers() -> List<Sitting> {
  answers = ann()
  others = ["Bob", "Cy", "Di", "Ed", "Flo", "Gus", "Hal"]
  [reader("Ann", answers)] + List.filled_by(7, i => reader(others[i], answers, answered: i + 1))
}

pub fn compare_with(tab: BrowserTab, label: Str) {
  press(tab, "Compare with")
  press(tab, role(:menuitem, label))
}
