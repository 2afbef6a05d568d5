// What a person does on the page.
import test_tabs { BrowserTab, css, role, wait }
import ../player
import ../poster { Piece }
import ../reading { Answer, Probe, Question }
import ../tries { Attempt }
import ./browser_storage { open_with }
import ./page_words { probe_on_sheet }
import ./pixels { letter_on_sheet, pointed_at, pointer_position }
import ./samples { other_than, reads, unsigned }
import ./windows { Glass, laptop }

// Presses a key, and waits for the next letter.
pub fn answer(tab: BrowserTab, key: Str) {
  tab.press(key)
  wait(player.feed_time + 50ms)
}

// Taps a key, and waits for the next letter.
pub fn tap_answer(tab: BrowserTab, key: Str) {
  tab.tap(key)
  wait(player.feed_time + 50ms)
}

// The wait is long enough that the next press isn't taken for the second half of a double one.
pub fn press(tab: BrowserTab, label: Str) {
  tab.click(label)
  wait(600ms)
}

// Names this many letters, and is right just as far as this sight goes.
pub fn read_to(tab: BrowserTab, sight: [Int], letters: Int) {
  for _ in 0..letters {
    (probe, letter) = (probe_on_sheet(tab), letter_on_sheet(tab))
    answer(tab, (if reads(sight, probe) { letter } else { other_than(letter) }).name)
  }
}

// Opens the poster for these answers, and hands the screen to a friend.
pub fn hand_over(answers: [Answer], glass: Glass = laptop) -> BrowserTab {
  tab = open_with([unsigned(answers)], glass: glass)
  press(tab, "Let a friend try")
  tab
}

// Plays the rest of a friend's try. `gets_right` is also told how many letters of that line came
// before.
pub fn read_poster(tab: BrowserTab, gets_right: fn(Probe, Int) -> Bool) -> List<Attempt> {
  var attempts = List<Attempt>()
  while tab.is_visible(css("#pointer")) {
    ((probe, letter), (x, y)) = (pointed_at(tab), pointer_position(tab))
    earlier = attempts.count(attempt => attempt.piece.y == y)
    named = if gets_right(probe, earlier) { letter } else { other_than(letter) }
    question = Question { probe, letter, choices: :ten }
    attempts.push(Attempt { piece: Piece { question, x, y }, named })
    answer(tab, named.name)
  }

  attempts
}

// The browser makes the picture in real time, which `becomes_true` would skip past in three looks.
pub fn save_poster(tab: BrowserTab) {
  before = tab.downloads().size
  tab.click("Save")
  for _ in 0..1000 {
    if tab.downloads().size == before { wait(10ms) } else { break }
  }

  expect tab.downloads().size == before + 1
}

fn pull_out_drawer(tab: BrowserTab) {
  if not tab.is_visible(css(".roster")) { press(tab, "Readers") }
}

// The rows of the drawer, which this leaves out.
pub fn listed(tab: BrowserTab) -> List<Text> {
  pull_out_drawer(tab)
  (numbers, names) = (tab.texts(css(".place")), tab.texts(css(".who strong")))
  standings = tab.texts(css(".who span"))
  List.filled_by(numbers.size, i => "{numbers[i]}. {names[i]}: {standings[i]}")
}

pub fn open_reader(tab: BrowserTab, label: Str) {
  pull_out_drawer(tab)
  press(tab, "Open {label}")
}

pub fn add_reader(tab: BrowserTab, name: Str) {
  pull_out_drawer(tab)
  press(tab, "New reader")
  give_name(tab, name)
}

pub fn give_name(tab: BrowserTab, name: Str) {
  tab.type("Name", name)
  press(tab, "Add reader")
}

pub fn remove_reader(tab: BrowserTab, label: Str, reply: Str = "Remove") {
  pull_out_drawer(tab)
  press(tab, "Remove {label}")
  expect tab.is_visible("Remove {label}?")
  press(tab, reply)
}

pub fn compare_with(tab: BrowserTab, label: Str) {
  press(tab, "Compare with")
  press(tab, role(:menuitem, label))
}
