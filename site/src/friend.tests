import test_tabs { BrowserTab, css, open_tab, wait }
import ./carbons { InkedSheet }
import ./estimate { Estimate }
import ./reading { Answer, Probe }
import ./sizes { TypeSize }
import ./testing/browser_storage { open_with }
import ./testing/page_words { as_figures, column, count, headline }
import ./testing/pixels { color_at, letter_at, pointed_at, pointer_position }
import ./testing/samples { answers_with_edges, other_than, sample_answers, sample_edges, unsigned }
import ./testing/user_steps { answer, hand_over, read_poster }

with test_tabs

// Plays as a friend who reads every sheet up to this one, and no others.
fn read_up_to(tab: BrowserTab, last_sheet: Int) -> List<Answer> {
  read_poster(tab, (probe, _) => probe.sheet <= last_sheet).map(attempt => attempt.answer())
}

// The Friend column, without its likely ranges.
fn friends_edges(tab: BrowserTab) -> List<Text> {
  column(tab, 5).map(figures => copy figures.cut_text(" (").0)
}

fn has_green_pencil_at(tab: BrowserTab, x: Int, size: TypeSize) -> Bool {
  middle = poster.top_of(size) + size.height / 2
  List.filled_by(9, i => color_at(tab, "#poster", x, middle - 4 + i)).any(color => color.red < 100)
}

test "a friend who reads further gets their score, a curve and a column of the table" {
  set_time_limit(120s)
  tab = hand_over(sample_answers())
  expect count(tab) == "Letter 1 of 22"
  answers = read_up_to(tab, 15)
  right = answers.count(given => given.named == given.shown)
  theirs = TypeSize.all.map(size => Estimate(answers).edge(size).sheet)
  expect tab.texts(css("#summary"))
    == ["Your friend named {right} of 22 letters. Luck alone would get 2.2."]
  expect headline(tab).starts_with("Your friend saw further at ")
  expect column(tab, 2) == as_figures(sample_edges)
  expect friends_edges(tab) == as_figures(theirs)

  // Their curve passes five pixels after the last Canon letter that they can read.
  line = poster.Poster(Estimate(sample_answers()), 1080, 0).lines[3]
  last = line.pieces.last_where(piece => piece.question.probe.sheet <= theirs[3]) else panic("none")
  expect has_green_pencil_at(tab, last.x + 56 + 5, :canon)
}

test "on a phone, a friend's curve passes before a large letter that they can't read" {
  set_time_limit(120s)
  tab = open_with([unsigned(sample_answers())])
  tab.resize(390, 800)
  tab.click("Let a friend try")
  wait(100ms)

  // They guess the Placard letter, so their curve is on that line, but it looks like luck.
  _ = read_poster(tab, (probe, _) => probe.size == :placard or probe.sheet <= 4)

  // The Placard line is one letter from sheet 13, which begins at 68. The red pencil is at 248.
  theirs = friends_edges(tab)[1].to_int() else 0
  expect 1 <= theirs < 13
  expect not has_green_pencil_at(tab, 248, :placard)
  expect List.filled_by(68, x => has_green_pencil_at(tab, x, :placard)).has(true)
}

test "a try counts up to the number that it states, and then ends, even with lines of one letter" {
  set_time_limit(120s)
  (width, length) = each((1280, 2 + 2 + 6 * 3), (320, 1 + 1 + 1 + 2 + 4 * 3))
  tab = open_with([unsigned(sample_answers())])
  tab.resize(width, 800)
  saved = tab.stored(:local, "sitting")
  tab.click("Let a friend try")
  for number in 1..=length {
    expect count(tab) == "Letter {number} of {length}"
    answer(tab, "k")
  }

  expect tab.has_text(css("#summary"), " of {length} letters.")
  answer(tab, "k")
  expect tab.has_text(css("#summary"), " of {length} letters.")
  expect tab.stored(:local, "sitting") == saved and tab.stored_keys(:local) == ["sitting"]
}

test "each letter that a friend was asked gets a tick or a cross" {
  set_time_limit(120s)
  tab = hand_over(sample_answers())
  (x, y) = pointer_position(tab)
  is_right = each(true, false)
  letter = pointed_at(tab).1
  answer(tab, if is_right { letter.name } else { other_than(letter).name })
  while tab.is_visible(css("#pointer")) { answer(tab, "k") }

  // Both marks reach the upper right of their place, but only a cross reaches the upper left.
  expect color_at(tab, "#poster", x + 140 + 3, y + 291 - 4).red < 140
  expect (color_at(tab, "#poster", x + 140 - 4, y + 291 - 4) == carbons.paper) == is_right
}

test "the red pencil is gone while a friend reads, and Stop brings it back" {
  tab = hand_over(sample_answers())
  expect color_at(tab, "#poster", 45 + 990 * 12 / 20, 290) == carbons.paper
  answer(tab, "k")
  tab.click("Stop")
  tab.click("Throw them away")
  expect color_at(tab, "#poster", 45 + 990 * 12 / 20, 290).green < 100
  expect headline(tab) == "Your last legible carbon is no. 13"
  tab.click("Let a friend try")
  expect count(tab) == "Letter 1 of 22"
}

test "a key that bounces answers once, and never for the player" {
  tab = hand_over(sample_answers())
  saved = tab.stored(:local, "sitting")
  tab.press("k")
  tab.press("k")
  expect count(tab) == "Letter 2 of 22"
  expect tab.stored(:local, "sitting") == saved
}

test "turning the phone doesn't move the letters under a friend" {
  tab = hand_over(sample_answers())
  before = pointed_at(tab)
  tab.resize(700, 800)
  wait(1s)
  expect pointed_at(tab) == before
}

test "a try ends if another tab changes the player's answers" {
  tab = hand_over(sample_answers())
  _ = open_with([unsigned(answers_with_edges([9, 9, 9, 9, 8, 7, 5, 2]))])
  wait(1s)
  expect headline(tab) == "Your last legible carbon is no. 9"
}

test "signing the poster in another tab doesn't end a friend's try" {
  tab = hand_over(sample_answers())
  open_tab("/").type("Your name, for the poster", "Ada")
  wait(1s)
  expect tab.name_of(css("#poster")).starts_with("Along the edge of Ada’s sight")
  expect count(tab) == "Letter 1 of 22"
}

test "each friend gets new letters" {
  tab = hand_over(sample_answers())
  first = first_letters(tab)
  tab.click("Stop")
  tab.click("Let a friend try")
  expect first_letters(tab) != first
}

fn first_letters(tab: BrowserTab) -> List<Letter> {
  TypeSize.all.map(
    size => letter_at(tab, "#poster", Probe { size, sheet: 1 }, 45, poster.top_of(size))
  )
}
