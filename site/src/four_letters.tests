// The switch, and a reader who has just four letters to pick from.
import json
import random
import test_tabs { BrowserTab, css, open_blank_tab, open_tab, wait }
import ./carbons
import ./choosing
import ./estimate { Estimate }
import ./letters { Choices, Letter }
import ./reading { Answer }
import ./testing/browser_storage {
  all_saved, open_with, open_with_text, saved_answers, saved_sitting,
}
import ./testing/page_words {
  as_figures, column, count, headline, probe_on_sheet, sharpen_it, verdict,
}
import ./testing/pixels { color_at, letter_on_sheet }
import ./testing/samples { ann, glasses_off, ordinary_sight, reader, unsigned }
import ./testing/user_steps {
  add_reader, answer, compare_with, give_name, open_reader, press, read_poster, read_to, tap_answer,
}
import ./testing/windows { expect_in_view, touch_screen }

with test_tabs

const four: List<Letter> = [:h, :o, :s, :v]
const switch = "Four letters only"
const guess = "Can’t see it? Guess for me"

fn keys(tab: BrowserTab) -> Text {
  List.filled_by(tab.count(css(".key")), i => tab.name_of(css(".key:nth-child({i + 1})"))).join("")
}

fn expect_four(tab: BrowserTab, shown_count: Str) {
  expect count(tab) == shown_count and keys(tab) == "HOSV" and four.has(letter_on_sheet(tab))
  expect tab.is_checked(switch)
}

fn expect_ten(tab: BrowserTab, shown_count: Str) {
  expect count(tab) == shown_count and keys(tab) == "CDHKNORSVZ" and not tab.is_checked(switch)
}

test "letters and guesses come from all of the four, and each sheet is the most telling for four" {
  set_time_limit(120s)
  tab = open_with([reader("Kit", ann(), answered: 1, choices: :four)])
  for number in 2..=40 {
    expect_four(tab, "Letter {number} of 40")
    so_far = saved_answers(tab)
    expect probe_on_sheet(tab) == choosing.next_probe(Estimate(so_far), :four)
    if number % 2 == 0 { answer(tab, "space") } else { press(tab, guess) }
  }

  answers = saved_answers(tab)
  expect answers.map(given => given.choices) == [Choices.ten] + List.filled(39, Choices.four)
  expect Set.of(answers[1..].map(given => given.shown)) == Set.of(four)
  expect Set.of(answers[1..].map(given => given.named)) == Set.of(four)
  expect tab.is_visible(css("#poster"))
}

test "any other letter is no answer, and gets a hint" {
  tab = open_with([reader("Kit", ann(), answered: 17, choices: :four)])
  (before, letter) = (all_saved(tab), letter_on_sheet(tab))
  for key in ["c", "d", "k", "n", "r", "z", "g"] {
    answer(tab, key)
    expect verdict(tab) == "There’s no {key.upper_ascii()}. Pick one of these four."
  }

  expect all_saved(tab) == before and letter_on_sheet(tab) == letter
}

test "a tab that hasn't heard that the choices have changed takes no answer, and follows" {
  tab = open_with([reader("Ann", ann(), answered: 17)])
  newer = reader("Ann", ann(), answered: 17, choices: :four)
  tab.store(:local, "sitting", json.encode(newer), is_heard: false)
  answer(tab, each("k", "h"))
  expect saved_sitting(tab, 1) == newer
  expect_four(tab, "Letter 18 of 40")
  expect verdict(tab) == "Type or tap the marked letter."
}

test "the switch begins off at the welcome, and holds through the warm-up" {
  set_time_limit(120s)
  tab = open_with([])
  expect not tab.is_checked(switch)
  press(tab, switch)
  press(tab, "Roll in the paper")
  answer(tab, "k")
  expect verdict(tab) == "There’s no K. Pick one of these four."
  for number in 1..=3 {
    expect_four(tab, "Warm-up {number} of 3, not scored")
    shown = letter_on_sheet(tab).capital
    answer(tab, "space")
    expect verdict(tab) == "Yes, that was {shown}."
      or four.any(named => verdict(tab) == "That was {shown}, not {named.capital}.")
  }

  expect_four(tab, "Letter 1 of 40")
}

test "a sitting from before the switch opens with ten, and turning it on and off changes nothing" {
  set_time_limit(120s)
  older = json.encode(reader("Ann", ann(), answered: 17)).replace(`,"choices":"ten"`, "")
  expect not older.contains("choices")
  tab = open_with_text([older])
  expect_ten(tab, "Letter 18 of 40")
  press(tab, switch)
  expect_four(tab, "Letter 18 of 40")
  tab.reload()
  expect_four(tab, "Letter 18 of 40")
  press(tab, switch)
  expect_ten(tab, "Letter 18 of 40")
  expect saved_sitting(tab, 1) == reader("Ann", ann(), answered: 17)
  read_to(tab, ordinary_sight, 23)
  expect column(tab, 2) == as_figures(ordinary_sight)
}

test "the switch belongs to one reader, and outlasts starting over" {
  set_time_limit(120s)
  first = reader("Ann", ann(), answered: 17)
  tab = open_with([first])
  add_reader(tab, "Kit")
  press(tab, switch)
  open_reader(tab, "Ann")
  expect_ten(tab, "Letter 18 of 40")
  open_reader(tab, "Kit")
  expect tab.is_checked(switch)
  press(tab, "Roll in the paper")
  expect_four(tab, "Warm-up 1 of 3, not scored")
  for label in ["Start over", "Throw them away"] { press(tab, label) }

  expect tab.is_visible("Roll in the paper") and tab.is_checked(switch)
  add_reader(tab, "Lou")
  expect not tab.is_checked(switch) and saved_sitting(tab, 1) == first
}

test "the switch is the same in every tab" {
  (tab, other) = (open_with([reader("Ann", ann(), answered: 17)]), open_tab("/"))
  press(tab, switch)
  for each_tab in [tab, other] { expect_four(each_tab, "Letter 18 of 40") }

  answer(other, "k")
  for each_tab in [tab, other] { expect_four(each_tab, "Letter 18 of 40") }
}

test "a friend gets ten letters and no switch, and the reader keeps their four" {
  set_time_limit(180s)
  tab = open_with([reader("Ann", ann())])
  before = tab.screen()
  for label in [sharpen_it, switch, "Back to the poster"] { press(tab, label) }

  expect tab.screen() == before
  press(tab, "Let a friend try")
  expect keys(tab) == "CDHKNORSVZ" and not tab.is_visible(switch)
  answer(tab, "g")
  expect verdict(tab) == "There’s no G. Pick one of these ten."
  attempts = read_poster(tab, (_, _) => true)
  expect attempts.any(attempt => not four.has(attempt.named))
  asked = attempts.size
  expect tab.texts(css("#summary")) == [
    "Your friend named {asked} of {asked} letters. Luck alone would get {asked / 10}.{asked % 10}.",
  ]
  press(tab, "Keep as a reader")
  give_name(tab, "Bob")
  expect_ten(tab, "Letter {asked + 1} of 40")
  expect saved_sitting(tab, 2)?.answers == attempts.map(attempt => attempt.answer())
  open_reader(tab, "Ann")
  press(tab, sharpen_it)
  expect_four(tab, "Letter 41 of 50")
}

test "on a phone, the switch brings the letter and keys back into view, and Space then guesses" {
  glass = each(touch_screen(320, 540), touch_screen(480, 304))
  tab = open_with([unsigned([])], glass: glass)
  for label in ["Roll in the paper", "K"] { tap_answer(tab, label) }

  tab.scroll_by(css(".keys"), 0.0, tab.bounding_box(switch).y - 100.0)
  wait(1s)
  expect tab.bounding_box(css("#sheet")).y < 0.0
  if each(true, false) { tab.tap(switch) } else { tab.tap(css("label", text: switch)) }
  wait(500ms)
  expect_four(tab, "Warm-up 2 of 3, not scored")
  expect_in_view(tab, glass, letters: 4)
  answer(tab, "space")
  expect_four(tab, "Warm-up 3 of 3, not scored")
}

test "a reader who turned the switch halfway gets a poster, and can be compared" {
  set_time_limit(120s)
  tab = open_with([reader("Kit", ann(), answered: 17), reader("Di", glasses_off())])
  press(tab, switch)
  read_to(tab, ordinary_sight, 23)
  expect column(tab, 2) == as_figures(ordinary_sight)
  compare_with(tab, "Di")
  expect headline(tab) == "Kit saw further at 5 sizes"
}

test "each turn clears the paper and the hint in every tab, and draws the letter afresh" {
  set_time_limit(120s)
  (tab, other) = (open_with([reader("Ann", ann(), answered: 17)]), open_tab("/"))
  var drawn = Set<Letter>()
  for _ in 0..12 {
    for each_tab in [tab, other] { each_tab.press("g") }

    tab.click(switch)
    for each_tab in [tab, other] {
      expect not each_tab.is_visible(css("#sheet-size"))
      expect verdict(each_tab) == "Type or tap the marked letter."
      each_tab.press("h")
    }

    wait(600ms)
    if tab.is_checked(switch) { drawn.add(letter_on_sheet(other)) }
  }

  expect count(tab) == "Letter 18 of 40" and drawn.size > 1
}

// The second letter of the warm-up is large, so that any ink of it falls on this row.
fn is_paper_bare(tab: BrowserTab) -> Bool {
  List.filled_by(56, i => 180 + 5 * i).all(x => color_at(tab, "#sheet", x, 170) == carbons.paper)
}

test "a letter that has no key isn't left on the paper, even for a frame" {
  set_time_limit(120s)
  tab = open_with([])
  press(tab, "Roll in the paper")
  answer(tab, "k")
  while four.has(letter_on_sheet(tab)) {
    for _ in 0..2 { press(tab, switch) }
  }

  expect not is_paper_bare(tab)
  always(() => tab.count(css(".key")) == 10 or is_paper_bare(tab), () => tab.click(switch))
  expect keys(tab) == "HOSV"
}

test "the keyboard can turn the switch, and that Space isn't also a guess" {
  tab = open_with([reader("Ann", ann(), answered: 17)])
  tab.press("tab")
  expect tab.is_focused(switch)
  answer(tab, "k")
  answer(tab, "space")
  expect_four(tab, "Letter 19 of 40")
  answer(tab, "space")
  expect_four(tab, "Letter 20 of 40")
}

test "a tab that has missed another's saves turns the switch for nobody else, and loses no answer" {
  (first, second) = (reader("Ann", ann(), answered: 17), reader("Cy", ann(), answered: 5))
  tab = open_with([first, second])
  tab.store(:local, "open-reader", "2", is_heard: false)
  press(tab, switch)
  expect_ten(tab, "Letter 6 of 40")
  expect saved_sitting(tab, 1) == first and saved_sitting(tab, 2) == second
  tab.store(:local, "sitting-2", json.encode(reader("Cy", ann(), answered: 6)), is_heard: false)
  press(tab, switch)
  expect saved_sitting(tab, 2) == reader("Cy", ann(), answered: 6, choices: :four)
}

test "with storage full, the switch still turns, and keeps the answers that couldn't be saved" {
  tab = open_with([reader("Ann", ann(), answered: 17)])
  tab.set_storage_full(true)
  answer(tab, "k")
  press(tab, switch)
  answer(tab, "h")
  expect_four(tab, "Letter 20 of 40, not saved")
  tab.set_storage_full(false)
  press(tab, switch)
  expect_ten(tab, "Letter 20 of 40")
  expect saved_answers(tab).size == 19
}

type Step = turn | type_letter | key_then_turn | turn_then_key | open_other | reload

data Person { choices: Choices = :ten, answers: List<Answer> }

fn Person.turn(edit self) {
  @choices = if @choices == :ten { :four } else { :ten }
}

// They press this key while looking at this tab.
fn Person.see_and_name(edit self, tab: BrowserTab, named: Letter) {
  if @choices == :four and not four.has(named) { return }
  (probe, shown) = (probe_on_sheet(tab), letter_on_sheet(tab))
  @answers.push(Answer { probe, shown, named, choices: @choices })
}

test "whatever is done in two tabs, each answer is saved with the keys that it was picked from" {
  set_time_limit(180s)
  var rng = random.new(each(0..3)), open = 0
  sittings = [reader("Ann", ann(), answered: 17), reader("Cy", ann(), answered: 5)]
  var people = sittings.map(kept => Person { answers: kept.answers })
  tabs = [open_with(sittings), open_tab("/")]
  var steps = Step.all[..] + Step.all[..] + List.filled(6, Step.type_letter)
  rng.shuffle(edit steps)
  for step in steps {
    which = rng.below(2)
    (tab, other) = (tabs[which], tabs[1 - which])
    named = [Letter.h, Letter.k, Letter.v][rng.below(3)]
    if step is :type_letter | :key_then_turn {
      people[open].see_and_name(tab, named)
      tab.press(named.name)
    }

    if step is :turn | :key_then_turn | :turn_then_key {
      other.click(switch)
      people[open].turn()
    }

    // This key was meant for the letter that has just gone.
    if step == :turn_then_key { tab.press(named.name) }
    if step == :reload { tab.reload() }
    if step == :open_other {
      open = 1 - open
      open_reader(tab, sittings[open].name)
    }

    wait(600ms)
    for i, person in people {
      saved = saved_sitting(tab, i + 1) else panic("nobody is removed")
      expect Person { choices: saved.choices, answers: saved.answers } == person
    }

    shown = "Letter {people[open].answers.size + 1} of 40"
    for each_tab in tabs {
      if people[open].choices == :four {
        expect_four(each_tab, shown)
      } else {
        expect_ten(each_tab, shown)
      }
    }
  }
}
