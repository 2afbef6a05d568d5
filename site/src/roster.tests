// Listing, opening and adding readers.
import test_tabs { BrowserTab, css, open_blank_tab, open_tab, wait }
import ./testing/browser_storage { all_saved, older_text, open_with, open_with_text, saved_sitting }
import ./testing/page_words { as_figures, column, count, friends_loss, headline }
import ./testing/pixels { pointed_at }
import ./testing/samples { ann, bob, glasses_off_sight, ordinary_sight, reader, wrong }
import ./testing/user_steps {
  add_reader, answer, compare_with, give_name, listed, open_reader, press, read_to, remove_reader,
}

with test_tabs

test "a finished sitting from before the drawer is reader 1, just as it was" {
  tab = open_with_text([older_text(ann(), 40, name: "Ann")])
  expect tab.name_of(css("#poster")).starts_with("Along the edge of Ann’s sight")
  expect column(tab, 2) == as_figures(ordinary_sight)
  expect not tab.is_visible("Compare with")
  expect listed(tab) == ["1. Ann: Last legible carbon no. 14"]
}

test "an unfinished one opens at its letter, and is listed by its number if it's unsigned" {
  (answered, length, shown) = each((17, 40, "Letter 18 of 40"), (43, 53, "Letter 44 of 53"))
  tab = open_with_text([older_text((ann() + ann())[..answered], length)])
  expect count(tab) == shown and listed(tab) == ["1. Reader 1: {shown}"]
}

test "someone who read nothing is listed with no carbon" {
  tab = open_with([reader("Di", List.filled(40, wrong(:canon, 1)))])
  expect listed(tab) == ["1. Di: No legible carbon"]
}

test "a new reader starts at the welcome, and each goes on from where they were" {
  set_time_limit(120s)
  tab = open_with([reader("Ann", ann())])
  figures = tab.texts(css("tbody tr"))
  add_reader(tab, "Glasses off")
  expect tab.texts(css("#open-reader")) == ["Open: Glasses off"]
  press(tab, "Roll in the paper")
  expect count(tab) == "Warm-up 1 of 3, not scored"
  read_to(tab, glasses_off_sight, 3 + 10)
  expect listed(tab) == ["1. Ann: Last legible carbon no. 14", "2. Glasses off: Letter 11 of 40"]
  open_reader(tab, "Ann")
  expect tab.texts(css("tbody tr")) == figures and not tab.is_visible("Compare with")
  tab.reload()
  expect tab.texts(css("tbody tr")) == figures
  open_reader(tab, "Glasses off")
  expect count(tab) == "Letter 11 of 40"
  read_to(tab, glasses_off_sight, 30)
  compare_with(tab, "Ann")
  expect headline(tab) == "Ann saw further at 5 sizes"
}

test "a reader who hasn't begun stays in the drawer, and each has a warm-up of their own" {
  tab = open_tab("/")
  expect listed(tab) == ["1. Reader 1: No letters yet"]
  press(tab, "Close")
  press(tab, "Roll in the paper")
  answer(tab, "k")
  add_reader(tab, "")
  expect tab.is_visible("Roll in the paper")
  expect listed(tab) == ["1. Reader 1: No letters yet", "2. Reader 2: No letters yet"]
  open_reader(tab, "Reader 1")
  expect count(tab) == "Warm-up 2 of 3, not scored"
}

test "a name has twenty characters at most, and Enter gives it" {
  tab = open_with([reader("Ann", ann())])
  press(tab, "Readers")
  press(tab, "New reader")
  tab.type("Name", "W".repeat(21))
  tab.press("enter")
  expect saved_sitting(tab, 2)?.name == "W".repeat(20)
}

test "no answer is taken in the drawer or while a name is typed, and Space guesses afterward" {
  set_time_limit(120s)
  tab = open_with([reader("Ann", ann()), reader("Bob", bob(), answered: 29)], open: 2)
  before = all_saved(tab)
  press(tab, "Readers")
  answer(tab, "k")
  press(tab, "New reader")
  tab.type("Name", "Chuck")

  // A click beside the question may take the focus out of it.
  tab.point_at(css("dialog:has(form)"), 5.0, -30.0)
  tab.pointer_down()
  tab.pointer_up()
  answer(tab, "k")
  press(tab, "Cancel")
  press(tab, each("Close", "Back to Bob"))
  expect count(tab) == "Letter 30 of 40" and all_saved(tab) == before
  answer(tab, "space")
  expect count(tab) == "Letter 31 of 40"
}

test "Space guesses for a reader who has just been opened" {
  first = reader("Ann", ann(), answered: each(5, 40))
  tab = open_with([first, reader("Bob", bob(), answered: 29)])
  open_reader(tab, "Bob")
  answer(tab, "space")
  expect count(tab) == "Letter 31 of 40" and saved_sitting(tab, 1) == first
}

test "two tabs show the same reader, and a key in the other adds no answer" {
  tab = open_with([reader("Ann", ann()), reader("Bob", bob(), answered: 29)], open: 2)
  other = open_tab("/")
  expect count(other) == "Letter 30 of 40"
  open_reader(tab, "Ann")
  before = all_saved(tab)
  answer(other, "k")
  expect all_saved(tab) == before
  for shown in [tab, other] {
    expect shown.name_of(css("#poster")).starts_with("Along the edge of Ann’s sight")
  }
}

test "opening another reader asks first, if a friend has answers to lose" {
  set_time_limit(120s)
  sittings = [reader("Ann", ann()), reader("Bob", bob(), answered: 29)]
  tab = open_with(sittings)
  press(tab, "Let a friend try")
  for _ in 0..12 { answer(tab, "k") }

  arrow = (pointed_at(tab), tab.bounding_box(css("#pointer")).x)
  open_reader(tab, "Bob")
  expect tab.is_visible(friends_loss)
  press(tab, "Cancel")
  answer(tab, "k")
  press(tab, "Back to Ann")
  expect count(tab) == "Letter 13 of 22" and not tab.is_visible(friends_loss)
  expect (pointed_at(tab), tab.bounding_box(css("#pointer")).x) == arrow
  open_reader(tab, "Bob")
  press(tab, "Throw them away")
  expect count(tab) == "Letter 30 of 40"
  expect tab.stored_keys(:local) == ["open-reader", "sitting", "sitting-2"]
  expect saved_sitting(tab, 1) == sittings[0] and saved_sitting(tab, 2) == sittings[1]
  open_reader(tab, "Ann")
  expect tab.is_visible("Let a friend try")
}

test "so does adding one, and the try goes on until a name is given" {
  set_time_limit(120s)
  tab = open_with([reader("Ann", ann())])
  press(tab, "Let a friend try")
  answer(tab, "k")
  press(tab, "Readers")
  for replies in [["Cancel"][..], ["Throw them away", "Cancel"][..]] {
    press(tab, "New reader")
    expect tab.is_visible(friends_loss)
    for reply in replies { press(tab, reply) }

    expect count(tab) == "Letter 2 of 22" and listed(tab).size == 1
  }

  press(tab, "New reader")
  press(tab, "Throw them away")
  give_name(tab, "Di")
  expect tab.is_visible("Roll in the paper") and saved_sitting(tab, 2)?.answers.size == 0
}

test "neither asks if the friend has no answers" {
  tab = open_with([reader("Ann", ann()), reader("Bob", bob())])
  press(tab, "Let a friend try")
  if each(true, false) { open_reader(tab, "Bob") } else { add_reader(tab, "Di") }
  expect tab.texts(css("#open-reader")) != ["Open: Ann"] and not tab.is_visible(css("dialog"))
}

test "the drawer can be reached while the page is asking for more room, or to zoom in" {
  tab = open_with([reader("Ann", ann(), answered: 3), reader("Bob", bob())])
  (width, height, ratio) = each((844, 260, 1.0), (240, 240, 1.0), (1280, 800, 0.33))
  tab.resize(width, height, pixel_ratio: ratio)
  wait(100ms)
  expect tab.is_visible(css(".request-card"))
  open_reader(tab, "Bob")
  expect tab.texts(css("#open-reader")) == ["Open: Bob"]
}

test "answers that couldn't be saved are still there after a look at another reader" {
  tab = open_with([reader("Ann", ann(), answered: 5), reader("Bob", bob(), answered: 29)], open: 2)
  tab.set_storage_full(true)
  answer(tab, "k")
  tab.set_storage_full(each(true, false))
  open_reader(tab, "Ann")
  expect count(tab) == "Letter 6 of 40"
  expect tab.is_visible(css(".notices", showing: "couldn't be saved"))
  open_reader(tab, "Bob")
  expect count(tab) == "Letter 31 of 40, not saved"
  tab.set_storage_full(false)
  answer(tab, "k")
  expect saved_sitting(tab, 2)?.answers.size == 31
}

test "readers whose names would look the same are told apart, for as long as they would" {
  names = ["Ann", "Ann", "Ann (2)", "Ann (2) (3)", "A B", "A  B", "Zo\u{eb}", "Zoe\u{308}"]
  tab = open_with(names.map(name => reader(name, [], answered: 0)))
  rest: List<Text> = ["A B (5)", "A B (6)", "Zo\u{eb} (7)", "Zo\u{eb} (8)"]
  press(tab, "Readers")
  expect tab.texts(css(".who strong"))
    == ["Ann (1)", "Ann (2)", "Ann (2) (3)", "Ann (2) (3) (4)"] + rest
  remove_reader(tab, "Ann (1)")
  expect tab.texts(css(".who strong")) == ["Ann", "Ann (2)", "Ann (2) (3)"] + rest
}
