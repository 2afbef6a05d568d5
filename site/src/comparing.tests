import json
import test_tabs { BrowserTab, css, open_tab, role }
import ./sizes { TypeSize }
import ./testing/browser_storage { all_saved, open_with }
import ./testing/page_words { anns_result, as_figures, column, friends_loss, headline, sharpen_it }
import ./testing/pixels { has_dash_at }
import ./testing/samples {
  ann, answers_with_edges, bob, cy, glasses_off, older_ordinary_sitting, ordinary_sight, reader,
  sitting_that_reads_to,
}
import ./testing/user_steps { compare_with, open_reader, press, read_poster, remove_reader }

with test_tabs

test "a reader wins sizes by range alone, and has figures even where they missed every letter" {
  answers = older_ordinary_sitting()
  expect answers.filter(given => given.probe.size == :placard).map(given => given.is_right())
    == [false, false]
  tab = open_with([reader("Ann", answers), reader("Glasses off", glasses_off())], open: 2)
  winners = List<Text>.filled(3, "neither") + List<Text>.filled(5, "Ann")
  compare_with(tab, "Ann")
  expect headline(tab) == "Ann saw further at 5 sizes" and column(tab, 6) == winners
  expect tab.texts(css("thead th"))[4..] == ["Ann", "Saw further"]
  expect column(tab, 5)
    == List<Text>.filled(4, "14 (14–15)") + ["12 (11–13)", "10", "8 (7–9)", "4 (3–5)"]
  open_reader(tab, "Ann")
  compare_with(tab, "Glasses off")
  expect headline(tab) == "Ann saw further at 5 sizes" and column(tab, 6) == winners
  expect column(tab, 2) == as_figures(ordinary_sight)
  expect column(tab, 5) == [
    "14 (14–15)", "14 (14–15)", "13 (12–14)", "11 (10–12)", "8 (7–9)", "4 (3–5)", "none (none–1)",
    "none",
  ]
}

test "the open reader comes first in the headline, and both tables name the same winners" {
  (open, compared, outcome) = each(
    (1, "Cy", "Ann saw further at 2 sizes, and Cy at 3"),
    (2, "Ann", "Cy saw further at 3 sizes, and Ann at 2"),
  )
  tab = open_with([reader("Ann", ann()), reader("Cy", cy())], open: open)
  (own, saved) = (tab.screen(), all_saved(tab))
  compare_with(tab, compared)
  expect headline(tab) == outcome and all_saved(tab) == saved
  expect column(tab, 6) == ["Cy", "Cy", "Cy", "neither", "neither", "Ann", "Ann", "neither"]
  tab.reload()
  expect tab.screen() == own
}

test "readers of one name are told apart, everywhere but in the poster's title" {
  tab = open_with([
    reader("Ann", answers_with_edges([13, 14, 14, 13, 12, 11, 8, 4])),
    reader("Bob", bob(), answered: 39),
    reader("Ann ", answers_with_edges([13, 14, 14, 13, 12, 11, 8, 8])),
    reader("", cy()),
  ])
  press(tab, "Compare with")
  expect tab.texts(role(:menuitem)) == ["Ann (3)", "Reader 4"]
  press(tab, role(:menuitem, "Ann (3)"))
  expect headline(tab) == "Ann (3) saw further at 1 size"
  expect tab.texts(css("thead th"))[4] == "Ann (3)" and column(tab, 6)[7] == "Ann (3)"
  expect tab.name_of(css("#poster")).starts_with("Along the edge of Ann’s sight")

  // Signing doesn't end the comparison.
  tab.type("Your name, for the poster", "Di")
  expect headline(tab) == "Ann saw further at 1 size"
}

// Di missed all forty of her letters.
fn compare_ann_with_di() -> BrowserTab {
  tab = open_with([reader("Ann", ann()), reader("Di", sitting_that_reads_to(List.filled(8, 0)))])
  compare_with(tab, "Di")
  tab
}

test "a reader who missed every letter has no edge, but still has a curve, down the left" {
  set_time_limit(120s)
  tab = compare_ann_with_di()
  expect headline(tab) == "Ann saw further at 8 sizes"
  expect column(tab, 5) == List<Text>.filled(8, "none")
  expect tab.attribute(css(".rival polyline"), "points")
    == "78,55 78,97 78,139 78,181 78,223 78,265 78,307 78,349"

  // The poster's lines begin at 45, and a curve keeps five pixels clear of a letter.
  for size in TypeSize.all { expect has_dash_at(tab, 40, size) }

  expect tab.texts(css(".legend-curve")) == ["Ann", "Di"]
  expect tab.texts(css(".report h2")) == ["Ann’s answers", "Ann’s figures, beside Di’s"]
}

test "a friend who misses every letter straight after that is shown by a friend's rules" {
  set_time_limit(120s)
  tab = compare_ann_with_di()
  press(tab, "Let a friend try")
  _ = read_poster(tab, (_, _) => false)
  expect headline(tab) == "You saw further at 8 sizes"
  expect tab.count(css("thead th")) == 5 and column(tab, 5) == List<Text>.filled(8, "all missed")
  expect tab.count(css(".rival")) == 0
  expect tab.texts(css(".report h2")) == ["Your answers", "Size by size"]
}

fn three_readers() -> BrowserTab {
  open_with([reader("Ann", ann()), reader("Bob", bob()), reader("Cy", cy())])
}

type Ending = close | open_another | let_friend_try | sharpen | remove_other | remove_open

test "a comparison that has ended doesn't come back" {
  set_time_limit(120s)
  tab = three_readers()
  compare_with(tab, "Cy")
  match each(Ending.all) {
    :close => press(tab, "Close the comparison")
    :open_another => for name in ["Bob", "Ann"] { open_reader(tab, name) }
    :let_friend_try => for label in ["Let a friend try", "Stop"] { press(tab, label) }
    :sharpen => {
      second = open_tab("/")
      for label in [sharpen_it, "Back to the poster"] { press(second, label) }
    }
    :remove_other => remove_reader(open_tab("/"), "Cy")
    :remove_open => remove_reader(tab, "Ann")
  }

  expect headline(tab).starts_with("Your last legible carbon") and tab.count(css("thead th")) == 4
  expect not tab.is_visible("Close the comparison")
}

test "it ends if the other reader is no longer finished, and outlasts a third's removal" {
  tab = three_readers()
  compare_with(tab, "Cy")
  remove_reader(tab, "Bob")
  press(tab, "Back to Ann")
  expect headline(tab) == "Ann saw further at 2 sizes, and Cy at 3"
  tab.store(:local, "sitting-3", json.encode(reader("Cy", cy(), answered: 0)))
  expect headline(tab) == anns_result
}

test "comparing asks first while a friend's result is showing" {
  set_time_limit(120s)
  tab = three_readers()
  press(tab, "Let a friend try")
  _ = read_poster(tab, (_, _) => true)
  shown = tab.screen()
  compare_with(tab, "Cy")
  expect tab.is_visible(friends_loss)
  press(tab, "Cancel")
  expect tab.screen() == shown
  compare_with(tab, "Cy")
  press(tab, "Throw them away")
  expect headline(tab) == "Ann saw further at 2 sizes, and Cy at 3"
  press(tab, "Close the comparison")
  expect headline(tab) == anns_result
}
