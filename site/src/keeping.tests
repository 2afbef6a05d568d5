// Keeping a friend as a reader.
import test_tabs { BrowserTab, css, open_tab }
import ./reading { Answer, Probe }
import ./testing/browser_storage { all_saved, open_with, saved_sitting }
import ./testing/page_words { as_figures, column, count, drawer_is_full, headline, probe_on_sheet }
import ./testing/samples { ann, bob, bobs_sight, cy, eight_readers, reader, reads }
import ./testing/user_steps {
  answer, compare_with, give_name, listed, open_reader, press, read_poster, read_to, remove_reader,
}

with test_tabs

const keep = "Keep as a reader"

fn let_bob_try(tab: BrowserTab) -> List<Answer> {
  press(tab, "Let a friend try")
  expect not tab.is_visible(keep)
  read_poster(tab, (probe, _) => reads(bobs_sight, probe)).map(attempt => attempt.answer())
}

test "a friend who's kept has just their answers, and goes on to forty with no warm-up" {
  set_time_limit(180s)
  first = reader("Ann", ann())
  tab = open_with([first, reader("Cy", cy())])
  before = all_saved(tab)
  expect not tab.is_visible(keep)
  answers = let_bob_try(tab)
  expect tab.has_text(css("#summary"), "Your friend named 15 of 22 letters.")
  expect tab.count(css("#curve, .rival polyline")) == 2
  shown = tab.screen()
  press(tab, keep)
  tab.type("Name", "Chuck")
  press(tab, "Cancel")
  expect tab.screen() == shown and all_saved(tab) == before
  press(tab, keep)
  expect tab.value("Name") == ""
  give_name(tab, "Bob")
  expect saved_sitting(tab, 3)?.answers == answers
  for _ in 0..2 {
    expect count(tab) == "Letter 23 of 40"
      and probe_on_sheet(tab) == Probe { size: :billboard, sheet: 17 }
    tab.reload()
  }

  read_to(tab, bobs_sight, 18)
  expect column(tab, 2) == as_figures(bobs_sight)
  expect tab.name_of(css("#poster")).starts_with("Along the edge of Bob’s sight")
  expect saved_sitting(tab, 1) == first
  compare_with(tab, "Ann")
  expect headline(tab) == "Too close to call, at every size"
  compare_with(tab, "Cy")
  expect headline(tab) == "Bob saw further at 3 sizes, and Cy at 1"
}

test "with eight readers a friend can't be kept, and the page says why, until one is removed" {
  set_time_limit(120s)
  tab = open_with(eight_readers())
  expect not tab.is_visible(drawer_is_full)
  answers = let_bob_try(tab)
  expect tab.is_disabled(keep) and tab.is_visible(drawer_is_full)
  remove_reader(tab, "Di")
  press(tab, "Close")
  press(tab, keep)
  give_name(tab, "")
  expect saved_sitting(tab, 4)?.answers == answers
    and listed(tab)[3] == "4. Reader 4: Letter 23 of 40"
}

test "a friend is still kept if another tab opens someone else while their name is typed" {
  set_time_limit(120s)
  second = reader("Cy", bob(), answered: 3)
  tab = open_with([reader("Ann", ann()), second])
  answers = let_bob_try(tab)
  press(tab, keep)
  open_reader(open_tab("/"), "Cy")
  answer(tab, "k")
  give_name(tab, "Bob")
  expect saved_sitting(tab, 3)?.answers == answers and saved_sitting(tab, 2) == second
}
