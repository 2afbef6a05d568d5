// What the page says of people who can't read small type.
import test_tabs { BrowserTab, css }
import ./estimate { Estimate }
import ./poster { Poster }
import ./testing/browser_storage { open_with, saved_answers }
import ./testing/page_words { as_figures, column, headline }
import ./testing/samples { answers_to, ordinary_sight, reader, reads, sitting_that_reads_to }
import ./testing/user_steps { compare_with, press, read_poster }
import ./testing/windows { Glass, laptop }

with test_tabs

test "a reader isn't credited with the sizes that she can't read, and doesn't win them" {
  set_time_limit(120s)
  ann = reader("Ann", sitting_that_reads_to([16, 16, 16, 0, 0, 0, 0, 0]))
  bob = reader("Bob", sitting_that_reads_to([12, 12, 12, 2, 0, 0, 0, 0]))
  (open, rival) = each((1, "Bob"), (2, "Ann"))
  tab = open_with([ann, bob], open: open)
  if open == 1 {
    expect tab.has_text(css("#summary"), "The smallest legible type is Headline,")
    expect column(tab, 2)[3..] == List<Text>.filled(5, "none")
    expect tab.texts(css(".pin text"))[3..] == List<Text>.filled(5, "0")
  }

  compare_with(tab, rival)
  winners = column(tab, 6)
  expect winners[..3] == ["Ann", "Ann", "Ann"] and winners[3] is "Bob" | "neither"
  expect winners[4..] == List<Text>.filled(4, "neither")
}

test "a reader who was saved earlier keeps his answers, and has no edge where he named nothing" {
  answers = answers_to(
    "7:5 5:9 0:11 7:1 6:4 2:11 4:10 6:2 5:6 3:10 0:12 5:5 4:8 0:13 3:11 1:13 4:8 3:12 0:14 1:14 "
      + "3:13 2:14 5:4 4:7 5:3 4:6 0:15 5:2 4:5 5:1 4:4 3:13 4:4 4:3 3:14 3:14 1:15 4:3 4:2 3:14",
    [14, 14, 14, 14, 0, 0, 0, 0],
  )
  expect answers.count(given => given.probe.size == :paragon) == 11
  tab = open_with([reader("Cy", answers)])
  expect tab.count(css("circle.right, circle.missed")) == 40
  expect tab.has_text(css("#summary"), "The smallest legible type is Canon,")
  expect Poster(Estimate(answers), 1080, 0).lines[4].caption() == "Paragon, none"
  expect saved_answers(tab) == answers
}

const short: List<Int> = [14, 13, 11, 8, 4, 0, 0, 0]
const steep: List<Int> = [14, 14, 12, 8, 2, 0, 0, 0]
const tie = "Too close to call, at every size"

// A player finishes with just the edges that they read to, and then a friend tries their poster.
fn after_try(glass: Glass, players: [Int], friends: [Int]) -> BrowserTab {
  tab = open_with([reader("Me", sitting_that_reads_to(players))], glass: glass)
  expect column(tab, 2) == as_figures(players)
  press(tab, "Let a friend try")
  _ = read_poster(tab, (probe, _) => reads(friends, probe))
  tab
}

// The figures are written as "13 (11–14)".
fn has_in_range(figures: Str, sheet: Int) -> Bool {
  (low, high) = (figures.cut('(').1?.strip_suffix(")") else "").cut_text("–")
  (some(least), some(most)) = (low.to_int(), high?.to_int()) else return false
  least <= sheet <= most
}

test "a short-sighted friend who reads a little further loses no size, and has a fair range" {
  set_time_limit(120s)
  tab = after_try(laptop, short, [15, 14, 11, 8, 4, 0, 0, 0])
  expect headline(tab) == tie
  expect has_in_range(column(tab, 5)[0], 15) and has_in_range(column(tab, 5)[1], 14)
}

test "a screen reader is given both curves, without the sizes that the friend all missed" {
  set_time_limit(120s)
  tab = after_try(laptop, short, [15, 14, 11, 8, 4, 0, 0, 0])
  expect tab.name_of(css(".chart svg"))
    == "The last legible carbon at each size: Billboard 14, Placard 13, Headline 11, Canon 8, "
      + "Paragon 4, Primer 0, Pica 0, Agate 0. Friend: Billboard 17, Placard 17, Canon 7, Paragon 4"
}

test "a friend with just the player's sight is too close to call, be it short or ordinary" {
  set_time_limit(120s)
  (glass, sight) =
    each((laptop, short), (Glass { width: 390, height: 800 }, steep), (laptop, ordinary_sight))
  expect headline(after_try(glass, sight, sight)) == tie
}

test "a friend who misses every letter still loses every size" {
  set_time_limit(120s)
  expect headline(after_try(laptop, ordinary_sight, List.filled(8, 0)))
    == "You saw further at 8 sizes"
}
