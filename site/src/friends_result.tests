// What the page says of a friend's try, once it's over.
import random
import test_tabs { BrowserTab, css, wait }
import ./estimate { Estimate }
import ./poster
import ./reading { Probe }
import ./sizes { TypeSize }
import ./testing/page_words { as_figure, column, headline }
import ./testing/pixels { has_green, is_green }
import ./testing/samples { ann, ordinary_sight, reads, sitting_that_reads_to }
import ./testing/user_steps { hand_over, read_poster }
import ./testing/windows { phone, touch_screen }
import ./tries { Attempt }

with test_tabs

const tablet = touch_screen(1280, 900)
const only_large_type: List<Int> = [14, 14, 14, 14, 14, 0, 0, 0]

// Fails unless the green curve crosses just these lines, and just the gaps between two of them. The
// rows are far enough apart to meet a dash, and clear of the ticks and crosses.
fn expect_curve_on(tab: BrowserTab, lines: [Bool]) {
  for i, size in TypeSize.all {
    (top, height) = (poster.top_of(size), size.height)
    expect has_green(tab, top + height / 2, [-3, 3]) == lines[i]
    expect has_green(tab, top + height, [2, 19, 22, 41]) == (lines[i] and lines.get(i + 1) == true)
  }

  expect has_green(tab, 122, [0]) == lines.has(true)  // This is where it says "a friend’s edge".
  expect tab.has_text(css(".outcome"), "Theirs is dashed in green") == lines.has(true)
  expect tab.has_text(css(".chart"), "Friend") == lines.has(true)
  expect tab.count(css(".rival rect")) == lines.count(has_edge => has_edge)
}

// Only a cross reaches both the upper left and the lower right of its place.
fn has_cross(tab: BrowserTab, attempt: Attempt) -> Bool {
  side = attempt.piece.question.probe.size.height
  (x, y) = (attempt.piece.x + side / 2, attempt.piece.y + side + 11)
  is_green(tab, x - 4, y - 4) and is_green(tab, x + 3, y + 3)
}

test "a friend who reads just what the player does, and no small type, is too close to call" {
  set_time_limit(300s)
  tab = hand_over(sitting_that_reads_to(only_large_type), glass: tablet)
  attempts = read_poster(tab, (probe, _) => reads(only_large_type, probe))
  expect tab.has_text(css("#summary"), "Your friend named 8 of 22 letters.")
  expect headline(tab) == "Too close to call, at every size"
  expect column(tab, 5)
    == ["14 (14–15)", "14 (14–15)", "14 (14–15)", "14 (13–15)", "13 (12–14)"]
      + List<Text>.filled(3, "all missed")
  expect_curve_on(tab, [true, true, true, true, true, false, false, false])
  expect attempts[13..].count(attempt => has_cross(tab, attempt)) == 9
}

test "one lucky letter of three doesn't win a size, and two do" {
  set_time_limit(120s)
  (lucky, outcome, at_primer) = each(
    (1, "Too close to call, at every size", "10 (3–12)"),
    (2, "Your friend saw further at 1 size", "12 (10–13)"),
  )
  tab = hand_over(sitting_that_reads_to(only_large_type), glass: tablet)
  _ = read_poster(tab, (probe, earlier) => {
    reads(only_large_type, probe) or (probe.size == :primer and earlier < lucky)
  })

  expect headline(tab) == outcome
  expect column(tab, 5)[5..7] == [at_primer, "all missed"]
}

test "a friend who misses every letter loses every size, and has no curve" {
  set_time_limit(300s)
  tab = hand_over(ann(), glass: phone)
  attempts = read_poster(tab, (_, _) => false)
  expect headline(tab) == "You saw further at 8 sizes"
  expect attempts.size == 17 and attempts.all(attempt => has_cross(tab, attempt))
  expect_curve_on(tab, List.filled(8, false))
  expect column(tab, 5) == List<Text>.filled(8, "all missed")
}

test "a friend who names every letter wins every size" {
  set_time_limit(120s)
  tab = hand_over(ann(), glass: phone)
  expect read_poster(tab, (_, _) => true).size == 17
  expect headline(tab) == "Your friend saw further at 8 sizes"
  figures = column(tab, 5)
  expect figures[..2] == ["18 (17–18)", "18"] and figures[7] == "17"
}

test "a friend who misses just the one Billboard letter is too close to call" {
  set_time_limit(300s)
  tab = hand_over(ann(), glass: phone)
  _ = read_poster(tab, (probe, _) => reads(ordinary_sight, probe) and probe.size != :billboard)
  expect headline(tab) == "Too close to call, at every size"
  expect_curve_on(tab, [false, true, true, true, true, true, true, true])
  expect column(tab, 5)[..2] == ["all missed", "14 (13–15)"]
}

test "on any poster, a friend has an edge and a curve at just the sizes where they named a letter" {
  set_time_limit(300s)
  seed = each(0..8)
  var rng = random.new(seed)
  glass = touch_screen(280 + 6 * seed * seed, 700)
  sight = TypeSize.all.map(_ => max(0, rng.below(24) - 6))
  tab = hand_over(sitting_that_reads_to(sight), glass: glass)
  is_right = TypeSize.all.map(_ => List.filled_by(3, _ => rng.chance(0.35)))
  answers = read_poster(tab, (probe, earlier) => is_right[Int(probe.size)][earlier])
    .map(attempt => attempt.answer())
  has_named =
    TypeSize.all.map(size => answers.any(given => given.probe.size == size and given.is_right()))
  expect_curve_on(tab, has_named)
  (known, figures) = (Estimate(answers), column(tab, 5))
  for i, size in TypeSize.all {
    edge = known.edge(size)
    range = if edge.at_least == edge.at_most {
      ""
    } else {
      " ({as_figure(edge.at_least)}–{edge.at_most})"
    }

    expect figures[i] == if has_named[i] { "{as_figure(edge.sheet)}{range}" } else { "all missed" }
  }
}

test "at any width, the whole Friend column shows without scrolling sideways" {
  set_time_limit(120s)
  tab = hand_over(sitting_that_reads_to(only_large_type), glass: tablet)
  _ = read_poster(tab, (probe, earlier) => {
    reads(only_large_type, probe) or (probe.size == :pica and earlier == 2)
  })

  expect column(tab, 5)[6] == "none (none–2)"  // Few are longer.
  for width in [280, 320, 360, 389, 390, 520, 521, 700, 1036, 1280] {
    tab.resize(width, 700)
    wait(100ms)
    expect not tab.overflows_horizontally(css("html, .figures, .data-table"))

    // No range is broken at its dash.
    expect tab.bounding_boxes(css(".unbroken")).all(word => word.height < 20.0)
  }
}
