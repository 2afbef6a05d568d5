// The corner marks around a line of the poster that has just one letter.
import random { Rng }
import test_tabs { BrowserTab, css, wait }
import ./carbons { InkedSheet }
import ./estimate { Estimate }
import ./poster { Piece, Poster }
import ./reading { Answer }
import ./sizes { TypeSize }
import ./testing/browser_storage { open_with }
import ./testing/pixels { color_at, letter_at }
import ./testing/samples { answers_with_edges, right, unsigned, wrong }
import ./testing/user_steps { read_poster }
import ./testing/windows { phone, touch_screen }
import ./typesetting { Width }

with test_tabs

// The neighboring sizes pull the Billboard edge up to 13.
fn keen_answers() -> List<Answer> { answers_with_edges([12, 14, 14, 13, 11, 9, 7, 4]) }

// The seed only chooses the letters, and not their places.
fn layout_of(answers: [Answer], width: Width) -> Poster { Poster(Estimate(answers), width, 0) }

// One corner of a letter's square, and which way is outward from it.
data Corner { x: Int, y: Int, across: Int, down: Int }

fn corners(piece: Piece) -> List<Corner> {
  last = piece.question.probe.size.height - 1
  [(0, 0), (1, 0), (0, 1), (1, 1)].map(((far, low)) => Corner {
    x: piece.x + far * last,
    y: piece.y + low * last,
    across: 2 * far - 1,
    down: 2 * low - 1,
  })
}

fn Corner.color(self, tab: BrowserTab, out_across: Int, out_down: Int) -> carbons.Color {
  color_at(tab, "#poster", @x + @across * out_across, @y + @down * out_down)
}

// Light red is the pencil at a little over half strength.
fn is_light_red(color: carbons.Color) -> Bool { color.red > 210 and 135 <= color.green <= 147 }

// How far out the corner of a mark is, if there's one whose two arms point along the letter.
fn Corner.find_mark(self, tab: BrowserTab) -> Int? {
  List.filled_by(8, i => i + 1).first_where(out => {
    [(1, 0), (6, 0), (0, 1), (0, 6)].all(((a, b)) => is_light_red(@color(tab, out - a, out - b)))
  })
}

fn count_marks(tab: BrowserTab, piece: Piece) -> Int {
  corners(piece).count(corner => corner.find_mark(tab) is not none)
}

test "on a phone, the two lines of one letter have marks, and say so" {
  layout = layout_of(keen_answers(), 390)
  expect layout.lines[..4].map(line => Int(line.edge)) == [13, 14, 14, 13]
  expect layout.lines[..3].map(line => line.pieces.size) == [1, 1, 2]
  tab = open_with([unsigned(keen_answers())], glass: phone)
  for line in layout.lines[..2] {
    piece = line.pieces[0]
    expect piece.question.probe.sheet == line.edge
    _ = letter_at(tab, "#poster", piece.question.probe, piece.x, piece.y)
    expect count_marks(tab, piece) == 4
  }

  for piece in layout.lines[2].pieces { expect count_marks(tab, piece) == 0 }

  expect layout.lines[..3].map(line => line.caption()) == [
    "Billboard, to no. 13 (a single letter)",
    "Placard, to no. 14 (a single letter)",
    "Headline, to no. 14",
  ]
}

test "the marks go away while a friend reads" {
  piece = layout_of(keen_answers(), 390).lines[0].pieces[0]
  tab = open_with([unsigned(keen_answers())], glass: phone)
  tab.tap("Let a friend try")
  expect count_marks(tab, piece) == 0
  tab.tap("Stop")
  expect count_marks(tab, piece) == 4
}

test "a wide poster has no marks, and its captions are plain" {
  layout = layout_of(keen_answers(), 1080)
  expect layout.lines[0].pieces.size == 3
  tab = open_with([unsigned(keen_answers())], glass: touch_screen(1080, 800))
  for line in layout.lines {
    expect line.caption() == "{line.size.label}, to no. {line.edge}"
    expect count_marks(tab, line.pieces[0]) == 0
  }
}

// Each size has an edge of its own, which may be no sheet at all, so that the curve swings widely.
fn any_answers(edit rng: Rng) -> List<Answer> {
  TypeSize.all.flat_map(size => {
    edge = max(0, rng.below(22) - 4)
    reached = if edge == 0 { wrong(size, 1) } else { right(size, InkedSheet(edge)) }
    List.filled(3, reached) + List.filled(2, wrong(size, InkedSheet(edge + 1)))
  })
}

// Fails unless the mark is outside the letter's square, with bare paper all around it.
fn Corner.expect_clear_mark(self, tab: BrowserTab) {
  out = @find_mark(tab) else panic("this corner has no mark")
  expect out >= 2
  for along in -1..=9 {
    expect @color(tab, out + 1, out - along) == carbons.paper
    expect @color(tab, out - along, out + 1) == carbons.paper
    if along < 1 { continue }
    expect @color(tab, out - 1, out - along) == carbons.paper
    expect @color(tab, out - along, out - 1) == carbons.paper
  }
}

test "on any poster, just the lines of one letter have marks, which touch nothing" {
  set_time_limit(180s)
  seed = each(0..12)
  var rng = random.new(seed)
  (answers, width) = (any_answers(edit rng), Width(320 + 3 * seed * seed))
  tab = open_with([unsigned(answers)], glass: touch_screen(width, 700))

  // A friend's curve can pass on either side of the letter, even right through its marks. They
  // guess one line's letters, so that it's on that line however little else they can read.
  if seed % 2 == 1 {
    guessed: TypeSize = if seed % 4 == 1 { :billboard } else { :placard }
    tab.tap("Let a friend try")
    _ = read_poster(tab, (probe, _) => probe.size == guessed or probe.sheet <= seed / 2)
  }

  for line in layout_of(answers, width).lines {
    expect line.caption().contains("a single letter") == (line.pieces.size == 1)
    if line.pieces.size == 1 {
      for corner in corners(line.pieces[0]) { corner.expect_clear_mark(tab) }
    } else {
      expect count_marks(tab, line.pieces[0]) == 0
    }
  }
}
