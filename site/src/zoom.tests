// Letters on screens whose pixels aren't CSS pixels. A letter takes at least seven of the screen's,
// so zooming far out makes it outgrow its place.
import random
import test_tabs { BrowserTab, css, wait }
import ./estimate { Estimate }
import ./letters { Letter }
import ./poster { Piece, Poster }
import ./reading { Answer }
import ./stencil { Stencil }
import ./testing/browser_storage { open_with }
import ./testing/page_words { request, to_make_room, to_zoom_in }
import ./testing/samples { ann, sample_answers, unsigned }
import ./testing/user_steps { answer }

with test_tabs

fn zoom(tab: BrowserTab, ratio: F64) {
  tab.resize(1280, 800, pixel_ratio: ratio)
  wait(100ms)
}

// Whether the seven by seven pixels at this piece's place are those of some letter.
fn is_whole(tab: BrowserTab, piece: Piece, ratio: F64) -> Bool {
  (left, top) = ((F64(piece.x) * ratio).round(), (F64(piece.y) * ratio).round())
  reds = List.filled_by(49, i => {
    (x, y) = (left + F64(i % 7) + 0.5, top + F64(i / 7) + 0.5)
    u8(tab.color_at(css("#poster"), x / ratio, y / ratio).r)
  })

  sheet = piece.question.probe.sheet
  Letter.all.any(letter => Stencil(letter, 7).print(sheet).map(color => color.red) == reds)
}

test "zoomed out to half, the tiniest letters of the poster are still whole" {
  set_time_limit(120s)
  ratio = F64(F32(each(0.9, 0.67, 0.5)))  // Chromium keeps it as an F32.
  tab = open_with([unsigned(sample_answers())])
  zoom(tab, ratio)
  line = Poster(Estimate(sample_answers()), 1080, 0).lines[7]
  for piece in line.pieces[..4] { expect is_whole(tab, piece, ratio) }
}

test "any further out, the page shows no letters and takes no answer until it's zoomed back in" {
  set_time_limit(120s)
  (answered, has_friend) = each((4, false), (40, false), (40, true))
  tab = open_with([unsigned(sample_answers()[..answered])])
  if has_friend { tab.click("Let a friend try") }
  (before, saved) = (tab.screen(), tab.stored(:local, "sitting"))
  zoom(tab, each(0.48, 0.33, 0.25))
  for key in ["k", "space"] { answer(tab, key) }

  expect request(tab) == to_zoom_in
  expect not tab.is_visible(css("canvas"))
  zoom(tab, 0.5)
  expect tab.is_visible(css("canvas"))
  expect tab.screen() == before and tab.stored(:local, "sitting") == saved
}

test "the request to zoom in also covers the welcome, and comes before the one for room" {
  answered = each(0, 17)
  tab = open_with([unsigned(ann()[..answered])])
  tab.resize(844, 260, pixel_ratio: 0.33)
  wait(100ms)
  expect request(tab) == to_zoom_in and not tab.is_visible("Roll in the paper")
  tab.resize(800, 250, pixel_ratio: 1.0)
  wait(100ms)
  expect request(tab) == if answered == 0 { none } else { some(to_make_room) }
}

// A browser stretches a canvas to fit its box, by dropping or doubling rows and columns.
fn expect_unstretched(tab: BrowserTab, ratio: F64) {
  box = tab.bounding_box(css("canvas"))
  for (side, shown) in [("width", box.width), ("height", box.height)] {
    pixels = tab.attribute(css("canvas"), side)?.to_float() else panic("it has a size")
    expect (shown * ratio).is_near(pixels, 0.1)
  }
}

test "on any screen and in any window, a canvas has one pixel for each of the screen's" {
  set_time_limit(120s)
  (answered, has_friend) = each((4, false), (40, false), (40, true))
  tab = open_with([unsigned(sample_answers()[..answered])])
  if has_friend { tab.click("Let a friend try") }
  var rng = random.new(answered)
  for _ in 0..20 {
    ratio = F64(F32(0.5 + 3.0 * rng.float()))
    tab.resize(320 + rng.below(900), 540 + rng.below(400), pixel_ratio: ratio)
    wait(100ms)
    expect_unstretched(tab, ratio)
  }
}
