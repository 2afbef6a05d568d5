// Whoever is asked for a letter can see all of it, along with the keys.
import json
import random { Rng }
import test_tabs { BrowserTab, css, role, wait }
import ./reading { Answer }
import ./sitting { Sitting }
import ./testing/browser_storage { open_with }
import ./testing/page_words { count, probe_on_sheet, sharpen_it, to_make_room }
import ./testing/pixels { letter_on_sheet }
import ./testing/samples { sample_answers, unsigned }
import ./testing/user_steps { answer, hand_over, save_poster, tap_answer }
import ./testing/windows { Glass, expect_in_view, is_within, phone, resize, too_low, touch_screen }

with test_tabs

const small_phone = touch_screen(375, 553)

test "on a small phone, all 43 letters are in view with the keys" {
  set_time_limit(180s)
  (width, height) = each((375, 553), (320, 540), (375, 629))
  glass = touch_screen(width, height)
  tab = open_with([unsigned([])], glass: glass)
  tab.tap("Roll in the paper")
  wait(1s)
  for i in 0..43 {
    expect_in_view(tab, glass)
    if i == 1 { expect probe_on_sheet(tab).size.height == 280 }
    tap_answer(tab, if i % 2 == 0 { "K" } else { "Can’t see it? Guess for me" })
  }

  expect tab.is_visible(css("#poster"))
}

test "the letter is in view after a reload, wherever the page was scrolled to" {
  glass = touch_screen(360, 612)
  tab = open_with([unsigned(sample_answers()[..1])], glass: glass)
  tab.scroll_by(css(".keys"), 0.0, each(0.0, 2000.0))
  wait(1s)
  tab.reload()
  wait(100ms)
  expect count(tab) == "Letter 2 of 40"
  expect_in_view(tab, glass)
}

test "the letter is in view after sharpening" {
  glass = touch_screen(360, 612)
  tab = open_with([unsigned(sample_answers())], glass: glass)
  tap_answer(tab, sharpen_it)
  expect count(tab) == "Letter 41 of 50"
  expect_in_view(tab, glass)
}

test "the next letter is in view after scrolling away and answering" {
  tab = open_with([unsigned(sample_answers()[..1])], glass: small_phone)
  tab.scroll_by(css(".keys"), 0.0, tab.bounding_box(css(".keys")).y)
  wait(1s)
  expect tab.bounding_box(css("#sheet")).y + 310.0 < 0.0
  tap_answer(tab, "K")
  expect count(tab) == "Letter 3 of 40"
  expect_in_view(tab, small_phone)
}

test "each of a friend's letters is in view with its arrow and the keys, and then their result is" {
  set_time_limit(120s)
  glass = each(
    touch_screen(320, 540),
    small_phone,
    Glass { width: 375, height: 667 },
    Glass { width: 1280, height: 720 },
  )
  tab = hand_over(sample_answers(), glass: glass)
  expect tab.bounding_box(css("#pointer")).height == 280.0
  while tab.is_visible(css("#pointer")) {
    expect_in_view(tab, glass)
    if glass.has_touch { tap_answer(tab, "K") } else { answer(tab, "k") }
  }

  expect tab.has_text(css("#summary"), "Your friend named")
  expect tab.bounding_box(css(".outcome h2")).y >= 0.0
}

test "the toast for a saved poster doesn't cover the keys" {
  tab = open_with([unsigned(sample_answers())], glass: small_phone)
  save_poster(tab)
  expect tab.has_text(css("main"), "souvenir")
  tap_answer(tab, each(sharpen_it, "Let a friend try"))
  expect not tab.has_text(css("main"), "souvenir")
}

test "the notice that answers can't be saved doesn't cover the keys" {
  tab = open_with([unsigned(sample_answers()[..1])], glass: small_phone)
  tab.set_storage_full(true)
  tap_answer(tab, "K")
  expect tab.has_text(role(:alert), "couldn't be saved")
  expect not tab.bounding_box(role(:alert)).overlaps(tab.bounding_box(css(".keys")))
}

test "a small phone shows that answers aren't being saved, without scrolling" {
  tab = open_with([unsigned(sample_answers()[..1])], glass: small_phone)
  tab.set_storage_full(true)
  tap_answer(tab, "K")
  expect is_warned(tab, small_phone)
  expect_in_view(tab, small_phone)
}

// Whether anything that's in the window speaks of answers not being saved.
fn is_warned(tab: BrowserTab, glass: Glass) -> Bool {
  [css(".notices", showing: "couldn't be saved"), css("#count", showing: "not saved")].any(
    words => tab.is_visible(words) and is_within(tab.bounding_box(words), glass)
  )
}

type Reader = newcomer | returning | sharpening | friend

type Step =
  | tap_key
  | stray_key
  | fail_to_save
  | scroll_and_type
  | resize
  | shrink_and_restore
  | think_of_starting_over
  | think_of_stopping
  | scroll_and_reload

// These are the limits that README.md gives.
fn is_large_enough(glass: Glass) -> Bool {
  (glass.width >= 280 and glass.height >= 480) or (glass.width >= 480 and glass.height >= 304)
}

// Most of these are near a limit, where there's least to spare.
fn any_window(edit rng: Rng) -> Glass {
  (width, height) = [(280, 480), (320, 540), (480, 304)][rng.below(3)]
  (across, down) = (rng.below(33), rng.below(20))
  touch_screen(width + across * across, height + down * down)
}

fn begin(reader: Reader, glass: Glass) -> BrowserTab {
  (answered, button) = match reader {
    :newcomer => (0, some("Roll in the paper"))
    :returning => (1, none)
    :sharpening => (40, some(sharpen_it))
    :friend => (40, some("Let a friend try"))
  }

  tab = open_with([unsigned(sample_answers()[..answered])], glass: glass)
  if answered == 40 { save_poster(tab) }
  if button is some(label) { tap_answer(tab, label) }
  tab
}

// Fails unless the page asks for more room, and takes no answer.
fn expect_waiting(tab: BrowserTab, glass: Glass) {
  saved = tab.stored(:local, "sitting")
  for key in ["k", "space", "enter"] { answer(tab, key) }

  alert = css(`.request-card [role="alert"]`)
  expect tab.texts(alert) == [to_make_room]
  expect is_within(tab.bounding_box(alert), glass)
  expect not tab.is_visible(css(".key, .space-bar"))
  expect tab.stored(:local, "sitting") == saved
}

test "the player's letter waits for more room, and is then the same one" {
  tab = open_with([unsigned(sample_answers()[..4])], glass: phone)
  (probe, letter) = (probe_on_sheet(tab), letter_on_sheet(tab))
  resize(tab, too_low)
  expect_waiting(tab, too_low)
  resize(tab, phone)
  expect count(tab) == "Letter 5 of 40"
  expect probe_on_sheet(tab) == probe and letter_on_sheet(tab) == letter
  expect_in_view(tab, phone)
  answer(tab, "k")
  expect count(tab) == "Letter 6 of 40"
}

test "a friend's try waits for more room, and goes on from the same letter" {
  tab = begin(:friend, phone)
  for _ in 0..4 { tap_answer(tab, "K") }

  asked = tab.name_of(css("#pointer"))
  resize(tab, too_low)
  expect_waiting(tab, too_low)
  resize(tab, phone)
  expect count(tab).starts_with("Letter 5 of") and tab.name_of(css("#pointer")) == asked
  expect_in_view(tab, phone)
  answer(tab, "k")
  expect count(tab).starts_with("Letter 6 of")
}

test "on a phone that's on its side, every letter is in view with the keys" {
  set_time_limit(120s)
  glass = touch_screen(844, 340)
  tab = begin(each(Reader.sharpening, Reader.friend), glass)
  while tab.is_visible(css(".keys")) {
    expect_in_view(tab, glass)
    tap_answer(tab, "K")
  }

  expect tab.is_visible(css("#summary"))
}

test "the largest letter has the same pixels in every layout" {
  tab = begin(:newcomer, phone)
  tap_answer(tab, "K")
  letter = letter_on_sheet(tab)
  for (width, height) in [(280, 480), (320, 540), (480, 304), (1280, 800)] {
    resize(tab, touch_screen(width, height))
    expect probe_on_sheet(tab).size == :billboard and letter_on_sheet(tab) == letter
  }
}

test "a friend can stop while the page is asking for more room" {
  tab = begin(:friend, too_low)
  expect_waiting(tab, too_low)
  tab.tap("Stop")
  expect tab.is_visible("Let a friend try") and not tab.is_visible(to_make_room)
}

test "on each side of every limit, either the largest letter fits or the page waits" {
  set_time_limit(180s)
  first = each(phone, touch_screen(1280, 800))
  tab = begin(each(Reader.newcomer, Reader.friend), first)
  before = count(tab)
  for width in [279, 280, 361, 479, 480, 680, 681, 1400] {
    for height in [303, 304, 479, 480, 639, 640] {
      glass = touch_screen(width, height)
      resize(tab, glass)
      if is_large_enough(glass) { expect_in_view(tab, glass) } else { expect_waiting(tab, glass) }
      expect not tab.overflows_horizontally(css("html"))
    }
  }

  expect count(tab) == before
}

fn scroll_anywhere(tab: BrowserTab, edit rng: Rng) {
  tab.scroll_by(css(".keys"), 0.0, F64(rng.below(2000) - 1000))
}

// How many of the answers that the page counts a reload would lose.
fn unsaved_answers(tab: BrowserTab) -> Int {
  if tab.is_visible(css("#poster")) or count(tab).starts_with("Warm-up") { return 0 }
  number = count(tab).words().list()[1].to_int() else panic("the count has a number")
  number - 1 - json.decode<Sitting>(tab.stored(:local, "sitting") else "\{}").answers.size
}

// The cases come from seeds, since Chromium is too slow for the hundreds that parameters would get.
test "in any window, whatever the reader does, the letter is in view with the keys" {
  set_time_limit(180s)
  reader = Reader.all[each(0..Reader.all.size)]
  var rng = random.new(10 * each(0..4) + Int(reader)), glass = any_window(edit rng)
  tab = begin(reader, glass)
  expect_in_view(tab, glass)
  var steps = Step.all[..] + Step.all[..] + [Step.resize, Step.resize]
  rng.shuffle(edit steps)
  for step in steps {
    match step {
      :tap_key => tap_answer(tab, "K")
      :fail_to_save => {
        tab.set_storage_full(true)
        tap_answer(tab, "K")
        tab.set_storage_full(false)
      }
      :stray_key => tab.press("g")
      :scroll_and_type => {
        scroll_anywhere(tab, edit rng)
        answer(tab, "k")
      }
      :resize => {
        glass = any_window(edit rng)
        tab.resize(glass.width, glass.height)
      }
      :shrink_and_restore => {
        before = count(tab)
        small = touch_screen(200 + rng.below(280), 200 + rng.below(280))
        resize(tab, small)
        expect_waiting(tab, small)
        resize(tab, glass)
        expect count(tab) == before
      }
      :think_of_starting_over => {
        tab.tap("Start over")
        tab.tap("Cancel")
      }
      :think_of_stopping => if reader == :friend {
        tap_answer(tab, "K")
        tab.tap("Stop")
        glass = any_window(edit rng)
        resize(tab, glass)
        tab.tap("Cancel")
      }
      :scroll_and_reload => {
        scroll_anywhere(tab, edit rng)
        tab.reload()
        for label in ["Roll in the paper", "Let a friend try"] {
          if tab.is_visible(label) { tap_answer(tab, label) }
        }
      }
    }

    wait(100ms)
    expect_in_view(tab, glass)
    expect is_warned(tab, glass) == (unsaved_answers(tab) > 0)
  }
}

test "in any window, turning the switch either way leaves the letter in view with the keys" {
  set_time_limit(180s)
  tab = begin(each(Reader.newcomer, Reader.sharpening), phone)
  before = count(tab)
  var rng = random.new(1)
  for _ in 0..12 {
    glass = any_window(edit rng)
    resize(tab, glass)
    for letters in [4, 10] {
      tap_answer(tab, "Four letters only")
      tab.press("g")
      wait(100ms)
      expect_in_view(tab, glass, letters: letters)
      expect not tab.overflows_horizontally(css("html"))
    }
  }

  expect count(tab) == before
}
