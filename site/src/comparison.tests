// What the page says of a friend's try, once it's over.
import test_tabs { BrowserTab, css, wait }
import ./helpers { sitting_that_reads_to }
import ./looking { Glass, open_on_phone, read_poster }
import ./reading { Probe }

with test_tabs

const laptop = Glass { width: 1280, height: 900 }
const phone = Glass { width: 390, height: 664 }

// The last sheet that a reader gets right at each size, from Billboard down.
const only_large_type: List<Int> = [14, 14, 14, 14, 14, 0, 0, 0]
const every_size: List<Int> = [14, 14, 14, 14, 12, 10, 8, 4]

fn reads(sheets: [Int], probe: Probe) -> Bool { probe.sheet <= sheets[Int(probe.size)] }

fn hand_over(glass: Glass, players_sheets: [Int]) -> BrowserTab {
  tab = open_on_phone(glass, sitting_that_reads_to(players_sheets))
  tab.click("Let a friend try")
  wait(100ms)
  tab
}

fn headline(tab: BrowserTab) -> Text { tab.texts(css(".outcome h2"))[0] }

test "a friend who reads just what the player does, and no small type, is too close to call" {
  set_time_limit(120s)
  tab = hand_over(laptop, only_large_type)
  _ = read_poster(tab, (probe, _) => reads(only_large_type, probe))
  expect tab.has_text(css("#summary"), "Your friend named 6 of 22 letters.")
  expect headline(tab) == "Too close to call, at every size"
}

test "one lucky letter of three doesn't win a size, and two do" {
  set_time_limit(120s)
  (lucky, verdict) =
    each((1, "Too close to call, at every size"), (2, "Your friend saw further at 1 size"))
  tab = hand_over(laptop, only_large_type)
  _ = read_poster(tab, (probe, earlier) => {
    reads(only_large_type, probe) or (probe.size == :primer and earlier < lucky)
  })

  expect headline(tab) == verdict
}

test "a friend who misses every letter loses every size" {
  set_time_limit(120s)
  tab = hand_over(phone, every_size)
  expect read_poster(tab, (_, _) => false).size == 17
  expect headline(tab) == "You saw further at 8 sizes"
}

test "a friend who names every letter wins every size" {
  set_time_limit(120s)
  tab = hand_over(phone, every_size)
  expect read_poster(tab, (_, _) => true).size == 17
  expect headline(tab) == "Your friend saw further at 8 sizes"
}

test "a friend who misses just the one Billboard letter is too close to call" {
  set_time_limit(120s)
  tab = hand_over(phone, every_size)
  _ = read_poster(tab, (probe, _) => reads(every_size, probe) and probe.size != :billboard)
  expect headline(tab) == "Too close to call, at every size"
}
