// What the browser keeps, set beside a plain list of the letters that the player has named.
import json
import random
import test_tabs { BrowserTab, css, open_tab, wait }
import ./letters
import ./reading { Answer }
import ./sitting { Sitting }
import ./testing/browser_storage { open_with, saved_answers }
import ./testing/page_words { probe_on_sheet, sharpen_it }
import ./testing/pixels { letter_on_sheet }
import ./testing/samples { sample_answers, unsigned }
import ./testing/user_steps { answer }

with test_tabs

type Step = type_letter | tap_letter | bounce_key | stray_key | reload | cancel_starting_over

// None of this is an answer of the player's. It ends by asking for more letters.
fn play_with_poster(tab: BrowserTab) {
  answer(tab, "k")
  tab.type("Your name, for the poster", "Ron Vos")
  tab.click("Let a friend try")
  answer(tab, "k")
  tab.click("Z")
  tab.click("Stop")
  tab.click("Throw them away")
  tab.click(sharpen_it)
  tab.press("k")
  wait(1s)
}

test "whatever is done in two tabs, the saved answers are just the letters that were named" {
  set_time_limit(180s)
  var rng = random.new(each(0..3))
  var expected = sample_answers()
  expected.truncate(36 + rng.below(4))
  tabs = [open_with([unsigned(expected)]), open_tab("/")]
  var steps = Step.all[..] + Step.all[..]
  rng.shuffle(edit steps)
  for step in steps {
    tab = tabs[rng.below(2)]
    if tab.is_visible(css("#poster")) { play_with_poster(tab) }
    named = letters.draw(:ten, edit rng)
    if step is :type_letter | :tap_letter | :bounce_key {
      expected.push(Answer { probe: probe_on_sheet(tab), shown: letter_on_sheet(tab), named })
    }

    match step {
      :type_letter => tab.press(named.name)
      :tap_letter => tab.click(named.capital)
      :bounce_key => for _ in 0..2 { tab.press(named.name) }
      :stray_key => tab.press("g")
      :reload => tab.reload()
      :cancel_starting_over => {
        tab.click("Start over")
        answer(tab, named.name)
        tab.click("Cancel")
      }
    }

    wait(500ms)
    expect saved_answers(tab) == expected and tab.stored_keys(:local) == ["sitting"]
  }

  expect expected.size > 40
}
