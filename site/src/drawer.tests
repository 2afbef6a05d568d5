// What the browser keeps for each reader, set beside a plain model of the drawer.
import random { Rng }
import test_tabs { BrowserTab, css, open_tab, wait }
import ./testing/browser_storage { open_with, saved_sitting }
import ./testing/page_words { count, probe_on_sheet, sharpen_it }
import ./testing/pixels { letter_on_sheet }
import ./testing/samples { ann, bob, cy, reader }
import ./testing/user_steps { add_reader, answer, listed, open_reader, press, remove_reader }

with test_tabs

// Everyone's name is different here, so it's also their label, unless it's blank.
data Person { name: Text, answers: List<Answer> = [] }

data Model { people: Map<Int, Person>, open: Int }

fn Model.label(self, number: Int) -> Text {
  if @people[number].name == "" { "Reader {number}" } else { @people[number].name }
}

fn Model.anyone(self, edit rng: Rng) -> Int { @people.keys()[rng.below(@people.size)] }

fn Model.add(edit self, name: Str) {
  @open = 1
  while @people.has(@open) { @open += 1 }

  @people[@open] = Person { name }
}

fn Model.remove(edit self, number: Int) {
  _ = @people.swap_remove(number)
  if @people.is_empty() { @add("") }
  if not @people.has(@open) { @open = @people.keys().sorted()[0] }
}

// Presses whatever it takes to be asked for a letter that's scored.
fn get_to_letter(tab: BrowserTab) {
  for label in ["Roll in the paper", sharpen_it] {
    if tab.is_visible(label) { press(tab, label) }
  }

  while count(tab).starts_with("Warm-up") { answer(tab, "k") }
}

type Step = name_letter | both_at_once | open_one | add_one | remove_one | start_over | reload

fn take_step(step: Step, tab: BrowserTab, other: BrowserTab, edit model: Model, edit rng: Rng) {
  if step is :name_letter | :both_at_once {
    get_to_letter(tab)
    given = Answer { probe: probe_on_sheet(tab), shown: letter_on_sheet(tab), named: :k }
    model.people[model.open].answers.push(given)
  }

  match step {
    :name_letter => answer(tab, "k")

    // The key is pressed while the other tab is in the drawer, and just before it adds someone.
    :both_at_once => {
      for label in ["Readers", "New reader"] { press(other, label) }

      tab.press("k")
      other.click("Add reader")
      tab.press("r")
      model.add("")
    }
    :open_one => {
      chosen = model.anyone(edit rng)
      if chosen != model.open { open_reader(tab, model.label(chosen)) }
      model.open = chosen
    }
    :add_one => {
      name = "No. {rng.below(1_000_000)}"
      add_reader(tab, name)
      model.add(name)
    }
    :remove_one => {
      chosen = model.anyone(edit rng)
      remove_reader(tab, model.label(chosen))
      press(tab, "Close")
      model.remove(chosen)
    }
    :start_over => if tab.is_visible("Start over") {
      for label in ["Start over", "Throw them away"] { press(tab, label) }

      model.people[model.open].answers.clear()
    }
    :reload => tab.reload()
  }
}

test "whatever is done in two tabs, each reader has just the letters that they named" {
  set_time_limit(300s)
  var rng = random.new(each(0..4))
  sittings = [
    reader("Ann", ann()),
    reader("Bob", bob(), answered: 39),
    reader("Cy", cy(), answered: 9),
  ]
  var model = Model { people: Map(), open: 1 }
  for i, kept in sittings {
    model.people[i + 1] = Person { name: kept.name, answers: kept.answers }
  }

  tabs = [open_with(sittings), open_tab("/")]
  var steps = Step.all[..] + Step.all[..] + [Step.name_letter, Step.open_one, Step.open_one]
  rng.shuffle(edit steps)
  for step in steps {
    which = rng.below(2)
    take_step(step, tabs[which], tabs[1 - which], edit model, edit rng)
    wait(600ms)
    for number in 1..=8 {
      saved =
        saved_sitting(tabs[0], number).map(it => Person { name: it.name, answers: it.answers })
      expect saved == model.people.get(number)
    }

    banner = if model.people.size > 1 { "Open: {model.label(model.open)}" } else { "" }
    for tab in tabs { expect tab.texts(css("#open-reader")).join("") == banner }
  }

  expect listed(tabs[0]) == listed(tabs[1])
}

fn saved_people(tab: BrowserTab) -> Map<Int, Person> {
  var people = Map<Int, Person>()
  for number in 1..=8 {
    saved = saved_sitting(tab, number) else continue
    people[number] = Person { name: saved.name, answers: saved.answers }
  }

  people
}

fn copy_person(number: Int, from: Map<Int, Person>, edit to: Map<Int, Person>) {
  if from.get(number) is some(person) { to[number] = person } else { _ = to.swap_remove(number) }
}

// Fails unless the drawer has just these people, and gives the number of the one who's open.
fn expect_listed(tab: BrowserTab, model: Model) -> Int {
  expect listed(tab) == model.people.keys().sorted().map(number => {
    answered = model.people[number].answers.size
    standing = if answered == 0 { "No letters yet" } else { "Letter {answered + 1} of 40" }
    "{number}. {model.label(number)}: {standing}"
  })

  open = tab.texts(css(".current .place"))[0].to_int() else panic("it's a number")
  press(tab, "Close")
  open
}

// Each tab has a model of its own here, since it goes on showing what it couldn't save.
test "whenever there's room a change is saved, and both tabs then show it, whatever failed before" {
  set_time_limit(300s)
  var rng = random.new(each(0..4))
  tabs = [
    open_with([reader("Ann", ann(), answered: 9), reader("Cy", cy(), answered: 3)], open: 2),
    open_tab("/"),
  ]
  var saved = saved_people(tabs[0])
  var models = List.filled(2, Model { people: saved, open: 2 })
  var steps = List.filled(9, Step.name_letter)
    + [:open_one, :open_one, :add_one, :add_one, :remove_one, :reload]
  rng.shuffle(edit steps)
  for step in steps {
    (which, has_room) = (rng.below(2), rng.chance(0.6))
    if step == :remove_one and models[which].people.size == 1 { continue }
    (tab, before) = (tabs[which], copy models[which].people)
    tab.set_storage_full(not has_room)
    take_step(step, tab, tabs[1 - which], edit models[which], edit rng)
    wait(600ms)
    if step == :reload {
      models[which].people = saved
    } else if has_room {
      for number in 1..=8 {
        if models[which].people.get(number) == before.get(number) { continue }
        copy_person(number, models[which].people, edit saved)
        copy_person(number, saved, edit models[1 - which].people)
      }
    }

    expect saved_people(tab) == saved
    for i, edit model in models { model.open = expect_listed(tabs[i], model) }
  }
}
