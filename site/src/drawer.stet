// The readers that this browser keeps, and which of them is open.
import ./dice
import ./readers { Readers, Tag }
import ./reading { Answer }
import ./sitting { Sitting }
import ./slots

pub live everyone = Readers(slots.all)
pub live open_reader = @everyone.open(slots.last_opened)
pub live open_tag = @open_reader.tag()
pub live open_label = @everyone.label(@open_reader)
pub live is_unsaved = slots.is_unsaved(@open_reader.number)
pub live is_full = @everyone.free_number() is none

var is_pulled_out = false

pub fn is_out() -> Bool { @is_pulled_out }

pub fn pull_out() { @is_pulled_out = true }

pub fn push_in() { @is_pulled_out = false }

pub fn is_open(tag: Tag) -> Bool { tag == @open_tag }

pub fn open(tag: Tag) {
  prepare_to_save()
  show(tag)
}

pub fn add(name: Str) { take_in(Sitting.begin(dice.seed(), name, [])) }

pub fn keep_friend(name: Str, answers: [Answer]) {
  take_in(Sitting.begin(dice.seed(), name, answers))
}

fn take_in(newcomer: Sitting) {
  prepare_to_save()
  number = @everyone.free_number() else return
  slots.fill(number, newcomer)
  show(Tag { number, id: newcomer.id })
}

fn show(tag: Tag) {
  if @everyone.find(tag) is none { return }
  slots.mark_open(tag.number)
  push_in()
}

pub fn remove(tag: Tag) {
  prepare_to_save()
  slots.vacate(tag)
  if is_bare() { slots.fill(1, Sitting.begin(dice.seed(), "", [])) }
}

// Changes the sitting that this tab is showing, unless another tab has opened a different one.
pub fn change_open(make_change: pure fn(edit Sitting)) {
  shown = @open_tag
  prepare_to_save()
  if is_open(shown) { slots.change_own(shown, make_change) }
}

fn prepare_to_save() {
  // Who's open, and which numbers are free, depend on what the other tabs have done.
  slots.read_again()

  // The reader that an empty drawer shows hasn't been saved until now.
  if is_bare() { slots.fill(1, Sitting()) }
}

fn is_bare() -> Bool { slots.all.all(saved => saved.is_vacant) }
