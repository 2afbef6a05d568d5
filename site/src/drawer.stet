// The readers that this browser keeps, and which of them is open.
import storage
import ./dice
import ./readers { Number, Readers, Tag }
import ./reading { Answer }
import ./sitting { Sitting }
import ./slots

live last_opened = storage.slot<Number>("open-reader", 1)

pub live everyone = Readers(slots.all.map(slot => slot.saved))
pub live open_reader = @everyone.open(@last_opened.value)
pub live open_tag = @open_reader.tag()
pub live open_label = @everyone.label(@open_reader)
pub live is_unsaved = slots.all[@open_reader.number - 1].has_failed
pub live is_full = @everyone.free_number() is none

var is_pulled_out = false

pub fn is_out() -> Bool { @is_pulled_out }

pub fn pull_out() { @is_pulled_out = true }

pub fn push_in() { @is_pulled_out = false }

pub fn is_open(tag: Tag) -> Bool { tag == @open_tag }

pub fn open(tag: Tag) {
  prepare_to_save()
  show(tag)
}

pub fn add(name: Str) { take_in(Sitting.begin(dice.seed(), name, [])) }

pub fn keep_friend(name: Str, answers: [Answer]) {
  take_in(Sitting.begin(dice.seed(), name, answers))
}

fn take_in(newcomer: Sitting) {
  prepare_to_save()
  number = @everyone.free_number() else return
  slots.fill(number, newcomer)
  show(Tag { number, id: newcomer.id })
}

fn show(tag: Tag) {
  if @everyone.find(tag) is none { return }
  @last_opened.set(tag.number)
  push_in()
}

pub fn remove(tag: Tag) {
  prepare_to_save()
  slots.vacate(tag)
  if is_bare() { slots.fill(1, Sitting.begin(dice.seed(), "", [])) }
}

// Changes the sitting that this tab is showing, unless another tab has opened a different one.
pub fn change_open(make_change: pure fn(edit Sitting)) {
  shown = @open_tag
  prepare_to_save()
  if is_open(shown) { slots.change_own(shown, make_change) }
}

fn prepare_to_save() {
  // A tab that was frozen, or is a moment behind, hasn't heard what the others did.
  slots.read_again()
  @last_opened.read_again()

  // The reader that an empty drawer shows hasn't been saved until now.
  if is_bare() { slots.fill(1, Sitting()) }
}

fn is_bare() -> Bool { slots.all.all(slot => slot.saved.is_vacant) }
