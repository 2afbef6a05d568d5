// The readers that this browser keeps, and which of them is open.
import storage
import ./readers { Number, Readers }
import ./sitting { Sitting }
import ./slots

live last_opened = storage.slot<Number>("open-reader", 1)

pub live everyone = Readers(slots.all.map(slot => slot.saved))
pub live open_reader = @everyone.open(@last_opened.value)
pub live open_tag = @open_reader.tag()
pub live is_unsaved = slots.all[@open_reader.number - 1].has_failed

// Changes the sitting that this tab is showing, unless another tab has opened a different one.
pub fn change_open(make_change: pure fn(edit Sitting)) {
  shown = @open_tag
  prepare_to_save()
  if @open_tag != shown { return }
  slots.change(shown.number, it => readers.change_own(edit it, shown, make_change))
}

fn prepare_to_save() {
  // A tab that was frozen, or is a moment behind, hasn't heard what the others did.
  slots.read_again()
  @last_opened.read_again()

  // The reader that an empty drawer shows hasn't been saved until now.
  if slots.all.all(slot => slot.saved.is_vacant) { put_in(1, Sitting()) }
}

fn put_in(number: Number, newcomer: Sitting) {
  slots.change(number, it => readers.fill(edit it, newcomer))
}
