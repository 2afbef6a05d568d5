// Where the browser keeps each reader's sitting.
//
// Each number has a slot of its own. A browser has no lock on its storage, so if they shared one, a
// save for one reader could undo another tab's save for another. One that's damaged also costs only
// its own reader. Slots can't be put in a list, which is why each is named here.
import storage
import ./failed_saves
import ./readers { Number, Tag }
import ./sitting { Sitting }

// The first has the key that the only sitting had, before there was a drawer.
live slot_1 = storage.slot("sitting", Sitting.vacant(), shows_notice: false)
live slot_2 = storage.slot("sitting-2", Sitting.vacant(), shows_notice: false)
live slot_3 = storage.slot("sitting-3", Sitting.vacant(), shows_notice: false)
live slot_4 = storage.slot("sitting-4", Sitting.vacant(), shows_notice: false)
live slot_5 = storage.slot("sitting-5", Sitting.vacant(), shows_notice: false)
live slot_6 = storage.slot("sitting-6", Sitting.vacant(), shows_notice: false)
live slot_7 = storage.slot("sitting-7", Sitting.vacant(), shows_notice: false)
live slot_8 = storage.slot("sitting-8", Sitting.vacant(), shows_notice: false)

fn storage_key(number: Number) -> Text {
  if number == 1 { "sitting" } else { "sitting-{number}" }
}

pub fn is_unsaved(number: Number) -> Bool { failed_saves.is_unsaved(storage_key(number)) }

// These are in order of number.
pub live all: List<Sitting> = [
  look_at(@slot_1, 1),
  look_at(@slot_2, 2),
  look_at(@slot_3, 3),
  look_at(@slot_4, 4),
  look_at(@slot_5, 5),
  look_at(@slot_6, 6),
  look_at(@slot_7, 7),
  look_at(@slot_8, 8),
]

fn look_at(slot: storage.slot<Sitting>, number: Number) -> Sitting {
  failed_saves.newest(slot, storage_key(number), Sitting.vacant())
}

pub fn change_own(tag: Tag, make_change: pure fn(edit Sitting)) {
  change(tag.number, it => readers.change_own(edit it, tag, make_change))
}

pub fn vacate(tag: Tag) {
  change(tag.number, it => readers.change_own(edit it, tag, own => own = Sitting.vacant()))
}

pub fn fill(number: Number, newcomer: Sitting) {
  change(number, it => readers.fill(edit it, newcomer))
}

// This changes what the tab last saw, so call `read_again` first.
fn change(number: Number, make_change: pure fn(edit Sitting)) {
  var changed = copy @all[number - 1]
  make_change(edit changed)
  key = storage_key(number)
  match number {
    1 => failed_saves.save(@slot_1, key, changed)
    2 => failed_saves.save(@slot_2, key, changed)
    3 => failed_saves.save(@slot_3, key, changed)
    4 => failed_saves.save(@slot_4, key, changed)
    5 => failed_saves.save(@slot_5, key, changed)
    6 => failed_saves.save(@slot_6, key, changed)
    7 => failed_saves.save(@slot_7, key, changed)
    8 => failed_saves.save(@slot_8, key, changed)
  }
}

pub fn read_again() {
  failed_saves.read_again()
  @slot_1.read_again()
  @slot_2.read_again()
  @slot_3.read_again()
  @slot_4.read_again()
  @slot_5.read_again()
  @slot_6.read_again()
  @slot_7.read_again()
  @slot_8.read_again()
}
