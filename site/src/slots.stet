// All that the browser keeps: each reader's sitting, and who was opened last.
//
// Each number has a slot of its own. A browser has no lock on its storage, so if they shared one, a
// save for one reader could undo another tab's save for another. One that's damaged also costs only
// its own reader.
//
// Each slot is named here, since slots can't be put in a list. One can't be asked for its key
// either, so that goes beside it. The keys are plain constants because Stet only keeps a saved key
// from being renamed if it isn't computed, or passed in through a helper.
import storage
import ./failed_saves
import ./readers { Number, Tag }
import ./sitting { Sitting }

// The first is the key that the only sitting had, before there was a drawer.
const key_1 = "sitting"
const key_2 = "sitting-2"
const key_3 = "sitting-3"
const key_4 = "sitting-4"
const key_5 = "sitting-5"
const key_6 = "sitting-6"
const key_7 = "sitting-7"
const key_8 = "sitting-8"
const open_key = "open-reader"

const vacant = Sitting.vacant()
const first_number: Number = 1

live slot_1 = storage.slot(key_1, vacant, shows_notice: false)
live slot_2 = storage.slot(key_2, vacant, shows_notice: false)
live slot_3 = storage.slot(key_3, vacant, shows_notice: false)
live slot_4 = storage.slot(key_4, vacant, shows_notice: false)
live slot_5 = storage.slot(key_5, vacant, shows_notice: false)
live slot_6 = storage.slot(key_6, vacant, shows_notice: false)
live slot_7 = storage.slot(key_7, vacant, shows_notice: false)
live slot_8 = storage.slot(key_8, vacant, shows_notice: false)
live open_slot = storage.slot(open_key, first_number, shows_notice: false)

live by_number = [
  failed_saves.contents(@slot_1, key_1),
  failed_saves.contents(@slot_2, key_2),
  failed_saves.contents(@slot_3, key_3),
  failed_saves.contents(@slot_4, key_4),
  failed_saves.contents(@slot_5, key_5),
  failed_saves.contents(@slot_6, key_6),
  failed_saves.contents(@slot_7, key_7),
  failed_saves.contents(@slot_8, key_8),
]

// These are in order of number.
pub live all: List<Sitting> = @by_number.map(contents => contents.newest else vacant)
pub live last_opened = failed_saves.contents(@open_slot, open_key).newest else first_number

pub fn is_unsaved(number: Number) -> Bool { @by_number[number - 1].is_unsaved }

pub fn mark_open(number: Number) { failed_saves.change(@open_slot, open_key, _ => number) }

pub fn change_own(tag: Tag, make_change: pure fn(edit Sitting)) {
  change(tag.number, it => readers.change_own(edit it, tag, make_change))
}

pub fn vacate(tag: Tag) {
  change(tag.number, it => readers.change_own(edit it, tag, own => own = vacant))
}

pub fn fill(number: Number, newcomer: Sitting) {
  change(number, it => readers.fill(edit it, newcomer))
}

fn change(number: Number, make_change: pure fn(edit Sitting)) {
  match number {
    1 => change_slot(@slot_1, key_1, make_change)
    2 => change_slot(@slot_2, key_2, make_change)
    3 => change_slot(@slot_3, key_3, make_change)
    4 => change_slot(@slot_4, key_4, make_change)
    5 => change_slot(@slot_5, key_5, make_change)
    6 => change_slot(@slot_6, key_6, make_change)
    7 => change_slot(@slot_7, key_7, make_change)
    8 => change_slot(@slot_8, key_8, make_change)
  }
}

fn change_slot(slot: storage.slot<Sitting>, key: Str, make_change: pure fn(edit Sitting)) {
  failed_saves.change(slot, key, newest => {
    var changed = newest else vacant
    make_change(edit changed)
    changed
  })
}

// Brings `all` and `last_opened` up to date, in a tab that was frozen or is a moment behind.
pub fn read_again() {
  failed_saves.read_again()
  @slot_1.read_again()
  @slot_2.read_again()
  @slot_3.read_again()
  @slot_4.read_again()
  @slot_5.read_again()
  @slot_6.read_again()
  @slot_7.read_again()
  @slot_8.read_again()
  @open_slot.read_again()
}
