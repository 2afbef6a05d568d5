// Where the browser keeps each reader's sitting.
//
// Each number has a slot of its own. A browser has no lock on its storage, so if they shared one, a
// save for one reader could undo another tab's save for another. One that's damaged also costs only
// its own reader. Slots can't be put in a list, which is why each is named here.
import storage
import ./readers { Number, Tag }
import ./sitting { Sitting }

// The first has the key that the only sitting had, before there was a drawer.
live slot_1 = storage.slot("sitting", Sitting.vacant())
live slot_2 = storage.slot("sitting-2", Sitting.vacant())
live slot_3 = storage.slot("sitting-3", Sitting.vacant())
live slot_4 = storage.slot("sitting-4", Sitting.vacant())
live slot_5 = storage.slot("sitting-5", Sitting.vacant())
live slot_6 = storage.slot("sitting-6", Sitting.vacant())
live slot_7 = storage.slot("sitting-7", Sitting.vacant())
live slot_8 = storage.slot("sitting-8", Sitting.vacant())

pub data Slot { saved: Sitting, has_failed: Bool }

// These are in order of number.
pub live all: List<Slot> = [
  look_at(@slot_1),
  look_at(@slot_2),
  look_at(@slot_3),
  look_at(@slot_4),
  look_at(@slot_5),
  look_at(@slot_6),
  look_at(@slot_7),
  look_at(@slot_8),
]

fn look_at(slot: storage.slot<Sitting>) -> Slot {
  Slot { saved: slot.value, has_failed: slot.has_failed }
}

pub fn change_own(tag: Tag, make_change: pure fn(edit Sitting)) {
  change(tag.number, it => readers.change_own(edit it, tag, make_change))
}

pub fn vacate(tag: Tag) {
  change(tag.number, it => readers.change_own(edit it, tag, own => own = Sitting.vacant()))
}

pub fn fill(number: Number, newcomer: Sitting) {
  change(number, it => readers.fill(edit it, newcomer))
}

fn change(number: Number, make_change: pure fn(edit Sitting)) {
  match number {
    1 => @slot_1.change(make_change)
    2 => @slot_2.change(make_change)
    3 => @slot_3.change(make_change)
    4 => @slot_4.change(make_change)
    5 => @slot_5.change(make_change)
    6 => @slot_6.change(make_change)
    7 => @slot_7.change(make_change)
    8 => @slot_8.change(make_change)
  }
}

pub fn read_again() {
  @slot_1.read_again()
  @slot_2.read_again()
  @slot_3.read_again()
  @slot_4.read_again()
  @slot_5.read_again()
  @slot_6.read_again()
  @slot_7.read_again()
  @slot_8.read_again()
}
