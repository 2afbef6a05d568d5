// Reads and changes a storage slot, in a way that keeps this tab following the others after a save
// has failed.
//
// From then on, a `storage.slot` holds on to its own value, and won't `change` what another tab has
// saved. But what's saved wins here, so it stands in for the slot's value until the slot next
// saves. It isn't simply set in the slot, since that write could undo the other tab's next save.
import json { Json }
import storage

// Each case has the text that was last seen in the storage.
type Failure = unsaved(Text?) | overtaken(Text?)

// The keys whose latest save failed.
var failures = Map<Text, Failure>()
var is_dismissed = false

live other_tabs = storage.watch("", on.outside_change: read_again())

pub live needs_notice = not @is_dismissed and @failures.any((key, _) => is_unsaved(key))

pub fn dismiss_notice() { @is_dismissed = true }

pub fn read_again() {
  for key, edit failure in @failures {
    stored = Storage.get(:local, key)
    if failure != :unsaved(stored) { failure = :overtaken(stored) }
  }
}

// Whether this tab has changes that couldn't be saved, and that no other tab has overtaken.
fn is_unsaved(key: Str) -> Bool { @failures.get(key) is some(:unsaved(_)) }

// `newest` is none if nothing that can be read has been saved.
pub data Contents<T> { newest: T?, is_unsaved: Bool }

pub fn contents<T: Json + Copy + Owned>(slot: storage.slot<T>, key: Str) -> Contents<T> {
  Contents { newest: newest(slot, key), is_unsaved: is_unsaved(key) }
}

fn newest<T: Json + Copy + Owned>(slot: storage.slot<T>, key: Str) -> T? {
  some(:overtaken(stored)) = @failures.get(key) else return slot.found
  json.try_decode<T>(try stored)
}

// This looks at the storage first, so it never undoes a save that this tab hasn't heard of.
pub fn change<T: Json + Copy + Owned>(slot: storage.slot<T>, key: Str, changed: pure fn(T?) -> T) {
  read_again()
  slot.read_again()
  slot.set(changed(newest(slot, key)))
  if slot.has_failed {
    if not is_unsaved(key) { @is_dismissed = false }
    @failures[key] = :unsaved(Storage.get(:local, key))
  } else {
    _ = @failures.swap_remove(key)
  }
}
