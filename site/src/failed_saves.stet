// Keeps this tab following the others after a save has failed.
//
// From then on, a `storage.slot` holds on to its own value, and won't `change` what another tab has
// saved. But what's saved wins here, so it stands in for the slot's value until the slot next
// saves. It isn't simply set in the slot, since that write could undo the other tab's next save.
import json { Json }
import storage

// Each case has the text that was last seen in the storage.
type Failure = unsaved(Text?) | overtaken(Text?)

// The keys whose latest save failed.
var failures = Map<Text, Failure>()
var is_dismissed = false

live other_tabs = storage.watch("", on.outside_change: read_again())

pub fn read_again() {
  for key, edit failure in @failures {
    stored = Storage.get(:local, key)
    if failure != :unsaved(stored) { failure = :overtaken(stored) }
  }
}

// Whether this tab has changes that couldn't be saved, and that no other tab has overtaken.
pub fn is_unsaved(key: Str) -> Bool { @failures.get(key) is some(:unsaved(_)) }

pub fn newest<T: Json + Copy + Owned>(slot: storage.slot<T>, key: Str, default: T) -> T {
  some(:overtaken(stored)) = @failures.get(key) else return slot.value
  json.try_decode<T>(stored else "") else default
}

pub fn save<T: Json + Copy + Owned>(slot: storage.slot<T>, key: Str, value: T) {
  slot.set(value)
  if slot.has_failed {
    if not is_unsaved(key) { @is_dismissed = false }
    @failures[key] = :unsaved(Storage.get(:local, key))
  } else {
    _ = @failures.swap_remove(key)
  }
}

// A slot's own notice would stay up after this tab has caught up with another.
pub view UnsavedNotice() {
  if not @is_dismissed and @failures.any((key, _) => is_unsaved(key)) {
    <div id="unsaved" class="notices" role="alert" on.mount={Window.scroll_into_view("unsaved")}>
      "Your changes couldn't be saved on this device. "
      // A click leaves the focus on the keys.
      <button on.mousedown.prevent={} on.click={@is_dismissed = true}>"Dismiss"</button>
    </div>
  }
}
