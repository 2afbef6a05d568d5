// Says that a save has failed. A slot's own notice would stay up after this tab has caught up with
// another.
import ./failed_saves

pub view UnsavedNotice() {
  if failed_saves.needs_notice {
    <div id="unsaved" class="notices" role="alert" on.mount={Window.scroll_into_view("unsaved")}>
      "Your changes couldn't be saved on this device. "
      // A click leaves the focus on the keys.
      <button on.mousedown.prevent={} on.click={failed_saves.dismiss_notice()}>"Dismiss"</button>
    </div>
  }
}
