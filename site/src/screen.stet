// What the page knows about the screen that it's on.
import browser
import ./room
import ./typesetting { Width }

// How many of the screen's pixels there are across one CSS pixel.
pub var pixel_ratio = window.device_pixel_ratio

pub var window_size = measure_window()

pub live layout = room.layout(@window_size.0, @window_size.1)
pub live poster_width = Width(@window_size.0.clamp(typesetting.narrowest, typesetting.widest))

pub fn has_room() -> Bool {
  claim result == (room.layout(@window_size.0, @window_size.1) != :too_small)

  @layout != :too_small
}

// A letter takes at least seven of the screen's pixels, so below half size the tiniest would run
// into each other. The limit is just under that, since a browser's ratio isn't exact.
pub fn is_zoomed_too_far() -> Bool { @pixel_ratio < 0.49 }

// This leaves out the scroll bar, which style.css always makes room for. It also stays the same
// when a phone's bars slide away, so that scrolling isn't taken for a change of window.
fn measure_window() -> (Int, Int) {
  (document.document_element.client_width, document.document_element.client_height)
}

// After a reload, the browser would scroll back to where it was, and away from the letter.
task forget_scrolling { window.history.scroll_restoration = :manual }

task follow_window {
  loop {
    await Window.wait_for(["resize"])
    @window_size = measure_window()
    @pixel_ratio = window.device_pixel_ratio
  }
}

// A window that's dragged to another monitor can get a new ratio without being resized.
task follow_monitor {
  loop {
    _ = await window.match_media("(resolution: {@pixel_ratio}dppx)").next_change()
    @pixel_ratio = window.device_pixel_ratio
  }
}
