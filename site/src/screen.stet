// What the page knows about the screen that it's on.
import browser
import ./room
import ./typesetting { Width }

// How many of the screen's pixels there are across one CSS pixel.
pub var pixel_ratio = window.device_pixel_ratio

pub var window_size = measure_window()

// How far a pinch has magnified the page, and the point of the window that's in the middle of the
// view.
pub data Pinch { scale: F64, x: F64, y: F64 }

pub var pinch = measure_pinch()

pub live layout = room.layout(@window_size.0, @window_size.1)
pub live poster_width = Width(@window_size.0.clamp(typesetting.narrowest, typesetting.widest))

pub fn has_room() -> Bool {
  claim result == (room.layout(@window_size.0, @window_size.1) != :too_small)

  @layout != :too_small
}

// A letter takes at least seven of the screen's pixels, so below half size the tiniest would run
// into each other. The limit is just under that, since a browser's ratio isn't exact.
pub fn is_zoomed_out_too_far() -> Bool { @pixel_ratio < 0.49 }

pub fn is_pinched() -> Bool {
  claim result == (@pinch.scale > 1.05)

  @pinch.scale > 1.05
}

fn measure_pinch() -> Pinch {
  seen = window.visual_viewport else return Pinch { scale: 1.0, x: 0.0, y: 0.0 }
  Pinch {
    scale: seen.scale,
    x: seen.offset_left + seen.width / 2.0,
    y: seen.offset_top + seen.height / 2.0,
  }
}

// This leaves out the scroll bar, which style.css always makes room for. It also stays the same
// when a phone's bars slide away, so that scrolling isn't taken for a change of window.
fn measure_window() -> (Int, Int) {
  (document.document_element.client_width, document.document_element.client_height)
}

// After a reload, the browser would scroll back to where it was, and away from the letter.
task forget_scrolling { window.history.scroll_restoration = :manual }

task follow_window {
  loop {
    await Window.wait_for(["resize"])
    @window_size = measure_window()
    @pixel_ratio = window.device_pixel_ratio
  }
}

// A pinch doesn't resize the window, and moving about in the magnified page needn't scroll it.
task follow_pinch {
  seen = window.visual_viewport else return
  seen.on_resize(_ => @pinch = measure_pinch())
  seen.on_scroll(_ => follow_view())
}

// Under fingers that are held still, Chromium can flip the view back and forth by part of a pixel.
// Following that would redraw the request at every frame.
fn follow_view() {
  now = measure_pinch()
  has_moved = (now.x - @pinch.x).abs() >= 1.0 or (now.y - @pinch.y).abs() >= 1.0
  if has_moved or now.scale != @pinch.scale { @pinch = now }
}

// A window that's dragged to another monitor can get a new ratio without being resized.
task follow_monitor {
  loop {
    _ = await window.match_media("(resolution: {@pixel_ratio}dppx)").next_change()
    @pixel_ratio = window.device_pixel_ratio
  }
}
