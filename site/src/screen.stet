// What the page knows about the screen that it's on.
import browser
import ./typesetting { Width }

// How many of the screen's pixels there are across one CSS pixel.
pub var pixel_ratio = window.device_pixel_ratio

var window_width = measure_width()

pub live poster_width = Width(@window_width.clamp(typesetting.narrowest, typesetting.widest))

// This leaves out the scroll bar, which style.css always makes room for.
fn measure_width() -> Int { document.document_element.client_width }

task follow_width {
  loop {
    await Window.wait_for(["resize"])
    @window_width = measure_width()
    @pixel_ratio = window.device_pixel_ratio
  }
}

// A window that's dragged to another monitor can get a new ratio without being resized.
task follow_monitor {
  loop {
    _ = await window.match_media("(resolution: {@pixel_ratio}dppx)").next_change()
    @pixel_ratio = window.device_pixel_ratio
  }
}
