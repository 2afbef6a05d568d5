// What the page knows about the screen that it's on.
import browser
import ./typesetting { Width }

// How many of the screen's pixels there are across one CSS pixel.
pub var pixel_ratio = 1.0

var window_width = Window.size().0

pub live poster_width = Width(@window_width.clamp(typesetting.narrowest, typesetting.widest))

// Zooming counts as a resize too.
task follow_window {
  loop {
    @pixel_ratio = window.device_pixel_ratio
    @window_width = Window.size().0
    await Window.wait_for(["resize"])
  }
}
