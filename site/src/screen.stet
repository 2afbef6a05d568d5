// What the page knows about the screen that it's on.
import browser

// How many of the screen's pixels there are across one CSS pixel.
pub var pixel_ratio = 1.0

// Zooming counts as a resize too.
task follow_window {
  loop {
    @pixel_ratio = window.device_pixel_ratio
    await Window.wait_for(["resize"])
  }
}
