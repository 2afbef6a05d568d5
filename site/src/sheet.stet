// The sheet of paper with the letter to be named.
import browser
import page
import ./frame { Frame }
import ./press { Press }
import ./reading { Question }
import ./screen

// The canvas is always this size. A small window crops it, since scaling it would change the size
// of the letter.
const width = 640
const height = 340

pub view CarbonSheet(question: Question?) {
  task paint {
    restart on question, screen.pixel_ratio, screen.window_size

    await next_draw()
    canvas = document.element("canvas#sheet")
    loaded = press.load(canvas, width, height, screen.pixel_ratio)
    if question is some(asked) { type_in_middle(loaded, asked) }
  }

  <div class="sheet">
    <p class="sheet-heading">
      if question is some(asked) {
        <span id="sheet-number">"Carbon no. {asked.probe.sheet}"</span>
        <span id="sheet-size">{asked.probe.size.label}</span>
      }
    </p>
    <div id="crop">
      <canvas
        id="sheet"
        role="img"
        aria-label="A carbon copy of one letter"
        style.width="{press.shown_length(width, screen.pixel_ratio)}px"
        style.height="{press.shown_length(height, screen.pixel_ratio)}px"
      ></canvas>
    </div>
  </div>
}

fn type_in_middle(loaded: Press, question: Question) {
  side = question.probe.size.height
  loaded.strike(question, (width - side) / 2, (height - side) / 2)
  shown = page.rect("#crop") else return
  (half_width, half_height) = (reach(side, shown.width), reach(side, shown.height))
  Frame { x: F64(width) / 2.0, y: F64(height) / 2.0, half_width, half_height }.draw(loaded.pen)
}

// How far the marks are from the letter's middle. They close in on it sooner than be cropped.
fn reach(side: Int, shown: F64) -> F64 {
  F64(side) / 2.0 + ((shown - F64(side)) / 2.0 - 2.0).clamp(1.0, 18.0)
}
