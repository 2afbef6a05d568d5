// The sheet of paper with the letter to be named.
import browser
import ./press { Press }
import ./reading { Question }
import ./screen

// The canvas is always this size. A narrow window crops its sides, since scaling it would change
// the size of the letter.
const width = 640
const height = 340

pub view CarbonSheet(question: Question?) {
  task paint {
    restart on question, screen.pixel_ratio

    await next_draw()
    canvas = document.element("canvas#sheet")
    loaded = press.load(canvas, width, height, screen.pixel_ratio) else return
    if question is some(asked) { type_in_middle(loaded, asked) }
  }

  <div class="sheet">
    <p class="sheet-heading">
      if question is some(asked) {
        <span id="sheet-number">"Carbon no. {asked.probe.sheet}"</span>
        <span id="sheet-size">{asked.probe.size.label}</span>
      }
    </p>
    <canvas
      id="sheet"
      role="img"
      aria-label="A carbon copy of one letter"
      style.width="{width}px"
      style.height="{height}px"
    ></canvas>
  </div>
}

fn type_in_middle(loaded: Press, question: Question) {
  side = question.probe.size.height
  loaded.strike(question, (width - side) / 2, (height - side) / 2)
  mark_corners(loaded.pen, F64(side) / 2.0 + 18.0)
}

// Four crop marks show where the letter is and how large, even when it can't be seen.
fn mark_corners(pen: CanvasRenderingContext2D, reach: F64) {
  pen.stroke_style = press.red_pencil
  pen.global_alpha = 0.55
  pen.begin_path()
  for (across, down) in [(-1.0, -1.0), (1.0, -1.0), (-1.0, 1.0), (1.0, 1.0)] {
    x = (F64(width) / 2.0 + across * reach).floor() + 0.5
    y = (F64(height) / 2.0 + down * reach).floor() + 0.5
    pen.move_to(x - across * 8.0, y)
    pen.line_to(x, y)
    pen.line_to(x, y - down * 8.0)
  }

  pen.stroke()
}
