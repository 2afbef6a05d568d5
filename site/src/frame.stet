// Four crop marks, which show where a letter is and how large, even when it can't be seen.
import browser
import ./press

const arm = 8.0

// The letter's middle, and how far from it the corners are.
pub data Frame { x: F64, y: F64, half_width: F64, half_height: F64 }

// The middle of a corner's pixel. `across` and `down` are 1 or -1, and point away from the letter.
data Corner { x: F64, y: F64, across: F64, down: F64 }

fn Frame.corners(self) -> List<Corner> {
  [(-1.0, -1.0), (1.0, -1.0), (-1.0, 1.0), (1.0, 1.0)].map(((across, down)) => Corner {
    x: (@x + across * @half_width).floor() + 0.5,
    y: (@y + down * @half_height).floor() + 0.5,
    across,
    down,
  })
}

pub fn Frame.draw(self, pen: CanvasRenderingContext2D) {
  pen.save()
  pen.stroke_style = press.red_pencil
  pen.global_alpha = 0.55
  pen.begin_path()
  for corner in @corners() {
    pen.move_to(corner.x - corner.across * arm, corner.y)
    pen.line_to(corner.x, corner.y)
    pen.line_to(corner.x, corner.y - corner.down * arm)
  }

  pen.stroke()
  pen.restore()
}

// Whatever `draw` draws stops a pixel short of these frames' marks.
pub fn keep_off(
  pen: CanvasRenderingContext2D,
  frames: [Frame],
  width: Int,
  height: Int,
  draw: fn(),
) {
  pen.save()
  pen.begin_path()
  pen.rect(0, 0, width, height)
  for corner in frames.flat_map(each => each.corners()) {
    (x, y) = (corner.x + corner.across * 1.5, corner.y + corner.down * 1.5)
    pen.rect(x, y, -corner.across * (arm + 3.0), -corner.down * (arm + 3.0))
  }

  pen.clip(:evenodd)
  draw()
  pen.restore()
}
