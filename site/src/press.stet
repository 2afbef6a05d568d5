// Puts paper and letters on a canvas, with one of its pixels to each of the screen's.
import browser
import ./carbons { Color }
import ./reading { Question }
import ./stencil { Side, Stencil }

pub const red_pencil = "#c23b2a"

// The pen's coordinates are CSS pixels.
pub type Press { pub readonly pen: CanvasRenderingContext2D, pixel_ratio: F64 }

// The CSS length to give a side of a canvas that's loaded at this length. It's a whole number of
// the screen's pixels, or the browser would drop or double a row of the canvas to make it fit. The
// hair that's added keeps it whole when the browser rounds down to 64ths of a pixel.
pub fn shown_length(length: Int, pixel_ratio: F64) -> F64 {
  (screen_pixels(length, pixel_ratio) + 0.002) / pixel_ratio
}

fn screen_pixels(length: Int, pixel_ratio: F64) -> F64 { (F64(length) * pixel_ratio).round() }

// Sizes the canvas, and covers it with clean paper.
pub fn load(canvas: HTMLCanvasElement, width: Int, height: Int, pixel_ratio: F64) -> Press {
  canvas.width = screen_pixels(width, pixel_ratio)
  canvas.height = screen_pixels(height, pixel_ratio)
  pen = pen_of(canvas)
  pen.fill_style = carbons.paper.css()
  pen.fill_rect(0, 0, canvas.width, canvas.height)
  pen.scale(pixel_ratio, pixel_ratio)
  Press { pen, pixel_ratio }
}

// Asking to read the canvas often keeps it off the GPU, which may drop what's on it. A letter that
// had been wiped that way would still be scored.
pub fn pen_of(canvas: HTMLCanvasElement) -> CanvasRenderingContext2D {
  canvas.get_context("2d", alpha: false, will_read_frequently: true)
    else panic("a canvas can be drawn on")
}

// Types a letter with its top left corner at (x, y). Its pixels are copied as they are, so the
// browser has no say in their colors.
pub fn Press.strike(self, question: Question, x: Int, y: Int) {
  side = Side(max(@in_screen_pixels(question.probe.size.height), stencil.smallest_side))
  image = @pen.create_image_data(side, side)
  colors = Stencil(question.letter, side).print(question.probe.sheet)
  image.data.update((edit bytes) => fill_rgba(edit bytes, colors))
  @pen.put_image_data(image, @in_screen_pixels(x), @in_screen_pixels(y))
}

fn Press.in_screen_pixels(self, length: Int) -> Int {
  screen_pixels(length, @pixel_ratio).to_int_clamped()
}

fn fill_rgba(edit bytes: [u8], colors: [Color]) {
  for i, color in colors {
    bytes[4 * i] = color.red
    bytes[4 * i + 1] = color.green
    bytes[4 * i + 2] = color.blue
    bytes[4 * i + 3] = 255
  }
}
