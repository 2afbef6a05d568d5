// Turns a letter into pixels.
//
// A browser's own smoothing could round a thin, pale letter away to nothing without saying so. So
// the page works out every pixel itself, and knows what it has put on the screen.
import ./carbons { Color, InkedSheet, paper }
import ./letters { Letter }
import ./typeface { Point }

// In any fewer of the screen's pixels, a stroke would be less than one pixel wide.
pub const smallest_side = 7
pub type Side = Int where smallest_side <= it

// How much of a pixel a letter covers, in 64ths.
const whole = 64
type Cover = Int where 0 <= it <= whole

// A square of pixels, row by row. A stroke that's a pixel wide covers at least half of some pixel
// wherever it falls, and that's checked each time that a stencil is cut.
pub type Stencil { covers: List<Cover> } where covers.any(cover => cover >= whole / 2)

pub fn Stencil.new(letter: Letter, side: Side) -> Stencil {
  var covers = List.filled(side * side, Cover(0))
  scale = F64(side) / typeface.side
  for stroke in typeface.strokes(letter) {
    points = stroke.map(point => Point { x: point.x * scale, y: point.y * scale })
    for i in 1..points.size {
      cut(edit covers, side, points[i - 1], points[i], typeface.pen_width / 2.0 * scale)
    }
  }

  Stencil { covers }
}

// The color of each pixel, when the letter is typed through to this sheet.
pub fn Stencil.print(self, sheet: InkedSheet) -> List<Color> {
  // A letter is never all paper, however small and pale it is.
  claim result.any(color => color != paper)

  // No pixel that it half covers is lost, and one that it wholly covers is exactly the sheet's ink.
  claim result.size == @covers.size
  claim every i, cover in @covers {
    (cover < whole / 2 or result[i] != paper) and (cover < whole or result[i] == carbons.ink(sheet))
  }

  ink = carbons.ink(sheet)
  @covers.map(cover => carbons.on_paper(ink, cover * (carbons.full_strength / whole)))
}

// Adds a straight line with round ends. The cover falls to nothing over the pixel at its rim.
fn cut(edit covers: [Cover], side: Side, from: Point, to: Point, radius: F64) {
  (left, right) = pixels_near(from.x, to.x, radius, side)
  (top, bottom) = pixels_near(from.y, to.y, radius, side)
  for y in top..bottom {
    for x in left..right {
      inside = radius + 0.5 - distance_to_line(F64(x) + 0.5, F64(y) + 0.5, from, to)
      cover = Cover((inside * F64(whole)).round().to_int_clamped(0, whole))
      covers[y * side + x] = max(covers[y * side + x], cover)
    }
  }
}

fn pixels_near(a: F64, b: F64, radius: F64, side: Side) -> (Int, Int) {
  first = (min(a, b) - radius - 1.0).to_int_clamped(0, side)
  (first, (max(a, b) + radius + 2.0).to_int_clamped(0, side))
}

fn distance_to_line(x: F64, y: F64, from: Point, to: Point) -> F64 {
  (run, rise) = (to.x - from.x, to.y - from.y)
  along = (((x - from.x) * run + (y - from.y) * rise) / (run * run + rise * rise)).clamp(0.0, 1.0)
  (across, down) = (x - from.x - along * run, y - from.y - along * rise)
  (across * across + down * down).sqrt()
}
