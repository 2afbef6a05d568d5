// Draws on the poster, as if by hand.
import browser
import ./estimate { LastLegible }
import ./frame { Frame }
import ./poster { Piece, Poster, top_of }
import ./sizes { TypeSize }

// The curve strays no further than this from where it crosses a line, to keep clear of the letters.
const most_lean = 7.0

// A point on the curve, and how far right it goes there for each pixel down.
data Knot { x: F64, y: F64, slope: F64 }

// `edges` has the last legible sheet at each size. The curve goes straight through each line of
// letters, and bends in the gaps between them. It's left off a line that has no edge, and off the
// gaps on either side.
pub fn draw_curve(pen: CanvasRenderingContext2D, poster: Poster, edges: [LastLegible?]) {
  xs = crossings(poster, edges)
  passes = TypeSize.all.map(size => pass_through(size, xs))
  pen.begin_path()
  for i, pass in passes {
    (entry, exit) = pass else continue
    if i > 0 and passes[i - 1] is some((_, above)) {
      bend(pen, above, entry)
    } else {
      pen.move_to(entry.x, entry.y)
    }

    pen.line_to(exit.x, exit.y)
  }

  pen.line_width = 2
  pen.line_cap = :round
  pen.stroke()
}

fn crossings(poster: Poster, edges: [LastLegible?]) -> List<F64?> {
  TypeSize.all.map(size => edges[Int(size)].map(edge => F64(poster.crossing(size, edge))))
}

// The curve leans the way that it goes on the lines to either side, where it has those.
fn lean_at(size: TypeSize, xs: [F64?]) -> F64 {
  i = Int(size)
  x = xs[i] else panic("the curve crosses this line")
  drift = (xs[min(i + 1, xs.size - 1)] else x) - (xs[max(i - 1, 0)] else x)
  (drift / 16.0).clamp(-most_lean, most_lean)
}

// Where the curve enters and leaves a line, if it crosses it.
fn pass_through(size: TypeSize, xs: [F64?]) -> (Knot, Knot)? {
  x = try xs[Int(size)]
  lean = lean_at(size, xs)
  (top, height) = (F64(top_of(size)), F64(size.height))
  slope = 2.0 * lean / height
  (Knot { x: x - lean, y: top, slope }, Knot { x: x + lean, y: top + height, slope })
}

fn bend(pen: CanvasRenderingContext2D, from: Knot, to: Knot) {
  pull = (to.y - from.y) * 0.45
  (leaving, arriving) = (from.x + from.slope * pull, to.x - to.slope * pull)
  pen.bezier_curve_to(leaving, from.y + pull, arriving, to.y - pull, to.x, to.y)
}

// The marks for each line that has just one letter. They fit under its caption, and close in on the
// letter as the player's curve leans toward it.
pub fn frames(poster: Poster) -> List<Frame> {
  xs = crossings(poster, poster.edges().map(edge => some(edge)))
  poster.lines.filter_map(line => {
    piece = try line.single_piece()
    half = F64(line.size.height) / 2.0
    gap = (most_lean - lean_at(line.size, xs).abs()).floor().clamp(1.0, 5.0)
    reach = half + gap + 0.5
    Frame { x: F64(piece.x) + half, y: F64(piece.y) + half, half_width: reach, half_height: reach }
  })
}

// A tick or a cross under a letter.
pub fn mark(pen: CanvasRenderingContext2D, piece: Piece, is_right: Bool) {
  side = piece.question.probe.size.height
  (x, y) = (piece.x + side / 2, piece.y + side + 11)
  pen.begin_path()
  if is_right {
    pen.move_to(x - 4, y)
    pen.line_to(x - 1, y + 4)
    pen.line_to(x + 5, y - 5)
  } else {
    pen.move_to(x - 4, y - 4)
    pen.line_to(x + 4, y + 4)
    pen.move_to(x + 4, y - 4)
    pen.line_to(x - 4, y + 4)
  }

  pen.line_width = 2
  pen.stroke()
}
