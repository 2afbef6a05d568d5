// A typewriter's capitals, as lines for a round pen to follow. The page has its own so that the
// letters are the same on every device, whatever fonts it has.
import ./letters { Letter }

// A letter fills a square whose side is 100, with y going down.
pub const side = 100.0
pub const pen_width = side / 7.0

pub data Point { x: F64, y: F64 }
pub type Stroke = List<Point>

// These are the paths of the pen's middle along the top and the bottom of a letter.
const top = pen_width / 2.0
const base = side - top

pub fn strokes(letter: Letter) -> List<Stroke> {
  match letter {
    :c => [arc(52, 50, 41, base - 50, from: 42, to: 322), line(85, 10, 85, 32)]
    :d => [stem(24), [at(10, top)] + arc(48, 50, 40, base - 50, from: -90, to: 90) + [at(10, base)]]
    :h => [stem(23), stem(77), line(23, 49, 77, 49)] + serifs(23) + serifs(77)
    :k => [stem(23), line(23, 62, 75, top), line(46, 42, 78, base)] + serifs(23) + serifs(77)
    :n => [
      [at(22, base), at(22, top), at(79, base), at(79, top)],
      line(8, top, 22, top),
      serif(23, base),
      serif(78, top),
    ]
    :o => [arc(50, 50, 41, base - 50, from: 0, to: 360)]
    :r => [
      stem(24),
      [at(10, top)] + arc(56, 31, 25, 31 - top, from: -90, to: 90) + [at(24, 62 - top)],
      [at(54, 56), at(80, base), at(92, base)],
      serif(24, base),
    ]
    :s => [
      arc(49, 27, 29, 27 - top, from: 0, to: -248) + arc(50, 72, 32, base - 72, from: -68, to: 180),
      line(78, 9, 78, 27),
      line(18, 72, 18, 91),
    ]
    :v => [[at(19, top), at(50, base), at(81, top)], serif(21, top), serif(79, top)]
    :z => [[at(19, 29), at(19, top), at(82, top), at(17, base), at(84, base), at(84, 69)]]
  }
}

fn at(x: F64, y: F64) -> Point { Point { x, y } }

fn line(x1: F64, y1: F64, x2: F64, y2: F64) -> Stroke { [at(x1, y1), at(x2, y2)] }

fn stem(x: F64) -> Stroke { line(x, top, x, base) }

fn serif(x: F64, y: F64) -> Stroke { line(x - 13.5, y, x + 13.5, y) }

fn serifs(x: F64) -> List<Stroke> { [serif(x, top), serif(x, base)] }

// Part of an ellipse around (x, y). The angles are in degrees, clockwise from the right.
fn arc(x: F64, y: F64, across: F64, down: F64, from: Int = 0, to: Int = 360) -> Stroke {
  pieces = (to - from).abs().ceil_div(6)
  List.filled_by(pieces + 1, i => {
    angle = (F64(from) + F64((to - from) * i) / F64(pieces)).to_radians()
    at(x + across * angle.cos(), y + down * angle.sin())
  })
}
