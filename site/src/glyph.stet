import ./letters { Letter }
import ./typeface { Stroke }

// A letter of the typewriter's face, in the color of the text around it. It's for keys and
// decoration, and is never scored.
pub view Glyph(letter: Letter, ...svg) {
  <svg
    viewBox="0 0 {typeface.side} {typeface.side}"
    aria-hidden="true"
    fill="none"
    stroke="currentColor"
    stroke-width={typeface.pen_width}
    stroke-linecap="round"
    stroke-linejoin="round"
    ...
  >
    <path d={typeface.strokes(letter).map(path_through).join(" ")}/>
  </svg>
}

fn path_through(stroke: Stroke) -> Text {
  "M" + stroke.map(point => "{point.x.to_fixed(1)},{point.y.to_fixed(1)}").join(" ")
}
