// Paints the poster.
import browser
import ./carbons
import ./estimate { LastLegible }
import ./frame
import ./pencil
import ./poster { Line, Poster, height, top_of }
import ./press { Press }
import ./rivals { Rival }
import ./typesetting

const typed = `"Courier Prime", "Liberation Mono", "Courier New", Courier, monospace`
const green_pencil = "#1d7a4c"
const gray = "#6d6655"

pub fn type_letters(loaded: Press, poster: Poster) {
  for line in poster.lines {
    for piece in line.pieces { loaded.strike(piece.question, piece.x, piece.y) }
  }
}

pub fn pencil_edge(pen: CanvasRenderingContext2D, poster: Poster) {
  for marks in pencil.frames(poster) { marks.draw(pen) }

  pen.stroke_style = press.red_pencil
  pencil_curve(pen, poster, poster.edges().map(edge => some(edge)))
}

// The pencil is lifted where it would touch a corner mark, as a friend's curve easily could.
fn pencil_curve(pen: CanvasRenderingContext2D, poster: Poster, edges: [LastLegible?]) {
  frame.keep_off(pen, pencil.frames(poster), poster.width, height, () => {
    pencil.draw_curve(pen, poster, edges)
  })
}

pub fn pencil_rival(pen: CanvasRenderingContext2D, poster: Poster, rival: Rival) {
  pen.stroke_style = green_pencil
  for attempt in rival.attempts() { pencil.mark(pen, attempt.piece, attempt.answer().is_right()) }

  if not rival.has_curve() { return }

  // The curve is dashed, so that the player's shows through where they agree.
  pen.set_line_dash([9.0, 7.0])
  pencil_curve(pen, poster, rival.edges.map(edge => edge?.sheet))
  write_key(pen, poster, "- - - {rival.name_on_poster()}’s edge")
}

// This goes between the title and the first caption, and is squeezed if it's wider than they are.
fn write_key(pen: CanvasRenderingContext2D, poster: Poster, words: Str) {
  margin = typesetting.margin(poster.width)
  pen.font = "11px {typed}"
  pen.fill_style = green_pencil
  length = min(pen.measure_text(words).width, F64(poster.width - 2 * margin))
  pen.fill_text(words, F64(poster.width - margin) - length, 124, length)
}

pub fn write_words(pen: CanvasRenderingContext2D, poster: Poster, title: Str) {
  for line in poster.lines { write_caption(pen, line, typesetting.margin(poster.width)) }

  write_title(pen, poster, title)
  write_small_print(pen, poster)
}

// This replaces any title that's there.
pub fn write_title(pen: CanvasRenderingContext2D, poster: Poster, title: Str) {
  margin = typesetting.margin(poster.width)
  room = poster.width - 2 * margin
  pen.fill_style = carbons.paper.css()
  pen.fill_rect(0, 0, poster.width, 110)
  pen.fill_style = press.red_pencil
  pen.font = "13px {typed}"
  pen.fill_text("THE LAST LEGIBLE CARBON", margin, 44)
  pen.fill_style = carbons.ink(1).css()

  // A typed character is six tenths as wide as its font's size.
  pen.font = "bold {min(40, room * 10 / (6 * title.char_count()))}px {typed}"
  pen.fill_text(title, margin, 86, room)
  pen.fill_rect(margin, 104, room, 2)
}

// The caption has clean paper behind it, in case the curve passes that way.
fn write_caption(pen: CanvasRenderingContext2D, line: Line, x: Int) {
  caption = line.caption()
  y = top_of(line.size) - 12
  pen.font = "11px {typed}"
  pen.fill_style = carbons.paper.css()
  pen.fill_rect(x, y - 10, pen.measure_text(caption).width + 4.0, 14)
  pen.fill_style = gray
  pen.fill_text(caption, x, y)
}

fn write_small_print(pen: CanvasRenderingContext2D, poster: Poster) {
  margin = typesetting.margin(poster.width)
  room = poster.width - 2 * margin
  pen.fill_style = gray
  pen.fill_rect(margin, height - 66, room, 1)
  pen.font = "12px {typed}"
  pen.fill_text("Each line fades out at the red pencil.", margin, height - 44, room)
  pen.fill_text("True of one pair of eyes, on one screen.", margin, height - 26, room)
}
