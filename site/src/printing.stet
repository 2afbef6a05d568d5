// Paints the poster.
import browser
import ./carbons
import ./estimate { LastLegible }
import ./frame
import ./pencil
import ./poster { Line, Poster }
import ./press { Press }
import ./rivals { Rival }
import ./typesetting

const typed = `"Courier Prime", "Liberation Mono", "Courier New", Courier, monospace`
const green_pencil = "#1d7a4c"
const gray = "#6d6655"

pub fn type_letters(loaded: Press, sheet: Poster) {
  for line in sheet.lines {
    for piece in line.pieces { loaded.strike(piece.question, piece.x, piece.y) }
  }
}

pub fn pencil_edge(pen: CanvasRenderingContext2D, sheet: Poster) {
  for marks in pencil.frames(sheet) { marks.draw(pen) }

  pen.stroke_style = press.red_pencil
  pencil_curve(pen, sheet, sheet.edges().map(edge => some(edge)))
}

// The pencil is lifted where it would touch a corner mark, as a friend's curve easily could.
fn pencil_curve(pen: CanvasRenderingContext2D, sheet: Poster, edges: [LastLegible?]) {
  frame.keep_off(pen, pencil.frames(sheet), sheet.width, poster.height, () => {
    pencil.draw_curve(pen, sheet, edges)
  })
}

pub fn pencil_rival(pen: CanvasRenderingContext2D, sheet: Poster, rival: Rival) {
  pen.stroke_style = green_pencil
  for attempt in rival.attempts() { pencil.mark(pen, attempt.piece, attempt.answer().is_right()) }

  if not rival.has_curve() { return }

  // The curve is dashed, so that the player's shows through where they agree.
  pen.set_line_dash([9.0, 7.0])
  pencil_curve(pen, sheet, rival.edges.map(edge => edge?.sheet))
  write_key(pen, sheet, "- - - {rival.name_on_poster()}’s edge")
}

// This goes between the title and the first caption, and is squeezed if it's wider than they are.
fn write_key(pen: CanvasRenderingContext2D, sheet: Poster, words: Str) {
  margin = typesetting.margin(sheet.width)
  pen.font = "11px {typed}"
  pen.fill_style = green_pencil
  length = min(pen.measure_text(words).width, F64(sheet.width - 2 * margin))
  pen.fill_text(words, F64(sheet.width - margin) - length, 124, length)
}

pub fn write_words(pen: CanvasRenderingContext2D, sheet: Poster, title: Str) {
  for line in sheet.lines { write_caption(pen, line, typesetting.margin(sheet.width)) }

  write_title(pen, sheet, title)
  write_small_print(pen, sheet)
}

// This replaces any title that's there.
pub fn write_title(pen: CanvasRenderingContext2D, sheet: Poster, title: Str) {
  margin = typesetting.margin(sheet.width)
  room = sheet.width - 2 * margin
  pen.fill_style = carbons.paper.css()
  pen.fill_rect(0, 0, sheet.width, 110)
  pen.fill_style = press.red_pencil
  pen.font = "13px {typed}"
  pen.fill_text("THE LAST LEGIBLE CARBON", margin, 44)
  pen.fill_style = carbons.ink(1).css()

  // A typed character is six tenths as wide as its font's size.
  pen.font = "bold {min(40, room * 10 / (6 * title.char_count()))}px {typed}"
  pen.fill_text(title, margin, 86, room)
  pen.fill_rect(margin, 104, room, 2)
}

// The caption has clean paper behind it, in case the curve passes that way.
fn write_caption(pen: CanvasRenderingContext2D, line: Line, x: Int) {
  caption = line.caption()
  y = poster.top_of(line.size) - 12
  pen.font = "11px {typed}"
  pen.fill_style = carbons.paper.css()
  pen.fill_rect(x, y - 10, pen.measure_text(caption).width + 4.0, 14)
  pen.fill_style = gray
  pen.fill_text(caption, x, y)
}

fn write_small_print(pen: CanvasRenderingContext2D, sheet: Poster) {
  margin = typesetting.margin(sheet.width)
  room = sheet.width - 2 * margin
  pen.fill_style = gray
  pen.fill_rect(margin, poster.height - 66, room, 1)
  pen.font = "12px {typed}"
  pen.fill_text("Each line fades out at the red pencil.", margin, poster.height - 44, room)
  pen.fill_text("True of one pair of eyes, on one screen.", margin, poster.height - 26, room)
}
