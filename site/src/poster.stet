// The poster as plain data: a line of letters for each size, fading along the player's curve.
import random { Rng }
import ./estimate { Estimate, LastLegible }
import ./reading { Probe, Question }
import ./sizes { TypeSize }
import ./typesetting { Width, clearance }

// The room for the title, between lines, and for the small print.
const head = 150
const leading = 44
const foot = 56

// A letter with its top left corner at (x, y).
pub data Piece { question: Question, x: Int, y: Int }

pub type Line {
  pub readonly size: TypeSize,
  pub readonly edge: LastLegible,
  pub readonly pieces: List<Piece>,
}
  claim not @pieces.is_empty()
  claim every piece in @pieces {
    piece.question.probe.size == @size and piece.y == top_of(@size)
  }
  // A poster has all ten letters, whoever it was made for.
  claim every piece in @pieces { piece.question.choices == :ten }
  // It never gets darker, and its letters are at least ten pixels apart.
  claim every j, later in @pieces {
    every i in 0..j {
      @pieces[i].question.probe.sheet <= later.question.probe.sheet
        and @pieces[i].x + @size.height + 10 <= later.x
    }
  }
  claim @edge == 0 or any piece in @pieces { piece.question.probe.sheet == @edge }

pub type Poster { pub readonly width: Width, pub readonly lines: List<Line> }
  // There's one line for each size, from the largest down.
  claim @lines.size == TypeSize.all.size and every i, line in @lines { Int(line.size) == i }
  claim every line in @lines { is_along_curve(line, @width) }

// The legible letters are before the curve, the others are after it, and all are on the paper.
spec fn is_along_curve(line: Line, width: Width) -> Bool {
  curve = typesetting.crossing(line.size, line.edge, width)
  every piece in line.pieces {
    if piece.question.probe.sheet <= line.edge {
      0 <= piece.x and piece.x + line.size.height + clearance <= curve
    } else {
      curve + clearance <= piece.x and piece.x + line.size.height <= width
    }
  }
}

pub const height = top_of(:agate) + TypeSize.agate.height + leading + foot

pub fn top_of(size: TypeSize) -> Int {
  head + TypeSize.all[..Int(size)].sum(larger => larger.height + leading)
}

// No line runs into a later one, the title or the small print.
claim every upper: TypeSize {
  every lower: TypeSize {
    if Int(upper) < Int(lower) { top_of(upper) + upper.height + leading <= top_of(lower) }
  }
}

claim every size: TypeSize {
  head <= top_of(size) and top_of(size) + size.height + foot < height
}

// The seed chooses the letters.
pub fn Poster.new(known: Estimate, width: Width, seed: Int) -> Poster {
  // Each line gets the player's edge for its own size.
  claim every line in result.lines { line.edge == known.edge(line.size).sheet }
  claim result.width == width

  var rng = random.new(seed)
  lines = TypeSize.all.map(size => set_line(size, known.edge(size).sheet, width, edit rng))
  Poster { width, lines }
}

fn set_line(size: TypeSize, edge: LastLegible, width: Width, edit rng: Rng) -> Line {
  claim result.size == size and result.edge == edge and is_along_curve(result, width)

  slots = typesetting.slots(size, edge, width)
  pieces = slots.map(slot => {
    question = Question.draw(Probe { size, sheet: slot.sheet }, :ten, edit rng)
    Piece { question, x: slot.x, y: top_of(size) }
  })

  prove every i, piece in pieces {
    piece.x == slots[i].x and piece.question.probe.sheet == slots[i].sheet
  }

  Line { size, edge, pieces }
}

pub fn Poster.edges(self) -> List<LastLegible> {
  claim result.size == @lines.size and every line in @lines { result[Int(line.size)] == line.edge }

  @lines.map(line => line.edge)
}

// Where a reader's curve crosses the line of this size, be it the player's or a friend's.
pub fn Poster.crossing(self, size: TypeSize, edge: LastLegible) -> Int {
  spec line = @lines[Int(size)]

  // The letters that this reader can read are before their curve, and the others are after it.
  claim every piece in line.pieces {
    if piece.question.probe.sheet <= edge {
      piece.x + size.height < result
    } else {
      result < piece.x
    }
  }

  // A friend who sees further is never drawn behind the player, nor one who sees less far ahead.
  spec players = typesetting.crossing(size, line.edge, @width)
  claim if edge >= line.edge { result >= players }
  claim if edge <= line.edge { result <= players }

  proof typesetting.curve_follows_edge(size, min(edge, line.edge), max(edge, line.edge), @width)

  // The letters were placed for the player's edge, so another's may have to move aside for them.
  var x = typesetting.crossing(size, edge, @width)
  for piece in @lines[Int(size)].pieces {
    x = if piece.question.probe.sheet <= edge {
      max(x, piece.x + size.height + clearance)
    } else {
      min(x, piece.x - clearance)
    }
  }

  x
}

pub fn title(name: Str) -> Text {
  whose = if name.is_blank() { "my" } else { "{name.trim()}’s" }
  "Along the edge of {whose} sight"
}

// One faint letter by itself looks like bare paper, so such a line is marked and says what it is.
pub fn Line.single_piece(self) -> Piece? {
  if @pieces.size == 1 { @pieces[0] } else { none }
}

pub fn Line.caption(self) -> Text {
  extent = if @edge == 0 { "none" } else { "to no. {@edge}" }
  remark = if @single_piece() is none { "" } else { " (a single letter)" }
  "{@size.label}, {extent}{remark}"
}
