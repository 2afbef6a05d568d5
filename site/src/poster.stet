// The poster as plain data: a line of letters for each size, fading along the player's curve.
import random { Rng }
import ./estimate { Estimate, LastLegible }
import ./letters
import ./reading { Probe, Question }
import ./sizes { TypeSize }
import ./typesetting { Width }

// The room for the title, between lines, and for the small print.
const head = 150
const leading = 44
const foot = 56

// A letter with its top left corner at (x, y).
pub data Piece { question: Question, x: Int, y: Int }

pub data Line { size: TypeSize, edge: LastLegible, pieces: List<Piece> }

pub data Poster { width: Width, lines: List<Line> }

pub const height = top_of(:agate) + TypeSize.agate.height + leading + foot

pub fn top_of(size: TypeSize) -> Int {
  head + TypeSize.all[..Int(size)].sum(larger => larger.height + leading)
}

// The seed chooses the letters.
pub fn Poster.new(known: Estimate, width: Width, seed: Int) -> Poster {
  var rng = random.new(seed)
  lines = TypeSize.all.map(size => set_line(size, known.edge(size).sheet, width, edit rng))
  Poster { width, lines }
}

fn set_line(size: TypeSize, edge: LastLegible, width: Width, edit rng: Rng) -> Line {
  pieces = typesetting.slots(size, edge, width).map(slot => {
    question = Question { probe: Probe { size, sheet: slot.sheet }, letter: letters.draw(edit rng) }
    Piece { question, x: slot.x, y: top_of(size) }
  })

  Line { size, edge, pieces }
}

pub fn Poster.edges(self) -> List<LastLegible> { @lines.map(line => line.edge) }

pub fn title(name: Str) -> Text {
  whose = if name.is_blank() { "my" } else { "{name.trim()}’s" }
  "Along the edge of {whose} sight"
}

// One faint letter by itself looks like bare paper, so such a line is marked and says what it is.
pub fn Line.single_piece(self) -> Piece? {
  if @pieces.size == 1 { @pieces[0] } else { none }
}

pub fn Line.caption(self) -> Text {
  extent = if @edge == 0 { "none" } else { "to no. {@edge}" }
  remark = if @single_piece() is none { "" } else { " (a single letter)" }
  "{@size.label}, {extent}{remark}"
}
