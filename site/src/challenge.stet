// A friend's try at the poster. They go down it a line at a time, and are asked for a few letters
// of each. Their answers make a curve of their own, by the same rules as the player's.
import ./choosing
import ./estimate { Estimate }
import ./letters { Letter }
import ./poster { Line, Piece, Poster }
import ./reading { Answer }
import ./sizes { TypeSize }

pub data Attempt { piece: Piece, named: Letter }

pub fn Attempt.answer(self) -> Answer { @piece.question.answer(@named) }

pub type Challenge { pub readonly poster: Poster, pub readonly attempts: List<Attempt> = [] }

pub fn Challenge.new(take sheet: Poster) -> Challenge { Challenge { poster: sheet } }

// How many letters are asked for in all.
pub fn Challenge.length(self) -> Int { @poster.lines.sum(quota) }

// A short line's boldest letters would tell nothing, so no more than half of a line is asked for.
fn quota(line: Line) -> Int { min(3, line.pieces.size.ceil_div(2)) }

pub fn Challenge.known(self) -> Estimate { Estimate(@attempts.map(attempt => attempt.answer())) }

// The letter to name now, or none once the last line is done.
pub fn Challenge.next_piece(self) -> Piece? {
  line = try @poster.lines.first_where(line => @asked_at(line.size) < quota(line))
  most_telling(@known(), line.pieces, @attempts)
}

fn Challenge.asked_at(self, size: TypeSize) -> Int {
  @attempts.count(attempt => attempt.piece.question.probe.size == size)
}

fn most_telling(known: Estimate, pieces: [Piece], attempts: [Attempt]) -> Piece? {
  // The friend is told each letter after naming it, so asking again would be no test at all.
  claim if result is some(chosen) {
    every attempt in attempts { attempt.piece != chosen }
  }

  claim every piece in pieces {
    attempts.any(attempt => attempt.piece == piece)
      or (result is some(chosen) and worth(known, piece) <= worth(known, chosen))
  }

  unasked = pieces.filter(piece => not attempts.any(attempt => attempt.piece == piece))
  unasked.max_by(piece => worth(known, piece))
}

fn worth(known: Estimate, piece: Piece) -> Int { choosing.information(known, piece.question.probe) }

pub fn Challenge.name_letter(edit self, named: Letter) {
  piece = @next_piece() else return
  @attempts.push(Attempt { piece, named })
}

pub fn Challenge.score(self) -> Text {
  right = @attempts.count(attempt => attempt.answer().is_right())
  by_luck = F64(@attempts.size) * reading.chance_right(0.0)
  "Your friend named {right} of {@attempts.size} letters. Luck alone would get {by_luck.to_fixed(1)}."
}

// Neither curve is exact, so a size is too close to call if the two likely ranges overlap there.
pub fn compare(player: Estimate, friend: Estimate) -> Text {
  ahead = TypeSize.all.count(size => friend.edge(size).at_least > player.edge(size).at_most)
  behind = TypeSize.all.count(size => friend.edge(size).at_most < player.edge(size).at_least)
  match (ahead, behind) {
    (0, 0) => "Too close to call, at every size"
    (_, 0) => "Your friend saw further at {ahead.with_noun("size", "sizes")}"
    (0, _) => "You saw further at {behind.with_noun("size", "sizes")}"
    else => "Your friend saw further at {ahead.with_noun("size", "sizes")}, and you at {behind}"
  }
}
