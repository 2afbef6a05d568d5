// A friend's try at the poster. They go down it a line at a time, and are asked for a few letters
// of each. Their answers make a curve of their own, by the same rules as the player's.
import ./choosing
import ./estimate { Estimate }
import ./letters { Letter }
import ./poster { Line, Piece, Poster }
import ./reading { Answer }
import ./sizes { TypeSize }

pub data Attempt { piece: Piece, named: Letter }

pub fn Attempt.answer(self) -> Answer { @piece.question.answer(@named) }

pub type FriendsTry { pub readonly poster: Poster, pub readonly attempts: List<Attempt> = [] }
  claim every line in @poster.lines { asked_at(@attempts, line.size) <= quota(line) }
  // No letter is asked for twice.
  claim every j, later in @attempts {
    every i in 0..j { @attempts[i].piece != later.piece }
  }

pub fn FriendsTry.new(take poster: Poster) -> FriendsTry {
  claim result.poster == poster and result.attempts.is_empty()

  FriendsTry { poster }
}

// How many letters are asked for in all.
pub fn FriendsTry.length(self) -> Int {
  claim TypeSize.all.size <= result <= 3 * TypeSize.all.size

  @poster.lines.sum(quota)
}

// A short line's boldest letters would tell nothing, so no more than half of a line is asked for.
fn quota(line: Line) -> Int {
  claim 1 <= result <= 3

  min(3, line.pieces.size.ceil_div(2))
}

pub fn FriendsTry.answers(self) -> List<Answer> { @attempts.map(attempt => attempt.answer()) }

pub fn FriendsTry.known(self) -> Estimate { Estimate(@answers()) }

// The letter to name now, or none once the last line is done.
pub fn FriendsTry.next_piece(self) -> Piece? {
  // The try ends after just as many letters as it states, and no sooner.
  claim @attempts.size <= @length() and (result is none) == (@attempts.size == @length())

  // The letter is on the poster, and no other that's left on its line would tell more.
  claim if result is some(chosen) {
    pieces = @poster.lines[Int(chosen.question.probe.size)].pieces
    pieces.has(chosen) and every piece in pieces {
      was_asked(@attempts, piece) or worth(@known(), piece) <= worth(@known(), chosen)
    }
  }

  proof lines_share_attempts(@poster, @attempts)
  line = try @poster.lines.first_where(line => asked_at(@attempts, line.size) < quota(line))
  proof attempts_use_up_one_piece(line, @attempts)

  // A line that's short of its quota still has a letter to ask for.
  prove line.pieces.count(piece => was_asked(@attempts, piece)) < line.pieces.size
  prove any piece in line.pieces { not was_asked(@attempts, piece) }
  prove identical(@poster.lines[Int(line.size)], line)
  prove every piece in line.pieces { piece.question.probe.size == line.size }
  most_telling(@known(), line.pieces, @attempts)
}

fn asked_at(attempts: [Attempt], size: TypeSize) -> Int {
  attempts.count(attempt => attempt.piece.question.probe.size == size)
}

spec fn was_asked(attempts: [Attempt], piece: Piece) -> Bool {
  attempts.any(attempt => attempt.piece == piece)
}

fn most_telling(known: Estimate, pieces: [Piece], attempts: [Attempt]) -> Piece? {
  claim if result is some(chosen) { pieces.has(chosen) }

  // The friend is told each letter after naming it, so asking again would be no test at all.
  claim if result is some(chosen) {
    every attempt in attempts { attempt.piece != chosen }
  }

  claim every piece in pieces {
    attempts.any(attempt => attempt.piece == piece)
      or (result is some(chosen) and worth(known, piece) <= worth(known, chosen))
  }

  unasked = pieces.filter(piece => not attempts.any(attempt => attempt.piece == piece))
  unasked.max_by(piece => worth(known, piece))
}

fn worth(known: Estimate, piece: Piece) -> Int {
  choosing.information(known, piece.question.choices, piece.question.probe)
}

pub fn FriendsTry.name_letter(edit self, named: Letter) {
  claim @poster == old @poster
  claim @attempts.size == min(old @attempts.size + 1, old @length())

  // The answer goes with the letter that was being asked for.
  claim match old @next_piece() {
    some(asked) => @attempts == old @attempts + [Attempt { piece: asked, named }]
    none => @attempts == old @attempts
  }

  piece = @next_piece() else return
  @attempts.push(Attempt { piece, named })
}

// Each attempt counts toward just one line.
proof fn lines_share_attempts(poster: Poster, attempts: [Attempt]) {
  claim poster.lines.sum(line => asked_at(attempts, line.size)) == attempts.size

  if not attempts.is_empty() { lines_share_attempts(poster, attempts[..attempts.size - 1]) }
}

// An attempt uses up at most one letter, so a line can't run out before its quota is met.
proof fn attempts_use_up_one_piece(line: Line, attempts: [Attempt]) {
  claim line.pieces.count(piece => was_asked(attempts, piece)) <= asked_at(attempts, line.size)

  if attempts.last() is some(latest) {
    earlier = attempts[..attempts.size - 1]
    attempts_use_up_one_piece(line, earlier)

    // No two pieces of a line are alike, since each has its own place.
    prove line.pieces.count(piece => piece == latest.piece) <= 1
    prove line.pieces.count(piece => was_asked(attempts, piece))
      <= line.pieces.count(piece => was_asked(earlier, piece))
        + line.pieces.count(piece => piece == latest.piece)
  }
}
