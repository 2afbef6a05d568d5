import ./testing/simulated_readers { in_sunlight_limits, keen_limits, read_as }
import ./typesetting { Width }

test "any poster is read from the top, through every line, with no letter asked twice" (
  answers: List<Answer>,
  width: Width,
  named: Letter,
) {
  set_time_limit(120s)
  var turn = Challenge(Poster(Estimate(answers), width, 1))
  for _ in 0..turn.length() { turn.name_letter(named) }

  expect turn.next_piece() is none and turn.attempts.size == turn.length()
  rows = turn.attempts.map(attempt => attempt.piece.y)
  expect rows == rows.sorted() and Set.of(rows).size == 8
  expect Set.of(turn.attempts.map(attempt => (attempt.piece.x, attempt.piece.y))).size == rows.size
}

// The claim about this goes through `worth` and `known`, so it would share a slip in either.
test "each letter is the most telling that's left on its line, given the friend's own answers" {
  set_time_limit(120s)
  turn = read_as(each(keen_limits, in_sunlight_limits), 1)
  var answers = List<Answer>(), left = turn.poster.lines.flat_map(line => copy line.pieces)
  for attempt in turn.attempts {
    (known, asked) = (Estimate(answers), attempt.piece.question)
    rivals = left.map(piece => piece.question.probe).filter(probe => probe.size == asked.probe.size)
    expect rivals.map(probe => choosing.information(known, :ten, probe)).max()
      == choosing.information(known, :ten, asked.probe)
    answers.push(Answer { probe: asked.probe, shown: asked.letter, named: attempt.named })
    left.retain(piece => piece != attempt.piece)
  }
}

test "a letter that's named after the end changes nothing" {
  var turn = read_as(keen_limits, 1)
  turn.name_letter(:k)
  expect turn.attempts.size == 2 + 2 + 6 * 3  // The two largest lines are short.
}
