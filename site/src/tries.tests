import ./testing/simulated_readers { in_sunlight_limits, keen_limits, read_as }
import ./typesetting { Width }

test "any poster is read from the top, through every line, with no letter asked twice" (
  answers: List<Answer>,
  width: Width,
  named: Letter,
) {
  set_time_limit(120s)
  var friends_try = FriendsTry(Poster(Estimate(answers), width, 1))
  for _ in 0..friends_try.length() { friends_try.name_letter(named) }

  expect friends_try.next_piece() is none and friends_try.attempts.size == friends_try.length()
  rows = friends_try.attempts.map(attempt => attempt.piece.y)
  expect rows == rows.sorted() and Set.of(rows).size == 8
  expect Set.of(friends_try.attempts.map(attempt => (attempt.piece.x, attempt.piece.y))).size
    == rows.size
}

// The claim about this goes through `worth` and `known`, so it would share a slip in either.
test "each letter is the most telling that's left on its line, given the friend's own answers" {
  set_time_limit(120s)
  friends_try = read_as(each(keen_limits, in_sunlight_limits), 1)
  var answers = List<Answer>(), left = friends_try.poster.lines.flat_map(line => copy line.pieces)
  for attempt in friends_try.attempts {
    (known, asked) = (Estimate(answers), attempt.piece.question)
    rivals = left.map(piece => piece.question.probe).filter(probe => probe.size == asked.probe.size)
    expect rivals.map(probe => choosing.information(known, :ten, probe)).max()
      == choosing.information(known, :ten, asked.probe)
    answers.push(Answer { probe: asked.probe, shown: asked.letter, named: attempt.named })
    left.retain(piece => piece != attempt.piece)
  }
}

test "a letter that's named after the end changes nothing" {
  var friends_try = read_as(keen_limits, 1)
  friends_try.name_letter(:k)
  expect friends_try.attempts.size == 2 + 2 + 6 * 3  // The two largest lines are short.
}
