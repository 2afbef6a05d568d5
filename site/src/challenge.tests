import random { Rng }
import ./carbons { InkedSheet }
import ./testing/samples { answers_with_edges, other_than, reads, sitting_that_reads_to, wrong }
import ./testing/simulated_readers {
  imagine_answer, in_sunlight_limits, keen_limits, ordinary_limits, play, short_sighted_limits,
}
import ./typesetting { Width }

const owners_edges: List<InkedSheet> = [13, 14, 14, 13, 12, 11, 8, 4]

fn owner() -> Estimate { Estimate(answers_with_edges(owners_edges)) }

fn read_as(limits: [F64], seed: Int, player: Estimate = owner()) -> Challenge {
  var rng = random.new(seed), turn = Challenge(Poster(player, 1080, seed))
  while turn.next_piece() is some(piece) {
    is_right = imagine_answer(limits, piece.question.probe, :ten, edit rng).is_right()
    letter = piece.question.letter
    turn.name_letter(if is_right { letter } else { other_than(letter) })
  }

  turn
}

test "any poster is read from the top, through every line, with no letter asked twice" (
  answers: List<Answer>,
  width: Width,
  named: Letter,
) {
  set_time_limit(120s)
  var turn = Challenge(Poster(Estimate(answers), width, 1))
  for _ in 0..turn.length() { turn.name_letter(named) }

  expect turn.next_piece() is none and turn.attempts.size == turn.length()
  rows = turn.attempts.map(attempt => attempt.piece.y)
  expect rows == rows.sorted() and Set.of(rows).size == 8
  expect Set.of(turn.attempts.map(attempt => (attempt.piece.x, attempt.piece.y))).size == rows.size
}

// The claim about this goes through `worth` and `known`, so it would share a slip in either.
test "each letter is the most telling that's left on its line, given the friend's own answers" {
  set_time_limit(120s)
  turn = read_as(each(keen_limits, in_sunlight_limits), 1)
  var answers = List<Answer>(), left = turn.poster.lines.flat_map(line => copy line.pieces)
  for attempt in turn.attempts {
    (known, asked) = (Estimate(answers), attempt.piece.question)
    rivals = left.map(piece => piece.question.probe).filter(probe => probe.size == asked.probe.size)
    expect rivals.map(probe => choosing.information(known, :ten, probe)).max()
      == choosing.information(known, :ten, asked.probe)
    answers.push(Answer { probe: asked.probe, shown: asked.letter, named: attempt.named })
    left.retain(piece => piece != attempt.piece)
  }
}

test "a letter that's named after the end changes nothing" {
  var turn = read_as(keen_limits, 1)
  turn.name_letter(:k)
  expect turn.attempts.size == 2 + 2 + 6 * 3  // The two largest lines are short.
}

test "the score counts right answers, and what luck would bring" {
  var turn = Challenge(Poster(owner(), 1080, 1))
  for i in 0..7 {
    letter = turn.next_piece()?.question.letter else panic("there are more than 7")
    turn.name_letter(if i < 5 { letter } else { other_than(letter) })
  }

  expect turn.score() == "Your friend named 5 of 7 letters. Luck alone would get 0.7."
}

test "a keener friend comes out ahead, and one in the sun comes out behind" {
  seed = each(0..5)
  expect compare(owner(), read_as(keen_limits, seed).answers()).starts_with("Your friend saw")
  expect compare(owner(), read_as(in_sunlight_limits, seed).answers()).starts_with("You saw")
}

test "the comparison counts the sizes that each of them won" {
  expect compare(owner(), answers_with_edges(owners_edges)) == "Too close to call, at every size"
  expect compare(owner(), answers_with_edges([13, 14, 14, 13, 12, 11, 8, 8]))
    == "Your friend saw further at 1 size"
  expect compare(owner(), answers_with_edges([10, 10, 11, 13, 12, 11, 11, 8]))
    == "Your friend saw further at 2 sizes, and you at 3"
}

test "the player wins a size by a miss from their edge's sheet, and not from a paler one" {
  (sheet, winner): (InkedSheet, Winner) = each((12, :player), (13, :player), (14, :neither))
  elsewhere = TypeSize.all.filter(size => size != :canon)
  answers = elsewhere.flat_map(size => List.filled(3, wrong(size, 1))) + [wrong(:canon, sheet)]
  expect Estimate(answers).edge(:canon).at_most < owner().edge(:canon).at_least
  expect owner().edge(:canon).sheet == 13 and winners(owner(), answers)[3] == winner
}

test "two readers with the same sight are usually too close to call" {
  set_time_limit(120s)
  var ties = 0
  for seed in 0..20 {
    player = Estimate(play(ordinary_limits, 100 + seed))
    if compare(player, read_as(ordinary_limits, seed).answers()).starts_with("Too close") {
      ties += 1
    }
  }

  expect ties >= 15
}

test "so are two with the same short sight, though luck wins them a size more often" {
  set_time_limit(120s)
  var ties = 0
  for seed in 0..40 {
    player = Estimate(play(short_sighted_limits, 100 + seed))
    answers = read_as(short_sighted_limits, seed, player: player).answers()
    if compare(player, answers).starts_with("Too close") { ties += 1 }
  }

  expect ties >= 28
}

test "at any width, a friend is said to win no more sizes than they got half right" {
  set_time_limit(120s)
  var rng = random.new(each(0..30))
  player = Estimate(sitting_that_reads_to(TypeSize.all.map(_ => rng.below(8))))
  var turn = Challenge(Poster(player, Width(320 + rng.below(761)), 1))
  var balances = TypeSize.all.map(_ => 0)
  while turn.next_piece() is some(piece) {
    (letter, is_right) = (piece.question.letter, rng.chance(0.3))
    turn.name_letter(if is_right { letter } else { other_than(letter) })
    balances[Int(piece.question.probe.size)] += if is_right { 1 } else { -1 }
  }

  if compare(player, turn.answers()).strip_prefix("Your friend saw further at ") is some(rest) {
    won = rest.cut(' ').0.to_int() else panic("a number comes next")
    expect won <= balances.count(balance => balance >= 0)
  }
}

// The last sheet that's read at each size. From some size on, it falls away faster and faster.
fn any_short_sight(edit rng: Rng) -> List<Int> {
  var sheets = List.filled(1 + rng.below(5), 11 + rng.below(6)), fall = 1 + rng.below(4)
  while sheets.size < TypeSize.all.size {
    sheets.push(max(0, sheets[sheets.size - 1] - fall))
    fall += rng.below(3)
  }

  sheets
}

test "however sight falls away, a friend who shares it loses nothing, and their ranges hold it" {
  set_time_limit(180s)
  var rng = random.new(1), lost = 0, ranges = 0, held = 0
  for _ in 0..30 {
    sight = any_short_sight(edit rng)
    player = Estimate(sitting_that_reads_to(sight))
    var turn = Challenge(Poster(player, Width(320 + rng.below(761)), 1))
    while turn.next_piece()?.question is some(asked) {
      is_read = reads(sight, asked.probe)
      turn.name_letter(if is_read { asked.letter } else { other_than(asked.letter) })
    }

    lost += winners(player, turn.answers()).count(winner => winner == :player)
    for i, shown in turn.edges() {
      edge = shown else continue
      ranges += 1
      if edge.at_least <= sight[i] <= edge.at_most { held += 1 }
    }
  }

  expect lost == 0
  expect ranges >= 100 and held * 10 >= ranges * 9
}
