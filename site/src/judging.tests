import random { Rng }
import ./carbons { InkedSheet }
import ./findings
import ./poster { Poster }
import ./rivals { Rival }
import ./testing/samples {
  answers_with_edges, other_than, owner, owners_edges, reads, sitting_that_reads_to, wrong,
}
import ./testing/simulated_readers {
  in_sunlight_limits, keen_limits, ordinary_limits, play, read_as, short_sighted_limits,
}
import ./tries { FriendsTry }
import ./typesetting { Width }

fn compare(player: Estimate, friend: [Answer]) -> Text {
  findings.try_headline(against_friend(player, friend))
}

test "a keener friend comes out ahead, and one in the sun comes out behind" {
  seed = each(0..5)
  expect compare(owner(), read_as(keen_limits, seed).answers()).starts_with("Your friend saw")
  expect compare(owner(), read_as(in_sunlight_limits, seed).answers()).starts_with("You saw")
}

test "the comparison counts the sizes that each of them won" {
  expect compare(owner(), answers_with_edges(owners_edges)) == "Too close to call, at every size"
  expect compare(owner(), answers_with_edges([13, 14, 14, 13, 12, 11, 8, 8]))
    == "Your friend saw further at 1 size"
  expect compare(owner(), answers_with_edges([10, 10, 11, 13, 12, 11, 11, 8]))
    == "Your friend saw further at 2 sizes, and you at 3"
}

test "the player wins a size by a miss from their edge's sheet, and not from a paler one" {
  (sheet, winner): (InkedSheet, Winner) = each((12, :player), (13, :player), (14, :neither))
  elsewhere = TypeSize.all.filter(size => size != :canon)
  answers = elsewhere.flat_map(size => List.filled(3, wrong(size, 1))) + [wrong(:canon, sheet)]
  expect Estimate(answers).edge(:canon).at_most < owner().edge(:canon).at_least
  expect owner().edge(:canon).sheet == 13 and against_friend(owner(), answers)[3] == winner
}

test "two readers with the same sight are usually too close to call" {
  set_time_limit(120s)
  var ties = 0
  for seed in 0..20 {
    player = Estimate(play(ordinary_limits, 100 + seed))
    if compare(player, read_as(ordinary_limits, seed).answers()).starts_with("Too close") {
      ties += 1
    }
  }

  expect ties >= 15
}

test "so are two with the same short sight, though luck wins them a size more often" {
  set_time_limit(120s)
  var ties = 0
  for seed in 0..40 {
    player = Estimate(play(short_sighted_limits, 100 + seed))
    answers = read_as(short_sighted_limits, seed, player: player).answers()
    if compare(player, answers).starts_with("Too close") { ties += 1 }
  }

  expect ties >= 28
}

test "at any width, a friend is said to win no more sizes than they got half right" {
  set_time_limit(120s)
  var rng = random.new(each(0..30))
  player = Estimate(sitting_that_reads_to(TypeSize.all.map(_ => rng.below(8))))
  var friends_try = FriendsTry(Poster(player, Width(320 + rng.below(761)), 1))
  var balances = TypeSize.all.map(_ => 0)
  while friends_try.next_piece() is some(piece) {
    (letter, is_right) = (piece.question.letter, rng.chance(0.3))
    friends_try.name_letter(if is_right { letter } else { other_than(letter) })
    balances[Int(piece.question.probe.size)] += if is_right { 1 } else { -1 }
  }

  if compare(player, friends_try.answers()).strip_prefix("Your friend saw further at ")
      is some(rest) {
    won = rest.cut(' ').0.to_int() else panic("a number comes next")
    expect won <= balances.count(balance => balance >= 0)
  }
}

// The last sheet that's read at each size. From some size on, it falls away faster and faster.
fn any_short_sight(edit rng: Rng) -> List<Int> {
  var sheets = List.filled(1 + rng.below(5), 11 + rng.below(6)), fall = 1 + rng.below(4)
  while sheets.size < TypeSize.all.size {
    sheets.push(max(0, sheets[sheets.size - 1] - fall))
    fall += rng.below(3)
  }

  sheets
}

test "however sight falls away, a friend who shares it loses nothing, and their ranges hold it" {
  set_time_limit(180s)
  var rng = random.new(1), lost = 0, ranges = 0, held = 0
  for _ in 0..30 {
    sight = any_short_sight(edit rng)
    player = Estimate(sitting_that_reads_to(sight))
    var friends_try = FriendsTry(Poster(player, Width(320 + rng.below(761)), 1))
    while friends_try.next_piece()?.question is some(asked) {
      is_read = reads(sight, asked.probe)
      friends_try.name_letter(if is_read { asked.letter } else { other_than(asked.letter) })
    }

    friend = Rival.friend(player, friends_try)
    lost += friend.winners.count(winner => winner == :player)
    for i, shown in friend.edges {
      edge = shown else continue
      ranges += 1
      if edge.at_least <= sight[i] <= edge.at_most { held += 1 }
    }
  }

  expect lost == 0
  expect ranges >= 100 and held * 10 >= ranges * 9
}
