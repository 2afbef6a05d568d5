// Who saw further at each size. Neither curve is exact, so a size is too close to call if the two
// likely ranges overlap there. The rules for a reader and for a friend differ on purpose.
import ./estimate { Edge, Estimate, LastLegible }
import ./reading { Answer }
import ./sizes { TypeSize }

pub type Winner = player | rival | neither

// A sitting is meant to miss many letters, so unlike a friend, a reader needn't get half right.
pub fn against_reader(player: Estimate, rival: Estimate, size: TypeSize) -> Winner {
  // A size goes to whoever's likely range is wholly past the other's.
  claim (result == :player) == (player.edge(size).at_least > rival.edge(size).at_most)
  claim (result == :rival) == (rival.edge(size).at_least > player.edge(size).at_most)

  // Nobody wins a size unless the table gives them the paler edge there.
  claim if result == :player { player.edge(size).sheet > rival.edge(size).sheet }
  claim if result == :rival { rival.edge(size).sheet > player.edge(size).sheet }

  // Two readers win the same sizes, whichever of them is open.
  spec if_swapped = further(rival.edge(size), player.edge(size))
  claim (result == :player) == (if_swapped == :rival)
    and (result == :rival) == (if_swapped == :player)

  further(player.edge(size), rival.edge(size))
}

fn further(player: Edge, rival: Edge) -> Winner {
  if player.at_least > rival.at_most { return :player }
  if rival.at_least > player.at_most { :rival } else { :neither }
}

// A try has few letters, so a friend's answers have to bear out their range.
pub fn against_friend(player: Estimate, answers: [Answer]) -> List<Winner> {
  claim result.size == TypeSize.all.size

  // A friend never wins a size at which they missed more letters than they got right.
  claim every size: TypeSize {
    if is_mostly_missed(answers, size) { result[Int(size)] != :rival }
  }

  // They never lose one where they missed nothing within the player's edge. Apart from those two
  // rules, a size goes to whoever's likely range is wholly past the other's.
  claim every size: TypeSize {
    (ours, theirs, winner) = (player.edge(size), Estimate(answers).edge(size), result[Int(size)])
    (winner == :player) == (ours.at_least > theirs.at_most and is_short_of(answers, size, ours))
      and (is_mostly_missed(answers, size)
        or (winner == :rival) == (theirs.at_least > ours.at_most))
  }

  friend = Estimate(answers)
  TypeSize.all.map(size => {
    (ours, theirs) = (player.edge(size), friend.edge(size))

    // Misses in other sizes can pull a range down, so it takes one here too.
    if theirs.at_most < ours.at_least and has_missed(answers, size, ours.sheet) { return :player }

    // A few misses barely move a range from the starting guess, so the range alone isn't enough.
    if theirs.at_least > ours.at_most and is_half_right(answers, size) { :rival } else { :neither }
  })
}

// Whether a letter of this size was missed, from this sheet or a bolder one.
fn has_missed(answers: [Answer], size: TypeSize, sheet: LastLegible) -> Bool {
  answers.any(
    given => given.probe.size == size and given.probe.sheet <= sheet and not given.is_right()
  )
}

fn is_half_right(answers: [Answer], size: TypeSize) -> Bool {
  claim result == not is_mostly_missed(answers, size)

  var lead = 0
  for given in answers {
    if given.probe.size == size {
      lead += if given.is_right() { 1 } else { -1 }
    }
  }

  lead >= 0
}

spec fn is_mostly_missed(answers: [Answer], size: TypeSize) -> Bool {
  answers.count(given => given.probe.size == size and given.named != given.shown)
    > answers.count(given => given.probe.size == size and given.named == given.shown)
}

spec fn is_short_of(answers: [Answer], size: TypeSize, edge: Edge) -> Bool {
  any given in answers {
    given.probe.size == size and given.named != given.shown and given.probe.sheet <= edge.sheet
  }
}
