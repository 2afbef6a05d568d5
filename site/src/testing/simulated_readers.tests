// Readers who have luck and make slips.
import random { Rng }
import ../choosing
import ../estimate { Estimate }
import ../letters { Choices }
import ../poster { Poster }
import ../reading { Answer, Probe }
import ../tries { FriendsTry }
import ./samples { other_than, owner }

// The limits of some imaginary readers, from the largest size to the smallest.
pub const keen_limits: List<F64> = [2.1, 2.15, 2.15, 2.1, 1.95, 1.7, 1.4, 0.95]
pub const ordinary_limits: List<F64> = [1.7, 1.8, 1.8, 1.7, 1.5, 1.3, 0.9, 0.4]
pub const without_glasses_limits: List<F64> = [1.8, 1.75, 1.6, 1.3, 0.9, 0.4, -0.2, -0.9]

// This one's edges are 14, 13, 11, 8 and 4, and then none.
pub const short_sighted_limits: List<F64> = [1.82, 1.65, 1.37, 0.92, 0.38, -0.9, -0.9, -0.9]
pub const in_sunlight_limits: List<F64> = [1.0, 1.05, 1.0, 0.95, 0.8, 0.6, 0.35, 0.1]

// This reader's sight fades differently from the page's model of it: in a straight line, over a
// factor of two in contrast. They guess what they can't read.
pub fn imagine_answer(limits: [F64], probe: Probe, choices: Choices, edit rng: Rng) -> Answer {
  margin = limits[Int(probe.size)] - reading.faintness(probe.sheet)
  shown = letters.draw(choices, edit rng)
  is_read = rng.chance((0.5 + margin / 0.3).clamp(0.0, 0.98))
  Answer {
    probe,
    shown,
    named: if is_read { shown } else { letters.draw(choices, edit rng) },
    choices,
  }
}

// A whole sitting by one of those readers, who has just four choices for the last `with_four`
// letters.
pub fn play(limits: [F64], seed: Int, with_four: Int = 0) -> List<Answer> {
  var rng = random.new(seed), answers = List<Answer>()
  for i in 0..40 {
    choices: Choices = if i < 40 - with_four { :ten } else { :four }
    probe = choosing.next_probe(Estimate(answers), choices)
    answers.push(imagine_answer(limits, probe, choices, edit rng))
  }

  answers
}

// A whole try at this player's poster, by one of those readers.
pub fn read_as(limits: [F64], seed: Int, player: Estimate = owner()) -> FriendsTry {
  var rng = random.new(seed), friends_try = FriendsTry(Poster(player, 1080, seed))
  while friends_try.next_piece() is some(piece) {
    is_right = imagine_answer(limits, piece.question.probe, :ten, edit rng).is_right()
    letter = piece.question.letter
    friends_try.name_letter(if is_right { letter } else { other_than(letter) })
  }

  friends_try
}
