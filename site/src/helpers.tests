import random { Rng }
import ./carbons { InkedSheet }
import ./choosing
import ./estimate { Estimate }
import ./letters { Choices }
import ./reading { Answer, Probe }
import ./sizes { TypeSize }

pub fn right(size: TypeSize, sheet: InkedSheet, choices: Choices = :ten) -> Answer {
  Answer { probe: Probe { size, sheet }, shown: :h, named: :h, choices }
}

pub fn wrong(size: TypeSize, sheet: InkedSheet, choices: Choices = :ten) -> Answer {
  Answer { probe: Probe { size, sheet }, shown: :h, named: :s, choices }
}

// The limits of some imaginary readers, from the largest size to the smallest.
pub const keen: List<F64> = [2.1, 2.15, 2.15, 2.1, 1.95, 1.7, 1.4, 0.95]
pub const ordinary: List<F64> = [1.7, 1.8, 1.8, 1.7, 1.5, 1.3, 0.9, 0.4]
pub const without_glasses: List<F64> = [1.8, 1.75, 1.6, 1.3, 0.9, 0.4, -0.2, -0.9]

// This one's edges are 14, 13, 11, 8 and 4, and then none.
pub const short_sighted: List<F64> = [1.82, 1.65, 1.37, 0.92, 0.38, -0.9, -0.9, -0.9]
pub const in_sunlight: List<F64> = [1.0, 1.05, 1.0, 0.95, 0.8, 0.6, 0.35, 0.1]

// This reader's sight fades differently from the page's model of it: in a straight line, over a
// factor of two in contrast. They guess what they can't read.
pub fn imagine_answer(limits: [F64], probe: Probe, choices: Choices, edit rng: Rng) -> Answer {
  margin = limits[Int(probe.size)] - reading.faintness(probe.sheet)
  shown = letters.draw(choices, edit rng)
  is_read = rng.chance((0.5 + margin / 0.3).clamp(0.0, 0.98))
  Answer {
    probe,
    shown,
    named: if is_read { shown } else { letters.draw(choices, edit rng) },
    choices,
  }
}

// Forty answers that put the edge at each size on the given sheet.
pub fn answers_with_edges(edges: [InkedSheet]) -> List<Answer> {
  TypeSize.all.flat_map(size => {
    sheet = edges[Int(size)]
    List.filled(3, right(size, sheet)) + List.filled(2, wrong(size, sheet + 1))
  })
}

// A whole sitting by one of those readers, who has just four choices for the last `with_four`
// letters.
pub fn play(limits: [F64], seed: Int, with_four: Int = 0) -> List<Answer> {
  var rng = random.new(seed), answers = List<Answer>()
  for turn in 0..40 {
    choices: Choices = if turn < 40 - with_four { :ten } else { :four }
    probe = choosing.next_probe(Estimate(answers), choices)
    answers.push(imagine_answer(limits, probe, choices, edit rng))
  }

  answers
}

// The forty answers of someone who gets every letter right as far as these sheets, from the largest
// size down, and every paler one wrong.
pub fn sitting_that_reads_to(sheets: [Int]) -> List<Answer> {
  var answers = List<Answer>()
  for _ in 0..40 {
    answers.push(answer_within(sheets, choosing.next_probe(Estimate(answers), :ten)))
  }

  answers
}

fn answer_within(sheets: [Int], probe: Probe) -> Answer {
  Probe { size, sheet } = probe
  if sheet <= sheets[Int(size)] { right(size, sheet) } else { wrong(size, sheet) }
}

// The answers of such a reader to these letters, where "0:14" is a Billboard one from sheet 14.
pub fn answers_to(asked: Str, sheets: [Int]) -> List<Answer> {
  asked.words().list().map(pair => {
    numbers = pair.split(':').list().map(part => part.to_int() else panic("it's a number"))
    answer_within(sheets, Probe { size: TypeSize.all[numbers[0]], sheet: InkedSheet(numbers[1]) })
  })
}

// A sitting by someone with ordinary sight, as the builds before short sight was allowed for saved
// it.
pub fn older_ordinary_sitting() -> List<Answer> {
  answers_to(
    "7:5 5:9 0:14 6:8 4:14 7:4 1:15 5:11 2:14 7:5 6:8 3:14 6:9 7:4 4:13 3:14 0:15 0:14 4:13 3:14 "
      + "5:10 7:4 2:15 5:11 6:8 7:5 4:12 6:9 3:14 1:15 0:14 4:13 7:4 5:10 3:14 0:15 6:8 5:11 4:12 7:5",
    [14, 14, 14, 14, 12, 10, 8, 4],
  )
}
