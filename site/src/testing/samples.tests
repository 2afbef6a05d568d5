// Made-up answers and readers, which are the same on every run.
import ../carbons { InkedSheet }
import ../choosing
import ../estimate { Estimate }
import ../letters { Choices, Letter }
import ../reading { Answer, Probe }
import ../sitting { Sitting }
import ../sizes { TypeSize }

pub fn right(size: TypeSize, sheet: InkedSheet, choices: Choices = :ten) -> Answer {
  Answer { probe: Probe { size, sheet }, shown: :h, named: :h, choices }
}

pub fn wrong(size: TypeSize, sheet: InkedSheet, choices: Choices = :ten) -> Answer {
  Answer { probe: Probe { size, sheet }, shown: :h, named: :s, choices }
}

// This is on the keys whether there are ten or four.
pub fn other_than(letter: Letter) -> Letter {
  if letter == :o { :v } else { :o }
}

// Forty answers that put the edge at each size on the given sheet.
pub fn answers_with_edges(edges: [InkedSheet]) -> List<Answer> {
  TypeSize.all.flat_map(size => {
    sheet = edges[Int(size)]
    List.filled(3, right(size, sheet)) + List.filled(2, wrong(size, sheet + 1))
  })
}

pub const sample_edges: List<InkedSheet> = [12, 13, 13, 12, 11, 9, 7, 4]

// These are quick to make. Ann's take longer, since they answer what the page would really ask.
pub fn sample_answers() -> List<Answer> { answers_with_edges(sample_edges) }

// The player whose poster a simulated friend tries.
pub const owners_edges: List<InkedSheet> = [13, 14, 14, 13, 12, 11, 8, 4]

pub fn owner() -> Estimate { Estimate(answers_with_edges(owners_edges)) }

// A sight has the last sheet that someone reads at each size, from Billboard down. They get every
// letter right as far as that, and every paler one wrong.
pub const ordinary_sight: List<Int> = [14, 14, 14, 14, 12, 10, 8, 4]
pub const bobs_sight: List<Int> = [15, 15, 15, 15, 13, 11, 9, 5]
pub const glasses_off_sight: List<Int> = [14, 14, 13, 11, 8, 4, 0, 0]

pub fn reads(sight: [Int], probe: Probe) -> Bool { probe.sheet <= sight[Int(probe.size)] }

// The forty answers of someone with this sight.
pub fn sitting_that_reads_to(sight: [Int]) -> List<Answer> {
  var answers = List<Answer>()
  for _ in 0..40 {
    answers.push(answer_within(sight, choosing.next_probe(Estimate(answers), :ten)))
  }

  answers
}

fn answer_within(sight: [Int], probe: Probe) -> Answer {
  Probe { size, sheet } = probe
  if reads(sight, probe) { right(size, sheet) } else { wrong(size, sheet) }
}

// The answers of such a reader to these letters, where "0:14" is a Billboard one from sheet 14.
pub fn answers_to(asked: Str, sight: [Int]) -> List<Answer> {
  asked.words().list().map(pair => {
    numbers = pair.split(':').list().map(part => part.to_int() else panic("it's a number"))
    answer_within(sight, Probe { size: TypeSize.all[numbers[0]], sheet: InkedSheet(numbers[1]) })
  })
}

// A sitting by someone with ordinary sight, as the builds before short sight was allowed for saved
// it.
pub fn older_ordinary_sitting() -> List<Answer> {
  answers_to(
    "7:5 5:9 0:14 6:8 4:14 7:4 1:15 5:11 2:14 7:5 6:8 3:14 6:9 7:4 4:13 3:14 0:15 0:14 4:13 3:14 "
      + "5:10 7:4 2:15 5:11 6:8 7:5 4:12 6:9 3:14 1:15 0:14 4:13 7:4 5:10 3:14 0:15 6:8 5:11 4:12 7:5",
    ordinary_sight,
  )
}

pub fn ann() -> List<Answer> { sitting_that_reads_to(ordinary_sight) }
pub fn bob() -> List<Answer> { sitting_that_reads_to(bobs_sight) }
pub fn cy() -> List<Answer> { sitting_that_reads_to([17, 17, 17, 14, 12, 8, 5, 2]) }
pub fn glasses_off() -> List<Answer> { sitting_that_reads_to(glasses_off_sight) }

// Names of different lengths get different ids.
pub fn reader(
  name: Str,
  answers: [Answer],
  answered: Int = 40,
  choices: Choices = :ten,
) -> Sitting {
  var made = Sitting.begin(name.size, name, [])
  for given in answers[..answered] { made.record(given) }

  made.offer(choices)
  made
}

pub fn unsigned(answers: [Answer]) -> Sitting { reader("", answers, answered: answers.size) }

// Ann, and seven others who have each got a little further than the last.
pub fn eight_readers() -> List<Sitting> {
  answers = ann()
  others = ["Bob", "Cy", "Di", "Ed", "Flo", "Gus", "Hal"]
  [reader("Ann", answers)] + List.filled_by(7, i => reader(others[i], answers, answered: i + 1))
}
