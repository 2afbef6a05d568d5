import ./findings
import ./reading { Answer }
import ./testing/samples { ann, ordinary_sight, right, wrong }
import ./testing/simulated_readers {
  in_sunlight_limits, keen_limits, ordinary_limits, play, short_sighted_limits,
  without_glasses_limits,
}

fn true_edge(limit: F64) -> Int {
  var count = 0
  for sheet in 1..=18 {
    if reading.faintness(sheet) <= limit { count += 1 }
  }

  count
}

// How unsure an estimate is of the limit at one size, in bits.
fn doubt(answers: [Answer], size: TypeSize) -> F64 {
  known = Estimate(answers)
  var bits = 0.0
  for limit in 0..85 {
    chance = known.average(size, List.filled_by(85, i => if i == limit { 1.0 } else { 0.0 }))
    bits -= chance * chance.log2()
  }

  bits
}

test "information is the doubt that an answer removes, on average" {
  size = each(TypeSize.placard, TypeSize.agate)
  sheet: InkedSheet = each(2, 6, 13, 18)
  choices = each(Choices.all)
  so_far: List<Answer> = [right(:canon, 12), wrong(:pica, 9)]
  chance = Estimate(so_far).average(size, estimate.chances_right(sheet, choices))
  after_right = doubt(so_far + [right(size, sheet, choices: choices)], size)
  after_wrong = doubt(so_far + [wrong(size, sheet, choices: choices)], size)
  removed = doubt(so_far, size) - chance * after_right - (1.0 - chance) * after_wrong
  score = information(Estimate(so_far), choices, Probe { size, sheet })
  expect F64(score).is_near(removed * 1e6, 1.0)
}

test "forty letters find a reader's curve to about a sheet, from ten choices, four or a mix" {
  set_time_limit(120s)
  limits = each(
    keen_limits, ordinary_limits, without_glasses_limits, short_sighted_limits, in_sunlight_limits,
  )
  with_four = each(0, 20, 40)
  var sheets_off = 0, in_range = 0
  for seed in 0..10 {
    known = Estimate(play(limits, seed, with_four: with_four))
    for size in TypeSize.all {
      (edge, truth) = (known.edge(size), true_edge(limits[Int(size)]))
      sheets_off += (edge.sheet - truth).abs()
      if edge.at_least <= truth <= edge.at_most { in_range += 1 }
    }
  }

  // There are 80 edges in all.
  expect sheets_off <= 80
  expect in_range >= 64
}

test "someone who only guesses is told that they read next to nothing" {
  known = Estimate(play(List.filled(8, -9.0), each(0..5)))
  expect TypeSize.all.all(size => known.edge(size).sheet <= 1)
}

// Luck goes further among four, so now and then a guesser is credited with a few sheets.
test "most who only guess among four letters are told that they read nothing" {
  set_time_limit(120s)
  guessers = List.filled_by(20, seed => Estimate(play(List.filled(8, -9.0), seed, with_four: 40)))
  expect guessers.count(known => findings.best_sheet(known) == 0) >= 16
}

test "someone who reads everything reaches the last inked sheet" {
  expect Estimate(play(List.filled(8, 9.0), 1)).edge(:placard).sheet == 18
}

// These figures were worked out by a separate model of the estimate.
test "a reader with ordinary sight and ten letters gets just these sheets and figures" {
  answers = ann()
  expect answers.map(given => "{Int(given.probe.size)}:{given.probe.sheet}").join(" ")
    == "7:2 7:6 4:12 0:15 6:8 5:11 2:14 7:4 3:14 6:9 1:15 7:5 4:13 0:14 5:10 7:4 3:14 6:8 4:13 3:14 "
      + "2:15 0:14 7:5 6:8 5:11 4:12 7:4 0:15 6:9 3:14 4:13 5:10 1:15 0:14 3:14 7:5 2:15 6:8 1:14 7:4"

  known = Estimate(answers)
  edges = TypeSize.all.map(size => known.edge(size))
  expect edges.map(edge => edge.at_least) == [14, 14, 14, 14, 11, 10, 7, 3]
  expect edges.map(edge => edge.sheet) == ordinary_sight
  expect edges.map(edge => edge.at_most) == [15, 15, 15, 15, 13, 11, 9, 5]
  expect TypeSize.all.map(size => information(known, :ten, Probe { size, sheet: 12 }))
    == [394, 451, 402, 394, 82443, 29433, 96, 0]
}
