import ./helpers { play, right, wrong }
import ./reading { Answer }

fn true_edge(limit: F64) -> Int {
  var count = 0
  for sheet in 1..=18 {
    if reading.faintness(sheet) <= limit { count += 1 }
  }

  count
}

// How unsure an estimate is of the limit at one size, in bits.
fn doubt(answers: [Answer], size: TypeSize) -> F64 {
  known = Estimate(answers)
  var bits = 0.0
  for limit in 0..85 {
    chance = known.average(size, List.filled_by(85, i => if i == limit { 1.0 } else { 0.0 }))
    bits -= chance * chance.log2()
  }

  bits
}

test "information is the doubt that an answer removes, on average" {
  size = each(TypeSize.placard, TypeSize.agate)
  sheet: InkedSheet = each(2, 6, 13, 18)
  so_far: List<Answer> = [right(:canon, 12), wrong(:pica, 9)]
  chance = Estimate(so_far).average(size, estimate.chances_right(sheet))
  after_right = doubt(so_far + [right(size, sheet)], size)
  after_wrong = doubt(so_far + [wrong(size, sheet)], size)
  removed = doubt(so_far, size) - chance * after_right - (1.0 - chance) * after_wrong
  expect F64(information(Estimate(so_far), Probe { size, sheet })).is_near(removed * 1e6, 1.0)
}

test "forty letters find a reader's curve to about a sheet" {
  set_time_limit(120s)
  limits = each(helpers.keen, helpers.ordinary, helpers.without_glasses, helpers.in_sunlight)
  var sheets_off = 0, in_range = 0
  for seed in 0..10 {
    known = Estimate(play(limits, seed))
    for size in TypeSize.all {
      (edge, truth) = (known.edge(size), true_edge(limits[Int(size)]))
      sheets_off += (edge.sheet - truth).abs()
      if edge.at_least <= truth <= edge.at_most { in_range += 1 }
    }
  }

  // There are 80 edges in all.
  expect sheets_off <= 80
  expect in_range >= 64
}

test "someone who only guesses is told that they read next to nothing" {
  known = Estimate(play(List.filled(8, -9.0), each(0..5)))
  expect TypeSize.all.all(size => known.edge(size).sheet <= 1)
}

test "someone who reads everything reaches the last inked sheet" {
  expect Estimate(play(List.filled(8, 9.0), 1)).edge(:placard).sheet == 18
}
