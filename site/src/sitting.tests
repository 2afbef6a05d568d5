import ./testing/samples { right }

fn finish(edit sitting: Sitting) {
  for _ in 0..200 { sitting.record(right(:canon, 3)) }
}

test "only a finished sitting is sharpened, ten letters at a time, up to a hundred" {
  var sitting = Sitting()
  sitting.sharpen()
  finish(edit sitting)
  expect sitting.answers.size == 40
  sitting.sharpen()
  sitting.sharpen()
  expect sitting.length == 50
  for _ in 0..9 {
    finish(edit sitting)
    sitting.sharpen()
  }

  expect sitting.answers.size == 100 and not sitting.can_sharpen()
}

test "an answer from among other choices than the sitting's comes too late" {
  var sitting = Sitting()
  sitting.record(right(:canon, 3))
  sitting.offer(:four)
  sitting.record(right(:canon, 4))
  sitting.record(right(:canon, 5, choices: :four))
  expect sitting.answers == [right(:canon, 3), right(:canon, 5, choices: :four)]
}
