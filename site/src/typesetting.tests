fn pairs(line: [Slot]) -> List<(Int, Int)> { line.map(slot => (Int(slot.sheet), slot.x)) }

test "a line fades from the top copy to the edge, and goes on past the curve" {
  expect crossing(:placard, 14, 1080) == 738
  expect pairs(slots(:placard, 14, 1080)) == [(1, 45), (7, 301), (14, 558), (15, 750)]
}

test "the narrowest poster has one enormous letter, from the last legible sheet" {
  expect pairs(slots(:billboard, 3, 320)) == [(3, 13)]
}

test "a size at which nothing was legible starts at the top copy, after the curve" {
  expect pairs(slots(:agate, 0, 480))[..2] == [(1, 32), (1, 49)]
}

test "nothing follows the last inked sheet" {
  expect slots(:agate, 18, 1080).last()?.sheet == 18
  expect slots(:agate, 18, 1080).all(slot => slot.x < crossing(:agate, 18, 1080))
}

test "letters never touch, and never get darker along a line" (
  size: TypeSize,
  edge: LastLegible,
  width: Width,
) {
  line = slots(size, edge, width)
  for i in 1..line.size {
    expect line[i].x >= line[i - 1].x + size.height + 10
    expect line[i].sheet >= line[i - 1].sheet
  }
}
