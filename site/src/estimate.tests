import ./testing/samples { older_ordinary_sitting, ordinary_sight, right, wrong }

fn last_sheets(answers: [Answer]) -> List<Int> {
  estimate = Estimate(answers)
  TypeSize.all.map(size => estimate.edge(size).sheet)
}

test "with no answers, the curve is a little short of the usual one, and is very unsure" {
  expect last_sheets([]) == [14, 14, 14, 13, 12, 9, 7, 3]
  edge = Estimate([]).edge(:canon)
  expect edge.at_most - edge.at_least >= 6
}

test "an ordinary sitting that an earlier build saved still has the edges that it had" {
  expect last_sheets(older_ordinary_sitting()) == ordinary_sight
}

test "the edge settles between the sheets that are read and those that aren't" {
  size = each(TypeSize.all)
  answers = List.filled(8, right(size, 9)) + List.filled(8, wrong(size, 10))
  expect Estimate(answers).edge(size).sheet == 9
}

test "one right answer in ten is put down to luck" {
  lucky = List.filled(3, right(:canon, 8)) + List.filled(27, wrong(:canon, 8))
  expect Estimate(lucky).edge(:canon).at_most < 8
}

test "one slip on a bold sheet doesn't undo what was read" {
  answers = List.filled(4, right(:canon, 14)) + [wrong(:canon, 2)]
  expect Estimate(answers).edge(:canon).sheet >= 14
}

test "an answer at one size moves its neighbors" {
  answers = List.filled(5, wrong(:canon, 8)) + [right(:headline, 1)]
  expect 0 < Estimate(answers).edge(:headline).sheet < 10
}

test "there's an edge down to the smallest type that was named, and none after it" {
  smallest = each(TypeSize.all)
  known = Estimate([right(smallest, 10), wrong(:agate, 18)])
  for size in TypeSize.all {
    expect (known.edge(size).sheet > 0) == (size.height >= smallest.height)

    // Nothing has shown that the smaller sizes can't be read.
    expect known.edge(size).at_most > 0
  }
}

test "any answers give every size a range that holds its best guess" (answers: List<Answer>) {
  estimate = Estimate(answers)
  for size in TypeSize.all {
    edge = estimate.edge(size)
    expect edge.at_least <= edge.sheet <= edge.at_most
  }
}

test "answers that flatly contradict each other still give an estimate" {
  answers = List.filled(50, right(:agate, 18)) + List.filled(50, wrong(:pica, 1))
  found = last_sheets(answers)
  expect found[7] == 18 and found[6] == 0
}

test "an answer counts by one in ten if it's right, and nine in ten if not, for a blind reader" {
  size = each(TypeSize.all)
  (before, row) = (weigh([]), Int(size))
  (lucky, unlucky) = (weigh([right(size, 18)]), weigh([wrong(size, 18)]))
  expect (lucky[row][0] / before[row][0]).is_near(0.1, 1e-9)
  expect (unlucky[row][0] / before[row][0]).is_near(0.9, 1e-9)
}

test "among four letters it's one in four and three in four, whatever the other answers had" {
  size = each(TypeSize.all)
  (earlier, row) = (right(size, 18), Int(size))
  before = weigh([earlier])
  lucky = weigh([earlier, right(size, 18, choices: :four)])
  unlucky = weigh([earlier, wrong(size, 18, choices: :four)])
  expect (lucky[row][0] / before[row][0]).is_near(0.25, 1e-9)
  expect (unlucky[row][0] / before[row][0]).is_near(0.75, 1e-9)
}
