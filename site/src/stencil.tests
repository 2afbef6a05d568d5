// A letter from the palest sheet, with a # for each pixel that isn't the paper's color.
fn palest(letter: Letter, side: Side) -> List<Text> {
  marks = Stencil(letter, side).print(18).map(color => if color == paper { "." } else { "#" })
  List.filled_by(side, row => marks[row * side..(row + 1) * side].join(""))
}

test "the tiniest letter keeps its shape on the palest sheet" {
  expect palest(:z, 7)
    == [".#####.", ".#..##.", ".#..#..", "...#...", "..#..#.", ".##..#.", ".#####."]
}

test "on the palest sheet, the ten letters are all different and run from top to bottom" {
  side: Side = each(7..=60)
  prints = Letter.all.map(letter => palest(letter, side))
  expect Set.of(prints).size == 10
  for rows in prints { expect rows.all(row => row.has('#')) }
}

test "a large letter is solid ink, with a smooth rim, on clean paper" {
  pixels = Stencil(:o, 280).print(1)
  expect pixels[140 * 280 + 25] == carbons.ink(1)
  expect pixels[140 * 280 + 140] == paper and pixels[0] == paper
  expect Set.of(pixels).size > 30
}

test "no letter has much more ink than another, which would give it away" {
  amounts = Letter.all.map(letter => Stencil(letter, 98).covers.sum())
  expect amounts.all(amount => amounts.all(other => amount * 10 < other * 16))
}
