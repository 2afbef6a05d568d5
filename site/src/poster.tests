import ./testing/samples { glasses_off, sample_answers, sample_edges }

fn sample(seed: Int) -> Poster { Poster(Estimate(sample_answers()), 1080, seed) }

test "each line has the player's own edge at its size" {
  expect sample(1).lines.map(line => line.edge) == sample_edges
}

test "the lines run down from the largest, 44 pixels apart" {
  expect sample(1).lines.map(line => line.pieces[0].y)
    == [150, 474, 686, 828, 928, 1007, 1072, 1128]
}

test "the seed decides the letters" { expect sample(1) == sample(1) and sample(1) != sample(2) }

test "a caption names the line's size and its last legible sheet" {
  expect sample(1).lines[4].caption() == "Paragon, to no. 11"
  expect Poster(Estimate(glasses_off()), 1080, 1).lines[7].caption() == "Agate, none"
}
