test "the top sheet has the carbon's full color, and the third has half of it" {
  expect ink(1).css() == "rgb(36 66 128)"
  expect ink(3).css() == "rgb(141 153 178)"
}

test "the palest sheets lose one channel at a time" {
  expect ink(16).css() == "rgb(245 240 227)"
  expect ink(17).css() == "rgb(245 240 228)"
  expect ink(18).css() == "rgb(245 241 228)"
  expect ink(19).css() == "rgb(246 241 228)"
}

test "contrast is that of the rounded color" {
  expect contrast(1).is_near(0.934, 0.001)
  expect contrast(16).is_near(0.0094, 0.0001)
  expect contrast(19) == 0.0
}

test "every inked sheet has more contrast than the next" {
  sheet = each(1..=18)
  expect contrast(sheet) > contrast(sheet + 1)
}
