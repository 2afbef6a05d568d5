test "the chance of a right answer runs from pure luck to nearly certain" {
  expect chance_right(chance_read(-3.0)).is_near(0.1, 1e-9)
  expect chance_right(chance_read(0.0)).is_near(0.532, 1e-9)
  expect chance_right(chance_read(3.0)).is_near(0.964, 1e-9)
}

test "a contrast of about one percent has a faintness of about 2" {
  expect faintness(16).is_near(2.03, 0.01)
}

test "a saved answer about a blank sheet can't be read back" {
  inked = `{"probe":{"size":"canon","sheet":18},"shown":"k","named":"k"}`
  expect json.try_decode<Answer>(inked) is not none
  expect json.try_decode<Answer>(inked.replace("18", "19")) is none
}
