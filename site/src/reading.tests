test "the chance of a right answer runs from pure luck to nearly certain" {
  expect chance_right(chance_read(-3.0), :ten).is_near(0.1, 1e-9)
  expect chance_right(chance_read(0.0), :ten).is_near(0.532, 1e-9)
  expect chance_right(chance_read(3.0), :ten).is_near(0.964, 1e-9)
}

test "with four letters, pure luck is one in four" {
  expect chance_right(chance_read(-3.0), :four).is_near(0.25, 1e-9)
  expect chance_right(chance_read(0.0), :four).is_near(0.61, 1e-9)
  expect chance_right(chance_read(3.0), :four).is_near(0.97, 1e-9)
}

test "an answer that was saved without its choices had all ten" {
  old_answer = `{"probe":{"size":"canon","sheet":18},"shown":"h","named":"h"}`
  expect json.decode<Answer>(old_answer).choices == :ten
}

test "a contrast of about one percent has a faintness of about 2" {
  expect faintness(16).is_near(2.03, 0.01)
}

test "a saved answer about a blank sheet can't be read back" {
  inked = `{"probe":{"size":"canon","sheet":18},"shown":"k","named":"k"}`
  expect json.try_decode<Answer>(inked) is not none
  expect json.try_decode<Answer>(inked.replace("18", "19")) is none
}
