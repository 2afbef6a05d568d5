test "a key names its letter in either case" {
  letter = each(Letter.all)
  expect from_key(letter.capital, :ten) == letter and from_key(letter.name, :ten) == letter
}

test "other keys name nothing" {
  expect from_key(each("a", "0", "", " ", "Shift", "Dead"), each(Choices.all)) is none
}

test "with four choices, only H, O, S and V name anything" {
  expect Letter.all.filter_map(letter => from_key(letter.capital, :four)) == [:h, :o, :s, :v]
}

test "each letter is drawn a tenth of the time, and so is a repeat" {
  var rng = random.new(1)
  drawn = List.filled_by(10_000, _ => draw(:ten, edit rng))
  for letter in Letter.all { expect 900 < drawn.count(other => other == letter) < 1100 }

  var repeats = 0
  for i in 1..drawn.size {
    if drawn[i] == drawn[i - 1] { repeats += 1 }
  }

  expect 900 < repeats < 1100
}

test "each of the four letters is drawn a quarter of the time, and no other is" {
  var rng = random.new(1)
  drawn = List.filled_by(10_000, _ => draw(:four, edit rng))
  for letter in Letter.all {
    times = drawn.count(other => other == letter)
    if letter is :h | :o | :s | :v { expect 2350 < times < 2650 } else { expect times == 0 }
  }
}
