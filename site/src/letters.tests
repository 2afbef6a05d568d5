test "a key names its letter in either case" {
  letter = each(Letter.all)
  expect from_key(letter.capital) == letter and from_key(letter.name) == letter
}

test "other keys name nothing" {
  expect from_key(each("a", "0", "", " ", "Shift", "Dead")) is none
}

test "each letter is drawn a tenth of the time, and so is a repeat" {
  var rng = random.new(1)
  drawn = List.filled_by(10_000, _ => draw(:ten, edit rng))
  for letter in Letter.all { expect 900 < drawn.count(other => other == letter) < 1100 }

  var repeats = 0
  for i in 1..drawn.size {
    if drawn[i] == drawn[i - 1] { repeats += 1 }
  }

  expect 900 < repeats < 1100
}

test "each of the four letters is drawn a quarter of the time, and no other is" {
  var rng = random.new(1)
  drawn = List.filled_by(10_000, _ => draw(:four, edit rng))
  for letter in Letter.all {
    times = drawn.count(other => other == letter)
    if letter is :h | :o | :s | :v { expect 2350 < times < 2650 } else { expect times == 0 }
  }
}
