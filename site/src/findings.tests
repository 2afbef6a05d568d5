import ./poster { Poster }
import ./testing/samples { other_than, owner, right, wrong }

test "someone who read nothing is told so" {
  known = Estimate(TypeSize.all.flat_map(size => List.filled(5, wrong(size, 1))))
  expect headline(known) == "No carbon came out legible"
  expect summary(known).starts_with("Luck could explain")
  expect by_size(known)[3]
    == Finding { size: "Canon, 56px", sheet: "none", range: "none", contrast: "–" }
}

test "someone who read everything is told that the screen gave out first" {
  known = Estimate(TypeSize.all.flat_map(size => List.filled(5, right(size, 18))))
  expect headline(known) == "Your last legible carbon is no. 18"
  expect summary(known).starts_with("That’s the palest in the stack")
}

test "a size at which nothing was read isn't called the smallest that was" {
  known = Estimate(
    List.filled(8, wrong(:agate, 1))
      + List.filled(8, right(:pica, 2))
      + List.filled(8, wrong(:pica, 3))
  )
  expect about_small_type(known) == "The smallest legible type is Pica, as far as no. 2."
}

test "a range names both of its ends" {
  expect range_of(Edge { sheet: 2, at_least: 0, at_most: 3 }) == "none–3"
  expect range_of(Edge { sheet: 12, at_least: 11, at_most: 14 }) == "11–14"
}

test "the score counts right answers, and what luck would bring" {
  var friends_try = FriendsTry(Poster(owner(), 1080, 1))
  for i in 0..7 {
    letter = friends_try.next_piece()?.question.letter else panic("there are more than 7")
    friends_try.name_letter(if i < 5 { letter } else { other_than(letter) })
  }

  expect score(friends_try) == "Your friend named 5 of 7 letters. Luck alone would get 0.7."
}
