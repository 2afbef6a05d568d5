import random

fn drawer_of(names: [Str?]) -> Readers {
  Readers(List.filled_by(most, i => {
    some(some(name)) = names.get(i) else return Sitting.vacant()
    Sitting.begin(100 + i, name, [])
  }))
}

fn labels(names: [Str?]) -> List<Text> {
  everyone = drawer_of(names)
  everyone.all.map(reader => everyone.label(reader))
}

test "a blank name is listed by its number" {
  expect labels([]) == ["Reader 1"]
  expect labels(["", none, "  ", " Ann "]) == ["Reader 1", "Reader 3", "Ann"]
}

test "names that are the same once trimmed get their numbers" {
  expect labels(["Ann", "ann", "Ann ", "Cy"]) == ["Ann (1)", "ann", "Ann (3)", "Cy"]
  expect labels(["Ann", "\u{3000}Ann\u{a0}"]) == ["Ann (1)", "Ann (2)"]
}

test "someone who's named like a blank reader is told from them" {
  expect labels(["Reader 2", ""]) == ["Reader 2 (1)", "Reader 2 (2)"]
}

test "a new reader gets the lowest free number, if there is one" {
  expect drawer_of([]).free_number() == 2
  expect drawer_of([none, "Bob"]).free_number() == 1
  expect drawer_of(["Ann", "Bob", none, "Di"]).free_number() == 3
  expect drawer_of(List<Str?>.filled(8, "W")).free_number() is none
}

test "the lowest number is open in place of one that's gone" {
  everyone = drawer_of([none, "Bob", none, "Di"])
  expect everyone.open(4).number == 4 and everyone.open(3).number == 2
}

test "a reader isn't mistaken for the last one who had their number" {
  everyone = drawer_of(["Ann", "Bob"])
  expect everyone.find(Tag { number: 2, id: 101 })?.sitting.name == "Bob"
  expect everyone.find(Tag { number: 2, id: 7 }) is none
}

test "a name that another reader is shown under gets its number too, until all differ" {
  expect labels(["Ann", "Ann", "Ann (2)", "Ann (2) (3)"])
    == ["Ann (1)", "Ann (2)", "Ann (2) (3)", "Ann (2) (3) (4)"]
  expect labels(["Ann (4) (2)", "Ann (4)", "Ann", "Ann"])
    == ["Ann (4) (2) (1)", "Ann (4) (2)", "Ann (3)", "Ann (4)"]
  expect labels([none, "Ann", "Ann (2)", "Ann (2) (3)"]) == ["Ann", "Ann (2)", "Ann (2) (3)"]
}

test "names match if they differ only in runs of spaces, or in how an accent is encoded" {
  expect labels(["A B", "A  B", "Zo\u{eb}", "Zoe\u{308}", "Zoe", "AB", "A\u{a0}B  (2)"])
    == ["A B (1)", "A B (2)", "Zo\u{eb} (3)", "Zo\u{eb} (4)", "Zoe", "AB", "A B (2) (7)"]
}

// What's left of a name on the screen.
fn look_of(name: Str) -> Text { name.replace("e\u{308}", "\u{eb}").words().list().join(" ") }

test "in any drawer all look different, and a number is only added to a name that's taken" {
  var rng = random.new(each(0..300))
  names = List.filled_by(1 + rng.below(8), _ => {
    var name: Text = ["Zo\u{eb}", "Zoe\u{308}", "A B", " A  B", "Reader 2"][rng.below(5)]
    for _ in 0..rng.below(3) {
      name.add("{" ".repeat(1 + rng.below(2))}({1 + rng.below(4)})")
    }

    name
  })

  (own, shown) = (names.map(look_of), labels(names.map(name => some(name[..]))).map(look_of))
  expect Set.of(shown).size == names.size
  for i, name in own {
    is_taken = own.count(other => other == name) > 1 or (shown[..i] + shown[i + 1..]).has(name)
    expect shown[i] == if is_taken { "{name} ({i + 1})" } else { name }
  }
}
