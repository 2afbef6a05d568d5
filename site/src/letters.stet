// The letters that can be asked for. They're the ten of an optician's Sloan chart, which were
// chosen to be about equally easy to read.
import json { Json }
import random { Rng }

pub table Letter | capital: Str {
  c              | "C"
  d              | "D"
  h              | "H"
  k              | "K"
  n              | "N"
  o              | "O"
  r              | "R"
  s              | "S"
  v              | "V"
  z              | "Z"
}

pub Letter is Json

// The letters that a reader picks from. A young child gets just four.
pub type Choices = ten | four

pub Choices is Json

// These are in the order of their keys.
pub fn Choices.letters(self) -> List<Letter> {
  claim if self == :four { result == [:h, :o, :s, :v] } else { result == Letter.all }

  match self {
    :ten => Letter.all
    :four => [:h, :o, :s, :v]
  }
}

// The letter that a key of the keyboard names, in either case, if it's one of the choices.
pub fn from_key(key: Str, choices: Choices) -> Letter? {
  claim if result is some(named) { choices.letters().has(named) }

  letter = try Letter.from_name(key.lower_ascii())
  if choices.letters().has(letter) { letter } else { none }
}

// Any of the choices is as likely as any other, even the one that has just been shown. Ruling out
// repeats would make a guess luckier than the estimate allows for.
pub fn draw(choices: Choices, edit rng: Rng) -> Letter {
  claim choices.letters().has(result)

  offered = choices.letters()
  offered[rng.below(offered.size)]
}
