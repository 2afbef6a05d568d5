// The letters that can be asked for. They're the ten of an optician's Sloan chart, which were
// chosen to be about equally easy to read.
import json { Json }
import random { Rng }

pub table Letter | capital: Str {
  c              | "C"
  d              | "D"
  h              | "H"
  k              | "K"
  n              | "N"
  o              | "O"
  r              | "R"
  s              | "S"
  v              | "V"
  z              | "Z"
}

pub Letter is Json

// The letter that a key of the keyboard names, in either case.
pub fn from_key(key: Str) -> Letter? { Letter.from_name(key.lower_ascii()) }

// Any letter is as likely as any other, even the one that has just been shown. Ruling out repeats
// would make a guess luckier than the estimate allows for.
pub fn draw(edit rng: Rng) -> Letter { Letter.all[rng.below(Letter.all.size)] }
