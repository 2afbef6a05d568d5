// One letter put to a reader, and how likely they are to name it.
import json { Json }
import random { Rng }
import ./carbons { InkedSheet }
import ./letters { Choices, Letter }
import ./sizes { TypeSize }

// A size and a sheet to ask about.
pub data Probe { size: TypeSize, sheet: InkedSheet }

pub data Question { probe: Probe, letter: Letter, choices: Choices }

// An answer keeps the choices that it had, since they say how lucky it could be. One that was saved
// without them had all ten.
pub data Answer { probe: Probe, shown: Letter, named: Letter, choices: Choices = :ten }

// Only an Answer is ever scored, so no score can rest on a letter that isn't there.
claim every answer: Answer { carbons.ink(answer.probe.sheet) != carbons.paper }

pub Probe is Json
pub Answer is Json

pub fn Question.draw(probe: Probe, choices: Choices, edit rng: Rng) -> Question {
  claim result.probe == probe and result.choices == choices

  // The letter that's asked for is always one that can be picked.
  claim choices.letters().has(result.letter)

  Question { probe, letter: letters.draw(choices, edit rng), choices }
}

pub fn Question.answer(self, named: Letter) -> Answer {
  claim result.probe == @probe and result.shown == @letter and result.named == named
  claim result.choices == @choices

  Answer { probe: @probe, shown: @letter, named, choices: @choices }
}

pub fn Answer.is_right(self) -> Bool { @named == @shown }

// Even a bold letter is sometimes lost to a blink or a slip of the finger.
const lapse_rate = 0.04

// How gradually letters go from plain to invisible, in units of faintness.
const softness = 0.07

// Faintness is 0 for black, and goes up by 1 each time that the contrast falls to a tenth.
pub fn faintness(sheet: InkedSheet) -> F64 { -carbons.contrast(sheet).log10() }

// The chance of really reading a letter whose faintness is `margin` short of the reader's limit.
// Right at the limit, it's about a half.
pub fn chance_read(margin: F64) -> F64 { (1.0 - lapse_rate) / (1.0 + (-margin / softness).exp()) }

// The chance of a right answer. A letter that isn't read is guessed, from among the choices.
pub fn chance_right(read_chance: F64, choices: Choices) -> F64 {
  // Someone who sees nothing is right exactly one time in ten, or one in four.
  claim if read_chance == 0.0 {
    result == if choices == :ten { 0.1 } else { 0.25 }
  }

  // At every other chance too, nine in ten of the letters that aren't read are named wrongly, or
  // three in four.
  claim if choices == :ten and 0.0 <= read_chance <= 1.0 {
    ((1.0 - result) - 0.9 * (1.0 - read_chance)).abs() <= 1e-12
  }

  claim if choices == :four and 0.0 <= read_chance <= 1.0 {
    ((1.0 - result) - 0.75 * (1.0 - read_chance)).abs() <= 1e-12
  }

  read_chance + (1.0 - read_chance) / F64(choices.letters().size)
}

// The rule for luck, which the estimate and the choice of letters are proved to follow: a reader
// with this limit reads some of a sheet's letters, and guesses one in ten of the rest, or one in
// four.
pub spec fn chance_with_luck(sheet: InkedSheet, choices: Choices, limit: F64) -> F64 {
  really_read = chance_read(limit - faintness(sheet))
  really_read + (1.0 - really_read) / if choices == :ten { 10.0 } else { 4.0 }
}
