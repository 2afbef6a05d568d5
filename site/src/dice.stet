// The page's source of chance.
import random
import ./letters { Choices, Letter }

pub fn seed() -> Int { Random.below(1 << 48) }

pub fn letter(choices: Choices) -> Letter {
  var rng = random.new(seed())
  letters.draw(choices, edit rng)
}
