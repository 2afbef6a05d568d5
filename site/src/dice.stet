// The page's source of chance.
import random
import ./letters { Letter }

pub fn seed() -> Int { Random.below(1 << 48) }

pub fn letter() -> Letter {
  var rng = random.new(seed())
  letters.draw(:ten, edit rng)
}
