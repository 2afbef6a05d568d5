// Which letter to ask for next.
import ./carbons { InkedSheet }
import ./estimate { Estimate }
import ./letters { Choices }
import ./reading { Probe }
import ./sizes { TypeSize }

// The size and sheet where an answer from among these choices would tell the most about the curve.
pub fn next_probe(known: Estimate, choices: Choices) -> Probe {
  claim every size in TypeSize.all {
    every sheet in 1..=carbons.last_inked_sheet {
      information(known, choices, Probe { size, sheet }) <= information(known, choices, result)
    }
  }

  var best = best_at_size(known, choices, TypeSize.all[0])
  for size in TypeSize.all {
    probe = best_at_size(known, choices, size)
    if information(known, choices, probe) > information(known, choices, best) { best = probe }
  }

  best
}

fn best_at_size(known: Estimate, choices: Choices, size: TypeSize) -> Probe {
  claim every sheet in 1..=carbons.last_inked_sheet {
    information(known, choices, Probe { size, sheet }) <= information(known, choices, result)
  }

  var best = Probe { size, sheet: 1 }
  for sheet in 1..=carbons.last_inked_sheet {
    probe = Probe { size, sheet }
    if information(known, choices, probe) > information(known, choices, best) { best = probe }
  }

  best
}

// How much an answer is expected to tell about the curve, in millionths of a bit. It's the doubt
// about the answer, less the doubt that would remain even if the curve were known. An answer
// depends only on the limit at its own size, so that's the only part of the curve that's needed.
pub fn information(known: Estimate, choices: Choices, probe: Probe) -> Int {
  // Both doubts allow for lucky guesses, at every limit that the reader might have.
  spec with_luck =
    estimate.limits.map(limit => reading.chance_with_luck(probe.sheet, choices, limit))
  spec bits = entropy(known.average(probe.size, with_luck))
    - known.average(probe.size, with_luck.map(entropy))
  claim result == (bits * 1e6).round().to_int_clamped()

  chances = estimate.chances_right(probe.sheet, choices)
  prove identical(chances, with_luck)
  prove identical(chances.map(entropy), with_luck.map(entropy))
  doubt_now = entropy(known.average(probe.size, chances))
  doubt_left = known.average(probe.size, chances.map(entropy))
  prove identical(doubt_now, entropy(known.average(probe.size, with_luck)))
  ((doubt_now - doubt_left) * 1e6).round().to_int_clamped()
}

// Luck and lapses keep every chance strictly between 0 and 1, so both logarithms exist.
fn entropy(chance: F64) -> F64 {
  -chance * chance.log2() - (1.0 - chance) * (1.0 - chance).log2()
}
