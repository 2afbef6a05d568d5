// What the answers so far say about a reader's curve.
//
// The curve is a limit for each size: the faintness at which half the letters are really read. No
// formula is assumed for it. Neighboring sizes are only expected to differ by about what they do
// for most people, unless sight falls away there, so an answer at one size also says a little about
// the others.
import ./carbons { InkedSheet }
import ./chain
import ./letters { Choices }
import ./reading { Answer, Probe }
import ./sizes { TypeSize }

// The limits that are considered run from far worse than the top sheet to better than the palest.
pub const limits: List<F64> = List.filled_by(85, i => -1.0 + 0.05 * F64(i))

// The starting guess at each size's limit, and at how far a reader may stray from the usual step
// between that size and the next smaller one. Eyes and screens differ most in the small sizes.
table usual(size: TypeSize) -> (F64, F64) {
  :billboard => (1.85, 0.10)
  :placard   => (1.88, 0.10)
  :headline  => (1.86, 0.10)
  :canon     => (1.78, 0.12)
  :paragon   => (1.62, 0.15)
  :primer    => (1.36, 0.20)
  :pica      => (1.00, 0.25)
  :agate     => (0.50, 0.25)
}

// How far a reader's whole curve may be from the usual one.
const overall_leeway = 0.5

// Short sight can fall away at any size, by far more than the usual step. These are the weight
// that's given to such a fall, and how far it may go.
const fall_share = 0.05
const fall_leeway = 0.8

pub type Estimate {
  pub readonly answers: List<Answer>,
  // For each size, the chance of each of the limits.
  chances: List<List<F64>>,
}

pub fn Estimate.new(answers: [Answer]) -> Estimate {
  // The answers move the chances in no other way than by their weights.
  claim identical(result.chances, tie_sizes(weigh(answers))) and result.answers == answers

  Estimate { answers, chances: tie_sizes(weigh(answers)) }
}

fn tie_sizes(evidence: [List<F64>]) -> List<List<F64>> { chain.chances(evidence, step_weight) }

// For each size, how well each of the limits explains the answers at that size.
fn weigh(answers: [Answer]) -> List<List<F64>> {
  claim has_weights(result, answers)

  var evidence = TypeSize.all.map(_ => List.filled(limits.size, 1.0))
  evidence[0] = limits.map(limit => bell(limit - usual(:billboard).0, overall_leeway))
  for answer in answers { weigh_in(edit evidence[Int(answer.probe.size)], answer) }

  evidence
}

fn weigh_in(edit weights: [F64], answer: Answer) {
  require weights.size == limits.size

  claim every i, limit in limits {
    identical(weights[i], (old weights)[i] * chance_of(answer, limit))
  }

  for i, right in chances_right(answer.probe.sheet, answer.choices) {
    weights[i] *= if answer.is_right() { right } else { 1.0 - right }
  }
}

spec fn has_weights(evidence: [List<F64>], answers: [Answer]) -> Bool {
  evidence.size == TypeSize.all.size and every row, weights in evidence {
    weights.size == limits.size
      and every i, limit in limits { identical(weights[i], weight(answers, row, limit)) }
  }
}

// The starting guess, times the chance of each answer at the size in this row.
spec fn weight(answers: [Answer], row: Int, limit: F64) -> F64 {
  latest = answers.last() else {
    return if row == 0 { bell(limit - usual(:billboard).0, overall_leeway) } else { 1.0 }
  }

  earlier = weight(answers[..answers.size - 1], row, limit)
  if Int(latest.probe.size) == row { earlier * chance_of(latest, limit) } else { earlier }
}

// The chance that a reader with this limit would be right, or wrong, as this answer was.
spec fn chance_of(answer: Answer, limit: F64) -> F64 {
  right = reading.chance_with_luck(answer.probe.sheet, answer.choices, limit)
  if answer.named == answer.shown { right } else { 1.0 - right }
}

// The chance of naming a letter from this sheet, for a reader with each of the limits.
pub fn chances_right(sheet: InkedSheet, choices: Choices) -> List<F64> {
  claim result.size == limits.size
  claim every i, limit in limits {
    identical(result[i], reading.chance_with_luck(sheet, choices, limit))
  }

  faintness = reading.faintness(sheet)
  limits.map(limit => reading.chance_right(reading.chance_read(limit - faintness), choices))
}

fn step_weight(size_index: Int, limit_index: Int, next_limit_index: Int) -> F64 {
  (limit, leeway) = usual(TypeSize.all[size_index])
  usual_step = usual(TypeSize.all[size_index + 1]).0 - limit

  // The lowest limit stands for all that are worse, so a curve that has reached it can stay there.
  stray = limits[next_limit_index] - max(limits[limit_index] + usual_step, limits[0])
  if stray >= 0.0 { return bell(stray, leeway) }
  (1.0 - fall_share) * bell(stray, leeway) + fall_share * bell(stray, fall_leeway)
}

// Its tails are longer than a normal curve's, so that answers can overrule the starting guess.
fn bell(distance: F64, width: F64) -> F64 { 1.0 / (1.6 * distance / width).cosh() }

// The average of something that depends on the reader's limit at one size.
pub fn Estimate.average(self, size: TypeSize, at_each_limit: [F64]) -> F64 {
  chain.weighted_sum(@chances[Int(size)], i => at_each_limit[i])
}

// The number of the faintest sheet that can be read, or 0 if none can.
pub type LastLegible = Int where 0 <= it <= carbons.last_inked_sheet

// The best guess at a size's last legible sheet, and a range that has it eight times in ten.
pub data Edge { sheet: LastLegible, at_least: LastLegible, at_most: LastLegible }

pub fn Estimate.edge(self, size: TypeSize) -> Edge {
  // The best guess is never outside its own likely range.
  claim result.at_least <= result.sheet <= result.at_most

  // Nobody has an edge in smaller type than any that they named. Every other size keeps its own.
  spec has_named = any given in @answers {
    given.named == given.shown and given.probe.size.height <= size.height
  }

  claim if has_named or @answers.is_empty() {
    result.sheet == last_legible(limits[first_to_reach(@chances[Int(size)], 0.5)])
  } else {
    result.sheet == 0
  }

  // A greater chance is reached no sooner, and the limits only rise.
  prove every later, limit in limits {
    every earlier in 0..=later { limits[earlier] <= limit }
  }

  shares = @chances[Int(size)]
  at_most = last_legible(limits[first_to_reach(shares, 0.9)])

  // The range still reaches up to the sheets that the misses haven't ruled out.
  if @is_too_small(size) { return Edge { sheet: 0, at_least: 0, at_most } }
  Edge {
    sheet: last_legible(limits[first_to_reach(shares, 0.5)]),
    at_least: last_legible(limits[first_to_reach(shares, 0.1)]),
    at_most,
  }
}

// Whether the reader has named no letter of this size, nor of a smaller one. Before any answer,
// the starting guess stands.
fn Estimate.is_too_small(self, size: TypeSize) -> Bool {
  not @answers.is_empty()
    and not @answers.any(given => given.is_right() and Int(given.probe.size) >= Int(size))
}

// The place of the first share that brings their running total up to this chance.
fn first_to_reach(shares: [F64], chance: F64) -> Int {
  claim 0 <= result < shares.size and running_total(shares, result + 1) >= chance
  claim every count in 1..=result { not (running_total(shares, count) >= chance) }

  var so_far = 0.0
  for i, share in shares {
    invariant identical(so_far, running_total(shares, i))

    so_far += share
    if so_far >= chance { return i }
  }

  panic("the chances add up to 1")
}

spec fn running_total(shares: [F64], count: Int) -> F64 {
  require 0 <= count <= shares.size

  if count == 0 { 0.0 } else { running_total(shares, count - 1) + shares[count - 1] }
}

fn last_legible(limit: F64) -> LastLegible {
  // That sheet is within the limit, and no later one is.
  claim result == 0 or reading.faintness(result) <= limit
  claim every sheet: InkedSheet {
    if reading.faintness(sheet) <= limit { sheet <= result }
  }

  for sheet in reverse 1..=carbons.last_inked_sheet {
    if reading.faintness(sheet) <= limit { return sheet }
  }

  0
}
