// Exact inference on a chain of unknowns, each of which is tied only to its neighbors. This is the
// forward-backward algorithm.

// The chance of each value of each unknown, given everything that's known about all of them.
// `evidence[i][v]` weighs the value v for unknown i. `tie(i, v, w)` weighs unknown i having the
// value v while the next one has the value w. All the weights have to be positive.
pub fn chances(evidence: [List<F64>], tie: fn(Int, Int, Int) -> F64) -> List<List<F64>> {
  var from_before = evidence.map(weights => List.filled(weights.size, 1.0))
  var from_after = copy from_before
  for i in 1..evidence.size {
    sent = product(from_before[i - 1], evidence[i - 1])
    from_before[i] =
      List.filled_by(evidence[i].size, w => weighted_sum(sent, v => tie(i - 1, v, w)))
  }

  for i in reverse 1..evidence.size {
    sent = product(from_after[i], evidence[i])
    from_after[i - 1] =
      List.filled_by(evidence[i - 1].size, v => weighted_sum(sent, w => tie(i - 1, v, w)))
  }

  List.filled_by(evidence.size, i => product(product(from_before[i], from_after[i]), evidence[i]))
}

// Multiplies two lists of weights, and scales the result so that it adds up to 1.
fn product(first: [F64], second: [F64]) -> List<F64> {
  total = weighted_sum(first, i => second[i])
  List.filled_by(first.size, i => first[i] * second[i] / total)
}

pub fn weighted_sum(weights: [F64], value_at: fn(Int) -> F64) -> F64 {
  var total = 0.0
  for i, weight in weights { total += weight * value_at(i) }

  total
}
