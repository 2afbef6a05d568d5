import random

// The tie is lopsided, and differs along the chain, so that a swapped argument shows.
fn tie(i: Int, v: Int, w: Int) -> F64 { 1.0 / F64(1 + (w - 2 * v - i).abs()) }

test "the chances are those that come from listing every possibility" (seed: u32) {
  var rng = random.new(seed)
  evidence = List.filled_by(3, _ => List.filled_by(4, _ => 0.01 + rng.float()))
  var expected = List.filled(3, List.filled(4, 0.0)), total = 0.0
  for a in 0..4 {
    for b in 0..4 {
      for c in 0..4 {
        weight = evidence[0][a] * evidence[1][b] * evidence[2][c] * tie(0, a, b) * tie(1, b, c)
        expected[0][a] += weight
        expected[1][b] += weight
        expected[2][c] += weight
        total += weight
      }
    }
  }

  for i, found in chances(evidence, tie) {
    for v in 0..4 { expect found[v].is_near(expected[i][v] / total, 1e-12) }
  }
}
