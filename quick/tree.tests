import random
import ../tests/samples

test "the bound on the later levels is never more than they go on to cost" (seed: u32, count: u8) {
  var rng = random.new(seed)
  size = count % 20 + 1
  survey = samples.fine(edit rng, size, [1.0, 30.0, 1000.0][rng.below(3)])
  tree = Tree.of(Grid.of(survey.covariance).factor() else panic("it's valid"))

  var centers = survey.estimates.map(fraction_of), cost = 0.0, highest_bound = 0.0
  for level, scale in tree.scales {
    miss = miss_at(centers[level], [0.0, 0.0, 0.0, 0.0, 1.0, -1.0][rng.below(6)])
    cost += (miss * scale).powi(2)
    var bound = cost
    for i in level + 1..size {
      centers[i] = moved(centers[i], tree.couplings.at(level, i), miss)
      bound += centers[i].powi(2) * tree.weights.at(level, i)
    }

    highest_bound = max(highest_bound, bound)
  }

  expect highest_bound == cost
}

test "a weight is just under one over a row's sum, in the table of the later levels" {
  rows: List<List<F64>> = [[1.0, 0.0, 0.0], [0.0, 2.0, -0.5], [0.0, -0.5, 4.0]]
  weights = Tree.of(Grid.of(rows).factor() else panic("it's valid")).weights
  for (weight, sum) in [
    (weights.at(0, 1), 2.5),
    (weights.at(0, 2), 4.5),
    (weights.at(1, 2), 3.875),
  ] {
    expect 1.0 - 1e-7 < weight * sum < 1.0
  }
}

expect [0.0, 1.0, -1.0, 2.0].map(offset => miss_at(0.25, offset)) == [0.25, -0.75, 1.25, -1.75]
expect [0.0, 1.0, -1.0, 2.0].map(offset => miss_at(-0.25, offset)) == [-0.25, 0.75, -1.25, 1.75]
