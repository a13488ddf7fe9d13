import random
import ../tests/samples
import ./grid { Grid }
import ./metric { Metric }
import ./sweeps

test "the bound on the later levels is never more than they go on to cost" (seed: u32, size: u8) {
  var rng = random.new(seed)
  survey = samples.fine(edit rng, size % 20 + 1, [1.0, 30.0, 1e-3][rng.below(3)])
  table = Grid.of(survey.covariance)
  change = sweeps.reduce(table) else panic("floats are enough")
  tree = Tree.of((Metric.certify(table, change) else panic("floats are enough")).factors)

  var centers = tree.root(survey.estimates), cost: Cost = 0, highest_bound: Cost = 0
  for i, level in tree.levels {
    miss = centers[0][tree.lane(i)] + [0.0, 0.0, 0.0, 0.0, 1.0, -1.0][rng.below(6)]
    var moved = List.filled(level.width, [0.0; 8])
    pulls = tree.pulls[level.start..level.start + level.width]
    ahead = follow(pulls, centers.last_items(level.width), miss, edit moved)
    cost += level.cost(miss)
    highest_bound = max(highest_bound, cost + ahead)
    centers = moved
  }

  expect highest_bound == cost
}

test "for independent counts, the bound is all that they must cost" {
  rows: List<List<F64>> = [[1.0, 0.0, 0.0], [0.0, 2.0, 0.0], [0.0, 0.0, 4.0]]
  tree = Tree.of(Grid.of(rows).factor() else panic("it's valid"))
  var moved = [[0.0; 8]]
  ahead = follow(tree.pulls[..1], tree.root([0.1, 7.5, -3.25]), 0.1, edit moved)
  expect tree.distance(ahead).is_near(0.25 / 2.0 + 0.0625 / 4.0, 1e-7)
}
