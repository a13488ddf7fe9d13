import ../bench/sky
import ./grid { Grid }
import ./metric { Metric }
import ./sweeps

data Task { tree: Tree, estimates: List<F64>, start: Shortlist }

fn task(covariance: [List<F64>], estimates: [F64]) -> Task {
  table = Grid.of(covariance)
  change = sweeps.reduce(table) else panic("floats are enough")
  metric = Metric.certify(table, change) else panic("floats are enough")
  (tree, reduced) = (Tree.of(metric.factors), change.to_reduced(estimates.map(x => x - x.round())))
  var start = Shortlist.new(metric.margin_bits)
  dive.offer_two(tree, reduced, edit start)
  Task { tree, estimates: reduced, start }
}

test "the parts of a search find what one walk does, wherever they split and pause" (
  seed: u32,
  level: u8,
  round_steps: u8,
) {
  survey = sky.survey(seed, 14, 0.2)
  Task { tree, estimates, start } = task(survey.covariance, survey.estimates)
  var expected = copy start, budget = Budget.new(10_000_000)
  var whole = Walk.new(tree, estimates, start.radius, :everything)
  whole.run(tree, edit expected, edit budget)
  expect whole.is_finished()

  var found = copy start
  expect search_in_parts(
    tree,
    estimates,
    level % 13 + 1,
    Int(round_steps) + 1,
    edit found,
    edit budget,
  )
  expect found == expected
}

test "the parts share one budget, and finish whenever it's enough for them all" (limit: u16) {
  survey = sky.survey(1, 22, 0.3)
  Task { tree, estimates, start } = task(survey.covariance, survey.estimates)
  var found = copy start, budget = Budget.new(limit % 8000)
  is_finished = search_in_parts(tree, estimates, 3, 500, edit found, edit budget)
  expect is_finished or budget.is_spent()
  expect budget.used < limit % 8000 + 1000
}

test "a crowd in the parts is a crowd" {
  identity = List.filled_by(12, i => List.filled_by(12, j => F64(Int(i == j))))
  Task { tree, estimates, start } = task(identity, List.filled(12, 0.5))
  var found = copy start, budget = Budget.new(10_000_000)
  _ = search_in_parts(tree, estimates, 3, 500, edit found, edit budget)
  expect found.is_crowded
}
