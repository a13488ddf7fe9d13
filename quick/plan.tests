import ../tests/sky
import ../tests/tables
import ./grid { Grid }
import ./metric { Metric }
import ./sweeps

data Task { tree: Tree, variances: List<F64>, estimates: List<F64>, start: Shortlist }

fn task(covariance: [List<F64>], estimates: [F64]) -> Task {
  table = Grid.of(covariance)
  change = sweeps.reduce(table) else panic("floats are enough")
  metric = Metric.certify(table, change) else panic("floats are enough")
  (tree, reduced) = (Tree.of(metric.factors), change.to_reduced(estimates.map(x => x - x.round())))
  var start = Shortlist.new(metric.margin_bits)
  dive.offer_two(tree, reduced, edit start)
  Task { tree, variances: metric.factors.variances, estimates: reduced, start }
}

test "the parts of a search find what one walk does, wherever they split and pause" (
  seed: u32,
  level: u8,
  round_steps: u8,
) {
  survey = sky.survey(seed, 14, 0.2)
  Task { tree, estimates, start, .. } = task(survey.covariance, survey.estimates)
  var expected = copy start, budget = Budget.new(10_000_000)
  var whole = Walk.new(tree, estimates, start.reach, :everything)
  whole.run(tree, edit expected, edit budget)
  expect whole.is_finished()

  var found = copy start
  walks =
    run_in_parts(tree, estimates, level % 13 + 1, Int(round_steps) + 1, edit found, edit budget)
  expect walks.all(walk => walk.is_finished())
  expect found == expected
}

test "the parts share one budget, and finish whenever it's enough for them all" (limit: u16) {
  survey = sky.survey(1, 22, 0.3)
  Task { tree, estimates, start, .. } = task(survey.covariance, survey.estimates)
  var found = copy start, budget = Budget.new(limit % 8000)
  walks = run_in_parts(tree, estimates, 3, 500, edit found, edit budget)
  expect walks.all(walk => walk.is_finished()) or budget.is_spent()
  expect budget.used < limit % 8000 + 1000
}

test "a split search that's cut short says so, although some of its parts have finished" {
  survey = sky.survey(3, 38, 0.3)
  Task { tree, variances, estimates, start } = task(survey.covariance, survey.estimates)
  var expected = copy start, full = Budget.new(100_000_000)
  expect search(tree, variances, estimates, edit expected, edit full)

  var finished_parts = List<Int>()
  for percent in [0, 50, 90, 99] {
    limit = full.used * percent / 100
    var found = copy start, budget = Budget.new(limit)
    expect not search(tree, variances, estimates, edit found, edit budget)
    expect limit <= budget.used < limit + 2000

    (found, budget) = (copy start, Budget.new(limit))
    walks = run_walks(tree, variances, estimates, edit found, edit budget)
    expect walks.size == part_count
    finished_parts.push(walks.count(walk => walk.is_finished()))
  }

  expect finished_parts.any(count => 0 < count < part_count)
}

test "a crowd in the parts is a crowd" {
  Task { tree, estimates, start, .. } = task(tables.identity(12), List.filled(12, 0.5))
  var found = copy start, budget = Budget.new(10_000_000)
  _ = run_in_parts(tree, estimates, 3, 500, edit found, edit budget)
  expect found.is_crowded
}
