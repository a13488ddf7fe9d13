// The closest two are seldom near the radius, so a walk that pruned too much would nearly always
// find them anyway. These tests look at every vector within it.

import ../tests/sky
import ./dive
import ./grid { Grid }
import ./shortlist { Leaf }
import ./sweeps

// Lists the leaves within a radius, one count at a time and with no bound on the later levels.
fn collect(tree: Tree, path: Path, cost: F64, radius: F64, edit leaves: List<Leaf>) {
  if path.level == tree.scales.size { return leaves.push(path.finish(tree)) }

  scale = tree.scales[path.level]
  most_offset = (radius.sqrt() / scale).to_int_clamped(0, 1000) + 1
  for offset in -most_offset..=most_offset {
    total = cost + (miss_at(path.centers[path.level], F64(offset)) * scale).powi(2)
    if total > radius { continue }
    var longer = copy path
    longer.fix(tree, F64(offset))
    collect(tree, longer, total, radius, edit leaves)
  }
}

test "a walk finds every vector within its radius, however often it pauses" (
  seed: u32,
  count: u8,
  steps: u8,
) {
  size = count % 20 + 1
  survey = sky.survey(seed, size, [0.05, 0.15, 0.4][Int(seed % 3)])
  table = Grid.of(survey.covariance)
  change = sweeps.reduce(table) else panic("floats are enough")
  tree = Tree.of(change.reduced_table(table).0.factor() else panic("it's valid"))
  estimates = change.to_reduced(survey.estimates.map(fraction_of))

  // These margins are far wider than a certificate's, so that the radius holds many vectors.
  for margin_bits in 0..5 {
    var found = Shortlist.new(margin_bits)
    dive.offer_two(tree, estimates, edit found)
    var walk = Walk.new(tree, estimates, found.reach, :everything)
    while not (walk.is_finished() or found.is_crowded) {
      var budget = Budget.new(Int(steps) + 1)
      walk.run(tree, edit found, edit budget)
    }

    if found.is_crowded { continue }
    var expected = List<Leaf>()
    collect(tree, Path.new(tree, estimates), 0.0, found.radius.high, edit expected)
    expect found.leaves == expected.sorted_by(leaf => leaf.cost.high)
  }
}
