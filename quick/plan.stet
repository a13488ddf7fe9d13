// Chooses which walks a search takes, by how long it's forecast to be.

import ../common/budget { Budget }
import ./dive
import ./forecast
import ./shortlist { Shortlist }
import ./tree { Tree }
import ./walk { Part, Spread, Walk, part_count }

// Before a long search, a *scout* looks only at vectors whose cost is spread evenly over the
// levels. That takes a few hundredths of the time, and usually finds the closest two.
pub const nodes_worth_scouting = 20_000.0
const scouting_extra = 0.25

// If the first two vectors are far off, even a scout can be lost among all that's within reach. So
// a partial fix starts with a short scout, whose own limit grows by this much at a time.
const scouting_growth = 1.4

// A longer one is split in parts, which may run on several cores. They're the same on any number.
const nodes_worth_splitting = 100_000.0

// Each part repeats the first levels, which have enough nodes for the lots to come out even.
const nodes_before_split = 2000.0

// The parts share what they've found after this many steps each.
const steps_per_round = 1_000_000

// Says that these walks look for every vector between them: there's one for the whole search, or
// one for each part of a split.
pub spec fn cover_everything(walks: [Walk]) -> Bool {
  (walks.size == 1 and walks[0].scope is :everything)
    or (walks.size == part_count
      and walks[0].scope is :part(first)
      and are_parts(walks, first.level))
}

spec fn are_parts(walks: [Walk], level: Int) -> Bool {
  every i, walk in walks {
    walk.scope is :part(part) and part.level == level and part.index == i
  }
}

// Fills a shortlist around reduced estimates, and returns true if the search finished.
pub fn search(
  tree: Tree,
  variances: [F64],
  estimates: [F64],
  edit found: Shortlist,
  edit budget: Budget,
) -> Bool {
  // It has finished only when every walk has, and they leave nothing out.
  claim last run_walks returned walks
    and cover_everything(walks)
    and result == every walk in walks { walk.is_finished() }

  claim result or budget.is_spent() or found.is_crowded
  claim budget.follows(old budget)

  run_walks(tree, variances, estimates, edit found, edit budget).all(walk => walk.is_finished())
}

// Returns the walks that the search ended with, as far as they got. A scout isn't one of them.
fn run_walks(
  tree: Tree,
  variances: [F64],
  estimates: [F64],
  edit found: Shortlist,
  edit budget: Budget,
) -> List<Walk> {
  claim cover_everything(result)
  claim result.all(walk => walk.is_finished()) or budget.is_spent() or found.is_crowded
  claim budget.follows(old budget)

  dive.offer_two(tree, estimates, edit found)
  if forecast.nodes(variances, found.reach.high) > nodes_worth_scouting {
    if found.rule is not none {
      scout_outward(tree, variances, estimates, edit found, edit budget)
    }

    scout(tree, estimates, found.reach.high, edit found, edit budget)
    if forecast.nodes(variances, found.reach.high) > nodes_worth_splitting {
      level = forecast.level_after(nodes_before_split, variances, found.reach.high)
      return run_in_parts(tree, estimates, level, steps_per_round, edit found, edit budget)
    }
  }

  var whole = Walk.new(tree, estimates, found.reach, :everything)
  whole.run(tree, edit found, edit budget)
  [whole]
}

fn scout(tree: Tree, estimates: [F64], most: F64, edit found: Shortlist, edit budget: Budget) {
  claim budget.follows(old budget)

  var walk = Walk.new(tree, estimates, found.reach, :even(Spread { most, extra: scouting_extra }))
  walk.run(tree, edit found, edit budget)
}

// Stops short of the shortlist's reach, which comes in to meet it once the best is found.
fn scout_outward(
  tree: Tree,
  variances: [F64],
  estimates: [F64],
  edit found: Shortlist,
  edit budget: Budget,
) {
  claim budget.follows(old budget)

  var most = found.reach.high
  while forecast.nodes(variances, most) > nodes_worth_scouting { most /= scouting_growth }
  while most * scouting_growth < found.reach.high and not budget.is_spent() {
    scout(tree, estimates, most, edit found, edit budget)
    most *= scouting_growth
  }
}

data Job { walk: Walk, found: Shortlist, budget: Budget }

fn run_in_parts(
  tree: Tree,
  estimates: [F64],
  level: Size,
  round_steps: Size,
  edit found: Shortlist,
  edit budget: Budget,
) -> List<Walk> {
  claim result.size == part_count and are_parts(result, level)
  claim result.all(walk => walk.is_finished()) or budget.is_spent() or found.is_crowded
  claim budget.follows(old budget)

  var jobs = List.filled_by(part_count, index => {
    Job {
      walk: Walk.new(tree, estimates, found.reach, :part(Part { level, index })),
      found,
      budget,
    }
  })

  loop {
    busy = jobs.count(job => not job.walk.is_finished())
    if busy == 0 or budget.is_spent() or found.is_crowded { break }

    steps = min(budget.steps_left().ceil_div(busy), round_steps)
    for edit job in jobs { (job.found, job.budget) = (found, Budget.new(steps)) }
    jobs.parallel_each((_, edit job) => job.walk.run(tree, edit job.found, edit job.budget))
    for job in jobs {
      budget.charge(job.budget.used)
      found.merge(job.found)
    }
  }

  var walks = List<Walk>()
  for job in take jobs { walks.push(job.walk) }
  walks
}
