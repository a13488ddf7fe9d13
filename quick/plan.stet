// Chooses which walks a search takes, by how long it's forecast to be.

import ../search/budget { Budget }
import ./dive
import ./forecast
import ./shortlist { Shortlist }
import ./tree { Tree }
import ./walk { Part, Walk, part_count }

// Before a long search, a *scout* looks only at vectors whose cost is spread evenly over the
// levels. That takes a few hundredths of the time, and usually finds the closest two.
pub const nodes_worth_scouting = 20_000.0
const scouting_extra = 0.25

// A longer one is split in parts, which may run on several cores. They're the same on any number.
const nodes_worth_splitting = 100_000.0

// Each part repeats the first levels, which have enough nodes for the lots to come out even.
const nodes_before_split = 2000.0

// The parts share what they've found after this many steps each.
const steps_per_round = 1_000_000

// Fills a shortlist around reduced estimates, and returns true if the search finished.
pub fn search(
  tree: Tree,
  variances: [F64],
  estimates: [F64],
  edit found: Shortlist,
  edit budget: Budget,
) -> Bool {
  dive.offer_two(tree, estimates, edit found)
  if forecast.nodes(variances, found.radius.high) > nodes_worth_scouting {
    var scout = Walk.new(tree, estimates, found.radius, :even(scouting_extra))
    scout.run(tree, edit found, edit budget)
    if forecast.nodes(variances, found.radius.high) > nodes_worth_splitting {
      level = forecast.level_after(nodes_before_split, variances, found.radius.high)
      return search_in_parts(tree, estimates, level, steps_per_round, edit found, edit budget)
    }
  }

  var whole = Walk.new(tree, estimates, found.radius, :everything)
  whole.run(tree, edit found, edit budget)
  whole.is_finished()
}

data Job { walk: Walk, found: Shortlist, budget: Budget }

fn search_in_parts(
  tree: Tree,
  estimates: [F64],
  level: Size,
  round_steps: Size,
  edit found: Shortlist,
  edit budget: Budget,
) -> Bool {
  var jobs = List.filled_by(part_count, index => {
    Job {
      walk: Walk.new(tree, estimates, found.radius, :part(Part { level, index })),
      found,
      budget,
    }
  })

  while not (jobs.is_empty() or budget.is_spent() or found.is_crowded) {
    steps = min(budget.steps_left().ceil_div(jobs.size), round_steps)
    for edit job in jobs { (job.found, job.budget) = (found, Budget.new(steps)) }
    jobs.parallel_each((_, edit job) => job.walk.run(tree, edit job.found, edit job.budget))
    for job in jobs {
      budget.charge(job.budget.used)
      found.merge(job.found)
    }

    jobs.retain(job => not job.walk.is_finished())
  }

  jobs.is_empty()
}
