// Finds the best and second-best whole wave counts behind precise survey measurements.
//
//     resolution = wavecount.resolve(estimates, covariance, ratio: 3.0)
//     if resolution.accepted_counts() is some(counts) { … }
//
// `partial_fix` instead fixes each count that can be trusted, and corrects a position by those.
//
// The distance of a vector of counts z from the estimates a, whose covariance is Q, is the squared
// one, (a - z)ᵀ Q⁻¹ (a - z). Every float is taken at its exact value, and two mirrored entries of Q
// at their exact mean.

pub module

import ./common/budget { Budget }
import ./common/contest { Contest }
import ./common/outcome { Outcome }
import ./exact/route as exact_route { Exact }
import ./modular/minors
import ./numbers/factors { Factors }
import ./numbers/fraction { units, units_in_one }
import ./quick/metric { Metric }
import ./quick/route { Quick }
import ./rules/agreement
import ./rules/correction { Correction }
import ./rules/cutoff { Cutoff }
import ./rules/problem
import ./rules/table
import ./rules/verdict { is_at_most, is_equal, is_less, is_worse_by }

// A vector of whole `counts`, with its exact squared `distance` from the estimates.
pub type Candidate = outcome.Candidate
pub type Fraction = fraction.Fraction
pub type Problem = problem.Problem
pub type Verdict = verdict.Verdict

// The ratio that surveyors most often ask for.
pub const default_ratio = 3.0

// A partial fix goes by its gap, unless it's given a ratio too.
pub const default_partial_ratio = 1.0
pub const default_gap = 15.0

// This is a few seconds of searching among 100 counts. A step is about the work of trying one
// count.
pub const default_max_steps = 100_000_000

pub type Resolution {
  pub readonly verdict: Verdict,
  pub readonly best: Candidate,
  pub readonly runner_up: Candidate,
  // True if the search found a third vector that's exactly as close as the runner-up.
  pub readonly is_runner_up_tied: Bool,
  // How many steps the search took.
  pub readonly steps: Int,
}
  claim @best.counts != @runner_up.counts
  claim is_at_most(@best.distance, @runner_up.distance)
  // A tie between the two is always reported, and an accepted winner is strictly closer.
  claim (@verdict is :tie | :unfinished_tie) == is_equal(@best.distance, @runner_up.distance)
  claim if @verdict is :accepted { is_less(@best.distance, @runner_up.distance) }

// Returns the best counts, but only if they can be trusted.
pub fn Resolution.accepted_counts(self) -> List<Int>? {
  claim if result is some(counts) {
    @verdict is :accepted and counts == @best.counts
  } else {
    @verdict is not :accepted
  }

  if @verdict is :accepted { @best.counts } else { none }
}

pub spec fn Resolution.is_unfinished(self) -> Bool { @verdict is :unfinished | :unfinished_tie }

// Says that a finished search accepts its winner exactly when the runner-up is worse by the ratio.
pub spec fn Resolution.follows_ratio(self, ratio: F64) -> Bool {
  is_distinct = is_less(@best.distance, @runner_up.distance)
    and is_worse_by(@runner_up.distance, @best.distance, ratio)
  @is_unfinished() or (@verdict is :accepted) == is_distinct
}

// Says that there's one finite estimate for each row, and that the ratio is finite and at least 1.
pub spec fn are_valid(estimates: [F64], rows: Int, ratio: F64) -> Bool {
  estimates.size == rows
    and estimates.all(x => x.is_finite())
    and ratio.is_finite()
    and ratio >= 1.0
}

// Finds the two vectors of whole counts that are closest to the estimates. It accepts the best if
// the runner-up's squared distance is at least `ratio` times as large.
//
// The search stops soon after `max_steps`, but not before it has two vectors to return. See
// Covariance.new for the `drift`.
pub fn resolve(
  estimates: [F64],
  covariance: [List<F64>],
  ratio: F64 = default_ratio,
  max_steps: Size = default_max_steps,
  drift: F64 = 0.0,
) -> Resolution fails Problem {
  claim if succeeds {
    table.is_well_formed(covariance, drift) and are_valid(estimates, covariance.size, ratio)
  }

  claim if not agreement.is_valid(drift) { fails :bad_drift }
  claim if succeeds { result.follows_ratio(ratio) }
  claim if succeeds and result.is_unfinished() { result.steps >= max_steps }

  // If the table is taken, valid estimates are searched for, and what's found is passed on.
  claim Covariance.for_one_use(covariance, drift) called
  claim if are_valid(estimates, covariance.size, ratio) {
    after Covariance.for_one_use(_, _) returned _ { Covariance.search called }
  }

  claim succeeds == (Covariance.search returned _)
  claim if succeeds {
    last Covariance.resolve returned found and identical(found, result)
  }

  claim before Covariance.search(_, searched, budget) {
    identical(searched, estimates) and budget == Budget.new(max_steps)
  }

  Covariance.for_one_use(covariance, drift).resolve(estimates, ratio, max_steps)
}

// A covariance table that has been checked and reduced. That's most of the work, so keep one if
// several sets of estimates share a table.
pub type Covariance { size: Size, route: Route }

// Both routes give the same answers. The quick one suits nearly every real table.
type Route = quick(Quick) | exact(Exact)

// Takes the table's rows. Two mirrored entries have to be equal, or else differ by at most `drift`
// times the square root of the product of their rows' variances. A drift of 1e-9 suits an ordinary
// filter. Both then stand for their exact mean, and the table of means has to be positive definite.
pub fn Covariance.new(rows: [List<F64>], drift: F64 = 0.0) -> Covariance fails Problem {
  claim if succeeds { table.is_well_formed(rows, drift) }
  claim if table.is_well_formed(rows, drift) { succeeds or fails :not_positive_definite }
  claim if not agreement.is_valid(drift) { fails :bad_drift }

  var covariance = Covariance.for_one_use(rows, drift)
  if edit covariance.route is :quick(quick) { quick.keep_factors() }
  covariance
}

// Leaves out the factors that only save time from the second set of estimates on.
fn Covariance.for_one_use(rows: [List<F64>], drift: F64) -> Covariance fails Problem {
  claim if succeeds {
    table.is_well_formed(rows, drift) and result.size == rows.size
  }

  // A table is taken only with a certificate or with exact factors. Floats never refuse one.
  claim if succeeds {
    Metric.certify returned some(_) or Factors.of returned some(_)
  }

  claim if succeeds {
    (result.route is :quick(_)) == (Metric.certify returned some(_))
  }

  claim if fails and table.is_well_formed(rows, drift) {
    fails :not_positive_definite
      and (last Factors.of returned none or last minors.is_positive_definite returned false)
  }

  table.check_form(rows, drift)
  route: Route = if Quick.of(rows) is some(quick) { :quick(quick) } else { :exact(Exact.of(rows)) }
  Covariance { size: rows.size, route }
}

// Does what the function `resolve` does, with this table.
pub fn Covariance.resolve(
  self,
  estimates: [F64],
  ratio: F64 = default_ratio,
  max_steps: Size = default_max_steps,
) -> Resolution fails Problem {
  claim if succeeds { result.follows_ratio(ratio) }

  // Valid estimates and ratios are searched for, and no others are.
  claim are_valid(estimates, @size, ratio) == (Covariance.search called)
  claim succeeds == (Covariance.search returned _)
  claim before Covariance.search(_, searched, budget) {
    identical(searched, estimates) and budget == Budget.new(max_steps)
  }

  // It passes on what the search found, and is unfinished exactly when the search was.
  claim if succeeds {
    last Covariance.search returned outcome
      and result.is_unfinished() == not outcome.is_finished
      and (result.best, result.runner_up) == (outcome.best, outcome.runner_up)
      and result.is_runner_up_tied == outcome.is_runner_up_tied
  }

  claim if succeeds and result.is_unfinished() { result.steps >= max_steps }

  check_estimates(estimates, @size, ratio)
  var budget = Budget.new(max_steps)
  Outcome { best, runner_up, is_runner_up_tied, is_finished } = take @search(estimates, edit budget)
  Resolution {
    verdict: verdict.judge(best.distance, runner_up.distance, ratio, is_finished),
    best,
    runner_up,
    is_runner_up_tied,
    steps: budget.used,
  }
}

fn check_estimates(estimates: [F64], rows: Size, ratio: F64) fails Problem {
  claim succeeds == are_valid(estimates, rows, ratio)

  if estimates.size != rows { fail :wrong_estimate_count }
  if estimates.find_where(x => not x.is_finite()) is some(i) { fail :estimate_not_finite(i) }
  if not (ratio.is_finite() and ratio >= 1.0) { fail :bad_ratio }
}

fn Covariance.search(self, estimates: [F64], edit budget: Budget) -> Outcome fails Problem {
  claim if succeeds {
    last Quick.search returned :done(quick) and quick == result
      or last Exact.search returned exact and exact == result
  }

  claim if succeeds { result.is_finished or budget.is_spent() }
  claim if succeeds { result.is_in_order() }
  claim budget.follows(old budget)

  match @route {
    :exact(exact) => exact.search(estimates, edit budget)
    :quick(quick) => match quick.search(estimates, edit budget) {
      :done(outcome) => outcome
      :handed_over(seen) => Exact.of(quick.rows()).search(estimates, edit budget, seen)
    }
  }
}

pub type PartialFix {
  // Each count's whole value if it's fixed, or none if it's open.
  pub readonly counts: List<Int?>,
  // The other quantities and their covariance, corrected by the fixed counts alone.
  pub readonly quantities: List<Fraction>,
  pub readonly covariance: List<List<Fraction>>,
  // The least distance that any whole vector has, over all the counts, fixed or open. A sound
  // survey has about one for each count. Much more means a bad fit, however small the covariance
  // is.
  pub readonly distance: Fraction?,
  // False if the steps ran out before every count was decided. Then all of them are open, and
  // there's no distance.
  pub readonly is_finished: Bool,
  // How many steps the search took.
  pub readonly steps: Int,
}
  claim @is_finished or every count in @counts { count is none }
  claim @is_finished == (@distance is not none)

// Fixes the counts that can be trusted, and corrects the other quantities by them. The first
// `number_of_counts` estimates are of counts, and the rest are of anything else, such as a
// position.
//
// If d is the smallest distance, a *contender* is a vector whose distance is d, or is less than
// ratio * d or d + gap. A count is fixed if every contender has the same value for it.
//
// The `drift` is as for Covariance.new, and applies to the whole table.
pub fn partial_fix(
  estimates: [F64],
  covariance: [List<F64>],
  number_of_counts: Int,
  ratio: F64 = default_partial_ratio,
  gap: F64 = default_gap,
  max_steps: Size = default_max_steps,
  drift: F64 = 0.0,
) -> PartialFix fails Problem {
  claim if succeeds { table.is_well_formed(covariance, drift) }
  claim if not agreement.is_valid(drift) { fails :bad_drift }

  // Valid input is searched, and no other is.
  claim check_table(covariance, drift) called
  claim (fix_counts called)
    == (check_table returned _
      and are_valid(estimates, covariance.size, ratio)
      and 1 <= number_of_counts <= covariance.size
      and gap.is_finite()
      and gap >= 0.0)
  claim succeeds == (fix_counts returned _)
  claim before fix_counts(searched, rows, by_drift, by_ratio, by_gap, budget) {
    identical(searched, estimates[..number_of_counts])
      and rows.size == number_of_counts
      and (every i, row in rows { identical(row, covariance[i][..number_of_counts]) })
      and identical(by_drift, drift)
      and identical(by_ratio, ratio)
      and identical(by_gap, gap)
      and budget == Budget.new(max_steps)
  }

  // It passes on what the search found, and the correction by just those counts.
  claim if succeeds {
    last fix_counts returned found
      and if found is some(fit) {
        result.is_finished and result.counts == fit.counts and result.distance == fit.distance
      } else {
        not result.is_finished
          and result.counts.size == number_of_counts
          and result.steps >= max_steps
      }
  }

  claim if succeeds {
    any Correction.of(all_estimates, rows, counts) returned corrected {
      identical(all_estimates, estimates)
        and identical(rows, covariance)
        and counts == result.counts
        and (result.quantities, result.covariance) == (corrected.quantities, corrected.covariance)
    }
  }

  check_table(covariance, drift)
  check_estimates(estimates, covariance.size, ratio)
  if not (1 <= number_of_counts <= covariance.size) { fail :bad_number_of_counts }
  if not (gap.is_finite() and gap >= 0.0) { fail :bad_gap }

  var budget = Budget.new(max_steps)
  block = table.block(covariance, List.filled_by(number_of_counts, i => i))
  found = fix_counts(estimates[..number_of_counts], block, drift, ratio, gap, edit budget)
  counts = found?.counts else List<Int?>.filled(number_of_counts, none)
  corrected = Correction.of(estimates, covariance, counts)
  PartialFix {
    counts,
    quantities: corrected.quantities,
    covariance: corrected.covariance,
    distance: found?.distance,
    is_finished: found is not none,
    steps: budget.used,
  }
}

// Refuses what Covariance.new does. This table won't be searched, so it isn't reduced, and the
// units of its quantities don't matter.
fn check_table(rows: [List<F64>], drift: F64) fails Problem {
  claim succeeds
    == (table.is_well_formed(rows, drift)
      and (metric.is_clearly_definite returned true
        or last minors.is_positive_definite returned true))
  claim if fails and table.is_well_formed(rows, drift) {
    fails :not_positive_definite and last minors.is_positive_definite returned false
  }

  table.check_form(rows, drift)
  if metric.is_clearly_definite(rows) { return }
  if not minors.is_positive_definite(table.read_balanced(rows).entries) {
    fail :not_positive_definite
  }
}

// Each count's value if it's fixed, and the best vector's distance.
data Fit { counts: List<Int?>, distance: Fraction }

// Returns none if the steps run out.
fn fix_counts(
  estimates: [F64],
  rows: [List<F64>],
  drift: F64,
  ratio: F64,
  gap: F64,
  edit budget: Budget,
) -> Fit? fails Problem {
  // A count is fixed exactly when no contender has opened it, and then at the best's value.
  claim if succeeds and result is some(fit) {
    last Covariance.contest returned some(contest)
      and fit.distance == contest.cutoff.best
      and fit.counts.size == contest.best.size
      and every i, count in fit.counts {
        if count is some(value) {
          not contest.is_open[i]
            and i < estimates.size
            and value * units_in_one()
              == contest.best[i].value() * units_in_one() + units(estimates[i].round_half_even())
        } else {
          contest.is_open[i]
        }
      }
  }

  claim if succeeds and result is none { budget.is_spent() }
  claim before Covariance.contest(_, _, by_ratio, by_gap, _) {
    identical(by_ratio, ratio) and identical(by_gap, gap)
  }

  claim budget.follows(old budget)

  // The search is in offsets from the nearest whole numbers, so an open count can be of any size.
  nearest = estimates.map(x => x.round_half_even())
  fractions = List.filled_by(estimates.size, i => estimates[i] - nearest[i])
  contest = try Covariance.for_one_use(rows, drift).contest(fractions, ratio, gap, edit budget)
  var counts = List<Int?>()
  for i, offset in contest.best {
    count = offset.add(fraction.scaled(nearest[i], 0))
    counts.push(
      if contest.is_open[i] { none } else { some(count.to_int() else fail :count_too_large(i)) }
    )
  }

  Fit { counts, distance: contest.cutoff.best }
}

fn Covariance.contest(self, estimates: [F64], ratio: F64, gap: F64, edit budget: Budget) -> Contest?
    fails Problem {
  claim if succeeds {
    last Quick.contest returned :done(quick) and identical(quick, result)
      or last Exact.contest returned exact and identical(exact, result)
  }

  claim if succeeds and result is none { budget.is_spent() }
  claim before Cutoff.new(_, by_ratio, by_gap) {
    identical(by_ratio, ratio) and identical(by_gap, gap)
  }

  claim budget.follows(old budget)

  match @route {
    :exact(exact) => exact.contest(estimates, ratio, gap, edit budget)
    :quick(quick) => match quick.contest(estimates, ratio, gap, edit budget) {
      :done(contest) => contest
      :handed_over(seen) => Exact.of(quick.rows()).contest(estimates, ratio, gap, edit budget, seen)
    }
  }
}
