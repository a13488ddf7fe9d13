// Kinds of table that are far harder than they look. Each call has to be right, and be in time.

import random { Rng }
import wavecount { Fraction, PartialFix, Problem, Resolution }
import ../../numbers/fraction
import ../sky
import ../surveys { Survey, network }
import ../tables
import ./checks { check, check_time }

const drift = 1e-9
const most_time = 5s

fn check_about(x: Fraction?, expected: Str) {
  found = (x else panic("expected about {expected}")).to_float()
  digits = (expected.cut('.').1 else "").size
  check(found.to_fixed(digits) == expected, "{found} is about {expected}")
}

fn fix(
  name: Str,
  survey: Survey,
  counts: Size,
  max_steps: Size = wavecount.default_max_steps,
) -> PartialFix fails Problem {
  start = Clock.monotonic()
  found = wavecount.partial_fix(
    survey.estimates,
    survey.covariance,
    counts,
    max_steps: max_steps,
    drift: drift,
  )
  check_time(name, start, most_time)
  Console.print("{name}: {found.steps} steps, {found.distance?.to_float() else -1.0}")
  found
}

fn resolve(name: Str, survey: Survey, max_steps: Size = wavecount.default_max_steps) -> Resolution
    fails Problem {
  start = Clock.monotonic()
  found = wavecount.resolve(survey.estimates, survey.covariance, max_steps: max_steps, drift: drift)
  check_time(name, start, most_time)
  Console.print("{name}: {found.steps} steps, {found.verdict}, {found.best.distance.to_float()}")
  found
}

fn check_refused(name: Str, survey: Survey, counts: Size) {
  start = Clock.monotonic()
  _ = wavecount.partial_fix(
    survey.estimates, survey.covariance, counts,
  ) catch :not_positive_definite {
    return check_time(name, start, most_time)
  }

  panic("expected that the table is refused")
}

// Multiplies each estimate, its row and its column by 2^shift.
fn in_units(survey: Survey, shifts: [Int]) -> Survey {
  estimates = List.filled_by(shifts.size, i => survey.estimates[i].ldexp(shifts[i]))
  Survey { ..survey.scaled(shifts), estimates }
}

fn is_shifted(x: Fraction, plain: Fraction, bits: Int) -> Bool {
  fraction.shifted(x, max(-bits, 0)).compare(fraction.shifted(plain, max(bits, 0))) == 0
}

fn check_less_certain_quantity() {
  var survey = network(420)
  plain = fix("400 quantities", survey, 20, 1000)
  survey = in_units(survey, List.filled(419, 0) + [7])
  found = fix("400 quantities, the last in another unit", survey, 20, 1000)
  check(found.counts == List.filled(20, some(0)), "every count is 0")
  check_about(found.distance, "1.32398")
  check_about(found.quantities[399], "0.764039")
  check_about(found.covariance[399][399], "1.63836")
  check(is_shifted(found.quantities[399], plain.quantities[399], 7), "only the unit changed")
  check(is_shifted(found.covariance[399][399], plain.covariance[399][399], 14), "so did its square")

  survey = in_units(network(120), List.filled(119, 0) + [7])
  survey.covariance[119][119] = 0.25
  check_refused("100 quantities, the last too certain", survey, 20)
}

// The quantities share three errors, which are `looseness` times as large as their own.
fn drawn_network(edit rng: Rng, counts: Size, size: Size, looseness: F64) -> Survey {
  shared = List.filled_by(size, i => {
    List.filled_by(3, _ => rng.normal() * if i < counts { 0.01 } else { 0.01 * looseness })
  })

  var survey = network(size)
  for i, edit row in survey.covariance {
    for j, edit x in row {
      for k in 0..3 { x += shared[i][k] * shared[j][k] }
    }
  }

  survey
}

// Units change nothing but the answer's own, however nearly singular the table is.
fn check_any_units(edit rng: Rng, looseness: F64) {
  (counts, size) = (rng.between(10, 20), rng.between(260, 320))
  var survey = drawn_network(edit rng, counts, size, looseness)
  plain = fix("{size} rows, looseness {looseness}", survey, counts)

  shifts = List.filled_by(size - counts, _ => rng.between(-20, 20))
  survey = in_units(survey, List.filled(counts, 0) + shifts)
  found = fix("the same in other units", survey, counts)
  check(found.is_finished and found.counts == plain.counts, "the counts are the same")
  for i, bits in shifts {
    check(is_shifted(found.quantities[i], plain.quantities[i], bits), "only the unit changed")
  }

  // One row is made the same as another, which leaves a combination with no variance at all.
  (from, to) = (rng.below(size - 10), size - 1 - rng.below(10))
  survey.covariance[to] = survey.covariance[from]
  for edit row in survey.covariance { row[to] = row[from] }
  check_refused("the same with a row repeated", survey, counts)
  survey.covariance[to][to] *= 0.999
  check_refused("the same with a negative variance hidden", survey, counts)
}

fn are_in_order(found: PartialFix) -> Bool {
  found.counts == List.filled_by(found.counts.size, i => some(i))
}

fn check_fading_fix() {
  found = fix("100 fading counts and 3 quantities", surveys.fading(103), 100)
  check(are_in_order(found), "count i is i")
  check_about(found.distance, "9.21783")
  for i, expected in ["100.013054", "101.029630", "102.039997"] {
    check_about(found.quantities[i], expected)
  }

  check_about(found.covariance[0][0], "0.00846395")
}

// Every row has tiny entries, which either fade or are scattered. Some tables have drifted too.
fn drawn_fading(edit rng: Rng, size: Size) -> Survey {
  var survey = surveys.fading(size)
  (rate, is_scattered, has_drifted) = (1.0 + rng.float(), rng.below(2) == 0, rng.below(2) == 0)
  for i in 0..size {
    for j in 0..i {
      exponent = if is_scattered { F64(rng.between(3, 750)) } else { rate * F64((i - j) * (i - j)) }
      entry = (0.02 * rng.float() - 0.01) * (-exponent).exp()
      survey.covariance[i][j] = entry
      survey.covariance[j][i] = if has_drifted { entry.nextafter(0.0) } else { entry }
    }
  }

  survey
}

fn without_tiny_entries(survey: Survey) -> Survey {
  Survey { ..survey, covariance: tables.without_tiny_entries(survey.covariance) }
}

// Says that two numbers are nearly the same, but not quite.
fn differ_slightly(a: Fraction, b: Fraction) -> Bool {
  a.compare(b) != 0 and (a.to_float() - b.to_float()).abs() <= 1e-15 * a.to_float().abs()
}

fn check_tiny_entries_count(edit rng: Rng) {
  (counts, others) = (rng.between(90, 100), rng.between(1, 8))
  survey = drawn_fading(edit rng, counts + others)
  found = fix("{counts} counts and {others} quantities with tiny entries", survey, counts)
  near = fix("the same without them", without_tiny_entries(survey), counts)
  check(are_in_order(found) and are_in_order(near), "count i is i")
  for i, quantity in found.quantities {
    check(differ_slightly(quantity, near.quantities[i]), "they move a quantity slightly")
    check(differ_slightly(found.covariance[i][i], near.covariance[i][i]), "and its variance")
  }
}

fn check_weak_count(max_steps: Size) {
  var survey = surveys.fading(100)
  survey.covariance[0][0] = 1000.0
  found = resolve("100 fading counts, one of them weak", survey, max_steps)
  check(found.verdict is :too_close and found.steps <= 1000, "a short search finds it too close")
  check(found.best.counts == List.filled_by(100, i => i), "count i is i")
  check(found.runner_up.counts == [-1] + found.best.counts[1..], "the runner-up moves count 0")
  check_about(found.best.distance, "9.217267")
  check_about(found.runner_up.distance, "9.218262")
}

// Each of these takes a table off the quick route. A held count's variance is nearly 0.
type Trouble = weak(F64) | held(F64) | tied

fn troubled(edit rng: Rng, size: Size, trouble: Trouble) -> Survey {
  var survey = drawn_fading(edit rng, size)
  for _ in 0..rng.between(1, 3) {
    at = rng.below(size)
    match trouble {
      :weak(variance) => survey.covariance[at][at] = variance * (1.0 + rng.float())
      :held(share) => {
        survey =
          survey.scaled(List.filled_by(size, i => if i == at { share.frexp().1 / 2 } else { 0 }))
        survey.estimates[at] = F64(at)
      }
      :tied => {}
    }
  }

  if trouble is :tied {
    for at in 0..size by size / 10 {
      for i in 0..size {
        if i != at {
          (survey.covariance[i][at], survey.covariance[at][i]) = (0.0, 0.0)
        }
      }

      survey.estimates[at] = F64(at) + 0.5
    }
  }

  survey
}

// Whatever sends a table to the exact route, its tiny entries count and don't stall it.
fn check_exact_route(edit rng: Rng, trouble: Trouble) {
  size = rng.between(80, 90)
  var survey = troubled(edit rng, size, trouble)
  if trouble is :tied {
    tied = resolve("{size} counts, tied", survey, 20_000_000)
    check(tied.verdict is :unfinished_tie, "it's a tie, among more vectors than can be ranked")
    return
  }

  found = resolve("{size} counts with tiny entries, {trouble}", survey)
  near = resolve("the same without them", without_tiny_entries(survey))
  check(found.verdict is :accepted | :too_close, "the search finishes")
  for (a, b) in [(found.best, near.best), (found.runner_up, near.runner_up)] {
    check(a.counts == b.counts and differ_slightly(a.distance, b.distance), "they count slightly")
  }

  partial = fix("the same as a partial fix", survey, size)
  check(partial.distance?.compare(found.best.distance) == 0, "it has the best's distance")
  for i, count in partial.counts {
    check(
      count == if survey.covariance[i][i] > 1.0 { none } else { some(i) },
      "only weak counts are open",
    )
  }

  // These two counts would have to be more than perfectly correlated.
  (a, b) = (size - 2, size - 1)
  link = 1.001 * (survey.covariance[a][a] * survey.covariance[b][b]).sqrt()
  (survey.covariance[a][b], survey.covariance[b][a]) = (link, link)
  start = Clock.monotonic()
  _ = wavecount.Covariance.new(survey.covariance, drift) catch :not_positive_definite {
    return check_time("the same, made invalid", start, most_time)
  }

  panic("expected that the table is refused")
}

// The counts are precise, but all of them move with a position that's hardly known.
fn rough_start() -> Survey {
  ts = List.filled_by(80, i => F64((i + 1) * (i + 1)))
  us = ts.map(t => [t.sin(), (2.0 * t).sin(), (3.0 * t).sin()])
  Survey {
    estimates: List.filled_by(80, i => F64(i) + 100.0 * us[i][0] + F64(i % 7 - 3) / 100.0),
    covariance: List.filled_by(80, i => List.filled_by(80, j => {
      product = us[i][0] * us[j][0] + us[i][1] * us[j][1] + us[i][2] * us[j][2]
      1_000_000.0 * product + if i == j { 0.0004 } else { 0.0 }
    })),
  }
}

fn check_rough_start() {
  found = fix("80 counts with a rough first position", rough_start(), 80)
  check(found.is_finished and are_in_order(found), "count i is i")
  check_about(found.distance, "71.28")

  short = fix("the same with no steps", rough_start(), 80, 0)
  check(not short.is_finished and short.counts.all(count => count is none), "nothing is fixed")
  check(short.distance is none, "there's no distance")
}

// However far off the runner-up is, a survey with few contenders finishes, on either route.
fn check_rough_surveys(edit rng: Rng, size: Size, position_error: F64) {
  delay_error = [0.005, sky.usual_delay_error][rng.below(2)]
  var survey = sky.survey_with_position(rng.below(1 << 30), size, 0.02, delay_error, position_error)
  found = fix("{size} counts with a position known to {position_error} m", survey, size)
  check(found.counts == survey.true_counts.map(count => some(count)), "the truth is fixed")

  // A satellite that has just risen takes the table to the exact route.
  for i in 0..2 { survey.covariance[i][i] += 10_000.0 }
  risen = fix("the same with a satellite just risen", survey, size)
  check(risen.counts == [none, none] + found.counts[2..], "only its counts are open")
}

fn main() {
  var rng = random.new(1)
  check_less_certain_quantity()
  for looseness in [1.0, 1e3, 1e6] { check_any_units(edit rng, looseness) }
  for max_steps in [1000, wavecount.default_max_steps] { check_weak_count(max_steps) }
  check_fading_fix()
  for _ in 0..3 { check_tiny_entries_count(edit rng) }
  for variance in [1e4, 1e8, 1e13] { check_exact_route(edit rng, :weak(variance)) }
  check_exact_route(edit rng, :held(1e-8))
  check_exact_route(edit rng, :tied)
  check_rough_start()
  for size in [60, 80] {
    for meters in [100.0, 300.0, 300.0, 1000.0] { check_rough_surveys(edit rng, size, meters) }
  }
}
