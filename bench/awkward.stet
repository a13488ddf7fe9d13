// Times the calls that README.md lists, other than bench/main.stet's. All of them take some
// minutes, so give it a word, such as "ordinary", to time only those that have it in their names.

import wavecount { partial_fix, resolve }
import ../tests/sky { usual_delay_error }
import ../tests/surveys { Survey, fading, network }
import ../tests/tables

// Prints the shortest time among up to five runs. A refusal counts as an answer.
fn time(name: Str, run: fn() fails wavecount.Problem) {
  if Env.args().first() is some(word) and not name.bytes.contains(word) { return }

  var times = List<Duration>()
  began = Clock.monotonic()
  while times.size < 5 and Clock.monotonic() - began < 2s {
    start = Clock.monotonic()
    run() catch :not_positive_definite {}
    times.push(Clock.monotonic() - start)
  }

  Console.print("{name}: {times.sorted()[0]}")
}

fn time_resolve(name: Str, survey: Survey) {
  time("resolve, {name}", () => {
    _ = resolve(survey.estimates, survey.covariance, drift: 1e-9)
  })
}

fn time_fix(name: Str, survey: Survey, counts: Size) {
  time("partial fix, {name}", () => {
    _ = partial_fix(survey.estimates, survey.covariance, counts, drift: 1e-9)
  })
}

fn ordinary(counts: Size, position_error: F64 = sky.usual_position_error) -> Survey {
  sky.survey_with_position(1, counts, 0.02, usual_delay_error, position_error)
}

// Adds to the variances of the first few counts.
fn weakened(take survey: Survey, counts: Size, variance: F64) -> Survey {
  for i in 0..counts { survey.covariance[i][i] += variance }
  survey
}

// Gives every row a covariance near 1e-300.
fn with_tiny_entries(take survey: Survey) -> Survey {
  for i in 1..survey.estimates.size by 2 {
    (survey.covariance[i][i - 1], survey.covariance[i - 1][i]) = (1e-300, 1e-300)
  }

  survey
}

fn time_usual_tables() {
  for counts in [40, 100, 200, 300] {
    time_resolve("{counts} ordinary counts", ordinary(counts).counts_alone())
    time_fix("{counts} ordinary counts", ordinary(counts), counts)
  }

  for counts in [40, 100] {
    var survey = ordinary(counts)
    for i, edit row in survey.covariance {
      for edit x in row[..i] { x = x.nextafter(0.0) }
    }

    time_resolve("{counts} drifted counts", survey.counts_alone())
    time_fix("{counts} drifted counts", survey, counts)
  }

  for meters in [30.0, 300.0, 10_000.0] {
    time_fix("80 counts, position known to {meters} m", ordinary(80, meters), 80)
  }

  time_resolve("100 noisy counts", sky.survey(1, 100, 0.3))
}

fn time_weak_and_fading_counts() {
  for counts in [100, 200] {
    weak = weakened(ordinary(counts), 4, 1e4)
    time_resolve("{counts} counts, four weak", weak.counts_alone())
    time_fix("{counts} counts, four weak", weak, counts)
    time_resolve("{counts} fading counts", fading(counts))
    time_fix("{counts} fading counts", fading(counts + 3), counts)
    time_fix("{counts} fading counts, one weak", weakened(fading(counts + 3), 1, 1e3), counts)
  }
}

fn time_many_quantities() {
  for (counts, others) in [(20, 400), (20, 1000), (100, 400)] {
    time_fix("{counts} counts and {others} quantities", network(counts + others), counts)
  }

  for (counts, others) in [(100, 30), (100, 100), (20, 400)] {
    survey = with_tiny_entries(weakened(network(counts + others), counts + others, 0.001))
    time_fix("{counts} counts and {others} quantities, with tiny entries", survey, counts)
  }

  for size in [420, 600] {
    var survey = network(size)
    survey.covariance[size - 1][size - 1] /= 100.0
    time_fix("{size} invalid rows", survey, 20)
  }
}

fn time_extreme_scales() {
  survey = ordinary(100).counts_alone()
  huge = Survey { ..survey, covariance: tables.over(1e-150, survey.covariance) }
  time_resolve("extreme scale of 1e150", huge)
  for variance in [1e60, 1e150, 1e300] {
    time_resolve("extreme variance of {variance}", weakened(fading(100), 1, variance))
  }

  time_fix("extreme units", network(420).scaled(List.filled(418, 0) + [500, -500]), 20)
}

fn main() {
  time_usual_tables()
  time_weak_and_fading_counts()
  time_many_quantities()
  time_extreme_scales()
}
