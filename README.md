# wavecount

A Stet package that finds the best and second-best whole wave counts behind precise survey measurements, and says whether the winner can be trusted. You give it estimated counts and their covariance. Surveyors call this integer ambiguity resolution, with a ratio test. Here it's done exactly, so rounding never picks the winner.

Add it to your project with `stet add PATH/TO/THIS/FOLDER survey/wavecount`, and then:

```stet
import survey/wavecount

fn main() {
  estimates = [5.12, 3.11, 3.98]
  covariance: List<List<F64>> = [
    [0.629, 0.5978, 0.0544],
    [0.5978, 0.6292, 0.234],
    [0.0544, 0.234, 0.6288],
  ]

  found = wavecount.resolve(estimates, covariance, ratio: 3.0)
  if found.accepted_counts() is some(counts) {
    Console.print("The counts are {counts}.")  // The counts are [5, 3, 4].
  } else {
    Console.print("Keep measuring: {found.verdict}.")
  }
}
```

For a demo, run `stet build demo/main.stet -o tmp/demo && tmp/demo` in this folder.

## The calls

`resolve(estimates, covariance, ratio: 3.0, max_steps: 100_000_000)` returns a `Resolution`. If several sets of estimates share a table, prepare it once with `Covariance.new(covariance)`, and call its `resolve(estimates, ratio, max_steps)`.

A resolution's `best` and `runner_up` each have `counts` and a `distance`. That's the squared distance (a − z)ᵀ Q⁻¹ (a − z) of the counts z from the estimates a, as an exact fraction with `compare` and `to_float`. `is_runner_up_tied` says whether a third vector was found at the runner-up's distance.

| `verdict` | What it means |
|-|-|
| `:accepted` | The search finished, the best is strictly closest, and the runner-up's distance is at least `ratio` times the best's. Only then does `accepted_counts()` return counts. |
| `:too_close` | The search finished with one winner, but the runner-up is nearer than that. |
| `:tie` | The search finished, and the two are exactly as close as each other. |
| `:unfinished` | The search ran out of steps, so there may be closer vectors than these two. The default is about a second's work. |
| `:unfinished_tie` | The same, and the two that it found are tied. |

A call fails with a `Problem` if the table is empty, or isn't square, finite, symmetric and positive definite. It also fails if there isn't one finite estimate for each row, if the ratio isn't a finite number of at least 1, or if a count in the answer doesn't fit in an Int.

Each float is taken at its exact binary value, so 0.1 is a little more than a tenth. A table has to be symmetric to the last bit, so if yours comes from a filter that drifts, first replace each pair of mirrored entries by their mean.

## How it works

1. **reduce/** untangles the counts by reversible whole-number steps (LLL). Floats draft the steps, and exact arithmetic checks and finishes them.
2. **search/** walks outward from the estimates, with 128-bit bounds that allow for all of their own rounding. It drops a vector only when two others are certainly closer.
3. **exact/** works out the distances of the few that are left, in whole numbers of any size, and gives the verdict.

## Speed

These are means over simulated satellite surveys, on one core of a Xeon server. To repeat them, run `stet build bench/main.stet -o tmp/bench && tmp/bench 10 20 40 60 100`.

| Counts | Preparing the table | Search, phases to 0.02 waves | Search, phases to 0.15 waves |
|-:|-:|-:|-:|
| 10 | 0.07 ms | 0.03 ms | 0.03 ms |
| 20 | 0.3 ms | 0.12 ms | 0.13 ms |
| 40 | 2.7 ms | 0.6 ms | 50 ms |
| 60 | 13 ms | 2 ms | 0.8 s, and 2 of 5 unfinished |
| 100 | 130 ms | 14 ms | unfinished after 1.2 s |

`max_steps` doesn't cover preparing the table, so limit the size of one that comes from outside. That time grows as the fifth power of the number of counts (4 s for 200), and as the square of the bits that the entries span (1 s for 40 counts, with entries from 0.01 down to 1e-300). If the variances are more than about 10¹¹ apart, the more certain counts are searched in exact arithmetic, which takes far more steps.

## What's proved, and what's tested

**Proved,** for every call that returns:
- The verdict is `:tie` or `:unfinished_tie` exactly when the two distances that you're given are equal.
- Unless the verdict says that the search is unfinished, the best is accepted exactly when its distance is strictly smaller and the runner-up's is at least the ratio times as large. Turning the float `ratio` into a fraction is only tested.
- The rule that gives the verdict never accepts a search that it's told is unfinished. That the search tells it truly is only tested.
- `accepted_counts()` returns the best counts if they're accepted, and nothing otherwise.
- A table that's empty, or isn't square, finite and symmetric, never gets an answer.

**Checked on every call:** the steps that were drafted in floats can be exactly undone, or else they're thrown away. Indexes and overflow are guarded, apart from the modular arithmetic in exact/words.stet, which wraps on purpose.

**Only tested:**
- The two vectors are the closest, their distances are exact, and no tie is missed. They're compared with a plain model that tries every vector in a box (up to 4 counts), with a search that has no bounds or reduction (up to 9), and with a known pair (24). Simulated surveys of up to 100 counts have to give their true counts as the best.
- A table is refused if it isn't positive definite, and a valid one isn't.
- The reduction is reversible, the bounds enclose the exact distances, and the multiword arithmetic agrees with the `big` package.
- The search stops soon after `max_steps`, and says so.
