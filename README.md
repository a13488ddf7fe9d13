# wavecount

A surveyor can measure a fraction of a radio wave precisely, without knowing how many whole waves came before it. This Stet package finds those whole counts. You give it your estimates of them and their covariance table, and it finds the counts that fit best and says whether they can be trusted. It works exactly, so rounding never picks the winner.

| If you want to | Call |
|-|-|
| Accept all of the counts or none, and see the runner-up | `resolve` |
| Do that for many sets of estimates that share a table | `Covariance.new` once, and then its `resolve` |
| Keep the counts that can be trusted, and correct your position by them | `partial_fix` |

## Resolve a survey

Add the package to your project with `stet add PATH/TO/THIS/FOLDER survey/wavecount`. Then save this as example.stet, and run `stet run example.stet`:

```stet
import survey/wavecount

fn main() {
  estimates = [5.12, 3.11, 3.98]
  covariance: List<List<F64>> = [
    [0.629, 0.5978, 0.0544],
    [0.5978, 0.6292, 0.234],
    [0.0544, 0.234, 0.6288],
  ]

  found = wavecount.resolve(estimates, covariance, ratio: 3.0)
  if found.accepted_counts() is some(counts) {
    Console.print("The counts are {counts}.")  // The counts are [5, 3, 4].
  } else {
    Console.print("Keep measuring: {found.verdict}.")
  }
}
```

To see more cases, run `stet run demo/main.stet` in this folder.

The full call is `resolve(estimates, covariance, ratio: 3.0, max_steps: 100_000_000, drift: 0.0)`. Its answer has a `best` and a `runner_up`, each with its `counts` and its `distance`. For counts z, estimates a and a table Q, that's the squared distance (a − z)ᵀ Q⁻¹ (a − z). It's an exact fraction, which has `compare` and `to_float`. `is_runner_up_tied` says whether a third vector of counts was found at the runner-up's distance.

| `verdict` | What it means |
|-|-|
| `:accepted` | The search finished, the best is strictly closest, and the runner-up's distance is at least `ratio` times the best's. Only then does `accepted_counts()` return counts. |
| `:too_close` | The search finished with one winner, but the runner-up is nearer than that. |
| `:tie` | The search finished, and the two are exactly as close as each other. |
| `:unfinished` | The search used up `max_steps`, so there may be closer vectors than these two. |
| `:unfinished_tie` | The search used up `max_steps`, and the two that it found are tied. |

Every answer says how many `steps` it took, and they're the same on any machine.

A call fails with a `Problem` if the table is empty, or isn't square, finite, symmetric and positive definite. It also fails if there isn't one finite estimate for each row, if the ratio isn't a finite number of at least 1, or if a count in the answer doesn't fit in an Int. Each float is taken at its exact binary value, so 0.1 is a little more than a tenth.

### If your table isn't quite symmetric

By default a table has to be symmetric to the last bit, and a filter's seldom is. So give any of the three calls a `drift`. It has no units, and `drift: 1e-9` suits an ordinary filter.

Two mirrored entries *agree* if they're equal, or if the square of their difference is at most `drift`² times the product of their rows' variances. Both then stand for their exact mean. If a pair doesn't agree, the call fails with `:not_symmetric(row, column)`, for the first such entry below the diagonal, going row by row. It fails with `:bad_drift`, before any other problem, unless the drift is a finite number of at least 0.

## Fix some counts, and correct a position

`partial_fix` fixes each count that can be trusted, leaves the others open, and corrects the other quantities that you estimated. Give it the estimates and the table as your filter holds them, with the counts first:

```stet
import survey/wavecount

fn main() {
  // These are two counts and a height. The second count is halfway between 4 and 5.
  estimates = [2.0625, 4.5, 10.0]
  covariance: List<List<F64>> = [
    [0.015625, 0.0, 0.03125],
    [0.0, 0.0625, 0.03125],
    [0.03125, 0.03125, 1.0],
  ]

  fix = wavecount.partial_fix(estimates, covariance, number_of_counts: 2)
  distance = fix.distance else return Console.print("The search ran out of steps.")

  // Always check for a slip. The warnings below say why.
  n = F64(fix.counts.size)
  if distance.to_float() > n + 4.0 * (2.0 * n).sqrt() {
    return Console.print("The counts fit badly. Don't use this position.")
  }

  for i, count in fix.counts {
    // Count 0 is 2. Count 1 is open.
    Console.print(if count is some(value) { "Count {i} is {value}." } else { "Count {i} is open." })
  }

  // The height is 9.875, with variance 0.9375.
  (height, variance) = (fix.quantities[0].to_float(), fix.covariance[0][0].to_float())
  Console.print("The height is {height}, with variance {variance}.")
}
```

The full call is `partial_fix(estimates, covariance, number_of_counts, ratio: 1.0, gap: 15.0, max_steps: 100_000_000, drift: 0.0)`.

Its distances use only the counts' estimates and their block of the table. If d is the smallest, a *contender* is a whole vector whose distance is d, or is less than `ratio` × d, or is less than d + `gap`. A count is fixed if every contender has the same value for it. So a tie leaves open only the counts in dispute, and with a gap of 0, a finished search fixes every count exactly when `resolve` would accept them.

| Field | What it holds |
|-|-|
| `counts` | It has each count's whole value, or `none` if the count is open. |
| `quantities` | The other estimates b are corrected to b − C Q⁻¹ (a − z). Here a, z and Q are of the fixed counts alone, and C has the quantities' covariances with those. |
| `covariance` | The quantities' block P is corrected to P − C Q⁻¹ Cᵀ. Both corrections are exact fractions. |
| `distance` | This is d, over all the counts, fixed or open. It's `none` if the search is unfinished. |
| `is_finished` | It's false if the steps ran out. Then no count is fixed, and nothing is corrected. |

The whole table and all the estimates are checked as for `resolve`. The call also fails if `number_of_counts` isn't from 1 to the table's size, or if the gap isn't a finite number of at least 0. A count that doesn't fit in an Int fails the call only if it's fixed.

## Three warnings

**The ratio alone can accept wrong counts from a weak table.** An estimate of 3.0625 with a variance of 4 passes a ratio of 200, though 2 and 4 are nearly as likely as 3. A partial fix's gap leaves that count open.

**The gap is only as good as the table's scale.** If your variances are ten times too small, every distance is ten times too large, and a gap of 15 protects you no better than one of 1.5 would. The ratio doesn't depend on that scale, so ask for both if you doubt it.

**A fixed count beats its rivals, but it may still fit badly.** If a receiver slips by half a wave, no whole counts fit, and the least bad are often wrong. With the default ratio and gap, about 3 in 10 simulated surveys of 20 counts then gave a position over a meter off, with standard deviations under 5 cm. Only the distance shows it.

A sound survey of n counts has a distance of about n, give or take √(2n). The example distrusts one that's more than four of those above n. That turns down about one sound survey in 1,000 at 20 counts, and one in 100 at a single count. Variances that are too small give a large distance too, so the package leaves the choice to you. A small distance doesn't rule out a slip: one of a whole wave only changes a count, and with few counts or a weak table, wrong ones can fit well.

## Speed and limits

All of these times are from one four-core Xeon server with AVX-512, on which a call's time can vary by half from run to run. They're for a program made by `stet build`, and `stet run` is tens of times slower. Without AVX-512, ordinary surveys take two or three times as long. To take these times on your own machine, build and run bench/awkward.stet.

| The survey | `resolve` | `partial_fix`, with three coordinates |
|-|-:|-:|
| 40 ordinary counts | 0.2 ms | 1 ms |
| 100 ordinary counts | 3 ms | 9 ms |
| 300 ordinary counts | 0.2 s | 0.7 s |
| 100 counts whose table has drifted | 6 ms | 18 ms |
| 100 counts, four of them very weak | 0.2 s | 0.2 s |
| 100 counts whose covariances fade to 1e-300 | 0.2 s | 0.3 s |
| 80 counts, with a first position known to between 30 m and 10 km | See below | 7 to 50 ms |

Most of an ordinary call goes into preparing the table, which `Covariance.new` does only once. A prepared table takes 130 KB for 30 counts, 4 MB for 100 (or 45 MB with tiny entries) and 30 MB for 200.

### What's slow

`max_steps` limits only the search. It doesn't cover checking and preparing the table, the closest vectors' exact distances, or the correction. So **limit the size of a table that comes from outside.** These take their time whatever the limit is:

- **Counts of very different strength are slow in their hundreds.** They need a slower method, whose time grows as the fifth power of their number, so 200 take about 5 s. One count in 100 that's 100,000 times weaker than the rest can be enough to need it. With tiny entries, 200 counts take 2 to 5 s.
- **Many quantities are slow,** since each pair of them has its own exact fraction. With 20 counts, 400 quantities take 0.3 s and 1,000 take 3 s. With 100 counts, 400 take 3 s.
- **They're slower if every count's row has tiny entries.** With entries near 1e-300, 100 counts take 2 s with 30 quantities, and 30 s with 100. 20 counts and 400 quantities take 20 s and over a gigabyte. A quantity costs far less if its covariances with the fixed counts are all 0.
- **A large table that's invalid or nearly singular is slow to judge.** A partial fix takes 2 s for 420 rows and 10 s for 600, and longer with tiny entries.
- **Extreme scales are the slowest.** A table of 100 counts times 1e150 takes 40 s. Among 100 fading counts, one variance of 1e60 takes 3 s, one of 1e150 takes 14 s, and one near either end of floats takes over a minute. Two quantities in such units take a table of 420 rows from 0.3 s to 8 s.

### What may be unfinished

These can use up the default steps, which takes a few seconds. The answer then says so.

- **A noisy survey** may be unfinished with about 100 counts, or with 60 and a rough first position.
- **`resolve` needs a good first position.** It has to find the runner-up, and with 60 to 100 counts that can be too far off once the position is known to no better than about 100 m. Use `partial_fix`, which doesn't need the runner-up.
- **A partial fix with a slip** may be unfinished if the position is known to no better than about 300 m. So may one with a very large ratio or gap.
- **Many ties** use up the steps. Ten counts that are exactly halfway, among 60, leave every count open. Among 100 counts with tiny entries, eight do, or fewer if another is very weak.
- **Variances that are more than about 10¹¹ apart** take far more steps, so only a precise survey finishes.

## What's proved, and what's only tested

The proofs cover the checks on your input, how the search's findings are judged, and parts of the arithmetic. They're about calls that return, and they don't follow your numbers through the search. So these things are **only tested,** against a slow model in textbook fractions and against surveys whose true counts are known:

- The two vectors are the closest of all, and each comes with its own exact distance.
- A table is refused as not positive definite exactly when it isn't.
- A partial fix opens just the counts that contenders dispute, its distance is the least of all, and its correction is exact.

The rest of this section is **proved,** except where it says otherwise. In it, "the best" and "the runner-up" are whatever the search returned.

**About your input:**
- No call gives an answer for a table that's empty, isn't square and finite, or has two mirrored entries that don't agree. Nor does it for bad estimates or a bad ratio.
- Agreement is decided exactly, and with a drift of 0 only equal entries agree. The check for it names the first pair that doesn't.
- A bad drift is always the problem that's reported. The order of the other problems is only tested.
- If a table and its drift pass those checks, `Covariance.new` can refuse it only as not positive definite.
- Once the table is taken, good arguments are always searched. That the search then fails only for a count that doesn't fit is only tested.

**About `resolve`:**
- The best's distance is never larger than the runner-up's, and the verdict is a tie exactly when the two are equal.
- A finished search's best is accepted exactly when its distance is strictly smaller and the runner-up's is at least `ratio` times as large. `accepted_counts()` returns the best counts then, and nothing otherwise.
- The verdict is unfinished unless every part of the search ran to its end, and only if `steps` has reached `max_steps`. That a part which ran to its end has missed nothing is only tested.

**About `partial_fix`:**
- Its test of a contender rules out a distance exactly when that's strictly farther than the best, and worse by both your ratio and your gap. With a gap of 0, that's the rule by which `resolve` accepts. That the search gives this test the right distances, and acts on its answer, is only tested.
- Each count is either open or has the best's value. A vector that's taken as a contender opens just the counts in which it differs from the best.
- It gives a distance exactly when `is_finished` is true, and that's the best's.
- No count is fixed unless `is_finished` is true. That's false whenever either of its searches reports that it ran out of steps, and only if `steps` has reached `max_steps`. That the search for contenders always reports it is only tested.
- The correction uses the rows and estimates of the fixed counts and the other quantities, and nothing of an open count's.

## For programmers

[DESIGN.md](DESIGN.md) says how the package works and where things are, and explains the terms that are used below. [NOTES.md](NOTES.md) has the rules that a change has to keep.

**These parts are proved,** each on its own:

| Part | What's proved | Where the proof stops |
|-|-|-|
| Judging a table | The steps that judge a table take it only with a certificate in floats, exact factors or minors that are all positive. They call it not positive definite only if an exact elimination does, in whole numbers or modulo primes. A certified table goes to the quick route, however small its entries are. | That those are given your table and tell the truth is tested. So are which tables get a certificate, and that `Covariance.new` refuses no more than its step does. |
| Trimming | A trimmed table is used only if the exact check of its margin passes. | That this check puts it within the margin, and the leeway that a walk adds for it, are argued in exact/trim.stet and exact/space.stet, and tested. |
| Ranking | Each route's ranking picks the two smallest of the exact distances that it's given. | That it's given the right ones, that each stays with its own counts, and the order of tied vectors are tested. |
| Steps | A quick walk starts no new level once its budget is spent, and keeps the counts that it has yet to try above the last. Each call of the exact walk passes its limit by at most a step for each level. | Sharing a budget among four parts, and how far a whole search passes `max_steps`, are tested. |
| The shortlist | It drops only what's beyond its radius, as floats compare them. The radius is a margin past the second of two different leaves that it holds. Only a partial fix gives it a reach that's shorter. | The order of its leaves, merging two, and that a shorter reach takes in the best are tested. That the margin is wide enough rests on the certificate. |
| The certificate | Given limits on the rounding in the factors and in a walk, `least_shift` returns a shift that's large enough for both, for up to a million counts. A table is certified only if it can still be factored after a shift. | The limits themselves, putting them together, and the linear algebra that leads from the shift to the margin are argued in quick/metric.stet, and tested. |
| The primes | A distance takes enough groups of primes for the limits on it and on the determinant, and so do minors for theirs. The multiword loops that join its residues are exact whenever the result fits. | Those limits, that the results fit, and all of the modular arithmetic in floats are tested. |
| Whole numbers | The exact route reads each entry as the exact mean of it and its mirror. Its matrix products are exact, and so is each quotient in an elimination if there's no remainder, although the words wrap. | That there's never a remainder, and the reduction, are tested. So is that the quick route and the correction use the exact means. |
| The exact bounds | Each row of the tail's inverse is within its stated error. A level's bounds enclose its cost if its center and scale are within theirs. It tries counts from the nearest outward and skips none, and two leaves' upper bounds are within any radius that it prunes by, unless that's a ceiling that a partial fix gave it. A partial fix's search finishes under a ceiling only with a vector that's under it. | The errors in a center and a scale, and adding up the levels, are tested. |

**These things are checked on every call:**
- The steps that floats chose can be exactly undone, and the floats' factors have their certificate, or else the exact route does the work.
- The best and the runner-up are different vectors.
- On the exact route and in a correction, no bit of a mean is lost when it's made a whole number.
- On the quick route, each exact distance is within half of the margin of what floats made it. The two share no arithmetic, so too few primes or a wrong residue would all but certainly show.
- Indexes and overflow are guarded, apart from arithmetic that wraps on purpose: the multiword numbers, the steps in quick/change.stet before their check, and the lots that split a search.

If any but the first of those fails, the call panics.

**The tests go this far:**
- The model tries every vector in a box, for up to 4 counts, and makes corrections of up to 13 rows. Drifted tables are compared with it too.
- The quick route is compared with the exact one for up to 131 counts, or 49 in a partial fix. The exact route is compared with a search that has no bounds or reduction for up to 9, or 8 in a partial fix. Trimmed tables are compared with untrimmed ones. A vector that's too large for floats is handed over both before ranking and during a hunt.
- Simulated surveys of up to 100 counts have to give their true counts and position, and a slip has to show in the distance. Awkward tables have to be answered in under five seconds.
- Tables that hide one variance just above, at or just below zero have to be taken or refused as they should be, in any units.
- The certificates and the bounds are checked in exact arithmetic, on tables that go past the edge of what can be certified. The modular arithmetic is compared with the `big` package, with numbers just under their limits.
- Searches are cut short at many points, and each has to say so or have done all of its work. They have to take the same steps on one core, and without AVX-512.
