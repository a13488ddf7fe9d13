# wavecount

A Stet package that finds the best and second-best whole wave counts behind precise survey measurements, and says whether the winner can be trusted. You give it estimated counts and their covariance. Surveyors call this integer ambiguity resolution, with a ratio test. Here it's done exactly, so rounding never picks the winner. A [partial fix](#a-partial-fix) keeps the counts that can be trusted, and corrects your position by them.

Add it to your project with `stet add PATH/TO/THIS/FOLDER survey/wavecount`, and then:

```stet
import survey/wavecount

fn main() {
  estimates = [5.12, 3.11, 3.98]
  covariance: List<List<F64>> = [
    [0.629, 0.5978, 0.0544],
    [0.5978, 0.6292, 0.234],
    [0.0544, 0.234, 0.6288],
  ]

  found = wavecount.resolve(estimates, covariance, ratio: 3.0)
  if found.accepted_counts() is some(counts) {
    Console.print("The counts are {counts}.")  // The counts are [5, 3, 4].
  } else {
    Console.print("Keep measuring: {found.verdict}.")
  }
}
```

For a demo, run `stet build demo/main.stet -o tmp/demo && tmp/demo` in this folder.

## The calls

`resolve(estimates, covariance, ratio: 3.0, max_steps: 100_000_000, drift: 0.0)` returns a `Resolution`. If several sets of estimates share a table, prepare it once with `Covariance.new(covariance, drift: 0.0)`, and call its `resolve(estimates, ratio, max_steps)`.

A resolution's `best` and `runner_up` each have `counts` and a `distance`. That's the squared distance (a − z)ᵀ Q⁻¹ (a − z) of the counts z from the estimates a, as an exact fraction with `compare` and `to_float`. `is_runner_up_tied` says whether a third vector was found at the runner-up's distance.

| `verdict` | What it means |
|-|-|
| `:accepted` | The search finished, the best is strictly closest, and the runner-up's distance is at least `ratio` times the best's. Only then does `accepted_counts()` return counts. |
| `:too_close` | The search finished with one winner, but the runner-up is nearer than that. |
| `:tie` | The search finished, and the two are exactly as close as each other. |
| `:unfinished` | The search ran out of steps, so there may be closer vectors than these two. The default is about a second's work for 100 counts, and less for fewer. |
| `:unfinished_tie` | The same, and the two that it found are tied. |

A call fails with a `Problem` if the table is empty, or isn't square, finite, symmetric to within the [drift](#a-table-that-has-drifted) and positive definite. It also fails if there isn't one finite estimate for each row, if the ratio isn't a finite number of at least 1, or if a count in the answer doesn't fit in an Int.

Each float is taken at its exact binary value, so 0.1 is a little more than a tenth.

## A table that has drifted

By default a table has to be symmetric to the last bit, and a filter's seldom is. Give a `drift` to `resolve`, `partial_fix` or `Covariance.new`. It has no units, and 1e-9 suits an ordinary filter:

```stet
import survey/wavecount

fn main() {
  // With no drift, this table is refused as :not_symmetric(1, 0).
  covariance: List<List<F64>> = [
    [0.0625, 0.03125],
    [0.03125000000001, 0.0625],
  ]

  found = wavecount.resolve([2.25, 3.875], covariance, drift: 1e-9)
  Console.print("{found.verdict}: {found.best.counts}")  // accepted: [2, 4]
}
```

Two mirrored entries *agree* if they're equal, or if the square of their difference is at most `drift`² times the product of their two rows' variances. If every pair agrees, both entries of each pair stand for their mean, which is exact and isn't rounded to a float. The other checks, the search and the correction are then those of the table of means.

Otherwise the call fails with `:not_symmetric(row, column)`, for the first such entry below the diagonal, going row by row. It fails with `:bad_drift`, before any other problem, unless the drift is a finite number of at least 0.

## A partial fix

`resolve` is all or nothing. `partial_fix` fixes each count that can be trusted, leaves the others open, and corrects whatever else you estimated along with them. Give it the estimates and the table as your filter holds them, with the counts first:

```stet
import survey/wavecount

fn main() {
  // Two counts and a height. The second count is halfway between 4 and 5.
  estimates = [2.125, 4.5, 10.0]
  covariance: List<List<F64>> = [
    [0.015625, 0.0, 0.03125],
    [0.0, 0.015625, 0.03125],
    [0.03125, 0.03125, 1.0],
  ]

  fix = wavecount.partial_fix(estimates, covariance, number_of_counts: 2)
  if not fix.is_finished { Console.print("The search ran out of steps.") }
  for i, count in fix.counts {
    // Count 0 is 2. Count 1 is open.
    Console.print(if count is some(value) { "Count {i} is {value}." } else { "Count {i} is open." })
  }

  // The height is 9.75, with variance 0.9375.
  (height, variance) = (fix.quantities[0].to_float(), fix.covariance[0][0].to_float())
  Console.print("The height is {height}, with variance {variance}.")
}
```

`partial_fix(estimates, covariance, number_of_counts, ratio: 1.0, gap: 15.0, max_steps: 100_000_000, drift: 0.0)` returns a `PartialFix`.

Distances use only the counts' estimates and their block of the table. If d is the smallest, a *contender* is a whole vector whose distance is d, or is less than `ratio` × d, or is less than d + `gap`. A count is fixed if every contender has the same value for it. So a tie leaves open only the counts in dispute, and with a gap of 0, a finished search fixes every count exactly when `resolve` would accept them.

| Field | What it holds |
|-|-|
| `counts` | Each count's whole value, or `none` if it's open, in your order. |
| `quantities` | The other estimates b, corrected to b − C Q⁻¹ (a − z). Here a, z and Q are the fixed counts' estimates, values and block, and C has the quantities' covariances with them. |
| `covariance` | Their block P, corrected to P − C Q⁻¹ Cᵀ. These and the quantities are exact fractions, like a distance. With no count fixed, they're P and b. |
| `distance` | d, the best's exact distance over all the counts, fixed or open. It's `none` if the search is unfinished. |
| `is_finished` | False if the steps ran out before every count was decided. Then no count is fixed. |
| `steps` | The search's steps, which are the same on any machine. They leave out the correction. |

**The ratio alone can accept wrong counts from a weak table.** An estimate of 3.0625 with a variance of 4 passes a ratio of 200, though 2 and 4 are nearly as likely as 3. The gap leaves that count open. But **the gap is only as good as the table's scale.** If your variances are ten times too small, every distance is ten times too large, and a gap of 15 protects you no better than one of 1.5 would. The ratio doesn't depend on that scale, so ask for both if you doubt it.

The drift, the whole table, all the estimates and the ratio are checked as above. A call then fails with `:bad_number_of_counts` unless that's from 1 to the table's size, and with `:bad_gap` unless the gap is a finite number of at least 0. A count that doesn't fit in an Int fails the call only if it's fixed.

### Check the distance for a slip

**A fixed count beats its rivals, but it may still fit badly.** If a receiver slips by half a wave, no whole counts fit, and the least bad are often wrong. With the default ratio and gap, about 3 in 10 simulated surveys of 20 counts then gave a position over a meter off, with standard deviations under 5 cm. Only the distance shows it.

If the table is right and the errors are normal, the true counts' distance follows a chi-squared law, and the best's is no larger. So **a sound survey of n counts has a distance of about n,** give or take √(2n). Distrust one that's more than four of those above n, which is about 45 for 20 counts and 157 for 100:

```stet
import survey/wavecount

fn main() {
  // This count is known to 1/32 of a wave, and yet it's nearly halfway between 0 and 1.
  fix = wavecount.partial_fix([0.46875], [[0.0009765625]], number_of_counts: 1)
  distance = fix.distance else return Console.print("The search ran out of steps.")

  n = F64(fix.counts.size)
  if distance.to_float() > n + 4.0 * (2.0 * n).sqrt() {
    // A distance of 225 is a bad fit. Don't use this position.
    Console.print("A distance of {distance.to_float()} is a bad fit. Don't use this position.")
  }
}
```

That turns down about one sound survey in 1,000 at 20 counts, and one in 100 at a single count. Variances that are too small give a large distance too, and the input can't tell that from a slip, so the package leaves the choice to you. A small distance doesn't rule out a slip: one of a whole wave only changes a count, and with few counts or a weak table, wrong ones can fit well.

## How it works

Nearly every real table takes the **quick route**:

1. **quick/** untangles the counts by reversible whole-number steps (LLL), which floats choose. It factors the reduced table in floats, and certifies that it's positive definite and how far rounding can have moved any distance.
2. It then walks outward from the estimates, eight counts at a time, with two-word distance bounds. It drops a vector only when two others are certainly closer.
3. **modular/** works out the exact distances of the few that are left, modulo many small primes.

The **exact route** gives the same answers, and relies on no rounding in floats. **exact/** finishes the reduction in exact arithmetic and walks with 128-bit bounds, and **numbers/** works in whole numbers of any size. It takes the tables that can't be certified, such as those that are invalid or nearly singular, or whose variances are still millions of times apart once they're reduced. It also takes over if more than about twice as many vectors as there are counts are nearly tied. A table that was prepared for the quick route is then prepared again on each such call.

Tiny entries would make all of that route's numbers long. So it reduces and searches a *trimmed* table, which is certified to be within a narrow margin of yours, and widens its bounds by that margin. The vectors that are left get their distances from your table, to its last bit.

A partial fix first judges the whole table, in floats with each row scaled, or else by the signs of its exact minors. It then searches for the best vector, starting with a small radius, so it doesn't have to find a runner-up that's far off. Unless that search shows that there's no other contender, a second one on the same route looks for them, and passes over those that differ only in counts that are open already. So a satellite that has just risen costs few steps, however many values its counts could have. Bounds judge a vector that's clearly on one side of the cutoff, and its exact distance judges any other. The correction is an exact elimination, which is made modulo primes if more than eight counts are fixed.

A drifted table takes the same routes. The quick one holds each mean as two floats, the nearest one and what that leaves out, and uses both in its certificate and its exact distances.

A long search is split in four parts, which run on up to four cores. Its answer and its steps are the same on any number, and `STET_CORES=1` keeps it to one.

## Speed

These are means over simulated satellite surveys, on a four-core EPYC server with AVX-512. To repeat them, run `stet build bench/main.stet -o tmp/bench && tmp/bench 10 20 40 60 100`.

| Counts | Preparing the table | Search, phases to 0.02 waves | Search, phases to 0.15 waves |
|-:|-:|-:|-:|
| 10 | 3 µs | 3 µs | 3 µs |
| 20 | 20 µs | 9 µs | 14 µs |
| 40 | 80 µs | 18 µs | 1.1 ms |
| 60 | 0.24 ms | 33 µs | 20 ms |
| 100 | 1.4 ms | 0.12 ms | 0.4 s, and 4 of 5 unfinished |

bench/tower.stet times a long run of 4,035 such surveys. It takes about 0.17 s and 4 MB, or 0.2 s on one core, or 0.5 s without AVX-512. A development build is tens of times slower.

`max_steps` doesn't cover preparing the table, so limit the size of one that comes from outside. On the quick route, that time grows as the fourth power of the number of counts (20 ms for 200), and a prepared table's memory as the cube (130 KB for 30, 4 MB for 100 and 30 MB for 200). Tiny entries make the exact distances longer: if every row has some near 1e-300, 100 counts take 0.2 s (and about 45 MB if prepared), and 200 take 2 s. On the exact route, the time grows as the fifth power (0.1 s for 100 and 4 s for 200).

A drifted table takes longer to check, since each pair of entries that differ is compared exactly. tests/large/drift.stet resolves a plain filter's survey in about 0.6 ms for 40 counts and 6 ms for 100, and its partial fixes take two or three times as long as those below. A symmetric table takes the same time with any drift.

The rest of these times are from a four-core Xeon that's about half as fast. tests/large/partial.stet and tests/large/stalls.stet check tables like these.

| A partial fix of | Takes about |
|-|-:|
| An ordinary survey with three coordinates, and 40, 100 or 300 counts | 1 ms, 10 ms or 0.5 s |
| 100 counts, four of them very weak | 0.2 s |
| 80 counts, with a first position known to anything from 30 m to 10 km | 5 to 50 ms |
| 100 counts whose covariances fade to 1e-300 and below, with or without a weak count | 0.3 s |
| 20 counts and 400 quantities, in any everyday units | 0.2 s |

### What's still slow

`max_steps` covers neither judging and preparing the table, nor the closest vectors' exact distances, nor the correction. So these take their time whatever the limit is:

- **Many quantities.** Each pair of them has its own exact fraction, whose length grows with the fixed counts. 20 counts and 1,000 quantities take 2 s, and so do 100 counts and 400 quantities.
- **Many quantities, if every count's row has tiny entries.** The fractions are then up to 16 times as long. With entries near 1e-300, 100 counts take 1 s with 30 quantities, and 20 s with 100 that are all linked to them. 20 counts and 400 such quantities take 20 s and over a gigabyte. A quantity whose covariances with the fixed counts are all 0 costs far less.
- **A large table that's invalid or nearly singular.** If floats can't certify a partial fix's whole table, it takes 2 s for 420 rows and 10 s for 600, and longer if it has tiny entries.
- **Hundreds of counts, with tiny entries or on the exact route.** 200 take 3 to 6 s.
- **Extreme scales.** A table of 100 counts times 1e150 takes 40 s. Among fading covariances, less can be trimmed as the variances spread: one of 1e60 takes 2 to 3 s, 1e150 takes 8 s, and 1e300 or 1e-297 takes 100 s. Units that put two quantities' variances near the ends of floats take 420 rows from 0.2 s to 5 s.

### What's still unfinished

These can use up the default steps, which takes a few seconds. The answer then says so.

- **Noisy surveys** of about 100 counts, or of 60 with a rough first position.
- **`resolve`, with a rough first position.** It has to find the runner-up, and with 60 to 100 counts that can be too far off once the position is known to no better than about 100 m. Use `partial_fix`, with a `ratio` if you want one.
- **A partial fix with a rough first position and a slip,** from about 300 m. So may one with a very large ratio or gap.
- **Many ties.** Ten counts that are exactly halfway, among 60, leave every count open. Among 100 counts with tiny entries, eight do, or fewer if another is very weak.
- **Variances that are more than about 10¹¹ apart.** The more certain counts are then searched in exact arithmetic, which takes far more steps, so only a precise survey finishes.

## What's proved, and what's tested

The proofs cover the checks on your input, how the search's findings are judged, and parts of the arithmetic. They're about calls that return, and they don't follow your numbers through the search. So these are **only tested**:
- The two vectors are the closest of all, and each comes with its own exact distance.
- A table is refused as not positive definite exactly when it isn't.
- A partial fix opens just the counts that contenders dispute, its distance is the least of all, and its correction is exact.

Below, "the best", "the runner-up" and their distances are whatever the search returned.

**Proved about an answer:**
- The best's distance is never larger than the runner-up's. The verdict is `:tie` or `:unfinished_tie` exactly when the two are equal.
- A finished search's best is accepted exactly when its distance is strictly smaller and the runner-up's is at least `ratio` times as large.
- `accepted_counts()` returns the best counts if they're accepted, and nothing otherwise.
- The verdict says that the search is unfinished unless every part of it ran to its end, and says so only if `steps` has reached `max_steps`. That a part which ran to its end has missed nothing is only tested.

**Proved about the input:**
- No call gives an answer for a table that's empty, isn't square and finite, or has two mirrored entries that don't agree. Nor does it for bad estimates or a bad ratio.
- Agreement is decided exactly, and with a drift of 0 only equal entries agree. The check for it names the first pair that doesn't.
- A bad drift is always the problem that's reported. The order of the other problems is only tested.
- If a table and its drift pass those checks, `Covariance.new` can refuse it only as not positive definite.
- Once the table is taken, good estimates with a good ratio are always searched. That the search then fails only for a count that doesn't fit is only tested.

**Proved about a partial fix:**
- It searches exactly when the whole table is taken and the other arguments are good.
- Its test of a contender rules out a distance exactly when that's strictly farther than the best, and worse by both your ratio and your gap. With a gap of 0, that's the rule by which `resolve` accepts. That the search gives this test the right distances, and acts on its answer, is only tested.
- Each count is either open or has the best vector's value. A vector that's taken as a contender opens just the counts in which it differs from the best.
- It gives a distance exactly when `is_finished` is true, and that's the best's.
- No count is fixed unless `is_finished` is true. It's false whenever the search for the best or for contenders reports that it ran out of steps, and only if `steps` has reached `max_steps`. That the search for contenders always reports it is only tested.
- The correction uses the rows and estimates of the fixed counts and the other quantities, and nothing of an open count's.

**Proved about the parts,** each on its own. This table is for readers of the code, and uses its terms:

| Part | What's proved | Where the proof stops |
|-|-|-|
| Judging a table | The steps that judge a table take it only with a certificate in floats, exact factors or minors that are all positive. They call it not positive definite only if an exact elimination does, in whole numbers or modulo primes. A certified table goes to the quick route, however small its entries are. | That those are given your table and tell the truth is tested. So are which tables get a certificate, and that `Covariance.new` refuses no more than its step does. |
| Trimming | A trimmed table is used only if the exact check of its margin passes. | That this check puts it within the margin, and the leeway that a walk adds for it, are argued in exact/trim.stet, and tested. |
| Ranking | Each route's ranking picks the two smallest of the exact distances that it's given. | That it's given the right ones, that each stays with its own counts, and the order of tied vectors are tested. |
| Steps | A quick walk starts no new level once its budget is spent, and keeps the counts that it has yet to try above the last. Each call of the exact walk passes its limit by at most a step for each level. | Sharing a budget among four parts, and how far a whole search passes `max_steps`, are tested. |
| The shortlist | It drops only what's beyond its radius, as floats compare them. The radius is a margin past the second of two different leaves that it holds. Only a partial fix gives it a reach that's shorter. | The order of its leaves, merging two, and that a shorter reach takes in the best are tested. That the margin is wide enough rests on the certificate. |
| The certificate | Given limits on the rounding in the factors and in a walk, `least_shift` returns a shift that's large enough for both, for up to a million counts. A table is certified only if it can still be factored after a shift. | The limits themselves, putting them together, and the linear algebra that leads from the shift to the margin are argued in quick/metric.stet, and tested. |
| The primes | A distance takes enough groups of primes for the limits on it and on the determinant, and so do minors for theirs. The multiword loops that join its residues are exact whenever the result fits. | Those limits, that the results fit, and all of the modular arithmetic in floats are tested. |
| Whole numbers | The exact route reads each entry as the exact mean of it and its mirror. Its matrix products are exact, and so is each quotient in an elimination if there's no remainder, although the words wrap. | That there's never a remainder, and the reduction, are tested. So is that the quick route and the correction use the exact means. |
| The exact bounds | Each row of the tail's inverse is within its stated error. A level's bounds enclose its cost if its center and scale are within theirs. It tries counts from the nearest outward and skips none, and two leaves' upper bounds are within any radius that it prunes by, unless a partial fix gave it that radius or ceiling. A partial fix's search finishes under a ceiling only with a vector that's under it. | The errors in a center and a scale, and adding up the levels, are tested. |

**Checked on every call:**
- The steps that floats chose can be exactly undone, and the floats' factors have their certificate, or else the exact route does the work.
- The best and the runner-up are different vectors.
- On the exact route and in a correction, no bit of a mean is lost when it's made a whole number.
- On the quick route, each exact distance is within half of the margin of what floats made it. The two share no arithmetic, so too few primes or a wrong residue would all but certainly show.
- Indexes and overflow are guarded, apart from arithmetic that wraps on purpose: the multiword numbers, the steps in quick/change.stet before their check, and the lots that split a search.

If any but the first of those fails, the call panics.

**How the rest is tested:**
- The two vectors and their distances are compared with a plain model that tries every vector in a box (up to 4 counts), and with a known pair (24). The quick route is compared with the exact one (up to 131), and that with a search that has no bounds or reduction (up to 9). All that a quick walk finds within a wide radius is compared with a plain search (up to 20). Simulated surveys of up to 100 counts have to give their true counts as the best.
- A partial fix's counts are compared with the same model (up to 4 counts), and its correction with textbook fractions (up to 7 rows, at any scale). The quick route's open counts are compared with the exact one's (up to 49, and up to 17 on both sides of the very gap that opens one), and those with a search that enters every contender (up to 8). Simulated surveys of 40 and 100 counts have to give their true counts and position in time. A partial fix's distance is compared with the model's least (up to 4 counts), and 200 surveys of 20 counts have to pass the check for a slip, and fail it once they've slipped. Partial fixes are also cut short on both routes.
- Drifted tables are compared with the same model, for their answers and corrections, and for whether they're refused (two rows of any floats, at the edge of their drift). Their two routes are compared (up to 100 counts), and so are a symmetric table's answers and steps with and without a drift. A table whose means are floats has to get the very answers and steps that they do. A plain filter's surveys of 40 and 100 counts have to give their true counts in time.
- Tables that hide one variance just above, at or just below zero (up to 24 counts) are taken or refused as they should be, and by a partial fix in any units.
- Trimmed tables are compared with untrimmed ones (up to 9 counts), with ties that only the tiny entries break, and with a margin that's far wider than usual. Minors modulo primes are compared with elimination in whole numbers, and with a determinant that's as large as its entries allow.
- Drawn tables with many quantities in any units, with tiny entries and weak, held or tied counts, or with a rough first position have to be answered in under five seconds. Their tiny entries have to change the exact answer.
- The limits on rounding, and the certificates themselves, are checked in exact arithmetic, on tables that go past the edge of what can be certified.
- The modular arithmetic is compared with the `big` package, with numbers just under their limits and sums as large as they can be. The reduction is reversible, and the exact route's bounds enclose the exact distances.
- Searches are cut short at many points, on both routes and when they're split. Each stops soon after `max_steps`, and either says so or has done all of its work. Short searches are also checked to lose nothing when they're given more steps, even if they change route. A search takes the same steps on one core, and without AVX-512.
