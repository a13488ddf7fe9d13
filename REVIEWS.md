# Reviews

## 2027-01-09, at 199bf39

**No bug was found.** I called an optimized build from a separate program that had added the package.

- About 80,000 calls of `resolve`, a prepared table and `partial_fix`, with up to 10 rows, matched an independent search in exact fractions, or were rightly refused. They had ties, singular and drifted tables, entries from 5e-324 to 1e300, estimates past an Int, extreme ratios and gaps, and limits from 0 steps up.
- 2,400 tables of 12 to about 90 counts were built from a known answer, and then scrambled. Every finished search gave that answer, and opened just the right counts.
- 2,800 surveys of up to 55 counts, half of them drifted, were reordered, negated and scaled onto the exact route. Where both searches finished, they agreed. Preparing a table changed no answer or step, nor did sharing it among parallel calls.
- I timed surveys of up to 400 counts, and ones with risen satellites, held or redundant counts, and variances up to 1.7e308. README.md's three examples print what it says.

### For the owner to decide
README.md or NOTES.md allows each of these, so I don't count them as bugs, but they could hurt a user. In the first two, entry (i, j) of the table is 0.01 exp(−(i − j)²), and estimate i is i + (i mod 7) / 100.

1. **One weak count among tiny covariances takes 40 s, whatever `max_steps` is.** With 100 counts, `resolve` takes 0.15 s. Set entry (0, 0) to 1,000, and it takes 40 s and 674 million steps with `max_steps: 1000`. That variance is no more than a risen satellite's, and is 100,000 times the others, where README.md puts the exact route at "millions of times apart". A simulated survey of 100 counts with one variance of 1e6 and a single covariance of 1e-280 took 78 s.
2. **A partial fix of that table takes 43 s,** with 100 counts and three quantities, though its search takes 406 steps. With the entries below 1e-20 set to 0, it takes 0.14 s.
3. **Ten tied counts leave every count open.** Take 60 independent counts of variance 0.01, with ten estimates of 0.5 and fifty of 0.01. At the default limit `partial_fix` is unfinished and fixes none, though the fifty are beyond doubt. With nine halves, it fixes the other 51.
4. **A huge scale is slow, though the entries span few bits.** An ordinary survey of 100 counts takes 20 s with its table times 1e150, and 87 s times 1e305, but 0.1 s times 1e-305. No real survey is likely to have such a table.

## 2027-01-09, at 4cd92b0

**One bug was found, and it's in the time that a call takes.** I saw no wrong answer and no panic. I called an optimized build from a separate program, and looked where the review above didn't.

### Bug: a partial fix with many quantities takes minutes if one of them is less certain
**Input.** The table has 420 rows, entry (i, j) is 0.0001 / (1 + |i − j|), and estimate i is (i mod 7) / 1000. Now put the last quantity in a smaller unit: multiply its estimate, its row and its column by 128, so that its variance is 1.6384. Call `partial_fix` with `number_of_counts: 20` and `max_steps: 1000`.

**The right answer.** All 20 counts are 0, in about the 0.4 s that it takes before the unit is changed. The counts' estimates and block are the same in both calls, and the correction differs only by that power of two.

**What it did.** It gave the same counts and quantities, in the same 81 steps, but took **153 s**.

| Rows, of which 20 are counts | Before the unit is changed | After |
|-:|-:|-:|
| 120 | 0.02 s | 0.3 s |
| 220 | 0.1 s | 6.5 s |
| 320 | 0.2 s | 41 s |
| 420 | 0.4 s | 153 s |

A real user could have this table. A simulated network of 20 counts, 130 stations known to a centimeter and one clock known to a meter took 131 s. With the clock known to 3 cm, it took 0.3 s.

README.md doesn't warn of it. It gives a partial fix's time by the number of counts, says that nearly all of it is the correction, and puts the exact route at variances "millions of times apart". Here there are 20 ordinary counts, and the variances are 16,384 times apart. Unlike the slow cases above, this one needs no tiny or huge entry.

### For the owner to decide
README.md or NOTES.md allows both of these, but they could hurt a user. The surveys are made as in bench/sky.stet, with phases to 0.02 waves.

1. **By default, a partial fix trusts counts that fit very badly, and the position can be meters off.** An estimate of 0.49 with a variance of 0.0004 is fixed at 0, though its distance is 600 and the runner-up's is 650. `resolve` calls that too close. I added half a wave to one estimate in each of 200 surveys of 20 counts, as a receiver's slip would. In 60 of them the corrected position was over a meter off (typically 6 m), with a standard deviation under 2 cm. A `PartialFix` doesn't give the best's distance, so nothing in it shows the bad fit. With `ratio: 3.0`, or without the slip, that happened in none. README.md advises a ratio only if you doubt the table's scale.
2. **A rough first position leaves a survey unfinished.** With 80 counts, delays to 5 mm and a position known to 30 m, five of five surveys were accepted in under 20 ms. With the position known to 100 m, all five used up the default steps, though their best counts were the true ones.

### What else I tried
- README.md says that no test reaches the hand-over to the exact route in the middle of a search for contenders. I built 1,500 tables from a known answer, of which 486 reach it, as a marker in a scratch copy showed. About half of those had drifted. All 1,500 opened just the right counts, and 720 calls with lower limits either did so too, or said that they were unfinished and fixed nothing.
- 4,000 more had a known answer and up to 260 counts. They had variances that are multiples of the package's own primes, near ties, and scales and spreads on both sides of the quick route's limits. Every finished search was right, with exact distances, prepared or not. In 33 a search said that it was unfinished. I stopped eight after 100 s, each with 240 counts or more and a scale near 1e100 or 1e-100.
- 300 corrections of up to 45 rows, with open counts, mixed units and drift, matched plain elimination in exact fractions. So did their `to_float`.
- I timed singular tables, noisy surveys, many ties and huge gaps, with up to 200 counts. None took more than about 6 s.

I didn't try a build for another processor, Wasm or JavaScript.
