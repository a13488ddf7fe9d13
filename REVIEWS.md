# Reviews

## 2027-01-09, at 199bf39

**No bug was found.** I called an optimized build from a separate program that had added the package.

- About 80,000 calls of `resolve`, a prepared table and `partial_fix`, with up to 10 rows, matched an independent search in exact fractions, or were rightly refused. They had ties, singular and drifted tables, entries from 5e-324 to 1e300, estimates past an Int, extreme ratios and gaps, and limits from 0 steps up.
- 2,400 tables of 12 to about 90 counts were built from a known answer, and then scrambled. Every finished search gave that answer, and opened just the right counts.
- 2,800 surveys of up to 55 counts, half of them drifted, were reordered, negated and scaled onto the exact route. Where both searches finished, they agreed. Preparing a table changed no answer or step, nor did sharing it among parallel calls.
- I timed surveys of up to 400 counts, and ones with risen satellites, held or redundant counts, and variances up to 1.7e308. README.md's three examples print what it says.

### For the owner to decide
README.md or NOTES.md allows each of these, so I don't count them as bugs, but they could hurt a user. In the first two, entry (i, j) of the table is 0.01 exp(−(i − j)²), and estimate i is i + (i mod 7) / 100.

1. **One weak count among tiny covariances takes 40 s, whatever `max_steps` is.** With 100 counts, `resolve` takes 0.15 s. Set entry (0, 0) to 1,000, and it takes 40 s and 674 million steps with `max_steps: 1000`. That variance is no more than a risen satellite's, and is 100,000 times the others, where README.md puts the exact route at "millions of times apart". A simulated survey of 100 counts with one variance of 1e6 and a single covariance of 1e-280 took 78 s.
2. **A partial fix of that table takes 43 s,** with 100 counts and three quantities, though its search takes 406 steps. With the entries below 1e-20 set to 0, it takes 0.14 s.
3. **Ten tied counts leave every count open.** Take 60 independent counts of variance 0.01, with ten estimates of 0.5 and fifty of 0.01. At the default limit `partial_fix` is unfinished and fixes none, though the fifty are beyond doubt. With nine halves, it fixes the other 51.
4. **A huge scale is slow, though the entries span few bits.** An ordinary survey of 100 counts takes 20 s with its table times 1e150, and 87 s times 1e305, but 0.1 s times 1e-305. No real survey is likely to have such a table.
