# Notes

## Open questions about the spec
There are none.

## Rules that must always hold
1. When the search finishes, no whole counts fit my measurements better than the best, and no others fit better than a resolution's runner-up.
2. Rounding never picks the winner: the distances that I'm given are exact, and so is their order. A finished partial fix gives me the least that any whole vector has, and an unfinished one gives me none.
3. Counts are accepted only if the search finished and the runner-up is worse by the ratio that I asked for.
4. I'm told about a tie, and tied counts are never accepted.
5. I'm told if my covariance table is invalid, and a valid one is never called invalid.
6. The search stops when its steps run out, and tells me so. A resolution then gives me the closest two vectors that it saw.
7. A count is fixed exactly when the search finished, and every whole vector with another value for it is strictly farther than the best, and worse by both my ratio and my gap.
8. My corrected position and its covariance are exact, and owe nothing to an open count.
9. My table is always refused if two mirrored entries differ by more than my drift allows, which with a drift of 0 is by anything at all. Otherwise both stand for their exact mean. If every mean is a float, my answer and my steps are those of that symmetric table, whatever the drift.

## Other rules
- Tied vectors are ranked in dictionary order of their counts.
- Whether two mirrored entries agree is decided exactly, and before the variances are checked. So two different entries are refused as not symmetric if either variance is 0, or if just one is negative. If both are negative the entries may agree, and the table is then not positive definite.
- After a bad drift, the table's problem is reported first. Then come the estimates and the ratio, and for a partial fix the number of counts and the gap. If several counts don't fit in an Int, the first is reported.
- Fractions aren't in lowest terms. The two distances in one resolution have the same denominator, but those in a correction may not.
- A resolution always has two different vectors, even with `max_steps: 0`. It can pass the limit by the work of finding those two and of ranking a last batch, or the vectors that the exact route took over.
- A partial fix first finds the best vector, and then looks for contenders with the steps that are left. It's unfinished if either search is.
- Preparing a table first doesn't change a search's steps, but another version of the package may.
- The quick route's steps leave out the exact distances of the closest vectors, and include those that a partial fix needs for other contenders. The exact route's include them all, by the size of their numbers, except for the first few in a table that it has trimmed. If it takes over a search, it gets the steps that are left, and the closest vectors that were found.
