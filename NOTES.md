# Notes

## Open questions about the spec
- **Can a tie always be reported, if the search is bounded?** Only a finished search can know that two vectors are tied for first. One that runs out of steps never accepts anything, and says whether the two closest vectors that it saw are tied.
- **Is the ratio one of distances or of their squares?** It's taken to be of squared distances, as in the ratio test that surveyors use. A runner-up that's worse by exactly the ratio is worse enough.
- **Is a table invalid if it's asymmetric only by rounding?** It's taken to be, since picking one half would let rounding pick the winner.
- **May floats steer the "exact lattice reduction" and make up the "multiword distance bounds"?** They're taken to, so long as no answer rests on their rounding. The reduction's steps are whole and are checked to be exactly reversible. On the quick route a bound is a sum in two floats, widened by a certified margin of at most 0.2%.
- **Should `max_steps` bound a whole call?** It's taken to bound only the search, so that a table is always judged and two vectors are always returned. On the exact route that can cost far more than the limit. With `max_steps: 1000`, 100 counts and one more that's pinned to a variance of 1e-12 take about a second and 4.5 million steps. If their covariances also die away to 1e-300, it's over a minute and 700 million. The alternative is a new `Problem` for a table that's too much work.
- **Do surveys with extreme variances have to finish?** They're taken not to, so long as they say so. The exact route's search is plainer, and a survey that needs it can be `:unfinished` at the default limit. One is a noisy survey of 40 counts with another whose variance is 1e12, although it finishes in 20 ms if that's 1e9. The alternative is to give that route the quick one's deeper reduction and bounds.

## Rules that must always hold
1. When the search finishes, no whole counts fit my measurements better than the best, and no others fit better than the runner-up.
2. Rounding never picks the winner: the distances that I'm given are exact, and so is their order.
3. Counts are accepted only if the search finished and the runner-up is worse by the ratio that I asked for.
4. I'm told about a tie, and tied counts are never accepted.
5. I'm told if my covariance table is invalid, and a valid one is never called invalid.
6. The search stops when its steps run out, tells me so, and gives me the closest two vectors that it saw.

## Other rules
- Tied vectors are ranked in dictionary order of their counts.
- The two distances in one resolution have the same denominator, but aren't in lowest terms.
- A search always returns two different vectors, even with `max_steps: 0`. It can pass the limit by the work of finding those two and of ranking a last batch, or the vectors that the exact route took over.
- The same input takes the same number of steps on any machine, whether or not its table was prepared first. Another version may take a different number.
- The quick route's steps don't include its exact distances, of which there are few. The exact route's do, by the size of their numbers. If it takes over a search, it gets the steps that are left, and the closest vectors that were found.
- If the table and the estimates both have problems, the table's is reported.
