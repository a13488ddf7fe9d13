# Notes

## Open questions about the spec
There are none.

## Rules that must always hold
1. When the search finishes, no whole counts fit my measurements better than the best, and no others fit better than the runner-up.
2. Rounding never picks the winner: the distances that I'm given are exact, and so is their order.
3. Counts are accepted only if the search finished and the runner-up is worse by the ratio that I asked for.
4. I'm told about a tie, and tied counts are never accepted. A partial fix leaves open the counts in dispute.
5. I'm told if my covariance table is invalid, and a valid one is never called invalid.
6. The search stops when its steps run out, and tells me so. A resolution then gives me the closest two vectors that it saw, and a partial fix fixes no count.
7. A count is fixed only if the search finished, and every whole vector with another value for it is strictly farther than the best, and worse by both my ratio and my gap.
8. When the search finishes, every count that passes that test is fixed.
9. My corrected position and its covariance are exact, and owe nothing to an open count.
10. My table is always refused if two mirrored entries differ by more than my drift allows. Otherwise both stand for their exact mean, so neither half of the table, and no rounding, picks the winner.
11. With a drift of 0, my table has to be symmetric to the last bit. If it is, no valid drift changes my answer or my steps.
12. The distance that a finished partial fix gives me is exactly the least that any whole vector has. An unfinished one gives me none.

## Other rules
- Only a finished search can know that two vectors are tied for first. One that runs out of steps never accepts anything, and a resolution says whether the two closest vectors that it saw are tied.
- The ratio and the gap are of squared distances. A vector that's worse by exactly the ratio, or by exactly the gap, is worse enough by that one.
- Whether two mirrored entries agree is decided exactly, at the drift's binary value. A mean isn't rounded to a float. If every mean is a float already, the answer and the steps are those of that symmetric table.
- Agreement is checked before the variances are. Two different entries never agree if either variance is 0, or if just one is negative, so that table is refused as not symmetric. If both are negative they may agree, and it's then not positive definite.
- Floats may steer the reduction and make up the distance bounds, so long as no answer rests on their rounding. The reduction's steps are whole and are checked to be exactly reversible. On the quick route a bound is a sum in floats, widened by a certified margin of at most 0.2%.
- `max_steps` bounds only the search, so that a table is always judged, two vectors are always returned, and a correction is always made. So a call can cost far more than the limit, and README.md lists the tables for which it does.
- A survey with extreme variances doesn't have to finish, so long as it says so. The exact route's search is plainer, and a noisy survey of 40 counts with another whose variance is 1e12 is unfinished at the default limit.
- Tied vectors are ranked in dictionary order of their counts.
- The two distances in one resolution have the same denominator, but aren't in lowest terms. A correction's fractions aren't in lowest terms either, and their denominators may differ.
- A resolution always has two different vectors, even with `max_steps: 0`. It can pass the limit by the work of finding those two and of ranking a last batch, or the vectors that the exact route took over.
- A partial fix first finds the best vector, and then looks for contenders with the steps that are left. It's unfinished if either search is. It doesn't need the runner-up, so it can finish where `resolve` doesn't.
- The same input takes the same number of steps on any machine, whether or not its table was prepared first. Another version may take a different number.
- The quick route's steps don't include the exact distances of the closest vectors, of which there are few. They do include those that a partial fix needs for other contenders. The exact route's include them all, by the size of their numbers, except for the first few in a table that it has trimmed. If it takes over a search, it gets the steps that are left, and the closest vectors that were found.
- A bad drift is reported first. If the table and the estimates both have problems, the table's is reported. A partial fix checks the whole table, then all the estimates, the ratio, the number of counts and the gap.
- If several fixed counts don't fit in an Int, the first is reported.
