# Notes

## Open questions about the spec
- **Can a tie always be reported, if the search is bounded?** Only a finished search can know that two vectors are tied for first. One that runs out of steps never accepts anything, and says whether the two closest vectors that it saw are tied.
- **Is the ratio one of distances or of their squares?** It's taken to be of squared distances, as in the ratio test that surveyors use. A runner-up that's worse by exactly the ratio is worse enough.
- **Is a table invalid if it's asymmetric only by rounding?** It's taken to be, since picking one half would let rounding pick the winner.

## Rules that must always hold
1. When the search finishes, no whole counts fit my measurements better than the best, and no others fit better than the runner-up.
2. Rounding never picks the winner: the distances that I'm given are exact, and so is their order.
3. Counts are accepted only if the search finished and the runner-up is worse by the ratio that I asked for.
4. I'm told about a tie, and tied counts are never accepted.
5. I'm told if my covariance table is invalid, and a valid one is never called invalid.
6. The search stops when its steps run out, and tells me so.
