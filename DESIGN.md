# How wavecount works

This is for someone who changes the code. README.md says what the package does, and what's proved.

## Where things are

Each folder imports only those below it, and neither route imports the other.

| Folder | What it holds |
|-|-|
| quick/ | The quick route, which searches in floats with a certified margin. |
| exact/ | The exact route, which takes any table, and relies on no rounding in floats. |
| common/ | What the routes share: a budget of steps, a ranking, an outcome and a contest. |
| rules/ | What a valid table is, and the rules for a verdict, a contender and a correction. |
| modular/ | Exact distances and minors, worked out modulo many small primes. |
| numbers/ | Fractions, and elimination in whole numbers of any size. |

wavecount.stet has the public calls, and chooses the route.

A module's own tests are beside it. tests/ has those of the public calls, and the helpers that all tests share. Its model, the plain searches in the routes' tests and the claims' spec functions repeat the package's work on purpose, so don't merge them with it. tests/large/ has four programs that need an optimized build, and the scripts in test/ run them. bench/ only measures times.

## The two routes

Both routes give the same answers. Each untangles the counts by reversible whole-number steps (LLL), and then fixes them one at a time, working outward from the estimates. Each count in that order is a *level*, and a choice for every level is a *leaf*. Floats may choose the steps and make up the bounds, so long as no answer rests on their rounding.

Nearly every real table takes the **quick route**:

1. It factors the reduced table in floats. A *certificate* shows that the table is positive definite, and that rounding moves no distance by more than a *margin* of at most 0.2%.
2. It walks eight counts at a time, with two-word bounds, and keeps a *shortlist*. Whatever is beyond the shortlist's *radius* is certainly farther than two of its leaves. Its *reach* is how far a walk has to look, which for a partial fix may be less.
3. It measures the few vectors that are left exactly, modulo primes, and ranks them.

A long search is split in four parts, which run on up to four cores. Its answer and its steps are the same on any number, and `STET_CORES=1` keeps it to one.

The **exact route** takes the tables that can't be certified. Those are invalid, nearly singular, of an extreme scale, or have variances that are far apart once they're reduced. What counts there is the sum of the largest variance over each of the others, which can't be much more than ten million. So one count in 100 that's 100,000 times weaker can be enough.

The quick route also hands a search over if more than about twice as many vectors as there are counts are nearly tied, or if a vector is too large for its floats or its primes. The table is then prepared again, on each such call.

The exact route finishes the reduction in whole numbers. It walks the last levels, which are the *tail*, with 128-bit bounds, and searches any before those exactly. Tiny entries would make all of its numbers long, so it searches a *trimmed* table, which is certified to be within a narrow margin of the true one. exact/space.stet widens the bounds by that margin, and measures the last vectors by the true table.

## A partial fix

It first judges the whole table, in floats with each row scaled, or else by the signs of its exact minors. It then searches for the best vector alone, starting close by, so that it needn't find a runner-up that's far off. The exact route does that under rising *ceilings*.

Unless that search shows that there's no other contender, a *hunt* on the same route looks for them. It passes over those that differ only in counts that are open already, so a satellite that has just risen costs few steps. Bounds judge a vector that's clearly on one side of the cutoff, and its exact distance judges any other.

The correction is an exact elimination, which is made modulo primes if more than eight counts are fixed.

## A drifted table

It takes the same routes. The quick one holds each mean as two floats, the nearest one and what that leaves out, and uses both in its certificate and its exact distances.

## Measuring a change

Build a program in bench/ with `stet build bench/NAME.stet -o tmp/NAME`.

- tower.stet resolves 4,035 surveys, and prints checksums of the answers, so it shows whether a change has altered any.
- main.stet times preparing a table and searching it apart, for the numbers of counts that you give it.
- awkward.stet times the calls that README.md lists.
