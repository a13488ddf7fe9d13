# wavecount

A Stet package that finds the best and second-best whole wave counts behind precise survey measurements. SPEC.md describes it.
