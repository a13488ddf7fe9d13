// Finds the best and second-best whole wave counts behind precise survey measurements.

pub module
