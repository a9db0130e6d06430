// Counts the rank patterns of a few consecutive readings, to measure irregularity and time
// asymmetry. Readings may be of any ordered type, since they're only ever compared.

pub module
