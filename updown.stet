// Counts the rank patterns of a few consecutive readings, to measure irregularity and time
// asymmetry. Readings may be of any ordered type, since they're only ever compared.

pub module

import ./pattern

pub type Length = pattern.Length
pub type Spacing = pattern.Spacing
pub type Pattern = pattern.Pattern
