// Counts the rank patterns of a few consecutive readings, to measure irregularity and time
// asymmetry. Readings may be of any ordered type, since they're only ever compared.
//
// Each of these words has one meaning throughout the package:
// - A place is a reading or a gap, and a series is a list of places.
// - A run is some consecutive readings, with no gap among them.
// - A group is `length` readings of a run, each `spacing` after the one before.
// - A stretch is the slice that spans one group, with the readings that it steps over.
// - A window is always a `Window`.
// - A tally records a group and may later forget it. A place that's no longer needed is dropped.

pub module

import ./pattern
import ./series
import ./summary
import ./tally
import ./window

pub type Summary<T: Ordered + Copy + Owned> = summary.Summary<T>
pub type Window<T: Ordered + Copy + Owned> = window.Window<T>
pub type Tally = tally.Tally
pub type Ties = tally.Ties
pub type Pattern = pattern.Pattern
pub type Length = pattern.Length
pub type Spacing = pattern.Spacing
pub type Width = window.Width
pub type Mismatch = summary.Mismatch
pub type WindowMismatch = window.WindowMismatch
pub type Missing = tally.Missing
pub type Odds = tally.Odds

// These are only for claims.
pub type Series<T: Ordered> = series.Series<T>
pub type Reading<T: Ordered> = series.Reading<T>
