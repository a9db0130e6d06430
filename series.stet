// The places that a caller gives to a summary or a window.

// A caller's value, as a summary or a window keeps it.
//
// A caller's release proves this package's claims again, for its own type of value. A list or a
// Frozen would bring its size limits and its way of comparing into each of those proofs, and some
// would fail. Inside a record, the prover treats every type alike, and it costs nothing at run
// time.
pub data Reading<T: Ordered> { value: T }

Reading is Ordered

// Places in the order that they came, with none for each gap.
pub spec data Series<T: Ordered> { items: List<Reading<T>?> }

// The place that a value takes in a series. A NaN is a gap.
pub spec fn as_place<T: Ordered>(value: T) -> Reading<T>? {
  reading = Reading { value }
  if reading == reading { some(reading) } else { none }
}

// Whether each reading of a series is equal to itself, as any value but a NaN is.
pub spec fn has_no_nan<T: Ordered + Exact>(series: [T?]) -> Bool {
  every place in series {
    if place is some(value) { value == value }
  }
}
