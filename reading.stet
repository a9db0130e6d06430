// A caller's value, as a summary or a window keeps it.

// A caller's release proves this package's claims again, for its own type of value. A list or a
// Frozen would bring its size limits and its way of comparing into each of those proofs, and some
// would fail. Inside a record, the prover treats every type alike, and it costs nothing at run
// time.
pub data Reading<T: Ordered> { value: T }

Reading is Ordered
