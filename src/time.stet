// Times are readings of the caller's monotonic clock. They're Moments because C can't pass a
// MonotonicTime, and only their differences matter.

// The earliest time there is, since the subtraction stops at the end of the range.
pub const long_ago = Moment.epoch() - Duration.from_ms(Int.max_value())

// The stretch between two endings of races, numbered by how many have ended before it. Eras put
// beginnings, dials and wins in order. The clock can't, since it may tie or step back.
pub type Era = distinct Int
