// Times are readings of the caller's monotonic clock. They're Moments because C can't pass a
// MonotonicTime, and only their differences matter.

// The earliest time there is, since the subtraction stops at the end of the range.
pub const long_ago = Moment.epoch() - Duration.from_ms(Int.max_value())
