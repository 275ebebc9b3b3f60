// The ranges of the numbers that callers give.

// JavaScript's JSON reader would round a larger position.
pub const max_log_size = (1 << 53) - 1

pub type LogSize = Int where 0 <= it <= max_log_size

// A sample is drawn in memory and stored in one row.
pub const max_sample_size = 100_000

pub type SampleSize = Int where 0 <= it <= max_sample_size
