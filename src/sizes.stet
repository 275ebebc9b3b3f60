// The ranges of the numbers that callers give, and the length of a name.

// An account's, or a log's.
pub type Name = Text where 1 <= it.char_count() <= 100

// JavaScript's JSON reader would round a larger position.
pub const max_log_size = (1 << 53) - 1

pub type LogSize = Int where 0 <= it <= max_log_size

// A sample is drawn in memory and stored in one row.
pub const max_sample_size = 100_000

pub type SampleSize = Int where 0 <= it <= max_sample_size
pub type RequestedSize = Int where 1 <= it <= max_sample_size

// The confidence takes a step for each position and each entry that has to be caught.
pub const max_catch = 100

pub type Tampered = Int where 1 <= it <= max_log_size
pub type Catch = Int where 1 <= it <= max_catch

// From a minute to ten years.
pub type PeriodSeconds = Int where 60 <= it <= 10 * 366 * 24 * 60 * 60
