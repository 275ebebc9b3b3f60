// The ranges of the numbers that callers give.

// JavaScript's JSON reader would round a larger position.
pub const max_log_size = (1 << 53) - 1

pub type LogSize = Int where 0 <= it <= max_log_size
