// The range of the manager's clock, and of the times that are worked out from it. All of them are
// in microseconds.

// The clock stops here, after about 36,000 years. No Span is longer.
pub const end_of_time = 1 << 60

// Later than any time that the clock can reach. An estimate stops here.
pub const too_long = 2 * end_of_time

// Stands for a timer that isn't set, and for a deadline or a limit that isn't there.
pub const infinity = Int.max_value()

// A Span as a number, such as a time on the clock or the length of a gap.
pub type Micros = Int where 0 <= it <= end_of_time

// A sum of two of those, or an estimate of how long something takes.
pub type Time = Int where 0 <= it <= too_long

// When a plan is due, which can lie beyond the end of time.
pub type Due = Int where 0 <= it <= end_of_time + too_long
