// The times that a log can hold.

// A scan lasts for its millisecond, and this is the last one that ends within the year 9999.
pub const max_time = 253_402_300_799_998

// Milliseconds since 1970, in UTC.
pub type Time = Int where 0 <= it <= max_time
