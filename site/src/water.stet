// The units that the rules measure water in. A pressure is always an F64 "head": the height in
// meters of the column of water that it would hold up.

// A flow is in whole liters an hour, so that the volume that a timer moves is exact.
pub const max_flow = 500_000
pub type Flow = Int where 0 <= it <= max_flow

pub const liters_a_cubic_meter = 1000
pub const meters_a_bar = 10.197
