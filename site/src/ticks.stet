// The world moves in whole ticks, so that a seed plays out the same way at any frame rate.

pub const per_second = 20
pub const seconds: F32 = 0.05

pub fn to_seconds(count: Int) -> F32 { F32(count) * seconds }

pub fn whole_seconds(count: Int) -> Int { count / per_second }
