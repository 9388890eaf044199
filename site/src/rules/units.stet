// The rules count time in ticks and distance in millimeters from the finish line at Phnom Penh.
// Both are whole numbers, so a race comes out the same on every screen. A speed is in millimeters
// per tick.

pub const second = 100
pub const meter = 1000

pub const top_speed = 100

// The paddles take this long to come round. Pressing the key any faster is hammering.
pub const recovery = 30

pub const ring_radius = 1100

// This rounds up, so that a boat is only said to be 0 m from home once it's there.
pub fn whole_meters(distance: Int) -> Int { max(distance, 0).ceil_div(meter) }

expect [-50, 0, 1, 1000, 1001].map(whole_meters) == [0, 0, 1, 1, 2]
