// The warehouse's clock, which counts whole ticks.

pub const ticks_per_second = 30

pub type Tick = Int
