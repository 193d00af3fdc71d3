// A time on the host's clock, or a length of time, in whatever unit the host counts.
pub type Ticks = Int where it >= 0
