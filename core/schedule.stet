// When a timer ticks.

import ./ticks { Ticks }

// `next_tick` is the first one that hasn't been reported.
pub data Schedule { next_tick: Ticks = 0 }
