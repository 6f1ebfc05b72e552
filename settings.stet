// What a table is made with, which is the same for everyone in it and never changes.

import ./subscriber { Percent, TickMs }

// `levels` has the warnings in order, and then 100.
pub data Settings { tick_ms: TickMs, levels: List<Percent> }
