// One simulated airliner's landing gear. It advances a millisecond at a time, and only when asked.

// One request may simulate up to a minute, so that it can't keep other callers waiting.
pub type RunMs = Int where 0 <= it <= 60_000

pub type Rig { pub readonly time_ms: Int = 0 }

pub fn Rig.new() -> Rig { Rig {} }

pub fn Rig.run(edit self, ms: RunMs) { @time_ms += ms }
