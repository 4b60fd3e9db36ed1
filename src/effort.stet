// Limits the work that goes into making one example small.

// Counts down in trials. A copy is spent separately, so work that's done on one is free.
pub type Effort { left: Size }

pub fn Effort.new(trials: Size) -> Effort { Effort { left: trials } }
pub fn Effort.is_spent(self) -> Bool { @left == 0 }

// Work that has begun is finished, so it may take more than was left.
pub fn Effort.spend(edit self, trials: Int) { @left -= min(trials, @left) }
