// Roughly how long some work takes, counted in instructions that are run one at a time.
//
// An effort only decides which way a loop is run, and any value gives the same results. So its
// arithmetic wraps, and no game can make it panic.
pub type Effort = Int

pub inline fn add_effort(edit total: Effort, more: Effort) { total = total +% more }
