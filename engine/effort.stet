// Roughly how long some work takes, counted in instructions that are run one at a time.
//
// An effort only decides which way a loop is run, and any value gives the same results. So its
// arithmetic wraps, and no game can make it panic.
pub type Effort = Int

pub inline fn add_effort(edit total: Effort, more: Effort) { total = total +% more }

// A fill or a copy in narrow.stet, whatever its size. It's taken from what that saves.
pub const unrolled_fill_effort = 3
pub const unrolled_copy_effort = 4
pub const narrow_bulk_effort = 10

// Running passes side by side: beginning and ending a run, and then the work of one group of lanes.
pub const wide_run_effort = 40
pub const wide_block_effort = 5
pub const wide_step_effort = 2
pub const wide_bulk_effort = 25

// Gathering the lanes that go to one target of a computed jump.
pub const jump_target_effort = 6

// Asking a pacer about a loop that then has too little left to be run side by side.
pub const wasted_plan_effort = 15

// Beginning a load whose addresses are close together. Each window of memory adds 1.
pub const close_load_effort = 2

// Beginning a load or a store whose lanes go to memory one by one.
pub const scattered_load_effort = 6
pub const scattered_store_effort = 2

// So many of those lanes then add 1. Loading is quicker if it doesn't skip the lanes not in use.
pub const picked_lanes_per_effort = 2
pub const unpicked_lanes_per_effort = 4

// Finding the lowest and highest address of an access that doesn't lie along a line.
pub const bounds_effort = 6

// Looking for stale loads: for each access, again for each store, and for each pair that's near.
pub const check_access_effort = 3
pub const check_store_effort = 3
pub const check_pair_effort = 1

// Making a store whose lanes are all in a row, and one lane's fill or copy.
pub const row_store_effort = 4
pub const lane_span_effort = 3
