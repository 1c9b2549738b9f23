// Decides which loops to run side by side, by trying each and keeping count of what that gains.
// These choices only change how long a frame takes.
import ../console/cartridge { register_count }
import ../console/core { instructions_per_frame }
import ./blocks { Test }
import ./effort { Effort, wasted_plan_effort }
import ./forecast { Forecast, full_rate }
import ./narrow { Fuel, State }
import ./rows { LaneCount, lane_count }
import ./wide

// It isn't worth running fewer passes side by side, or ones that take less than this one at a time.
const fewest_passes = 4
const least_effort = 100

// A loop can lose this much of what it has gained before it's rested.
const max_credit = 2000

// Once all of a frame's loops have lost this much between them, no more are tried in that frame.
const worst_frame_loss = instructions_per_frame

// In passes. Each rest is longer than the last, so a loop that never gains soon costs little.
const first_rest = 37
const longest_rest = 20_011

type Credit = Int where 0 <= it <= max_credit
type PassLength = Fuel where it >= 1

pub type Pacer {
  pub readonly forecast: Forecast = Forecast.still(),
  pass_length: PassLength = 1,
  stage: Stage = :new,
  last_gap: u16? = none,
  last_passes: LaneCount = 0,
  credit: Credit = 0,
  rest: u16 = first_rest,
}

// One pass is watched, to see what it adds to each register.
type Stage = new | watching(Mark) | ready

data Mark { registers: [u16; register_count], frame: Int, fuel: Fuel, saved: Effort }

pub type Plan =
  // Run this many passes one at a time, after the present one, before asking again.
  | wait(u16)
  | run(LaneCount)

pub fn Pacer.new() -> Pacer { Pacer {} }

// This is asked at the top of the loop. `test` is the one at its bottom, if it has one.
pub inline fn Pacer.plan(edit self, frame: Int, state: State, test: Test?) -> Plan {
  if state.saved < -worst_frame_loss { return :wait(lane_count) }
  if @stage is not :ready and @watch(frame, state) is some(wait) { return :wait(wait) }
  var passes = if test is some(found) { @passes_left(found, state) } else { lane_count }
  if passes * @pass_length > state.fuel { passes = state.fuel / @pass_length }
  if passes >= fewest_passes and @forecast.effort_of(passes * @pass_length) >= least_effort {
    return :run(passes)
  }

  :wait(max(@score(-wasted_plan_effort), u16(max(passes - 1, 0))))
}

// An inner loop mostly has as far to go as it did last time.
inline fn Pacer.passes_left(edit self, test: Test, state: State) -> LaneCount {
  gap = state.get(test.base) -% state.get(test.register)
  if @last_gap != gap {
    (@last_gap, @last_passes) = (gap, wide.passes_left(test, @forecast, state))
  }

  @last_passes
}

// Returns the passes to wait, or none once there's a forecast.
fn Pacer.watch(edit self, frame: Int, state: State) -> u16? {
  var registers = [u16(0); register_count]
  for register in 0..register_count { registers[register] = state.get(u8(register)) }
  :watching(mark) = @stage else {
    @stage = :watching(Mark { registers, frame, fuel: state.fuel, saved: state.saved })
    return 0
  }

  // A pass that takes in the end of a frame can't be run side by side.
  if mark.frame != frame { return @start_rest() }
  length = PassLength.of(mark.fuel - state.fuel) else return @start_rest()

  // What the pass's own loops lost isn't counted, or a hopeless try would seem to be keeping up.
  taken = (length -% (state.saved -% mark.saved)).clamp(0, length)
  var steps = [u16(0); register_count]
  for register in 0..register_count {
    steps[register] = registers[register] -% mark.registers[register]
  }

  @forecast = Forecast.new(steps, rate: (taken *% full_rate) / length)
  (@pass_length, @stage, @last_gap) = (length, :ready, none)
  none
}

// Takes what a try gained, and returns the passes to wait before the next.
pub inline fn Pacer.score(edit self, gain: Effort) -> u16 {
  @credit = Credit.of(min(@credit +% gain, max_credit)) else return @start_rest()
  if @credit == max_credit { @rest = first_rest }
  0
}

fn Pacer.start_rest(edit self) -> u16 {
  (@stage, @credit) = (:new, 0)
  replace(edit @rest, u16(min(2 * Int(@rest) + 1, longest_rest)))
}
