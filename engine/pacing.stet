// Decides which loops to run side by side, by trying each and keeping count of what that gains.
// These choices only change how long a frame takes.
import ../console/cartridge { register_count }
import ./blocks { Test }
import ./narrow { State }
import ./rows { LaneCount, lane_count }
import ./wide { Forecast }

// A loop can lose this much of what it has gained before it's rested.
const max_credit = 2000

// In passes. Each rest is longer than the last, so a loop that never gains soon costs little.
const first_rest = 37
const longest_rest = 20_011

pub type Pacer {
  pub readonly forecast: Forecast = Forecast {},
  pass_length: Int = 1,
  stage: Stage = :new,
  last_gap: u16? = none,
  last_passes: LaneCount = 0,
  credit: Int = 0,
  rest: u16 = first_rest,
}

// One pass is watched, to see what it adds to each register.
type Stage = new | watching(Mark) | ready

data Mark { registers: [u16; register_count], frame: Int, fuel: Int, saved: Int }

pub type Plan =
  // Run this many passes one at a time, after the present one, before asking again.
  | wait(u16)
  | run(LaneCount)

pub fn Pacer.new() -> Pacer { Pacer {} }

// This is asked at the top of the loop. `test` is the one at its bottom, if it has one.
pub inline fn Pacer.plan(edit self, frame: Int, state: State, test: Test?) -> Plan {
  if @stage is not :ready and @watch(frame, state) is some(wait) { return :wait(wait) }
  var passes = if test is some(found) { @passes_left(found, state) } else { lane_count }
  if passes * @pass_length > state.fuel { passes = state.fuel / @pass_length }
  if passes >= 4 and passes * @pass_length * @forecast.rate >= 100 * 256 { return :run(passes) }
  :wait(max(@score(-15), u16(max(passes - 1, 0))))
}

// An inner loop mostly has as far to go as it did last time.
inline fn Pacer.passes_left(edit self, test: Test, state: State) -> LaneCount {
  gap = state.get(test.base) -% state.get(test.register)
  if @last_gap != gap {
    (@last_gap, @last_passes) = (gap, wide.passes_left(test, @forecast, state))
  }

  @last_passes
}

// Returns the passes to wait, or none once there's a forecast.
fn Pacer.watch(edit self, frame: Int, state: State) -> u16? {
  var registers = [u16(0); register_count]
  for register in 0..register_count { registers[register] = state.get(u8(register)) }
  :watching(mark) = @stage else {
    @stage = :watching(Mark { registers, frame, fuel: state.fuel, saved: state.saved })
    return 0
  }

  // A pass that takes in the end of a frame can't be run side by side.
  if mark.frame != frame { return @start_rest() }
  length = mark.fuel - state.fuel
  var forecast = Forecast { rate: max(length - (state.saved - mark.saved), 0) * 256 / length }
  for register in 0..register_count {
    forecast.steps[register] = registers[register] -% mark.registers[register]
    if forecast.steps[register] != 0 { forecast.moving |= u16(1) << register }
  }

  (@forecast, @pass_length, @stage, @last_gap) = (forecast, length, :ready, none)
  none
}

// Takes what a try gained, and returns the passes to wait before the next.
pub inline fn Pacer.score(edit self, gain: Int) -> u16 {
  @credit = min(@credit + gain, max_credit)
  if @credit == max_credit { @rest = first_rest }
  if @credit < 0 { @start_rest() } else { 0 }
}

fn Pacer.start_rest(edit self) -> u16 {
  (@stage, @credit) = (:new, 0)
  replace(edit @rest, u16(min(2 * Int(@rest) + 1, longest_rest)))
}
