// What one pass of a loop was seen to do, from which the lanes guess at the passes to come.
import ../console/cartridge { register_count }
import ./blocks { RegisterSet }
import ./effort { Effort }
import ./steps { Slot }

// The rate of instructions that take their ordinary time.
pub const full_rate = 256

// What a pass is expected to add to each register, and what its instructions cost one at a time.
pub type Forecast {
  pub readonly steps: [u16; register_count] = [0; register_count],
  pub readonly moving: RegisterSet = 0,

  // It's less than the full rate if the pass has fills or loops of its own that are already quick.
  pub readonly rate: Int = full_rate,
}
  // A wrong step is only caught if its register is listed as moving.
  claim every register, step in @steps { step == 0 or has_bit(@moving, register) }

pub fn Forecast.still() -> Forecast { Forecast {} }

pub fn Forecast.new(steps: [u16; register_count], rate: Int) -> Forecast {
  var moving = RegisterSet(0)
  for register, step in steps {
    if step != 0 { moving |= u16(1) << register }
  }

  Forecast { steps, moving, rate }
}

pub inline fn Forecast.step(self, register: Slot) -> u16 { @steps.get(register) else 0 }

// How long so many of the loop's instructions take, one pass at a time.
pub inline fn Forecast.effort_of(self, instructions: Int) -> Effort {
  (instructions *% @rate) / full_rate
}
