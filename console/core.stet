// The processor and its memory: everything that decides what a game does next. A core has no
// speaker and nowhere to save, so running one has no effect on anything else.
import ../engine/engine { Engine }
import ./buttons { Buttons }
import ./cartridge { Cartridge, Program, register_count, zero_register }
import ./memory { Memory, PageCount, PageFlags, packed_size, screen_start }
import ./world { Finish, World }

// A frame ends after this many instructions even if the game hasn't asked it to.
pub const instructions_per_frame = 20_000

// What the game wants the speaker to play. It's silent if either number is 0.
pub data Tone { hertz: u16 = 0, volume: u8 = 0 }

pub data Processor {
  registers: [u16; register_count + 1] = [0; register_count + 1],
  counter: u16 = 0,
  tone: Tone = Tone {},
} where registers[zero_register] == 0

pub type Core {
  pub readonly program: Frozen<Program>,
  pub readonly processor: Processor,
  pub readonly memory: Memory,
}

// Why a frame ended. A game halts for good when it runs or jumps past its last instruction.
pub type Ending = waited | asked_to_save | out_of_time | halted

pub fn Core.new(take cartridge: Cartridge) -> Core {
  Core { program: cartridge.program, processor: Processor {}, memory: cartridge.memory }
}

pub fn Core.picture(self) -> [u8] { @memory.bytes.value[screen_start..] }

// The byte in which the game keeps its mode. Without an address, the whole game is scene 0.
pub fn Core.scene(self, address: u16?) -> u8 { @memory.load(address else return 0) }

// Runs the game for one frame. Afterward `memory.written` has the pages that this frame wrote.
pub fn Core.run_frame(edit self, buttons: Buttons) -> Ending {
  claim @memory.matches_outside(old @memory, @memory.written)

  @memory.forget_writes()
  @processor.run(@program.value, edit @memory, buttons, instructions_per_frame)
}

// Does just what `run_frame` does, but faster.
pub fn Core.run_frame_on(edit self, edit engine: Engine, buttons: Buttons) -> Ending {
  proved require engine.is_for(@program.value)

  claim engine.is_for(@program.value) and @is_near(old self, @memory.written)
  claim identical(self, after_frame(old self, buttons)) and result == ending_of(old self, buttons)

  @memory.forget_writes()
  engine.run(edit @processor, @program.value, edit @memory, buttons)
}

// These two are `run_frame` in forms that a claim can call.
pub fn after_frame(take core: Core, buttons: Buttons) -> Core {
  _ = core.run_frame(buttons)
  core
}

pub fn ending_of(take core: Core, buttons: Buttons) -> Ending { core.run_frame(buttons) }

pub spec fn after_frames(core: Core, buttons: Buttons, frames: Int) -> Core {
  if frames <= 0 {
    core
  } else {
    after_frame(after_frames(core, buttons, frames - 1), buttons)
  }
}

pub spec fn after_recording(core: Core, recording: [Buttons], frames: Int) -> Core {
  require 0 <= frames <= recording.size

  if frames == 0 {
    core
  } else {
    after_frame(after_recording(core, recording, frames - 1), recording[frames - 1])
  }
}

// A core that plays the frame that was guessed is one frame closer to the same future.
pub proof fn right_guess(core: Core, buttons: Buttons, frames: Size) {
  claim identical(
    after_frames(after_frame(core, buttons), buttons, frames),
    after_frames(core, buttons, frames + 1),
  )

  if frames > 0 { right_guess(core, buttons, frames - 1) }
}

// Makes this equal to `source`, given that they run the same program and that only the suspect
// pages can differ. Returns how many pages it copied.
pub fn Core.resync(edit self, source: Core, suspect: PageFlags) -> PageCount {
  @processor = source.processor
  @memory.resync(source.memory, suspect)
}

// Whether the two will do the same from here on. They may differ in which pages are marked.
pub spec fn Core.is_like(self, other: Core) -> Bool {
  identical(@program, other.program)
    and @processor == other.processor
    and @memory.bytes == other.memory.bytes
}

// Whether the two run the same program, and only differ in these pages and in their processors.
pub spec fn Core.is_near(self, other: Core, pages: PageFlags) -> Bool {
  identical(@program, other.program) and @memory.matches_outside(other.memory, pages)
}

// Puts this where another core was. `packed` has that core's copies of the `written` pages.
pub fn Core.restore(edit self, processor: Processor, written: PageFlags, packed: [u8]) {
  proved require packed_size(written) <= packed.size
  claim @is_near(old self, written) and @memory.written == written and @processor == processor
  claim every other: Core {
    if other.is_near(old self, written) and other.memory.is_packed_in(written, packed) {
      @memory.bytes == other.memory.bytes
    }
  }

  @processor = processor
  @memory.import_written(written, packed)
}

// The plain interpreter, which says what each instruction means. It runs at most `limit` of them.
pub fn Processor.run(
  edit self,
  program: Program,
  edit memory: Memory,
  buttons: Buttons,
  limit: Size,
) -> Ending {
  spec start = World.of(old self, old memory, buttons)

  claim memory.follows(old memory)
  claim every more in 0..=instructions_per_frame {
    world = World.of(self, memory, buttons)
    start.finish(program, old @counter, limit + more)
      == if result is :out_of_time {
        world.finish(program, @counter, more)
      } else {
        Finish { world, counter: @counter, ending: result }
      }
  }

  var counter = @counter, ending = Ending.out_of_time
  for done in 0..limit {
    spec world = World.of(self, memory, buttons)

    invariant memory.follows(old memory) and ending is :out_of_time
    invariant every more in 0..=instructions_per_frame {
      start.finish(program, old @counter, limit + more)
        == world.finish(program, counter, limit + more - done)
    }

    spec before = World.of(self, memory, buttons)
    instruction = program.get(counter) else {
      ending = :halted
      break
    }

    counter += 1
    spec next = counter
    operand = @registers[instruction.base] +% instruction.offset
    edit register = @registers[instruction.register]
    match instruction.operation {
      :set => register = operand
      :add => register = register +% operand
      :sub => register = register -% operand
      :mul => register = register *% operand
      :band => register &= operand
      :bor => register |= operand
      :bxor => register ^= operand
      :shl => register = if operand < 16 { register <<% operand } else { 0 }
      :shr => register = if operand < 16 { register >> operand } else { 0 }
      :load => register = memory.bytes.value[operand]
      :store => memory.store(operand, u8.wrap(register))
      :jump => counter = operand
      :call => (register, counter) = (counter, operand)
      :jeq => if register == operand { counter = instruction.target }
      :jne => if register != operand { counter = instruction.target }
      :jlt => if register < operand { counter = instruction.target }
      :jge => if register >= operand { counter = instruction.target }
      :input => register = buttons.bits
      :tone => @tone = Tone { hertz: operand, volume: u8.wrap(register) }
      :wait => {
        ending = :waited
        break
      }
      :save => {
        ending = :asked_to_save
        break
      }
    }

    prove World.of(self, memory, buttons) == before.after_instruction(instruction, next) by {
      cases instruction.operation
    }

    prove counter == before.destination(instruction, next)
  }

  @counter = counter
  ending
}
