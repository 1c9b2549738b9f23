// What a program does, as values for proofs. The plain interpreter and the engine are each proved
// to follow this, and so they agree.
import ./buttons { Buttons }
import ./cartridge { Instruction, Program, register_count }
import ./core { Ending, Processor, Tone }
import ./memory { Memory }

// All that an instruction can read or change, apart from the counter.
pub spec data World {
  registers: [u16; register_count],
  tone: Tone,
  memory: Memory,
  buttons: Buttons,
}

pub spec fn World.of(processor: Processor, memory: Memory, buttons: Buttons) -> World {
  opaque

  claim every at in 0..register_count { result.registers[at] == processor.registers[at] }
  claim result.tone == processor.tone and result.memory == memory and result.buttons == buttons

  var registers = [u16(0); register_count]
  for at in 0..register_count { registers[at] = processor.registers[at] }
  World { registers, tone: processor.tone, memory, buttons }
}

// Any register past the game's own reads as 0, and ignores what's put in it.
pub spec fn World.get(self, register: u8) -> u16 {
  if register < register_count { @registers[register] } else { 0 }
}

pub spec fn World.put(self, register: u8, value: u16) -> World {
  var registers = @registers
  if register < register_count { registers[register] = value }
  World { ..self, registers }
}

pub spec fn World.after_store(self, address: u16, value: u16) -> World {
  World { ..self, memory: @memory.after_store(address, u8.wrap(value)) }
}

pub spec fn World.after_fill(self, to: u16, count: Int, value: u16) -> World {
  World { ..self, memory: @memory.after_fill(to, count, u8.wrap(value)) }
}

// A copy leaves its last byte in the register that carried it.
pub spec fn World.after_copy(self, from: u16, to: u16, count: Int, carrier: u8) -> World {
  memory = @memory.after_copy(from, to, count)
  World { ..self, memory }.put(carrier, memory.load(u16.wrap(from + count - 1)))
}

// `next` is the place of the instruction that follows this one.
pub spec fn World.after_instruction(self, instruction: Instruction, next: u16) -> World {
  opaque

  claim result.memory.follows(@memory)

  register = instruction.register
  (value, operand) = (@get(register), @get(instruction.base) +% instruction.offset)
  match instruction.operation {
    :set => @put(register, operand)
    :add => @put(register, value +% operand)
    :sub => @put(register, value -% operand)
    :mul => @put(register, value *% operand)
    :band => @put(register, value & operand)
    :bor => @put(register, value | operand)
    :bxor => @put(register, value ^ operand)
    :shl => @put(register, if operand < 16 { value <<% operand } else { 0 })
    :shr => @put(register, if operand < 16 { value >> operand } else { 0 })
    :load => @put(register, @memory.load(operand))
    :store => @after_store(operand, value)
    :call => @put(register, next)
    :input => @put(register, @buttons.bits)
    :tone => World { ..self, tone: Tone { hertz: operand, volume: u8.wrap(value) } }
    :jump | :jeq | :jne | :jlt | :jge | :wait | :save => self
  }
}

// This is for code that doesn't jump.
pub spec fn World.after_code(self, code: [Instruction]) -> World {
  opaque
  last = code.last() else return self
  @after_code(code[..code.size - 1]).after_instruction(last, 0)
}

pub spec fn World.destination(self, instruction: Instruction, next: u16) -> u16 {
  (value, operand) = (@get(instruction.register), @get(instruction.base) +% instruction.offset)
  match instruction.operation {
    :jump | :call => operand
    :jeq if value == operand => instruction.target
    :jne if value != operand => instruction.target
    :jlt if value < operand => instruction.target
    :jge if value >= operand => instruction.target
    else => next
  }
}

pub spec data Finish { world: World, counter: u16, ending: Ending }

// How the frame ends, from this instruction and with so many left to run. Whatever runs part of a
// frame is proved to leave this as it was.
pub spec fn World.finish(self, program: Program, counter: u16, fuel: Int) -> Finish {
  opaque

  decreases fuel

  // Every page that a frame changes is marked.
  claim result.world.memory.follows(@memory)

  if fuel <= 0 { return Finish { world: self, counter, ending: :out_of_time } }
  instruction = program.get(counter) else return Finish { world: self, counter, ending: :halted }
  next = counter +% 1
  match instruction.operation {
    :wait => Finish { world: self, counter: next, ending: :waited }
    :save => Finish { world: self, counter: next, ending: :asked_to_save }
    else => @after_instruction(instruction, next)
      .finish(program, @destination(instruction, next), fuel - 1)
  }
}
