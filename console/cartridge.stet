// A game: its program, and what memory holds when the console is switched on.
import ./memory { Memory }

pub const register_count = 16

// One more register follows the game's own. Nothing can write it, so it's always 0, and a constant
// operand takes the same path through the processor as any other.
pub const zero_register = register_count

// The program counter has 16 bits, and has to be able to point just past the last instruction.
pub const max_instructions = 0xffff

pub type Register = u8 where it < register_count
pub type Base = u8 where it <= zero_register

// GAMES.md says what each of these does.
pub type Operation =
  | set
  | add
  | sub
  | mul
  | band
  | bor
  | bxor
  | shl
  | shr
  | load
  | store
  | jump
  | call
  | jeq
  | jne
  | jlt
  | jge
  | input
  | tone
  | wait
  | save

// The operand is the register `base` plus `offset`. Only a conditional jump has a target.
pub data Instruction {
  operation: Operation,
  register: Register = 0,
  base: Base = zero_register,
  offset: u16 = 0,
  target: u16 = 0,
}

pub type Program = List<Instruction> where it.size <= max_instructions

// The program is read-only and outside memory, so every copy of a console shares it.
pub type Cartridge { internal program: Frozen<Program>, internal memory: Memory }
