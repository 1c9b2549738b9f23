// Rewrites straight-line code as steps, each of which does the work of one or more instructions.
part proofs/steps

import ../console/cartridge { Base, Instruction, Operation, Register, zero_register }
import ../console/core { Tone }
import ../console/world { World }

// The engine keeps each register in a slot. The game's own are followed by the one that's always 0,
// and then one that nothing reads. The rest are unused.
pub const slot_count = 32
pub const spare_register = zero_register + 1

pub type Slot = u8 where it < slot_count

// Most steps work out something from `first`, `second` and `offset`, and put it in `register`.
pub data Operands {
  register: Register,
  first: Base = zero_register,
  second: Base = zero_register,
  offset: u16 = 0,
}

pub type Shift = u8 where it < 16

// Stands for (((source + before) >> shift) & mask) * factor + plus + after. That covers most of the
// arithmetic that finds a tile or a pixel.
pub data Field {
  register: Register,
  source: Base,
  plus: Base = zero_register,
  shift: Shift = 0,
  before: u16 = 0,
  mask: u16 = 0xffff,
  factor: u16 = 1,
  after: u16 = 0,
}

pub type Binary = mul | band | bor | bxor | shl | shr

// A shorter run is as quick without a step of its own, and a longer one is cut up.
pub type RunSize = u8 where it >= 3

pub type Step =
  // first + second + offset
  | sum(Operands)
  // The byte at first + offset.
  | load(Operands)
  // Stores `register` at first + offset.
  | store(Operands)
  | field(Field)
  // The byte at the field's value.
  | lookup(Field)
  // Combines first with second + offset.
  | binary(Binary, Operands)
  // So many stores, at rising addresses.
  | fill(Operands, RunSize)
  // So many pairs of a load and a store of the same register, at rising addresses.
  | copy_run(Operands, Operands, RunSize)
  | input(Register)
  // Plays first + offset hertz, with the volume in `register`.
  | tone(Operands)

pub spec fn Operands.total_in(self, world: World) -> u16 {
  world.get(@first) +% world.get(@second) +% @offset
}

pub spec fn Field.value_in(self, world: World) -> u16 {
  @value(world.get(@source), world.get(@plus))
}

pub spec fn after_step(world: World, step: Step) -> World {
  opaque
  match step {
    :sum(a) => world.put(a.register, a.total_in(world))
    :load(a) => world.put(a.register, world.memory.load(world.get(a.first) +% a.offset))
    :store(a) => world.after_store(world.get(a.first) +% a.offset, world.get(a.register))
    :field(a) => world.put(a.register, a.value_in(world))
    :lookup(a) => world.put(a.register, world.memory.load(a.value_in(world)))
    :binary(binary, a) => {
      world.put(a.register, binary.value(world.get(a.first), world.get(a.second) +% a.offset))
    }
    :fill(to, count) => world.after_fill(to.total_in(world), count, world.get(to.register))
    :copy_run(from, to, count) => {
      world.after_copy(from.total_in(world), to.total_in(world), count, from.register)
    }
    :input(register) => world.put(register, world.buttons.bits)
    :tone(a) => {
      World {
        ..world,
        tone: Tone { hertz: a.total_in(world), volume: u8.wrap(world.get(a.register)) },
      }
    }
  }
}

pub spec fn after_steps(world: World, steps: [Step]) -> World {
  opaque
  last = steps.last() else return world
  after_step(after_steps(world, steps[..steps.size - 1]), last)
}

// Whether it neither jumps nor ends the frame.
pub fn is_straight(operation: Operation) -> Bool {
  operation is not (:jump | :call | :jeq | :jne | :jlt | :jge | :wait | :save)
}

pub spec fn are_straight(code: [Instruction]) -> Bool {
  every instruction in code { is_straight(instruction.operation) }
}

pub fn steps_of(instructions: [Instruction]) -> List<Step> {
  proved require are_straight(instructions)

  claim result.size <= instructions.size
  claim every world: World { after_steps(world, result) == world.after_code(instructions) }

  var steps = List<Step>(), at = 0
  while at < instructions.size {
    invariant steps.size <= at <= instructions.size
    invariant every world: World {
      after_steps(world, steps) == world.after_code(instructions[..at])
    }

    (step, size) = run_at_start(instructions[at..]) else (step_of(instructions[at]), 1)
    prove every world: World {
      after_step(after_steps(world, steps), step) == world.after_code(instructions[..at + size])
    } by {
      code_in_parts(world, instructions, at, at + size)
    }

    at += size
    if steps.last() is some(previous) and merged(previous, step) is some(both) {
      steps[steps.size - 1] = both
    } else {
      steps.push(step)
    }
  }

  steps
}

// Returns the step for an unrolled fill or copy, and how many instructions that covers.
fn run_at_start(instructions: [Instruction]) -> (Step, Int)? {
  proved require are_straight(instructions)

  claim if result is some((step, size)) {
    1 <= size <= instructions.size and is_simple(step) and every world: World {
      after_step(world, step) == world.after_code(instructions[..size])
    }
  }

  [first, second, ..] = instructions else return none
  match (step_of(first), step_of(second)) {
    (:store(to), _) => {
      count = try RunSize.of(repeats(instructions, period: 1))
      prove every world: World {
        after_step(world, :fill(to, count)) == world.after_code(instructions[..count])
      } by {
        stores_are_a_fill(world, instructions, count)
      }

      (Step.fill(to, count), Int(count))
    }
    (:load(from), :store(to)) if from.register == to.register => {
      if from.register == from.first or to.register == to.first { return none }
      count = try RunSize.of(repeats(instructions, period: 2))
      prove every world: World {
        after_step(world, :copy_run(from, to, count)) == world.after_code(instructions[..2 * count])
      } by {
        pairs_are_a_copy(world, instructions, count)
      }

      (Step.copy_run(from, to, count), 2 * Int(count))
    }
    else => none
  }
}

spec fn is_rising(code: [Instruction], period: Int, end: Int) -> Bool {
  require period >= 0, end <= code.size

  every at in period..end {
    code[at] == Instruction { ..code[at - period], offset: code[at - period].offset +% 1 }
  }
}

// Counts how often the first `period` instructions come in a row, with offsets that rise by 1.
fn repeats(instructions: [Instruction], period: Size) -> u8 {
  require 1 <= period <= 2, instructions.size >= 2
  claim result * period <= instructions.size and is_rising(instructions, period, result * period)

  var at = period
  while at < min(instructions.size, 255 * period) {
    earlier = instructions[at - period]
    if instructions[at] != (Instruction { ..earlier, offset: earlier.offset +% 1 }) { break }
    at += 1
  }

  u8(at / period)
}

fn step_of(instruction: Instruction) -> Step {
  proved require is_straight(instruction.operation)

  claim is_simple(result)
  claim every world: World {
    after_step(world, result) == world.after_instruction(instruction, 0)
  }

  Instruction { operation, register, base, offset, .. } = instruction
  operand = Operands { register, first: base, offset }
  both = Operands { register, first: register, second: base, offset }
  whole = Field { register, source: register }
  is_constant = base == zero_register
  match operation {
    :set => :sum(operand)
    :add => :sum(both)
    :sub if is_constant => :sum(Operands { ..both, offset: 0 -% offset })
    :sub => :field(Field { register, source: base, before: offset, factor: 0xffff, plus: register })
    :mul if is_constant => :field(Field { ..whole, factor: offset })
    :band if is_constant => :field(Field { ..whole, mask: offset })
    :shl if is_constant and offset < 16 => :field(Field { ..whole, factor: u16(1) << offset })
    :shr if is_constant and offset < 16 => :field(Field { ..whole, shift: u8(offset) })
    :mul => :binary(:mul, both)
    :band => :binary(:band, both)
    :bor => :binary(:bor, both)
    :bxor => :binary(:bxor, both)
    :shl => :binary(:shl, both)
    :shr => :binary(:shr, both)
    :load => :load(operand)
    :store => :store(operand)
    :input => :input(register)
    :tone => :tone(operand)
    :jump | :call | :jeq | :jne | :jlt | :jge | :wait | :save => panic("that ends a block")
  }
}

// Whether it's as `step_of` or `run_at_start` made it, and hasn't been merged with another.
spec fn is_simple(step: Step) -> Bool {
  :field(a) = step else return true
  is_scaling = a.shift == 0 and a.mask == 0xffff
  a.after == 0 and (a.plus != zero_register or (a.before == 0 and (is_scaling or a.factor == 1)))
}

spec fn does_both(both: Step?, first: Step, second: Step) -> Bool {
  if both is some(step) {
    every world: World {
      after_step(world, step) == after_step(after_step(world, first), second)
    }
  }
}

// Returns one step that does both, if there is one.
fn merged(previous: Step, next: Step) -> Step? {
  proved require is_simple(next)

  claim does_both(result, previous, next)

  match previous {
    :sum(sum) => after_sum(sum, next)
    :field(field) => after_field(field, next)
    else => none
  }
}

fn after_sum(sum: Operands, next: Step) -> Step? {
  proved require is_simple(next)

  claim does_both(result, :sum(sum), next)

  register = sum.register
  has_one_term = sum.second == zero_register
  match next {
    :sum(more) if more.continues(register) and (has_one_term or more.second == zero_register) => {
      second = if has_one_term { more.second } else { sum.second }
      :sum(Operands { ..sum, second, offset: sum.offset +% more.offset })
    }
    :load(address) if address.continues(register) => {
      offset = sum.offset +% address.offset
      if has_one_term {
        :load(Operands { ..sum, offset })
      } else {
        :lookup(Field { register, source: sum.first, plus: sum.second, after: offset })
      }
    }
    :binary(binary, more) if more.continues(register) and has_one_term and sum.offset == 0 => {
      :binary(binary, Operands { ..more, first: sum.first })
    }
    :field(field) if field.continues(register) and has_one_term => {
      :field(Field { ..field, source: sum.first, before: sum.offset })
    }
    :field(field) if field.subtracts_from(register) and has_one_term => {
      :field(Field { ..field, plus: sum.first, after: sum.offset })
    }
    else => none
  }
}

fn after_field(field: Field, next: Step) -> Step? {
  proved require is_simple(next)

  claim does_both(result, :field(field), next)

  register = field.register
  has_no_plus = field.plus == zero_register
  match next {
    :sum(more) if more.continues(register) and (has_no_plus or more.second == zero_register) => {
      plus = if has_no_plus { more.second } else { field.plus }
      :field(Field { ..field, plus, after: field.after +% more.offset })
    }
    :load(address) if address.continues(register) => {
      :lookup(Field { ..field, after: field.after +% address.offset })
    }
    :field(more) if more.continues(register) and has_no_plus => :field(try field.then(more))
    else => none
  }
}

// Follows a field that has no `plus` with a shift, a mask or a factor.
fn Field.then(self, more: Field) -> Field? {
  proved require is_simple(:field(more)) and more.plus == zero_register

  claim if result is some(both) {
    every source: u16 { both.value(source, 0) == more.value(@value(source, 0), 0) }
  }

  if more.shift == 0 and more.mask == 0xffff {
    return Field { ..self, factor: @factor *% more.factor, after: @after *% more.factor }
  }

  if @factor != 1 or @after != 0 { return none }
  shift = try Shift.of(@shift + more.shift)
  Field { ..self, shift, mask: (@mask >> more.shift) & more.mask }
}

// Whether this replaces the register, and reads it just once, as its first operand.
fn Operands.continues(self, register: Slot) -> Bool {
  @register == register and @first == register and @second != register
}

fn Field.continues(self, register: Slot) -> Bool {
  @register == register and @source == register and @plus == zero_register
}

fn Field.subtracts_from(self, register: Slot) -> Bool {
  @register == register and @plus == register and @source != register
}

pub inline fn Field.value(self, source: u16, plus: u16) -> u16 {
  ((((source +% @before) >> @shift) & @mask) *% @factor) +% plus +% @after
}

pub inline fn Binary.value(self, left: u16, right: u16) -> u16 {
  match self {
    :mul => left *% right
    :band => left & right
    :bor => left | right
    :bxor => left ^ right
    :shl => if right < 16 { left <<% right } else { 0 }
    :shr => if right < 16 { left >> right } else { 0 }
  }
}
