// Rewrites straight-line code as steps, each of which does the work of one or more instructions.
import ../console/cartridge { Instruction, zero_register }

// The game's registers are followed by the one that's always 0, and then one that nothing reads.
pub const register_count = 32
pub const spare_register = zero_register + 1

pub type Register = u8 where it < register_count

// Most steps work out something from `first`, `second` and `offset`, and put it in `register`.
pub data Operands {
  register: Register,
  first: Register = zero_register,
  second: Register = zero_register,
  offset: u16 = 0,
}

pub type Shift = u8 where it < 16

// Stands for (((source + before) >> shift) & mask) * factor + plus + after. That covers most of the
// arithmetic that finds a tile or a pixel.
pub data Field {
  register: Register,
  source: Register,
  plus: Register = zero_register,
  shift: Shift = 0,
  before: u16 = 0,
  mask: u16 = 0xffff,
  factor: u16 = 1,
  after: u16 = 0,
}

pub type Binary = mul | band | bor | bxor | shl | shr

// A shorter run is as quick without a step of its own, and a longer one is cut up.
pub type RunSize = u8 where it >= 3

pub type Step =
  // first + second + offset
  | sum(Operands)
  // The byte at first + offset.
  | load(Operands)
  // Stores `register` at first + offset.
  | store(Operands)
  | field(Field)
  // The byte at the field's value.
  | lookup(Field)
  // Combines first with second + offset.
  | binary(Binary, Operands)
  // So many stores, at rising addresses.
  | fill(Operands, RunSize)
  // So many pairs of a load and a store of the same register, at rising addresses.
  | copy_run(Operands, Operands, RunSize)
  | input(Register)
  // Plays first + offset hertz, with the volume in `register`.
  | tone(Operands)

// None of the instructions may jump or end the frame.
pub fn steps_of(instructions: [Instruction]) -> List<Step> {
  var steps = List<Step>(), at = 0
  while at < instructions.size {
    (step, size) = run_at_start(instructions[at..]) else (step_of(instructions[at]), 1)
    at += size
    if steps.last() is some(previous) and merged(previous, step) is some(both) {
      steps[steps.size - 1] = both
    } else {
      steps.push(step)
    }
  }

  steps
}

// Returns the step for an unrolled fill or copy, and how many instructions that covers.
fn run_at_start(instructions: [Instruction]) -> (Step, Int)? {
  [first, second, ..] = instructions else return none
  match (step_of(first), step_of(second)) {
    (:store(to), _) => {
      count = try RunSize.of(repeats(instructions, period: 1))
      (Step.fill(to, count), Int(count))
    }
    (:load(from), :store(to)) if from.register == to.register => {
      if from.register == from.first or to.register == to.first { return none }
      count = try RunSize.of(repeats(instructions, period: 2))
      (Step.copy_run(from, to, count), 2 * Int(count))
    }
    else => none
  }
}

// Counts how often the first `period` instructions come in a row, with offsets that rise by 1.
fn repeats(instructions: [Instruction], period: Size) -> u8 {
  var at = period
  while at < min(instructions.size, 255 * period) {
    earlier = instructions[at - period]
    if instructions[at] != (Instruction { ..earlier, offset: earlier.offset +% 1 }) { break }
    at += 1
  }

  u8(at / period)
}

fn step_of(instruction: Instruction) -> Step {
  Instruction { operation, register, base, offset, .. } = instruction
  operand = Operands { register, first: base, offset }
  both = Operands { register, first: register, second: base, offset }
  whole = Field { register, source: register }
  is_constant = base == zero_register
  match operation {
    :set => :sum(operand)
    :add => :sum(both)
    :sub if is_constant => :sum(Operands { ..both, offset: 0 -% offset })
    :sub => :field(Field { register, source: base, before: offset, factor: 0xffff, plus: register })
    :mul if is_constant => :field(Field { ..whole, factor: offset })
    :band if is_constant => :field(Field { ..whole, mask: offset })
    :shl if is_constant and offset < 16 => :field(Field { ..whole, factor: u16(1) << offset })
    :shr if is_constant and offset < 16 => :field(Field { ..whole, shift: u8(offset) })
    :mul => :binary(:mul, both)
    :band => :binary(:band, both)
    :bor => :binary(:bor, both)
    :bxor => :binary(:bxor, both)
    :shl => :binary(:shl, both)
    :shr => :binary(:shr, both)
    :load => :load(operand)
    :store => :store(operand)
    :input => :input(register)
    :tone => :tone(operand)
    :jump | :call | :jeq | :jne | :jlt | :jge | :wait | :save => panic("that ends a block")
  }
}

// Returns one step that does both, if there is one. `next` hasn't been merged with any other.
fn merged(previous: Step, next: Step) -> Step? {
  match previous {
    :sum(sum) => after_sum(sum, next)
    :field(field) => after_field(field, next)
    else => none
  }
}

fn after_sum(sum: Operands, next: Step) -> Step? {
  register = sum.register
  has_one_term = sum.second == zero_register
  match next {
    :sum(more) if more.continues(register) and (has_one_term or more.second == zero_register) => {
      second = if has_one_term { more.second } else { sum.second }
      :sum(Operands { ..sum, second, offset: sum.offset +% more.offset })
    }
    :load(address) if address.continues(register) => {
      offset = sum.offset +% address.offset
      if has_one_term {
        :load(Operands { ..sum, offset })
      } else {
        :lookup(Field { register, source: sum.first, plus: sum.second, after: offset })
      }
    }
    :binary(binary, more) if more.continues(register) and has_one_term and sum.offset == 0 => {
      :binary(binary, Operands { ..more, first: sum.first })
    }
    :field(field) if field.continues(register) and has_one_term => {
      :field(Field { ..field, source: sum.first, before: sum.offset })
    }
    :field(field) if field.subtracts_from(register) and has_one_term => {
      :field(Field { ..field, plus: sum.first, after: sum.offset })
    }
    else => none
  }
}

fn after_field(field: Field, next: Step) -> Step? {
  register = field.register
  has_no_plus = field.plus == zero_register
  match next {
    :sum(more) if more.continues(register) and (has_no_plus or more.second == zero_register) => {
      plus = if has_no_plus { more.second } else { field.plus }
      :field(Field { ..field, plus, after: field.after +% more.offset })
    }
    :load(address) if address.continues(register) => {
      :lookup(Field { ..field, after: field.after +% address.offset })
    }
    :field(more) if more.continues(register) and has_no_plus => :field(try field.then(more))
    else => none
  }
}

// Follows a field that has no `plus` with a shift, a mask or a factor.
fn Field.then(self, more: Field) -> Field? {
  if more.shift == 0 and more.mask == 0xffff {
    return Field { ..self, factor: @factor *% more.factor, after: @after *% more.factor }
  }

  if @factor != 1 or @after != 0 { return none }
  shift = try Shift.of(@shift + more.shift)
  Field { ..self, shift, mask: (@mask >> more.shift) & more.mask }
}

// Whether this replaces the register, and reads it just once, as its first operand.
fn Operands.continues(self, register: Register) -> Bool {
  @register == register and @first == register and @second != register
}

fn Field.continues(self, register: Register) -> Bool {
  @register == register and @source == register and @plus == zero_register
}

fn Field.subtracts_from(self, register: Register) -> Bool {
  @register == register and @plus == register and @source != register
}

pub inline fn Field.value(self, source: u16, plus: u16) -> u16 {
  ((((source +% @before) >> @shift) & @mask) *% @factor) +% plus +% @after
}

pub inline fn Binary.value(self, left: u16, right: u16) -> u16 {
  match self {
    :mul => left *% right
    :band => left & right
    :bor => left | right
    :bxor => left ^ right
    :shl => if right < 16 { left <<% right } else { 0 }
    :shr => if right < 16 { left >> right } else { 0 }
  }
}
