// Finds the loops that only fill or copy a span of memory, so that all their passes can be done at
// once.
import ../console/cartridge { Instruction, zero_register }
import ../console/core { instructions_per_frame }
import ./blocks { Test }
import ./steps { Operands, Register, Shift }

// A value in a loop's first pass, as a sum of the registers on entry, and what each pass adds to
// it.
pub data Moving { first_pass: Operands, step: u16 }

pub const max_updates = 5

pub data Bulk {
  count: Count,

  // The bytes that a pass stores, and the instructions that it takes.
  width: u16,
  length: u16,

  // The first address that's stored to.
  to: Operands,

  // The byte to fill with, or else the first address to copy from. A copy leaves its last byte in
  // this one's `register`.
  source: Operands,
  is_copy: Bool,

  // What a pass leaves in each other register that it changes. None reads one that's set before it.
  updates: [Moving; max_updates],
  update_count: UpdateCount,
}

type UpdateCount = u8 where it <= max_updates

// The test at the bottom of the loop. One side of it stays still, and the other moves toward that
// by a power of two.
pub data Count {
  left: Moving,
  right: Moving,
  test: Test,

  // 1 if the left side starts behind, and otherwise -1.
  direction: u16,
  shift: Shift,
  rounding: u16,
}

// How many passes follow the first, given the test's two sides in that one, and that it holds. The
// answer is only right if the test then fails in the last, and it doesn't if the counter would wrap
// or step over its limit.
pub inline fn Count.extra_passes(self, left: u16, right: u16) -> u16 {
  gap = (right -% left) *% @direction
  (gap +% @rounding) >> @shift
}

pub inline fn Moving.after(self, extra_passes: u16, first_value: u16) -> u16 {
  first_value +% (extra_passes *% @step)
}

// `body` is all of a loop but its test, and doesn't jump.
pub fn Bulk.of(body: [Instruction], test: Test, length: u16) -> Bulk? {
  if length > instructions_per_frame { return none }
  var pass = Pass { values: List.filled_by(zero_register + 1, at => itself(u8(at))) }
  for instruction in body {
    if not pass.follow(instruction) { return none }
  }

  to = try pass.moving(try pass.stores.first())
  width = u16(pass.stores.size)
  if to.step != width or not is_span(pass.stores) { return none }

  is_copy = not pass.loads.is_empty()
  source = try pass.moving(try (if is_copy { pass.loads } else { pass.stored_values }).first())
  is_simple = if is_copy {
    source.step == width
      and pass.loads.size == width
      and is_span(pass.loads)
      and pass.stored_values.is_empty()
  } else {
    source.step == 0 and pass.stored_values.all(value => value == source.first_pass)
  }

  if not is_simple { return none }
  found = try pass.updates()
  var updates = [source; max_updates]
  for at, update in found { updates[at] = update }
  Bulk {
    count: try pass.count(test),
    width,
    length,
    to: to.first_pass,
    source: Operands { ..source.first_pass, register: pass.carrier else 0 },
    is_copy,
    updates,
    update_count: u8(found.size),
  }
}

// One pass, worked out in terms of the registers as it begins.
type Pass {
  // None stands for a byte that was loaded.
  values: List<Operands?>,
  loads: List<Operands> = [],
  stores: List<Operands> = [],

  // What's stored, if it wasn't loaded.
  stored_values: List<Operands> = [],

  // The register that every load goes to.
  carrier: Register? = none,
}

fn itself(register: Register) -> Operands { Operands { register: 0, first: register } }

// Returns false if a fill or a copy has no place for this instruction.
fn Pass.follow(edit self, instruction: Instruction) -> Bool {
  Instruction { operation, register, base, offset, .. } = instruction
  some(term) = @values[base] else return false
  operand = Operands { ..term, offset: term.offset +% offset }
  match (operation, @values[register]) {
    (:set, _) => @values[register] = operand
    (:add, some(value)) => @values[register] = some(added(value, operand) else return false)
    (:sub, some(value)) if operand.first == zero_register => {
      @values[register] = Operands { ..value, offset: value.offset -% operand.offset }
    }
    (:load, _) if @loads.size == @stores.size and (@carrier else register) == register => {
      @loads.push(operand)
      (@values[register], @carrier) = (none, register)
    }
    (:store, some(value)) => {
      @stores.push(operand)
      @stored_values.push(value)
    }
    (:store, none) if @loads.size == @stores.size + 1 => @stores.push(operand)
    else => return false
  }

  true
}

// A sum can have at most two registers.
fn added(left: Operands, right: Operands) -> Operands? {
  terms = [left.first, left.second, right.first, right.second].filter(term => term != zero_register)
  if terms.size > 2 { return none }
  Operands {
    register: 0,
    first: terms.get(0) else zero_register,
    second: terms.get(1) else zero_register,
    offset: left.offset +% right.offset,
  }
}

fn is_span(addresses: [Operands]) -> Bool {
  for at, address in addresses {
    if address != (Operands { ..addresses[0], offset: addresses[0].offset +% u16(at) }) {
      return false
    }
  }

  true
}

// Returns none unless each pass adds a constant to the register.
fn Pass.step_of(self, register: Register) -> u16? {
  value = try @values[register]
  if value.first == register and value.second == zero_register { value.offset } else { none }
}

fn Pass.moving(self, sum: Operands) -> Moving? {
  Moving { first_pass: sum, step: (try @step_of(sum.first)) +% (try @step_of(sum.second)) }
}

fn Pass.updates(self) -> List<Moving>? {
  var derived = List<Moving>(), counters = List<Moving>()
  for at, value in @values {
    register: Register = u8(at)
    some(sum) = value else continue
    if register == @carrier { return none }
    if sum == itself(register) { continue }
    update = try @moving(Operands { ..sum, register })
    if @step_of(register) is none { derived.push(update) } else { counters.push(update) }
  }

  if derived.size + counters.size <= max_updates { derived + counters } else { none }
}

fn Pass.count(self, test: Test) -> Count? {
  left = try @moving(try @values[test.register])
  limit = try @values[test.base]
  right = try @moving(Operands { ..limit, offset: limit.offset +% test.offset })
  if left.step != 0 and right.step != 0 { return none }

  // If the left side gains on the right one, it starts behind.
  gain = left.step -% right.step
  is_left_ahead = gain >= 0x8000
  speed = if is_left_ahead { 0 -% gain } else { gain }
  if not speed.is_power_of_two() { return none }
  rounding = match (test.is_ordered, test.is_inverted, is_left_ahead) {
    (false, false, _) => 0
    (true, false, false) => speed - 1
    (true, true, true) => speed
    else => return none
  }

  direction: u16 = if is_left_ahead { 0xffff } else { 1 }
  Count { left, right, test, direction, shift: u8(speed.trailing_zeros()), rounding }
}
