// Finds the loops that only fill or copy a span of memory, so that all their passes can be done at
// once.
part proofs/bulk

import ../console/cartridge { Base, Instruction, Register, zero_register }
import ../console/core { instructions_per_frame }
import ../console/memory { Memory }
import ../console/world { World }
import ./blocks { Test }
import ./steps { Operands, Shift }

// A value in a loop's first pass, as a sum of the registers on entry, and what each pass adds to
// it.
pub data Moving { first_pass: Operands, step: u16 }

pub const max_updates = 5

pub data Bulk {
  count: Count,

  // The bytes that a pass stores, and the instructions that it takes.
  width: u16,
  length: u16,

  // The first address that's stored to.
  to: Operands,

  // The byte to fill with, or else the first address to copy from. A copy leaves its last byte in
  // this one's `register`.
  source: Operands,
  is_copy: Bool,

  // What a pass leaves in each other register that it changes. None reads one that's set before it.
  updates: [Moving; max_updates],
  update_count: UpdateCount,
} where 1 <= width <= length <= instructions_per_frame

type UpdateCount = u8 where it <= max_updates

// The test at the bottom of the loop. One side of it stays still, and the other moves toward that
// by a power of two.
pub data Count {
  left: Moving,
  right: Moving,
  test: Test,

  // 1 if the left side starts behind, and otherwise -1.
  direction: u16,
  shift: Shift,
  rounding: u16,
}

// How many passes follow the first, given the test's two sides in that one, and that it holds. The
// answer is only right if the test then fails in the last, and it doesn't if the counter would wrap
// or step over its limit.
pub inline fn Count.extra_passes(self, left: u16, right: u16) -> u16 {
  gap = (right -% left) *% @direction
  (gap +% @rounding) >> @shift
}

pub inline fn Moving.after(self, extra_passes: u16, first_value: u16) -> u16 {
  first_value +% (extra_passes *% @step)
}

pub spec fn Moving.value_in(self, world: World, extra: u16) -> u16 {
  @moved(extra, @first_pass.total_in(world))
}

// This is `after`, with its product kept out of the proofs that don't need it.
pub spec fn Moving.moved(self, extra: u16, first_value: u16) -> u16 {
  opaque
  @after(extra, first_value)
}

// How many passes follow the first, if the test fails after those.
pub spec fn Count.extra_for(self, left: u16, right: u16) -> u16 {
  opaque
  if @test.holds(left, right) { @extra_passes(left, right) } else { 0 }
}

pub spec fn Count.holds_after(self, world: World, extra: u16) -> Bool {
  @test.holds(@left.value_in(world, extra), @right.value_in(world, extra))
}

// Whether the loop really goes round as often as `extra_passes` says.
pub spec fn Count.is_never_over(self) -> Bool {
  opaque
  every left: u16, right: u16, extra: u16 {
    if extra < @extra_for(left, right) {
      @test.holds(@left.moved(extra, left), @right.moved(extra, right))
    }
  }
}

pub spec fn Bulk.after_span(self, world: World, size: Int) -> World {
  (source, to) = (@source.total_in(world), @to.total_in(world))
  if @is_copy {
    world.after_copy(source, to, size, @source.register)
  } else {
    world.after_fill(to, size, source)
  }
}

pub spec fn after_updates(world: World, updates: [Moving], extra: u16) -> World {
  opaque
  last = updates.last() else return world
  earlier = after_updates(world, updates[..updates.size - 1], extra)
  earlier.put(last.first_pass.register, last.value_in(earlier, extra))
}

// What it leaves after its first pass and so many more.
pub spec fn Bulk.after(self, world: World, extra: u16) -> World {
  opaque
  after_updates(@after_span(world, (extra + 1) * @width), @updates[..@update_count], extra)
}

pub spec fn Bulk.is_sound_at(self, world: World, extra: u16) -> Bool {
  @count.test.holds_in(@after(world, extra)) == @count.holds_after(world, extra)
    and (extra == 0 or @after(world, extra) == @after(@after(world, extra -% 1), 0))
}

// Whether doing many passes at once is the same as doing them one at a time.
pub spec fn Bulk.is_sound(self) -> Bool {
  opaque
  @count.is_never_over() and every world: World, extra: u16 { @is_sound_at(world, extra) }
}

// `body` is all of a loop but its test, and doesn't jump.
pub fn Bulk.of(body: [Instruction], test: Test, length: u16) -> Bulk? {
  require body.size <= length
  claim if result is some(bulk) {
    bulk.is_sound()
      and bulk.count.test == test
      and bulk.length == length
      and every world: World { bulk.after(world, 0) == world.after_code(body) }
  }

  if length > instructions_per_frame { return none }
  pass = try Pass.of(body)
  bulk = try pass.bulk(test, length)
  proof bulk_is_sound(pass, bulk, body)
  bulk
}

fn Pass.of(body: [Instruction]) -> Pass? {
  claim if result is some(pass) {
    pass.is_tidy() and pass.is_of(body) and pass.stores.size <= body.size
  }

  var pass = Pass {}
  for register in 0..=zero_register { pass.values[register] = itself(u8(register)) }
  for done, instruction in body {
    invariant pass.is_tidy() and pass.is_of(body[..done]) and pass.stores.size <= done

    if not pass.follow(instruction) { return none }
  }

  pass
}

fn Pass.bulk(self, test: Test, length: u16) -> Bulk? {
  require @stores.size <= length <= instructions_per_frame
  proved require @is_tidy()

  claim if result is some(bulk) {
    @has_spans(bulk)
      and @has_count(bulk.count)
      and @has_updates(bulk.updates[..bulk.update_count])
      and bulk.count.is_never_over()
      and bulk.count.test == test
      and bulk.length == length
  }

  to = try @moving(try @stores.first())
  width = u16(@stores.size)
  if to.step != width or not is_span(@stores) { return none }

  is_copy = not @loads.is_empty()
  source = try @moving(try (if is_copy { @loads } else { @stored_values }).first())
  is_simple = if is_copy {
    source.step == width and @loads.size == width and is_span(@loads) and @stored_values.is_empty()
  } else {
    source.step == 0 and @stored_values.all(value => value == source.first_pass)
  }

  if not is_simple { return none }
  found = try @updates()
  var updates = [source; max_updates]
  for at, update in found { updates[at] = update }
  Bulk {
    count: try @count(test),
    width,
    length,
    to: to.first_pass,
    source: Operands { ..source.first_pass, register: @carrier else 0 },
    is_copy,
    updates,
    update_count: u8(found.size),
  }
}

// One pass, worked out in terms of the registers as it begins.
type Pass {
  // None stands for a byte that was loaded.
  values: [Operands?; zero_register + 1] = [none; zero_register + 1],
  loads: List<Operands> = [],
  stores: List<Operands> = [],

  // What's stored, if it wasn't loaded.
  stored_values: List<Operands> = [],

  // The register that every load goes to.
  carrier: Register? = none,
}

fn itself(register: Base) -> Operands { Operands { register: 0, first: register } }

// Returns false if a fill or a copy has no place for this instruction.
fn Pass.follow(edit self, instruction: Instruction) -> Bool {
  proved require @is_tidy()

  claim if result { @is_tidy() and @stores.size <= old @stores.size + 1 }
  claim every start: World, now: World, span: Span {
    if result and (old self).describes(start, now, span) {
      @describes(start, now.after_instruction(instruction, 0), span)
    }
  }

  Instruction { operation, register, base, offset, .. } = instruction
  some(term) = @values[base] else return false
  operand = Operands { ..term, offset: term.offset +% offset }
  match (operation, @values[register]) {
    (:set, _) => @values[register] = operand
    (:add, some(value)) => @values[register] = some(added(value, operand) else return false)
    (:sub, some(value)) if operand.first == zero_register => {
      @values[register] = Operands { ..value, offset: value.offset -% operand.offset }
    }
    (:load, _) if @loads.size == @stores.size and (@carrier else register) == register => {
      @loads.push(operand)
      (@values[register], @carrier) = (none, register)
    }
    (:store, some(value)) => {
      @stores.push(operand)
      @stored_values.push(value)
    }
    (:store, none) if @loads.size == @stores.size + 1 => @stores.push(operand)
    else => return false
  }

  true
}

// A sum can have at most two registers.
fn added(left: Operands, right: Operands) -> Operands? {
  claim if result is some(sum) {
    is_tidy(sum) and every world: World {
      sum.total_in(world) == left.total_in(world) +% right.total_in(world)
    }
  }

  terms = [left.first, left.second, right.first, right.second].filter(term => term != zero_register)
  if terms.size > 2 { return none }
  Operands {
    register: 0,
    first: terms.get(0) else zero_register,
    second: terms.get(1) else zero_register,
    offset: left.offset +% right.offset,
  }
}

fn is_span(addresses: [Operands]) -> Bool {
  claim if result and addresses.first() is some(first) { rises_by_one(addresses, first) }

  for at, address in addresses {
    if address != (Operands { ..addresses[0], offset: addresses[0].offset +% u16.wrap(at) }) {
      return false
    }
  }

  true
}

// Returns none unless each pass adds a constant to the register.
fn Pass.step_of(self, register: Base) -> u16? {
  value = try @values[register]
  if value.first == register and value.second == zero_register { value.offset } else { none }
}

fn Pass.moving(self, sum: Operands) -> Moving? {
  Moving { first_pass: sum, step: (try @step_of(sum.first)) +% (try @step_of(sum.second)) }
}

fn Pass.updates(self) -> List<Moving>? {
  claim if result is some(updates) { updates.size <= max_updates and @has_updates(updates) }

  var derived = List<Moving>(), counters = List<Moving>()
  for at in 0..zero_register {
    invariant if @carrier is some(carrier) and carrier < at { @values[carrier] is none }
    invariant every update in derived {
      @is_updated_by(update) and @step_of(update.first_pass.register) is none
    }

    invariant every update in counters {
      sum = update.first_pass
      @is_updated_by(update)
        and sum.register < at
        and sum.first == sum.register
        and sum.second == zero_register
    }

    invariant are_in_order(counters)
    invariant every done in 0..at {
      @values[done] is none
        or @values[done] == itself(u8(done))
        or sets_register(derived, done)
        or sets_register(counters, done)
    }

    register: Register = u8(at)
    some(sum) = @values[at] else continue
    if register == @carrier { return none }
    if sum == itself(register) { continue }
    update = try @moving(Operands { ..sum, register })
    if @step_of(register) is none { derived.push(update) } else { counters.push(update) }
  }

  if derived.size + counters.size <= max_updates { derived + counters } else { none }
}

fn Pass.count(self, test: Test) -> Count? {
  claim if result is some(count) {
    count.test == test and @has_count(count) and count.is_never_over()
  }

  left = try @moving(try @values[test.register])
  limit = try @values[test.base]
  right = try @moving(Operands { ..limit, offset: limit.offset +% test.offset })
  if left.step != 0 and right.step != 0 { return none }

  // If the left side gains on the right one, it starts behind.
  gain = left.step -% right.step
  is_left_ahead = gain >= 0x8000
  speed = if is_left_ahead { 0 -% gain } else { gain }
  if not speed.is_power_of_two() { return none }
  rounding = match (test.is_ordered, test.is_inverted, is_left_ahead) {
    (false, false, _) => 0
    (true, false, false) => speed - 1
    (true, true, true) => speed
    else => return none
  }

  direction: u16 = if is_left_ahead { 0xffff } else { 1 }
  count = Count { left, right, test, direction, shift: u8(speed.trailing_zeros()), rounding }
  prove every first: u16, second: u16, extra: u16 {
    if extra < count.extra_for(first, second) {
      test.holds(left.moved(extra, first), right.moved(extra, second))
    }
  } by {
    gap_stays_open(count, first, second, extra)
  }

  count
}
