// Runs operations one at a time.
import ../console/buttons { Buttons }
import ../console/cartridge { register_count, zero_register }
import ../console/core { Tone, instructions_per_frame }
import ../console/memory { Memory, SpanSize }
import ../console/world { World }
import ./blocks { BlockId, Graph, Link }
import ./bulk { Bulk, Count, after_updates }
import ./effort {
  Effort, add_effort, narrow_bulk_effort, unrolled_copy_effort, unrolled_fill_effort,
}
import ./ops { Branch, Comparison, Jump, Landing, Layout, Op, landing_is_right, op_is_right }
import ./proofs/pieces { bulk_cost, extra_passes }
import ./steps { Field, Operands, RunSize, Slot, after_step, after_steps, few_steps, slot_count }

// Each holds 16 bits, but a processor reads back a word that it has just stored sooner than a half.
pub type Slots = [u32; slot_count]

pub type Fuel = Int where 0 <= it <= instructions_per_frame

pub data State {
  registers: Slots = [0; slot_count],
  tone: Tone = Tone {},
  buttons: Buttons = Buttons {},

  // How many more instructions the frame may run.
  fuel: Fuel = 0,

  // What fills, copies and passes side by side have saved.
  saved: Effort = 0,
} where registers[zero_register] == 0

pub spec fn State.world(self, memory: Memory) -> World {
  World { registers: narrowed(@registers), tone: @tone, memory, buttons: @buttons }
}

spec fn narrowed(words: Slots) -> [u16; register_count] {
  opaque

  claim every at, value in result { value == u16.wrap(words[at]) }

  var registers = [u16(0); register_count]
  for at in 0..register_count { registers[at] = u16.wrap(words[at]) }
  registers
}

pub inline fn State.get(self, register: Slot) -> u16 { u16.wrap(@registers[register]) }

pub inline fn State.put(edit self, register: Link, value: u16) {
  claim every memory: Memory {
    @world(memory) == (old self).world(memory).put(register, value)
  }

  @registers[register] = value
}

// Where the operations stopped, which is at the top of a block or at some other instruction.
pub type Stop = block(BlockId) | instruction(u16)

// Starts at the top of a block whose run the fuel covers, and goes on until it comes to something
// that it can't do. It also stops at the top of a loop if that block's count in `waits` is 0, and
// takes 1 from that count each time that it jumps back there.
pub simd fn run(
  layout: Layout,
  graph: Graph,
  start: u16,
  edit waits: [u16],
  edit state: State,
  edit memory: Memory,
) -> Stop {
  proved require layout.is_for(graph) and waits.size == graph.blocks.size
  proved require layout.landings.get(start) is some(top) and 0 < top.run_length <= state.fuel
  spec program = graph.source.program
  spec goal = (old state).world(old memory).finish(program, start, old state.fuel)

  claim never panics
  claim terminates
  claim state.fuel <= old state.fuel
  claim match result {
    :instruction(counter) => state.world(memory).finish(program, counter, state.fuel) == goal
    :block(id) => graph.blocks.get(id) is some(block)
      and (block.exit is :plain or state.fuel < old state.fuel)
      and graph.source.finish(id, state.world(memory), state.fuel) == goal
  }

  proof landing_is_right(layout, graph, start, state.world(memory), state.fuel)
  (ops, landings, bulks) = (layout.ops[..], layout.landings[..], graph.bulks[..])
  landing = layout.landings[start]
  var cursor = Cursor { at: landing.op, fuel: state.fuel - landing.run_length }
  loop {
    invariant layout.finish(graph, cursor.at, state.world(memory), cursor.fuel) == goal
    invariant cursor.fuel + layout.paid_at(graph, cursor.at) <= old state.fuel
    decreases (cursor.fuel + layout.paid_at(graph, cursor.at), ops.size - cursor.at)

    op = ops[cursor.at].op
    spec after = after_steps(state.world(memory), op.steps())
    proof op_is_right(layout, graph, cursor.at, state.world(memory), cursor.fuel, goal)
    cursor.at += 1
    is_going = run_op(op, landings, bulks, edit cursor, edit waits, edit state, edit memory)
    proof if op.control() is :computed(jump) {
      landing_is_right(
        layout,
        graph,
        after.get(jump.base) +% jump.offset,
        state.world(memory),
        cursor.fuel,
      )
    }

    if not is_going { break }
  }

  unspent = if cursor.stop is :block(id) { graph.blocks[id].run_length } else { 0 }
  state.fuel = cursor.fuel + unspent
  cursor.stop
}

// The cursor is already at the next operation. Returns false if the operations have to stop.
inline fn run_op(
  op: Op,
  landings: [Landing],
  bulks: [Bulk],
  edit cursor: Cursor,
  edit waits: [u16],
  edit state: State,
  edit memory: Memory,
) -> Bool {
  proved require 0 <= cursor.fuel <= instructions_per_frame and op.is_well_paired()
  proved require match op.control() {
    :jump(jump, _) => jump.block < waits.size
    :enter(block) => block < waits.size
    :bulk(bulk, _) => bulk < bulks.size
    else => true
  }

  spec after = after_steps((old state).world(old memory), op.steps())
  spec fuel = old cursor.fuel

  claim never panics
  claim terminates
  claim match op.control() {
    :jump(jump, condition) if condition.holds_in(after) => state.world(memory) == after
      and cursor.fuel == fuel - jump.cost
      and if result { cursor.at == jump.target } else { cursor.stop == :block(jump.block) }
    :next | :jump(_, _) => state.world(memory) == after and result and cursor == old cursor
    :enter(block) | :plain(block) => state.world(memory) == after
      and if result {
        op.control() is :enter(_) and cursor == old cursor
      } else {
        cursor.fuel == fuel and cursor.stop == :block(block)
      }
    :bulk(id, next) => result
      and ((state.world(memory) == after and cursor == old cursor)
        or (state.world(memory) == bulks[id].after(after, extra_passes(bulks[id], after))
          and bulk_cost(bulks[id], after) == fuel - cursor.fuel
          and cursor.fuel >= 0
          and cursor.at == next))
    :computed(jump) => {
      counter = after.get(jump.base) +% jump.offset
      state.world(memory) == after.put(jump.link, jump.return_to)
        and if result {
          landings.get(counter) is some(to)
            and 0 < to.run_length <= fuel
            and cursor.at == to.op
            and cursor.fuel == fuel - to.run_length
        } else {
          cursor.fuel == fuel and cursor.stop == :instruction(counter)
        }
    }
  }

  proof few_steps(state.world(memory), op.steps())
  match op {
    :sum(a) => _ = state.sum(a)
    :load(a) => _ = state.load(a, memory)
    :store(a) => state.store(a, edit memory)
    :field(a) => _ = state.field(a)
    :lookup(a) => state.put(a.register, memory.load(state.field_value(a)))
    :binary(binary, a) => {
      state.put(a.register, binary.value(state.get(a.first), state.get(a.second) +% a.offset))
    }
    :fill(to, count) => state.fill(to, count, edit memory)
    :copy_run(from, to, count) => state.copy_span(from, to, count, edit memory)
    :bulk(bulk, after) => if state.bulk(bulks[bulk], cursor.fuel, edit memory) is some(cost) {
      (cursor.at, cursor.fuel) = (after, cursor.fuel - cost)
    }
    :input(register) => state.put(register, state.buttons.bits)
    :tone(a) => state.tone = Tone { hertz: state.total(a), volume: u8.wrap(state.get(a.register)) }
    :branch(b) => if not cursor.branch(b, state.get(b.register)) { return false }
    :compare(b) => if state.passes(b, state.get(b.register)) and not cursor.jump(b.jump) {
      return false
    }
    :jump(b) => if not cursor.jump(b) { return false }
    :enter(block) => if waits[block] == 0 {
      cursor.stop = :block(block)
      return false
    }
    :repeat(b) => if state.passes(b, state.get(b.register))
        and not cursor.repeat(b.jump, edit waits) {
      return false
    }
    :repeat_always(b) => if not cursor.repeat(b, edit waits) { return false }
    :computed(jump) => {
      counter = state.get(jump.base) +% jump.offset
      state.put(jump.link, jump.return_to)
      if landings.get(counter) is some(to) and 0 < to.run_length <= cursor.fuel {
        (cursor.at, cursor.fuel) = (to.op, cursor.fuel - to.run_length)
      } else {
        cursor.stop = :instruction(counter)
        return false
      }
    }
    :plain(block) => {
      cursor.stop = :block(block)
      return false
    }
    :sum_sum(a, b) => {
      _ = state.sum(a)
      _ = state.sum(b)
    }
    :sum_load(a, b) => {
      _ = state.sum(a)
      _ = state.load(b, memory)
    }
    :sum_store(a, b) => {
      _ = state.sum(a)
      state.store(b, edit memory)
    }
    :sum_field(a, b) => {
      _ = state.sum(a)
      _ = state.field(b)
    }
    :sum_branch(a, b) => {
      value = state.sum(a)
      if not cursor.branch(b, value) { return false }
    }
    :sum_compare(a, b) => {
      value = state.sum(a)
      if state.passes(b, value) and not cursor.jump(b.jump) { return false }
    }
    :sum_repeat(a, b) => {
      value = state.sum(a)
      if state.passes(b, value) and not cursor.repeat(b.jump, edit waits) { return false }
    }
    :sum_jump(a, b) => {
      _ = state.sum(a)
      if not cursor.jump(b) { return false }
    }
    :load_sum(a, b) => {
      _ = state.load(a, memory)
      _ = state.sum(b)
    }
    :load_load(a, b) => {
      _ = state.load(a, memory)
      _ = state.load(b, memory)
    }
    :load_store(a, b) => {
      _ = state.load(a, memory)
      state.store(b, edit memory)
    }
    :load_field(a, b) => {
      _ = state.load(a, memory)
      _ = state.field(b)
    }
    :load_branch(a, b) => {
      value = state.load(a, memory)
      if not cursor.branch(b, value) { return false }
    }
    :load_compare(a, b) => {
      value = state.load(a, memory)
      if state.passes(b, value) and not cursor.jump(b.jump) { return false }
    }
    :store_sum(a, b) => {
      state.store(a, edit memory)
      _ = state.sum(b)
    }
    :store_load(a, b) => {
      state.store(a, edit memory)
      _ = state.load(b, memory)
    }
    :store_store(a, b) => {
      state.store(a, edit memory)
      state.store(b, edit memory)
    }
    :store_field(a, b) => {
      state.store(a, edit memory)
      _ = state.field(b)
    }
    :field_sum(a, b) => {
      _ = state.field(a)
      _ = state.sum(b)
    }
    :field_load(a, b) => {
      _ = state.field(a)
      _ = state.load(b, memory)
    }
    :field_store(a, b) => {
      _ = state.field(a)
      state.store(b, edit memory)
    }
    :field_field(a, b) => {
      _ = state.field(a)
      _ = state.field(b)
    }
    :field_branch(a, b) => {
      value = state.field(a)
      if not cursor.branch(b, value) { return false }
    }
  }

  true
}

// The present run has already been taken from the fuel.
data Cursor { at: Int, fuel: Int, stop: Stop = :block(0) }

// Each of these returns false if the operations have to stop.
inline fn Cursor.branch(edit self, branch: Branch, value: u16) -> Bool {
  value -% branch.low > branch.span or @jump(branch.jump)
}

inline fn Cursor.jump(edit self, jump: Jump) -> Bool {
  @fuel -= jump.cost
  if @fuel < 0 {
    @stop = :block(jump.block)
    return false
  }

  // With this last, each jump gets its own copy of the dispatch, which is predicted better.
  @at = jump.target
  true
}

inline fn Cursor.repeat(edit self, jump: Jump, edit waits: [u16]) -> Bool {
  if not @jump(jump) { return false }
  if waits[jump.block] == 0 {
    @stop = :block(jump.block)
    return false
  }

  waits[jump.block] -= 1
  true
}

inline fn State.passes(self, test: Comparison, value: u16) -> Bool {
  u32(value) -% u32(@get(test.base) +% test.offset) -% test.low <= test.span
}

pub inline fn State.total(self, operands: Operands) -> u16 {
  @get(operands.first) +% @get(operands.second) +% operands.offset
}

inline fn State.field_value(self, field: Field) -> u16 {
  field.value(@get(field.source), @get(field.plus))
}

// These three also return the register's new value, for a test that follows.
inline fn State.sum(edit self, operands: Operands) -> u16 {
  claim result == @get(operands.register)
  claim every memory: Memory {
    @world(memory) == after_step((old self).world(memory), :sum(operands))
  }

  @keep(operands.register, @total(operands))
}

inline fn State.field(edit self, field: Field) -> u16 {
  claim result == @get(field.register)
  claim every memory: Memory {
    @world(memory) == after_step((old self).world(memory), :field(field))
  }

  @keep(field.register, @field_value(field))
}

inline fn State.load(edit self, operands: Operands, memory: Memory) -> u16 {
  claim result == @get(operands.register)
  claim @world(memory) == after_step((old self).world(memory), :load(operands))

  @keep(operands.register, memory.load(@get(operands.first) +% operands.offset))
}

inline fn State.keep(edit self, register: Slot, value: u16) -> u16 {
  @put(register, value)
  value
}

inline fn State.store(self, operands: Operands, edit memory: Memory) {
  claim @world(memory) == after_step(@world(old memory), :store(operands))

  memory.store(@get(operands.first) +% operands.offset, u8.wrap(@get(operands.register)))
}

fn State.fill(edit self, to: Operands, count: RunSize, edit memory: Memory) {
  claim @world(memory) == after_step((old self).world(old memory), :fill(to, count))

  memory.fill(@total(to), count, u8.wrap(@get(to.register)))
  add_effort(edit @saved, Int(count) - unrolled_fill_effort)
}

fn State.copy_span(edit self, from: Operands, to: Operands, count: RunSize, edit memory: Memory) {
  claim @world(memory) == after_step((old self).world(old memory), :copy_run(from, to, count))

  start = @total(from)
  memory.copy_span(start, @total(to), count)
  @put(from.register, memory.load(start +% u16(count - 1)))
  add_effort(edit @saved, 2 * Int(count) - unrolled_copy_effort)
}

// Does all of a loop's passes, and returns what those after the first cost. Returns none, and does
// nothing, if they can't be counted or the fuel wouldn't cover them.
fn State.bulk(edit self, bulk: Bulk, fuel: Fuel, edit memory: Memory) -> Int? {
  spec world = (old self).world(old memory)
  claim if result is some(cost) {
    cost <= fuel
      and bulk_cost(bulk, world) == cost
      and @world(memory) == bulk.after(world, extra_passes(bulk, world))
  } else {
    @world(memory) == world
  }

  Count { left, right, test, .. } = bulk.count
  (first_left, first_right) = (@total(left.first_pass), @total(right.first_pass))
  extra = if test.holds(first_left, first_right) {
    bulk.count.extra_passes(first_left, first_right)
  } else {
    0
  }

  cost = Int(extra) * bulk.length
  if cost > fuel or test.holds(left.after(extra, first_left), right.after(extra, first_right)) {
    return none
  }

  prove first_left == left.first_pass.total_in(world)
    and first_right == right.first_pass.total_in(world)
  prove extra == extra_passes(bulk, world)
  prove not bulk.count.holds_after(world, extra)

  // Each byte takes an instruction, so the fuel keeps this within a span's size.
  count: SpanSize = (Int(extra) + 1) * bulk.width
  (source, to) = (@total(bulk.source), @total(bulk.to))
  if bulk.is_copy {
    memory.copy_span(source, to, count)
    @put(bulk.source.register, memory.load(source +% u16(count - 1)))
  } else {
    memory.fill(to, count, u8.wrap(source))
  }

  spec stored = bulk.after_span(world, count)
  for done, update in bulk.updates[..bulk.update_count] {
    invariant @world(memory) == after_updates(stored, bulk.updates[..done], extra)

    @put(update.first_pass.register, update.after(extra, @total(update.first_pass)))
  }

  add_effort(edit @saved, cost + bulk.length - narrow_bulk_effort)
  cost
}
