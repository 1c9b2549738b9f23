// Lays a program's blocks out as one list of operations. Choosing the next operation costs more
// than most steps do, so the commonest steps go in pairs.
import ../console/cartridge { zero_register }
import ./blocks { Block, BlockId, ComputedJump, Exit, Graph, Test }
import ./steps { Binary, Field, Operands, RunSize, Step }

// `cost` is what the target's run takes from the frame, less what's left unused of this run.
pub data Jump { target: u32, cost: i16, block: BlockId }

// Jumps if `register - low`, modulo 2^16, is at most `span`. Any test against a constant is one of
// these, unless it never holds.
pub data Branch { jump: Jump, register: cartridge.Register, low: u16, span: u16 }

// The same for the difference between `register` and base + offset, modulo 2^32.
pub data Comparison {
  jump: Jump,
  register: cartridge.Register,
  base: cartridge.Base,
  offset: u16,
  low: u32,
  span: u32,
}

pub type Op =
  | sum(Operands)
  | load(Operands)
  | store(Operands)
  | field(Field)
  | lookup(Field)
  | binary(Binary, Operands)
  | fill(Operands, RunSize)
  | copy_run(Operands, Operands, RunSize)
  | input(cartridge.Register)
  | tone(Operands)
  | branch(Branch)
  | compare(Comparison)
  | jump(Jump)
  // Comes just before the top of a loop, for what falls into it.
  | enter(BlockId)
  // These two go back to the top of a loop.
  | repeat(Comparison)
  | repeat_always(Jump)
  | computed(ComputedJump)
  | plain(BlockId)
  // Does the whole loop that follows, if it can, and then goes to the operation after that.
  | bulk(u16, u32)
  | sum_sum(Operands, Operands)
  | sum_load(Operands, Operands)
  | sum_store(Operands, Operands)
  | sum_field(Operands, Field)
  | sum_branch(Operands, Branch)
  | sum_compare(Operands, Comparison)
  | sum_repeat(Operands, Comparison)
  | sum_jump(Operands, Jump)
  | load_sum(Operands, Operands)
  | load_load(Operands, Operands)
  | load_store(Operands, Operands)
  | load_field(Operands, Field)
  | load_branch(Operands, Branch)
  | load_compare(Operands, Comparison)
  | store_sum(Operands, Operands)
  | store_load(Operands, Operands)
  | store_store(Operands, Operands)
  | store_field(Operands, Field)
  | field_sum(Field, Operands)
  | field_load(Field, Operands)
  | field_store(Field, Operands)
  | field_field(Field, Field)
  | field_branch(Field, Branch)

// Where a jump to an instruction lands. The first two are 0 unless it's the start of its block.
pub data Landing { op: u32, run_length: u16, block: BlockId }

// There's a landing for each instruction, and for the program's end.
pub data Layout { ops: List<Op>, landings: List<Landing> }

pub fn Layout.of(graph: Graph) -> Layout {
  // A jump needs its target's place, which isn't known until the blocks have been laid out once.
  var places = List.filled(graph.blocks.size, u32(0)), ops = List<Op>()
  for _ in 0..2 {
    ops.clear()
    for id in 0..graph.blocks.size {
      if graph.blocks[id] is Block { loop_id: some(_), bulk: none, .. } {
        ops.push(:enter(u16(id)))
      }

      places[id] = u32(ops.size)
      add_block(edit ops, graph, u16(id), places)
    }
  }

  var landings = List<Landing>()
  for id, block in graph.blocks {
    landings.push(Landing { op: places[id], run_length: block.run_length, block: u16(id) })
    for _ in Int(block.start) + 1..block.end {
      landings.push(Landing { op: 0, run_length: 0, block: u16(id) })
    }
  }

  Layout { ops, landings }
}

fn add_block(edit ops: List<Op>, graph: Graph, id: BlockId, places: [u32]) {
  if graph.blocks[id].bulk is some(bulk) { ops.push(:bulk(bulk, places[id + 1])) }

  // Pairs are made from the bottom up, so that a branch gets a partner.
  first = ops.size
  var held = exit_op(graph, id, places)
  for step in reverse graph.steps_in(graph.blocks[id]) {
    if held is some(next) and paired(step, next) is some(pair) {
      ops.push(pair)
      held = none
    } else {
      if held is some(next) { ops.push(next) }
      held = single(step)
    }
  }

  if held is some(op) { ops.push(op) }
  ops[first..].reverse()
}

fn exit_op(graph: Graph, id: BlockId, places: [u32]) -> Op? {
  block = graph.blocks[id]
  is_repeat = block.backward_target(id) is some(head) and graph.blocks[head].loop_id is not none
  match block.exit {
    :fall_through => none
    :branch(test, target) => {
      jump = jump_to(graph, target, places, unused: graph.blocks[id + 1].run_length)
      if is_repeat {
        :repeat(comparison_of(test, jump))
      } else if branch_of(test, jump) is some(branch) {
        :branch(branch)
      } else {
        :compare(comparison_of(test, jump))
      }
    }
    :jump(target) if is_repeat => :repeat_always(jump_to(graph, target, places, unused: 0))
    :jump(target) | :call(target) => :jump(jump_to(graph, target, places, unused: 0))
    :computed(jump) => :computed(jump)
    :plain => :plain(id)
  }
}

fn branch_of(test: Test, jump: Jump) -> Branch? {
  if test.base != zero_register { return none }
  (low, span) = match (test.is_ordered, test.is_inverted) {
    (false, false) => (test.offset +% 1, u16(0xfffe))
    (false, true) => (test.offset, u16(0))
    (true, false) => (u16(0), try test.offset.checked_sub(1))
    (true, true) => (test.offset, 0xffff - test.offset)
  }

  Branch { jump, register: test.register, low, span }
}

fn comparison_of(test: Test, jump: Jump) -> Comparison {
  (low, span) = match (test.is_ordered, test.is_inverted) {
    (false, false) => (u32(1), u32(0xffff_fffe))
    (false, true) => (u32(0), u32(0))
    (true, false) => (u32(0xffff_0000), u32(0xffff))
    (true, true) => (u32(0), u32(0xffff))
  }

  Comparison { jump, register: test.register, base: test.base, offset: test.offset, low, span }
}

fn jump_to(graph: Graph, block: BlockId, places: [u32], unused: u16) -> Jump {
  Jump { target: places[block], cost: i16(Int(graph.blocks[block].run_length) - unused), block }
}

fn single(step: Step) -> Op {
  match step {
    :sum(a) => :sum(a)
    :load(a) => :load(a)
    :store(a) => :store(a)
    :field(a) => :field(a)
    :lookup(a) => :lookup(a)
    :binary(binary, a) => :binary(binary, a)
    :fill(to, count) => :fill(to, count)
    :copy_run(from, to, count) => :copy_run(from, to, count)
    :input(register) => :input(register)
    :tone(a) => :tone(a)
  }
}

// A test only pairs with the step that sets its register, and takes the value straight from that.
fn paired(first: Step, second: Op) -> Op? {
  match (first, second) {
    (:sum(a), :sum(b)) => :sum_sum(a, b)
    (:sum(a), :load(b)) => :sum_load(a, b)
    (:sum(a), :store(b)) => :sum_store(a, b)
    (:sum(a), :field(b)) => :sum_field(a, b)
    (:sum(a), :branch(b)) if a.register == b.register => :sum_branch(a, b)
    (:sum(a), :compare(b)) if a.register == b.register => :sum_compare(a, b)
    (:sum(a), :repeat(b)) if a.register == b.register => :sum_repeat(a, b)
    (:sum(a), :jump(b)) => :sum_jump(a, b)
    (:load(a), :sum(b)) => :load_sum(a, b)
    (:load(a), :load(b)) => :load_load(a, b)
    (:load(a), :store(b)) => :load_store(a, b)
    (:load(a), :field(b)) => :load_field(a, b)
    (:load(a), :branch(b)) if a.register == b.register => :load_branch(a, b)
    (:load(a), :compare(b)) if a.register == b.register => :load_compare(a, b)
    (:store(a), :sum(b)) => :store_sum(a, b)
    (:store(a), :load(b)) => :store_load(a, b)
    (:store(a), :store(b)) => :store_store(a, b)
    (:store(a), :field(b)) => :store_field(a, b)
    (:field(a), :sum(b)) => :field_sum(a, b)
    (:field(a), :load(b)) => :field_load(a, b)
    (:field(a), :store(b)) => :field_store(a, b)
    (:field(a), :field(b)) => :field_field(a, b)
    (:field(a), :branch(b)) if a.register == b.register => :field_branch(a, b)
    else => none
  }
}
