// Lays a program's blocks out as one list of operations. Choosing the next operation costs more
// than most steps do, so the commonest steps go in pairs.
part proofs/ops

import ../console/cartridge { Base, Register, zero_register }
import ../console/core { instructions_per_frame }
import ../console/world { Finish, World }
import ./blocks { Block, BlockId, ComputedJump, Exit, Graph, RunLength, Test, block_is_right }
import ./proofs/pieces { bulk_cost, bulk_is_right, extra_passes }
import ./steps { Binary, Field, Operands, RunSize, Step, after_steps, steps_in_parts }

// `cost` is what the target's run takes from the frame, less what's left unused of this run.
pub data Jump { target: u32, cost: i16, block: BlockId }

// Jumps if `register - low`, modulo 2^16, is at most `span`. Any test against a constant is one of
// these, unless it never holds.
pub data Branch { jump: Jump, register: Register, low: u16, span: u16 }

// The same for the difference between `register` and base + offset, modulo 2^32.
pub data Comparison { jump: Jump, register: Register, base: Base, offset: u16, low: u32, span: u32 }

pub type Op =
  | sum(Operands)
  | load(Operands)
  | store(Operands)
  | field(Field)
  | lookup(Field)
  | binary(Binary, Operands)
  | fill(Operands, RunSize)
  | copy_run(Operands, Operands, RunSize)
  | input(Register)
  | tone(Operands)
  | branch(Branch)
  | compare(Comparison)
  | jump(Jump)
  // Comes just before the top of a loop, for what falls into it.
  | enter(BlockId)
  // These two go back to the top of a loop.
  | repeat(Comparison)
  | repeat_always(Jump)
  | computed(ComputedJump)
  | plain(BlockId)
  // Does the whole loop that follows, if it can, and then goes to the operation after that.
  | bulk(u16, u32)
  | sum_sum(Operands, Operands)
  | sum_load(Operands, Operands)
  | sum_store(Operands, Operands)
  | sum_field(Operands, Field)
  | sum_branch(Operands, Branch)
  | sum_compare(Operands, Comparison)
  | sum_repeat(Operands, Comparison)
  | sum_jump(Operands, Jump)
  | load_sum(Operands, Operands)
  | load_load(Operands, Operands)
  | load_store(Operands, Operands)
  | load_field(Operands, Field)
  | load_branch(Operands, Branch)
  | load_compare(Operands, Comparison)
  | store_sum(Operands, Operands)
  | store_load(Operands, Operands)
  | store_store(Operands, Operands)
  | store_field(Operands, Field)
  | field_sum(Field, Operands)
  | field_load(Field, Operands)
  | field_store(Field, Operands)
  | field_field(Field, Field)
  | field_branch(Field, Branch)

// Where a jump to an instruction lands. The first two are 0 unless it's the start of its block.
pub data Landing { op: u32, run_length: u16, block: BlockId }

pub data Placed { op: Op, site: ProofOnly<Site> }

// There's a landing for each instruction, and for the program's end.
pub data Layout { ops: List<Placed>, landings: List<Landing>, places: ProofOnly<List<u32>> }

pub fn Layout.of(graph: Graph) -> Layout {
  proved require graph.is_right()

  claim result.is_for(graph)

  var places = List<u32>(), ops = List<Placed>()
  for id in 0..graph.blocks.size {
    invariant places.size == id and is_chain(ops, graph, [])
    invariant id == 0 or ops.size <= graph.blocks[id - 1].end + 2 * id

    proof block_is_right(graph, id)
    proof if id > 0 { block_is_right(graph, id - 1) }
    places.push(u32(add_block(edit ops, graph, u16(id))))
  }

  // A jump needs its target's place, which isn't known until all the blocks have been laid out.
  aim(edit ops, graph, places)
  Layout { ops, landings: landings_of(graph, places), places: proof_only(places) }
}

// Returns where a jump to the block lands.
fn add_block(edit ops: List<Placed>, graph: Graph, id: BlockId) -> Size {
  proved require graph.is_right() and id < graph.blocks.size and is_chain(ops, graph, [])
  proved require ops.is_empty() or ends_block(ops, id - 1)

  claim is_chain(ops, graph, []) and (old ops).is_prefix_of(ops)
  claim is_top_of(ops, result, id) and ends_block(ops, id)
  claim ops.size <= old ops.size + graph.piece(id).steps.size + 2

  spec top = Site { block: id, from: 0, to: 0, is_last: false }
  block = graph.blocks[id]
  if block is Block { loop_id: some(_), bulk: none, .. } {
    ops.push(Placed { op: :enter(id), site: proof_only(top) })
  }

  place = ops.size
  if block.bulk is some(bulk) {
    ops.push(Placed { op: :bulk(bulk, u32(id) + 1), site: proof_only(top) })
  }

  prove is_chain(ops, graph, [])
  ops.append(ops_of(graph, id))
  place
}

fn ops_of(graph: Graph, id: BlockId) -> List<Placed> {
  proved require graph.is_right() and id < graph.blocks.size

  claim is_chain(result, graph, []) and is_top_of(result, 0, id) and ends_block(result, id)
  claim result.size <= graph.piece(id).steps.size + 1

  proof block_is_right(graph, id)
  steps = graph.steps_in(graph.blocks[id])
  var ops = List<Placed>()
  if exit_op(graph, id) is some(op) {
    ops.push(Placed {
      op,
      site: proof_only(Site { block: id, from: steps.size, to: steps.size, is_last: true }),
    })
  }

  // Pairs are made from the bottom up, so that a branch gets a partner.
  for at, step in reverse steps {
    invariant ops.size <= steps.size - at + 1 and every placed in ops { placed.is_right(graph, []) }
    invariant every later in 1..ops.size { ops[later].leads_to(ops[later - 1]) }
    invariant if ops.is_empty() {
      at == steps.size and graph.blocks[id].exit is :fall_through
    } else {
      newest = ops[ops.size - 1]
      ends_block(ops[..1], id)
        and newest.site.block == id
        and newest.site.from == at
        and newest.op.control() is not :enter(_)
    }

    if ops.last() is some(next) and paired(step, next.op) is some(op) {
      ops[ops.size - 1] = Placed { op, site: proof_only(Site { ..next.site, from: at }) }
    } else {
      spec site = Site { block: id, from: at, to: at + 1, is_last: ops.is_empty() }
      ops.push(Placed { op: single(step), site: proof_only(site) })
    }

    prove ops[ops.size - 1].is_right(graph, [])
  }

  ops.reverse()
  ops
}

fn aim(edit ops: [Placed], graph: Graph, places: [u32]) {
  proved require graph.is_right() and is_chain(ops, graph, []) and are_laid_out(ops, graph, places)

  claim is_chain(ops, graph, places) and are_laid_out(ops, graph, places)

  for done in 0..ops.size {
    prove ops[done].is_right(graph, [])
    proof block_is_right(graph, ops[done].site.block)
    ops[done].op = ops[done].op.aimed(places)
    prove ops[done].is_right(graph, places)
  }
}

fn Op.aimed(self, places: [u32]) -> Op {
  proved require @control().stays_within(places.size)

  claim result.steps() == @steps() and result.is_well_paired() == @is_well_paired()
  claim result.control() == @control().aimed(places)

  match self {
    :bulk(bulk, after) => :bulk(bulk, places[after])
    :jump(b) => :jump(b.aimed(places))
    :repeat_always(b) => :repeat_always(b.aimed(places))
    :sum_jump(a, b) => :sum_jump(a, b.aimed(places))
    :branch(b) => :branch(b.aimed(places))
    :sum_branch(a, b) => :sum_branch(a, b.aimed(places))
    :load_branch(a, b) => :load_branch(a, b.aimed(places))
    :field_branch(a, b) => :field_branch(a, b.aimed(places))
    :compare(b) => :compare(b.aimed(places))
    :repeat(b) => :repeat(b.aimed(places))
    :sum_compare(a, b) => :sum_compare(a, b.aimed(places))
    :sum_repeat(a, b) => :sum_repeat(a, b.aimed(places))
    :load_compare(a, b) => :load_compare(a, b.aimed(places))
    else => self
  }
}

inline fn Jump.aimed(self, places: [u32]) -> Jump { Jump { ..self, target: places[@block] } }

inline fn Branch.aimed(self, places: [u32]) -> Branch {
  Branch { ..self, jump: @jump.aimed(places) }
}

inline fn Comparison.aimed(self, places: [u32]) -> Comparison {
  Comparison { ..self, jump: @jump.aimed(places) }
}

fn landings_of(graph: Graph, places: [u32]) -> List<Landing> {
  proved require graph.is_right() and places.size == graph.blocks.size

  claim are_landings(result, graph, places)

  var landings = List<Landing>()
  for id, block in graph.blocks {
    invariant are_landings(landings, graph, places)
    invariant id == graph.blocks.size or landings.size == graph.source.starts[id]

    landings.push(Landing { op: places[id], run_length: block.run_length, block: u16(id) })
    for counter in Int(block.start) + 1..block.end {
      invariant are_landings(landings, graph, places) and landings.size == counter

      landings.push(Landing { op: 0, run_length: 0, block: u16(id) })
    }
  }

  landings
}

fn exit_op(graph: Graph, id: BlockId) -> Op? {
  proved require graph.is_right() and id < graph.blocks.size

  claim if result is some(op) {
    op.steps().is_empty() and op.is_well_paired() and op.control().is_exit_of(graph, id, [])
  } else {
    graph.blocks[id].exit is :fall_through
  }

  block = graph.blocks[id]
  is_repeat = block.backward_target(id) is some(head) and graph.blocks[head].loop_id is not none
  match block.exit {
    :fall_through => none
    :branch(test, target) => {
      jump = jump_to(graph, target, unused: graph.blocks[id + 1].run_length)
      if is_repeat {
        :repeat(comparison_of(test, jump))
      } else if branch_of(test, jump) is some(branch) {
        :branch(branch)
      } else {
        :compare(comparison_of(test, jump))
      }
    }
    :jump(target) if is_repeat => :repeat_always(jump_to(graph, target, unused: 0))
    :jump(target) | :call(target) => :jump(jump_to(graph, target, unused: 0))
    :computed(jump) => :computed(jump)
    :plain => :plain(id)
  }
}

fn branch_of(test: Test, jump: Jump) -> Branch? {
  claim if result is some(branch) { branch.jump == jump and branch.condition().is_same_as(test) }

  if test.base != zero_register { return none }
  (low, span) = match (test.is_ordered, test.is_inverted) {
    (false, false) => (test.offset +% 1, u16(0xfffe))
    (false, true) => (test.offset, u16(0))
    (true, false) => (u16(0), try test.offset.checked_sub(1))
    (true, true) => (test.offset, 0xffff - test.offset)
  }

  Branch { jump, register: test.register, low, span }
}

fn comparison_of(test: Test, jump: Jump) -> Comparison {
  claim result.jump == jump and result.condition().is_same_as(test)

  (low, span) = match (test.is_ordered, test.is_inverted) {
    (false, false) => (u32(1), u32(0xffff_fffe))
    (false, true) => (u32(0), u32(0))
    (true, false) => (u32(0xffff_0000), u32(0xffff))
    (true, true) => (u32(0), u32(0xffff))
  }

  Comparison { jump, register: test.register, base: test.base, offset: test.offset, low, span }
}

fn jump_to(graph: Graph, block: BlockId, unused: RunLength) -> Jump {
  require block < graph.blocks.size

  Jump { target: block, cost: i16(Int(graph.blocks[block].run_length) - unused), block }
}

fn single(step: Step) -> Op {
  claim result.steps() == [step] and result.control() is :next and result.is_well_paired()

  match step {
    :sum(a) => :sum(a)
    :load(a) => :load(a)
    :store(a) => :store(a)
    :field(a) => :field(a)
    :lookup(a) => :lookup(a)
    :binary(binary, a) => :binary(binary, a)
    :fill(to, count) => :fill(to, count)
    :copy_run(from, to, count) => :copy_run(from, to, count)
    :input(register) => :input(register)
    :tone(a) => :tone(a)
  }
}

// A test only pairs with the step that sets its register, and takes the value straight from that.
fn paired(first: Step, second: Op) -> Op? {
  claim if result is some(pair) {
    pair.steps() == [first] + second.steps()
      and pair.control() == second.control()
      and pair.is_well_paired()
  }

  match (first, second) {
    (:sum(a), :sum(b)) => :sum_sum(a, b)
    (:sum(a), :load(b)) => :sum_load(a, b)
    (:sum(a), :store(b)) => :sum_store(a, b)
    (:sum(a), :field(b)) => :sum_field(a, b)
    (:sum(a), :branch(b)) if a.register == b.register => :sum_branch(a, b)
    (:sum(a), :compare(b)) if a.register == b.register => :sum_compare(a, b)
    (:sum(a), :repeat(b)) if a.register == b.register => :sum_repeat(a, b)
    (:sum(a), :jump(b)) => :sum_jump(a, b)
    (:load(a), :sum(b)) => :load_sum(a, b)
    (:load(a), :load(b)) => :load_load(a, b)
    (:load(a), :store(b)) => :load_store(a, b)
    (:load(a), :field(b)) => :load_field(a, b)
    (:load(a), :branch(b)) if a.register == b.register => :load_branch(a, b)
    (:load(a), :compare(b)) if a.register == b.register => :load_compare(a, b)
    (:store(a), :sum(b)) => :store_sum(a, b)
    (:store(a), :load(b)) => :store_load(a, b)
    (:store(a), :store(b)) => :store_store(a, b)
    (:store(a), :field(b)) => :store_field(a, b)
    (:field(a), :sum(b)) => :field_sum(a, b)
    (:field(a), :load(b)) => :field_load(a, b)
    (:field(a), :store(b)) => :field_store(a, b)
    (:field(a), :field(b)) => :field_field(a, b)
    (:field(a), :branch(b)) if a.register == b.register => :field_branch(a, b)
    else => none
  }
}
