// Cuts a program into blocks, which are only entered at the top and left at the bottom.
import ../console/cartridge { Base, Instruction, Program, Register, zero_register }
import ../console/core { instructions_per_frame }
import ../console/world { World }
import ./bulk { Bulk }
import ./proofs/pieces {
  Piece, Source, is_exit_for, is_test_of, jumps_once, plays_to_its_exit, runs_straight,
  tests_at_the_top,
}
import ./proofs/guesses {
  after_link, are_alike, carries, goes_alike, has_usage, has_usage_for, keeps,
}
import ./steps {
  Operands, Slot, Step, after_steps, are_straight, is_straight, spare_register, steps_of,
}

// The last block is an empty one just past the program's end, so there are at most 65,536.
pub type BlockId = u16

// Compares `register` with base + offset.
pub data Test {
  register: Register,
  base: Base,
  offset: u16,

  // The test is < if it's ordered, and otherwise ≠. Inverted, those are ≥ and =.
  is_ordered: Bool,
  is_inverted: Bool,
}

pub inline fn Test.holds(self, left: u16, right: u16) -> Bool {
  (if @is_ordered { left < right } else { left != right }) != @is_inverted
}

pub spec fn Test.holds_in(self, world: World) -> Bool {
  @holds(world.get(@register), world.get(@base) +% @offset)
}

// Goes to base + offset, and puts the place to return to in `link`.
pub data ComputedJump { link: Link, base: Base, offset: u16, return_to: u16 }

pub type Link = Slot where it != zero_register

pub type Exit =
  | fall_through
  | branch(Test, BlockId)
  | jump(BlockId)
  | call(BlockId)
  | computed(ComputedJump)
  // The block is one instruction that can end the frame, and is left to the plain interpreter.
  | plain

// A bit for each of the game's registers.
pub type RegisterSet = u16

// Adding to a register changes it, but neither reads nor defines it. So a total that a loop only
// adds to doesn't make one pass depend on another.
pub data Usage { read: RegisterSet = 0, defined: RegisterSet = 0, changed: RegisterSet = 0 }

// The blocks from one that's jumped back to, as far as the last that does so.
pub data Loop { head: BlockId, last: BlockId, registers: RegisterSet }

pub data Block {
  // Where its instructions are in the program.
  start: u16,
  end: u16,

  // Where its steps are in the graph's list.
  first_step: u16,
  end_step: u16,
  exit: Exit,

  // If it's a loop that fills or copies, where that's described in the graph's list.
  bulk: u16? = none,

  // The same, if it's the head of a loop of any kind.
  loop_id: u16? = none,
  usage: Usage,

  // How many instructions it takes from the frame's allowance.
  length: u16,

  // The same for this block and all that it can fall through to, or just over a frame's if that's
  // less. Paying for all of those on entry means that only a taken jump has any counting to do.
  run_length: RunLength = 0,
}

pub type RunLength = u16 where it <= instructions_per_frame + 1

pub data Graph {
  blocks: List<Block> = [],
  steps: List<Step> = [],
  bulks: List<Bulk> = [],
  loops: List<Loop> = [],
  source: ProofOnly<Source>,
}

// What a block does, with its parts looked up.
spec fn piece_of(block: Block, steps: [Step], bulks: [Bulk]) -> Piece {
  Block { start, end, first_step, end_step, exit, usage, length, .. } = block
  bulk = if block.bulk is some(at) { bulks.get(at) } else { none }
  own: [Step] = if first_step <= end_step <= steps.size { steps[first_step..end_step] } else { [] }
  Piece { start, end, steps: own, exit, bulk, usage, length }
}

pub spec fn Graph.piece(self, id: Int) -> Piece {
  require 0 <= id < @blocks.size

  piece_of(@blocks[id], @steps, @bulks)
}

// Whether each block so far does what its instructions do.
spec fn Graph.has_right_blocks(self) -> Bool {
  every id, block in @blocks {
    block.first_step <= block.end_step <= @steps.size
      and (if block.bulk is some(at) { at < @bulks.size })
      and @piece(id).is_right(@source, id)
  }
}

spec fn has_run_length(blocks: [Block], id: Int) -> Bool {
  require 0 <= id < blocks.size

  can_fall = blocks[id].exit is :fall_through | :branch(_, _)
  following = if can_fall and id + 1 < blocks.size { Int(blocks[id + 1].run_length) } else { 0 }
  blocks[id].run_length == min(blocks[id].length + following, instructions_per_frame + 1)
}

spec fn Graph.has_its_loops(self) -> Bool {
  (every id, block in @blocks {
    if block.loop_id is some(at) {
      at < @loops.size and @loops[at].head == id and block.exit is not :plain
    }
  }) and every found in @loops { found.head <= found.last < @blocks.size }
}

pub spec fn Graph.is_right(self) -> Bool {
  opaque
  1 <= @blocks.size <= 0x1_0000
    and @blocks.size == @source.starts.size
    and @source.starts[0] == 0
    and @steps.size <= 0xffff
    and @has_right_blocks()
    and @has_its_loops()
    and every id in 0..@blocks.size { has_run_length(@blocks, id) }
}

// What `is_right` says of one block.
pub proof fn block_is_right(graph: Graph, id: Int) {
  require graph.is_right(), 0 <= id < graph.blocks.size

  spec block = graph.blocks[id]
  claim graph.blocks.size == graph.source.starts.size and graph.blocks.size <= 0x1_0000
  claim graph.piece(id).is_right(graph.source, id) and graph.piece(id).fits(graph.source, id)
  claim block.first_step <= block.end_step <= graph.steps.size and has_run_length(graph.blocks, id)
  claim if block.bulk is some(at) { at < graph.bulks.size }
  claim if block.loop_id is some(at) {
    at < graph.loops.size and graph.loops[at].head == id and block.exit is not :plain
  }
}

pub fn Graph.of(program: Program) -> Graph {
  claim result.is_right() and result.source.program == program

  starts = block_starts(program)
  var graph = Graph { source: proof_only(Source { program, starts }) }
  for id, start in starts {
    invariant graph.source == Source { program, starts } and graph.blocks.size == id
    invariant graph.steps.size <= starts[min(id, starts.size - 1)] and graph.bulks.size <= id

    graph.add_block(program, starts, start, starts.get(id + 1) else start)
  }

  add_run_lengths(edit graph.blocks)
  graph.find_loops()
  graph
}

fn add_run_lengths(edit blocks: [Block]) {
  claim every id, block in blocks {
    block == Block { ..(old blocks)[id], run_length: block.run_length }
      and has_run_length(blocks, id)
  }

  var following = 0
  for id in reverse 0..blocks.size {
    invariant following == if id < blocks.size { Int(blocks[id].run_length) } else { 0 }

    edit block = blocks[id]
    if block.exit is not (:fall_through | :branch(_, _)) { following = 0 }
    following = min(following + block.length, instructions_per_frame + 1)
    block.run_length = u16(following)
  }
}

fn Graph.find_loops(edit self) {
  require @blocks.size <= 0x1_0000
  proved require @has_its_loops() and @loops.is_empty()

  claim @has_its_loops() and @blocks.size == old @blocks.size
  claim every id, block in @blocks {
    block == Block { ..(old @blocks)[id], loop_id: block.loop_id }
  }

  for last in reverse 0..@blocks.size {
    head = @blocks[last].backward_target(last) else continue
    if @blocks[head].loop_id is not none or @blocks[head].exit is :plain { continue }
    registers = registers_in(@blocks[head..last + 1])
    @blocks[head].loop_id = u16(@loops.size)
    @loops.push(Loop { head, last: u16(last), registers })
  }
}

// In blocks.
const longest_scanned_loop = 100

// All that a loop may use. A long one is taken to use them all, so that a program with thousands of
// loops inside each other doesn't take long to translate.
fn registers_in(blocks: [Block]) -> RegisterSet {
  if blocks.size > longest_scanned_loop
      or blocks.any(block => block.exit is :call(_) | :computed(_)) {
    return 0xffff
  }

  var registers = RegisterSet(0)
  for block in blocks { registers |= block.usage.read | block.usage.changed }
  registers
}

pub fn Block.backward_target(self, id: Int) -> BlockId? {
  match @exit {
    :branch(_, target) | :jump(target) if target <= id => target
    else => none
  }
}

spec fn Usage.is_of(
  self,
  real: World,
  guess: World,
  real_after: World,
  guess_after: World,
) -> Bool {
  opaque
  keeps(self, guess, guess_after)
    and (not are_alike(real, guess, @read) or carries(self, real, guess, real_after, guess_after))
}

fn usage_of(code: [Instruction], exit: Exit) -> Usage {
  claim every real: World, guess: World, next: u16 {
    if code.last() is some(last) {
      (real_after, guess_after) =
        (real.after_code(code[..code.size - 1]), guess.after_code(code[..code.size - 1]))
      result.is_of(
        real,
        guess,
        real_after.after_instruction(last, next),
        guess_after.after_instruction(last, next),
      )
        and if are_alike(real, guess, result.read) {
          real_after.get(last.base) == guess_after.get(last.base)
            and (exit is :computed(_) or goes_alike(exit, real_after, guess_after))
        }
    }
  }

  var usage = Usage {}
  last = code.last() else return usage
  for done, instruction in code[..code.size - 1] {
    invariant every real: World, guess: World {
      usage.is_of(real, guess, real.after_code(code[..done]), guess.after_code(code[..done]))
    }

    usage.note(instruction)
  }

  if exit is :branch(test, _) {
    usage.note_read(test.register)
    usage.note_read(test.base)
  }

  usage.note(last)
  usage
}

fn Usage.note(edit self, instruction: Instruction) {
  claim every at in 0..zero_register { has_bit(@read, at) or not has_bit(old @read, at) }
  claim every real: World, guess: World, real_now: World, guess_now: World, next: u16 {
    if (old self).is_of(real, guess, real_now, guess_now) {
      @is_of(
        real,
        guess,
        real_now.after_instruction(instruction, next),
        guess_now.after_instruction(instruction, next),
      )
        and (not are_alike(real, guess, @read)
          or real_now.get(instruction.base) == guess_now.get(instruction.base))
    }
  }

  @note_read(instruction.base)
  register = u16(1) << instruction.register
  match instruction.operation {
    :add | :sub => @changed |= register
    :set | :load | :input | :call => @note_defined(register)
    :mul | :band | :bor | :bxor | :shl | :shr => {
      @note_read(instruction.register)
      @note_defined(register)
    }
    :store | :tone => @note_read(instruction.register)
    :jump | :jeq | :jne | :jlt | :jge | :wait | :save => {}
  }
}

fn Usage.note_read(edit self, register: Slot) {
  claim every at in 0..zero_register {
    has_bit(@read, at) == (has_bit(old @read, at) or (at == register and not has_bit(@defined, at)))
  }

  claim every real: World, guess: World, real_now: World, guess_now: World {
    if (old self).is_of(real, guess, real_now, guess_now) {
      @is_of(real, guess, real_now, guess_now)
        and (not are_alike(real, guess, @read) or real_now.get(register) == guess_now.get(register))
    }
  }

  if register < zero_register { @read |= (u16(1) << register) & ~@defined }
}

fn Usage.note_defined(edit self, registers: RegisterSet) {
  @defined |= registers
  @changed |= registers
}

pub fn Graph.steps_in(self, block: Block) -> [Step] {
  proved require block.first_step <= block.end_step <= @steps.size

  @steps[block.first_step..block.end_step]
}

// Whether a block starts wherever this instruction needs one to.
spec fn is_cut_for(starts: [u16], program: Program, at: Int) -> Bool {
  require 0 <= at < program.size

  is_straight(program[at].operation)
    or (starts.has(u16(at + 1))
      and if is_plain(program, program[at]) {
        starts.has(u16(at))
      } else if fixed_target(program[at]) is some(target) {
        starts.has(target)
      })
}

spec fn are_starts_of(starts: [u16], program: Program) -> Bool {
  opaque
  1 <= starts.size <= 0x1_0000
    and starts[0] == 0
    and starts[starts.size - 1] == program.size
    and (every later in 0..starts.size, earlier in 0..later { starts[earlier] < starts[later] })
    and every at in 0..program.size { is_cut_for(starts, program, at) }
}

fn block_starts(program: Program) -> List<u16> {
  claim are_starts_of(result, program)

  var starts: List<u16> = [0, u16(program.size)]
  for at, instruction in program {
    invariant starts.has(0) and starts.has(u16(program.size))
    invariant every start in starts { start <= program.size }
    invariant every done in 0..at { is_cut_for(starts, program, done) }

    if is_straight(instruction.operation) { continue }
    starts.push(u16(at + 1))
    if is_plain(program, instruction) {
      starts.push(u16(at))
    } else if fixed_target(instruction) is some(target) {
      starts.push(target)
    }
  }

  spec found = starts
  starts.sort()
  starts.dedup()
  prove every start: u16 { starts.has(start) == found.has(start) }
  prove every later in 0..starts.size, earlier in 0..later { starts[earlier] < starts[later] }
  prove every id in 0..starts.size { id <= starts[id] }
  starts
}

fn Graph.add_block(edit self, program: Program, starts: [u16], start: u16, end: u16) {
  proved require are_starts_of(starts, program) and @source == Source { program, starts }
  proved require starts.get(@blocks.size) == start
    and end == (starts.get(@blocks.size + 1) else start)
  proved require @has_right_blocks() and @steps.size <= start and @bulks.size <= @blocks.size

  claim @has_right_blocks() and @steps.size <= end and @bulks.size <= @blocks.size
  claim @blocks.size == old @blocks.size + 1 and (old @blocks).is_prefix_of(@blocks)
  claim @blocks[@blocks.size - 1].loop_id is none

  first_step = u16(@steps.size)
  code = program[start..end]
  (steps, exit, length) = translate(program, starts, start, end, proof_only(@blocks.size))
  @steps.append(steps)
  var block = Block {
    start,
    end,
    first_step,
    end_step: u16(@steps.size),
    exit,
    length,
    usage: usage_of(code, exit),
  }

  if exit is :branch(test, target)
      and target == @blocks.size
      and Bulk.of(program[start..end - 1], test, length) is some(found) {
    block.bulk = u16(@bulks.size)
    @bulks.push(found)
  }

  @blocks.push(block)
  prove every real: World, guess: World {
    exit is :plain or has_usage_for(@piece(@blocks.size - 1), real, guess)
  }
}

// Returns a block's steps, its exit and its length.
fn translate(
  program: Program,
  starts: [u16],
  start: u16,
  end: u16,
  id: ProofOnly<Size>,
) -> (List<Step>, Exit, u16) {
  proved require are_starts_of(starts, program)
  proved require starts.get(id) == start and end == (starts.get(id + 1) else start)
  spec source = Source { program, starts }

  claim start + result.0.size <= end <= program.size
  claim Piece { start, end, steps: result.0, exit: result.1, length: result.2 }.fits(source, id)
  claim source.is_played_by(start, end, result.0, result.1, result.2)
  claim if result.1 is not :plain {
    start < end and every world: World {
      before = world.after_code(program[start..end - 1])
      after_link(result.1, after_steps(world, result.0))
          == before.after_instruction(program[end - 1], end)
        and if result.1 is :computed(jump) {
          jump.base == program[end - 1].base and after_steps(world, result.0) == before
        }
    }
  }

  claim if result.1 is :branch(_, _) {
    start < end <= start + result.2 and every world: World {
      after_steps(world, result.0) == world.after_code(program[start..end - 1])
    }
  }

  code = program[start..end]
  if code.all(instruction => is_plain(program, instruction)) { return ([], :plain, 0) }

  last = program[end - 1]
  if is_straight(last.operation) {
    proof runs_straight(program, start, end)
    return (steps_of(code), :fall_through, end - start)
  }

  var steps = steps_of(program[start..end - 1])
  (exit, count) = exit_of_block(program, starts, start, end)
  if exit is :call(_) {
    steps.push(:sum(Operands { register: last.register, offset: end }))
  }

  proof plays_to_its_exit(source, start, end, steps, exit, count)
  (steps, exit, end - 1 - start + count)
}

// Returns the exit of a block that ends in a jump, and how many instructions that stands for.
fn exit_of_block(program: Program, starts: [u16], start: u16, end: u16) -> (Exit, u16) {
  proved require are_starts_of(starts, program) and start < end <= program.size
  proved require not is_straight(program[end - 1].operation)
    and not is_plain(program, program[end - 1])

  claim Source { program, starts }.is_ended_by(start, end, result.0, result.1)
  claim result.1 == 1 or (result.1 == 2 and start > 0)
  claim match result.0 {
    :branch(_, target) | :jump(target) | :call(target) => target < starts.size
    :computed(jump) => jump.base == program[end - 1].base
    :fall_through | :plain => false
  }

  claim every world: World {
    after_link(result.0, Source { program, starts }.before_exit(end, result.0, world))
      == world.after_instruction(program[end - 1], end)
  }

  last = program[end - 1]

  // A loop that jumps back to a test at its top can make that test itself.
  if last is Instruction { operation: :jump, base: cartridge.zero_register, offset: top, .. }
      and top < start
      and is_test_for(program[top], end) {
    (test, body) = (test_of(program[top]), block_at(starts, top + 1))
    proof tests_at_the_top(Source { program, starts }, start, end, top, test, body)
    return (:branch(Test { ..test, is_inverted: not test.is_inverted }, body), 2)
  }

  exit = exit_of_jump(last, starts, end)

  // Any other exit is just its one instruction.
  proof jumps_once(Source { program, starts }, start, end, exit)
  (exit, 1)
}

fn exit_of_jump(instruction: Instruction, starts: [u16], next: u16) -> Exit {
  proved require starts.size <= 0x1_0000
  proved require every later in 0..starts.size, earlier in 0..later {
    starts[earlier] < starts[later]
  }

  proved require instruction.operation is :jump | :call | :jeq | :jne | :jlt | :jge

  claim is_exit_for(result, instruction, starts, next)

  proved require if fixed_target(instruction) is some(target) { starts.has(target) }

  Instruction { operation, register, base, offset, .. } = instruction
  target = fixed_target(instruction) else {
    link: Link = if operation is :call { register } else { spare_register }
    return :computed(ComputedJump { link, base, offset, return_to: next })
  }

  match operation {
    :jump => :jump(block_at(starts, target))
    :call => :call(block_at(starts, target))
    else => :branch(test_of(instruction), block_at(starts, target))
  }
}

fn block_at(starts: [u16], start: u16) -> BlockId {
  proved require starts.size <= 0x1_0000 and starts.has(start)
  proved require every later in 0..starts.size, earlier in 0..later {
    starts[earlier] < starts[later]
  }

  claim starts.get(result) == start

  u16(starts.partition_point(at => at < start))
}

fn test_of(instruction: Instruction) -> Test {
  claim if instruction.operation is :jeq | :jne | :jlt | :jge { is_test_of(result, instruction) }

  Instruction { operation, register, base, offset, .. } = instruction
  Test {
    register,
    base,
    offset,
    is_ordered: operation is :jlt | :jge,
    is_inverted: operation is :jeq | :jge,
  }
}

fn is_test_for(instruction: Instruction, target: u16) -> Bool {
  instruction.operation is :jeq | :jne | :jlt | :jge and instruction.target == target
}

fn fixed_target(instruction: Instruction) -> u16? {
  match instruction.operation {
    :jeq | :jne | :jlt | :jge => instruction.target
    :jump | :call if instruction.base == zero_register => instruction.offset
    else => none
  }
}

fn is_plain(program: Program, instruction: Instruction) -> Bool {
  instruction.operation is :wait | :save
    or (fixed_target(instruction) is some(target) and target > program.size)
}
