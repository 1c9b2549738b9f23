// Cuts a program into blocks, which are only entered at the top and left at the bottom.
import ../console/cartridge { Instruction, Operation, Program, zero_register }
import ../console/core { instructions_per_frame }
import ./bulk { Bulk }
import ./steps { Operands, Register, Step, spare_register, steps_of }

// The last block is an empty one just past the program's end, so there are at most 65,536.
pub type BlockId = u16

// Compares `register` with base + offset.
pub data Test {
  register: Register,
  base: Register,
  offset: u16,

  // The test is < if it's ordered, and otherwise ≠. Inverted, those are ≥ and =.
  is_ordered: Bool,
  is_inverted: Bool,
}

pub inline fn Test.holds(self, left: u16, right: u16) -> Bool {
  (if @is_ordered { left < right } else { left != right }) != @is_inverted
}

// Goes to base + offset, and puts the place to return to in `link`.
pub data ComputedJump { link: Register, base: Register, offset: u16, return_to: u16 }

pub type Exit =
  | fall_through
  | branch(Test, BlockId)
  | jump(BlockId)
  | call(BlockId)
  | computed(ComputedJump)
  // The block is one instruction that can end the frame, and is left to the plain interpreter.
  | plain

pub data Block {
  // Where its instructions are in the program.
  start: u16,
  end: u16,

  // Where its steps are in the graph's list.
  first_step: u16,
  end_step: u16,
  exit: Exit,

  // If it's a loop that fills or copies, where that's described in the graph's list.
  bulk: u16? = none,

  // How many instructions it takes from the frame's allowance.
  length: u16,

  // The same for this block and all that it can fall through to, or just over a frame's if that's
  // less. Paying for all of those on entry means that only a taken jump has any counting to do.
  run_length: u16 = 0,
}

pub data Graph { blocks: List<Block>, steps: List<Step>, bulks: List<Bulk> }

pub fn Graph.of(program: Program) -> Graph {
  starts = block_starts(program)
  var graph = Graph { blocks: [], steps: [], bulks: [] }
  for id, start in starts {
    graph.add_block(program, starts, start, starts.get(id + 1) else start)
  }

  var following = 0
  for id in reverse 0..starts.size {
    edit block = graph.blocks[id]
    if block.exit is not (:fall_through | :branch(_, _)) { following = 0 }
    following = min(following + block.length, instructions_per_frame + 1)
    block.run_length = u16(following)
  }

  graph
}

pub fn Graph.steps_in(self, block: Block) -> [Step] { @steps[block.first_step..block.end_step] }

fn block_starts(program: Program) -> List<u16> {
  var starts: List<u16> = [0, u16(program.size)]
  for at, instruction in program {
    if is_straight(instruction.operation) { continue }
    starts.push(u16(at + 1))
    if is_plain(program, instruction) {
      starts.push(u16(at))
    } else if fixed_target(instruction) is some(target) {
      starts.push(target)
    }
  }

  starts.sort()
  starts.dedup()
  starts
}

fn Graph.add_block(edit self, program: Program, starts: [u16], start: u16, end: u16) {
  first_step = u16(@steps.size)
  code = program[start..end]
  var length = end - start, exit = Exit.fall_through
  if code.all(instruction => is_plain(program, instruction)) {
    (length, exit) = (0, :plain)
  } else if is_straight(program[end - 1].operation) {
    @steps.append(steps_of(code))
  } else {
    last = program[end - 1]
    @steps.append(steps_of(code[..code.size - 1]))
    exit = exit_of(last, starts, end)
    if exit is :call(_) {
      @steps.push(:sum(Operands { register: last.register, offset: end }))
    }

    // A loop that jumps back to a test at its top can make that test itself.
    if exit is :jump(_) and last.offset < start and is_test_for(program[last.offset], end) {
      test = test_of(program[last.offset])
      body = block_at(starts, last.offset + 1)
      (length, exit) =
        (length + 1, :branch(Test { ..test, is_inverted: not test.is_inverted }, body))
    }
  }

  var block = Block { start, end, first_step, end_step: u16(@steps.size), exit, length }
  if exit is :branch(test, target)
      and target == @blocks.size
      and Bulk.of(code[..code.size - 1], test, length) is some(found) {
    block.bulk = u16(@bulks.size)
    @bulks.push(found)
  }

  @blocks.push(block)
}

fn exit_of(instruction: Instruction, starts: [u16], next: u16) -> Exit {
  Instruction { operation, register, base, offset, .. } = instruction
  target = fixed_target(instruction) else {
    link: Register = if operation is :call { register } else { spare_register }
    return :computed(ComputedJump { link, base, offset, return_to: next })
  }

  match operation {
    :jump => :jump(block_at(starts, target))
    :call => :call(block_at(starts, target))
    else => :branch(test_of(instruction), block_at(starts, target))
  }
}

fn block_at(starts: [u16], start: u16) -> BlockId { u16(starts.partition_point(at => at < start)) }

fn test_of(instruction: Instruction) -> Test {
  Instruction { operation, register, base, offset, .. } = instruction
  Test {
    register,
    base,
    offset,
    is_ordered: operation is :jlt | :jge,
    is_inverted: operation is :jeq | :jge,
  }
}

fn is_test_for(instruction: Instruction, target: u16) -> Bool {
  instruction.operation is :jeq | :jne | :jlt | :jge and instruction.target == target
}

fn fixed_target(instruction: Instruction) -> u16? {
  match instruction.operation {
    :jeq | :jne | :jlt | :jge => instruction.target
    :jump | :call if instruction.base == zero_register => instruction.offset
    else => none
  }
}

fn is_straight(operation: Operation) -> Bool {
  operation is not (:jump | :call | :jeq | :jne | :jlt | :jge | :wait | :save)
}

fn is_plain(program: Program, instruction: Instruction) -> Bool {
  instruction.operation is :wait | :save
    or (fixed_target(instruction) is some(target) and target > program.size)
}
