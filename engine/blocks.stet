// Cuts a program into blocks, which are only entered at the top and left at the bottom.
import ../console/cartridge { Instruction, Operation, Program, zero_register }
import ../console/core { instructions_per_frame }
import ./bulk { Bulk }
import ./steps { Operands, Register, Step, spare_register, steps_of }

// The last block is an empty one just past the program's end, so there are at most 65,536.
pub type BlockId = u16

// Compares `register` with base + offset.
pub data Test {
  register: Register,
  base: Register,
  offset: u16,

  // The test is < if it's ordered, and otherwise ≠. Inverted, those are ≥ and =.
  is_ordered: Bool,
  is_inverted: Bool,
}

pub inline fn Test.holds(self, left: u16, right: u16) -> Bool {
  (if @is_ordered { left < right } else { left != right }) != @is_inverted
}

// Goes to base + offset, and puts the place to return to in `link`.
pub data ComputedJump { link: Register, base: Register, offset: u16, return_to: u16 }

pub type Exit =
  | fall_through
  | branch(Test, BlockId)
  | jump(BlockId)
  | call(BlockId)
  | computed(ComputedJump)
  // The block is one instruction that can end the frame, and is left to the plain interpreter.
  | plain

// A bit for each of the game's registers.
pub type RegisterSet = u16

// Adding to a register changes it, but neither reads nor defines it. So a total that a loop only
// adds to doesn't make one pass depend on another.
pub data Usage { read: RegisterSet = 0, defined: RegisterSet = 0, changed: RegisterSet = 0 }

// The blocks from one that's jumped back to, as far as the last that does so.
pub data Loop { head: BlockId, last: BlockId, registers: RegisterSet }

pub data Block {
  // Where its instructions are in the program.
  start: u16,
  end: u16,

  // Where its steps are in the graph's list.
  first_step: u16,
  end_step: u16,
  exit: Exit,

  // If it's a loop that fills or copies, where that's described in the graph's list.
  bulk: u16? = none,

  // The same, if it's the head of a loop of any kind.
  loop_id: u16? = none,
  usage: Usage,

  // How many instructions it takes from the frame's allowance.
  length: u16,

  // The same for this block and all that it can fall through to, or just over a frame's if that's
  // less. Paying for all of those on entry means that only a taken jump has any counting to do.
  run_length: u16 = 0,
}

pub data Graph { blocks: List<Block>, steps: List<Step>, bulks: List<Bulk>, loops: List<Loop> }

pub fn Graph.of(program: Program) -> Graph {
  starts = block_starts(program)
  var graph = Graph { blocks: [], steps: [], bulks: [], loops: [] }
  for id, start in starts {
    graph.add_block(program, starts, start, starts.get(id + 1) else start)
  }

  var following = 0
  for id in reverse 0..starts.size {
    edit block = graph.blocks[id]
    if block.exit is not (:fall_through | :branch(_, _)) { following = 0 }
    following = min(following + block.length, instructions_per_frame + 1)
    block.run_length = u16(following)
  }

  graph.find_loops()
  graph
}

fn Graph.find_loops(edit self) {
  for last in reverse 0..@blocks.size {
    head = @blocks[last].backward_target(last) else continue
    if @blocks[head].loop_id is not none or @blocks[head].exit is :plain { continue }
    registers = registers_in(@blocks[head..last + 1])
    @blocks[head].loop_id = u16(@loops.size)
    @loops.push(Loop { head, last: u16(last), registers })
  }
}

// All that a loop may use. A long one is taken to use them all, so that a program with thousands of
// loops inside each other doesn't take long to translate.
fn registers_in(blocks: [Block]) -> RegisterSet {
  if blocks.size > 100 or blocks.any(block => block.exit is :call(_) | :computed(_)) {
    return 0xffff
  }

  var registers = RegisterSet(0)
  for block in blocks { registers |= block.usage.read | block.usage.changed }
  registers
}

pub fn Block.backward_target(self, id: Int) -> BlockId? {
  match @exit {
    :branch(_, target) | :jump(target) if target <= id => target
    else => none
  }
}

fn usage_of(instructions: [Instruction], exit: Exit) -> Usage {
  var usage = Usage {}
  for instruction in instructions {
    usage.note_read(instruction.base)
    register = u16(1) << instruction.register
    match instruction.operation {
      :add | :sub => usage.changed |= register
      :set | :load | :input | :call => usage.note_defined(register)
      :mul | :band | :bor | :bxor | :shl | :shr => {
        usage.note_read(instruction.register)
        usage.note_defined(register)
      }
      :store | :tone => usage.note_read(instruction.register)
      :jump | :jeq | :jne | :jlt | :jge | :wait | :save => {}
    }
  }

  if exit is :branch(test, _) {
    usage.note_read(test.register)
    usage.note_read(test.base)
  }

  usage
}

fn Usage.note_read(edit self, register: Register) {
  if register < zero_register { @read |= (u16(1) << register) & ~@defined }
}

fn Usage.note_defined(edit self, registers: RegisterSet) {
  @defined |= registers
  @changed |= registers
}

pub fn Graph.steps_in(self, block: Block) -> [Step] { @steps[block.first_step..block.end_step] }

fn block_starts(program: Program) -> List<u16> {
  var starts: List<u16> = [0, u16(program.size)]
  for at, instruction in program {
    if is_straight(instruction.operation) { continue }
    starts.push(u16(at + 1))
    if is_plain(program, instruction) {
      starts.push(u16(at))
    } else if fixed_target(instruction) is some(target) {
      starts.push(target)
    }
  }

  starts.sort()
  starts.dedup()
  starts
}

fn Graph.add_block(edit self, program: Program, starts: [u16], start: u16, end: u16) {
  first_step = u16(@steps.size)
  code = program[start..end]
  var length = end - start, exit = Exit.fall_through
  if code.all(instruction => is_plain(program, instruction)) {
    (length, exit) = (0, :plain)
  } else if is_straight(program[end - 1].operation) {
    @steps.append(steps_of(code))
  } else {
    last = program[end - 1]
    @steps.append(steps_of(code[..code.size - 1]))
    exit = exit_of(last, starts, end)
    if exit is :call(_) {
      @steps.push(:sum(Operands { register: last.register, offset: end }))
    }

    // A loop that jumps back to a test at its top can make that test itself.
    if exit is :jump(_) and last.offset < start and is_test_for(program[last.offset], end) {
      test = test_of(program[last.offset])
      body = block_at(starts, last.offset + 1)
      (length, exit) =
        (length + 1, :branch(Test { ..test, is_inverted: not test.is_inverted }, body))
    }
  }

  var block = Block {
    start,
    end,
    first_step,
    end_step: u16(@steps.size),
    exit,
    length,
    usage: usage_of(code, exit),
  }

  if exit is :branch(test, target)
      and target == @blocks.size
      and Bulk.of(code[..code.size - 1], test, length) is some(found) {
    block.bulk = u16(@bulks.size)
    @bulks.push(found)
  }

  @blocks.push(block)
}

fn exit_of(instruction: Instruction, starts: [u16], next: u16) -> Exit {
  Instruction { operation, register, base, offset, .. } = instruction
  target = fixed_target(instruction) else {
    link: Register = if operation is :call { register } else { spare_register }
    return :computed(ComputedJump { link, base, offset, return_to: next })
  }

  match operation {
    :jump => :jump(block_at(starts, target))
    :call => :call(block_at(starts, target))
    else => :branch(test_of(instruction), block_at(starts, target))
  }
}

fn block_at(starts: [u16], start: u16) -> BlockId { u16(starts.partition_point(at => at < start)) }

fn test_of(instruction: Instruction) -> Test {
  Instruction { operation, register, base, offset, .. } = instruction
  Test {
    register,
    base,
    offset,
    is_ordered: operation is :jlt | :jge,
    is_inverted: operation is :jeq | :jge,
  }
}

fn is_test_for(instruction: Instruction, target: u16) -> Bool {
  instruction.operation is :jeq | :jne | :jlt | :jge and instruction.target == target
}

fn fixed_target(instruction: Instruction) -> u16? {
  match instruction.operation {
    :jeq | :jne | :jlt | :jge => instruction.target
    :jump | :call if instruction.base == zero_register => instruction.offset
    else => none
  }
}

fn is_straight(operation: Operation) -> Bool {
  operation is not (:jump | :call | :jeq | :jne | :jlt | :jge | :wait | :save)
}

fn is_plain(program: Program, instruction: Instruction) -> Bool {
  instruction.operation is :wait | :save
    or (fixed_target(instruction) is some(target) and target > program.size)
}
