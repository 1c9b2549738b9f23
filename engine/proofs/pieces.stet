// What it means for a block to be a right translation of its instructions.
import ../../console/cartridge { Instruction, Program, zero_register }
import ../../console/world { Finish, World }
import ../blocks { BlockId, Exit, Test, Usage }
import ../bulk { Bulk }
import ../steps { Step, after_steps, are_straight }
import ./guesses { has_usage }

// A program, and where each of its blocks starts.
pub spec data Source { program: Program, starts: List<u16> }

// A block, with its own steps in place of their positions.
pub spec data Piece {
  start: u16,
  end: u16,
  steps: List<Step>,
  exit: Exit,
  length: u16,
  bulk: Bulk? = none,
  usage: Usage = Usage {},
}

// How the frame ends from the top of a block.
pub spec fn Source.finish(self, id: Int, world: World, fuel: Int) -> Finish {
  world.finish(@program, @starts.get(id) else 0, fuel)
}

// The same, from the bottom of the one that has the instructions in start..end.
pub spec fn Source.leave(
  self,
  start: u16,
  end: u16,
  exit: Exit,
  world: World,
  fuel: Int,
) -> Finish {
  match exit {
    :branch(test, target) if test.holds_in(world) => @finish(target, world, fuel)
    :fall_through | :branch(_, _) => world.finish(@program, end, fuel)
    :jump(target) | :call(target) => @finish(target, world, fuel)
    :computed(jump) => {
      world.put(jump.link, jump.return_to)
        .finish(@program, world.get(jump.base) +% jump.offset, fuel)
    }
    :plain => world.finish(@program, start, fuel)
  }
}

pub spec fn Source.is_played_by(
  self,
  start: u16,
  end: u16,
  steps: [Step],
  exit: Exit,
  length: u16,
) -> Bool {
  opaque
  every world: World, fuel: Int {
    if fuel >= length {
      world.finish(@program, start, fuel)
        == @leave(start, end, exit, after_steps(world, steps), fuel - length)
    }
  }
}

// Whether it's in its place among the blocks, and only leads to others of them.
pub spec fn Piece.fits(self, source: Source, id: Int) -> Bool {
  count = source.starts.size
  is_inner = id + 1 < count and @length >= 1
  source.starts.get(id) == @start
    and @end == (source.starts.get(id + 1) else @start)
    and (@start < @end or id + 1 == count)
    and @start + @steps.size <= @end
    and match @exit {
      :fall_through => is_inner and not @steps.is_empty()
      :branch(_, target) | :jump(target) | :call(target) => is_inner and target < count
      :computed(_) => is_inner
      :plain => @length == 0 and @steps.is_empty()
    }
}

pub spec fn Piece.is_right(self, source: Source, id: Int) -> Bool {
  opaque
  @fits(source, id)
    and source.is_played_by(@start, @end, @steps, @exit, @length)
    and (@exit is :plain or has_usage(self))
    and if @bulk is some(bulk) { @is_done_by(bulk, id) }
}

// Whether the block jumps back to itself, and one of the bulk's passes does what it does.
pub spec fn Piece.is_done_by(self, bulk: Bulk, id: Int) -> Bool {
  @exit is :branch(test, target)
    and target == id
    and test == bulk.count.test
    and @length == bulk.length
    and bulk.is_sound()
    and every world: World { bulk.after(world, 0) == after_steps(world, @steps) }
}

pub spec fn extra_passes(bulk: Bulk, world: World) -> u16 {
  count = bulk.count
  count.extra_for(count.left.first_pass.total_in(world), count.right.first_pass.total_in(world))
}

proof fn runs_in_bulk(
  piece: Piece,
  source: Source,
  id: Int,
  bulk: Bulk,
  world: World,
  extra: u16,
  fuel: Size,
) {
  require piece.is_right(source, id), piece.bulk == bulk
  require extra <= extra_passes(bulk, world), (extra + 1) * piece.length <= fuel
  decreases extra
  claim source.finish(id, world, fuel) == source.leave(
    piece.start,
    piece.end,
    piece.exit,
    bulk.after(world, extra),
    fuel - (extra + 1) * piece.length,
  )

  prove piece.fits(source, id) and piece.is_done_by(bulk, id)

  if extra > 0 {
    runs_in_bulk(piece, source, id, bulk, world, extra -% 1, fuel)
    prove bulk.is_sound_at(world, extra) and bulk.is_sound_at(world, extra -% 1)
    prove bulk.count.is_never_over()
    prove source.finish(id, world, fuel)
      == source.finish(id, bulk.after(world, extra -% 1), fuel - extra * piece.length)
  }
}

pub proof fn runs_straight(program: Program, start: u16, end: u16) {
  require start <= end <= program.size, are_straight(program[start..end])
  decreases end
  claim every world: World, fuel: Int {
    if fuel >= end - start {
      world.finish(program, start, fuel)
        == world.after_code(program[start..end]).finish(program, end, fuel - (end - start))
    }
  }

  if start < end { runs_straight(program, start, end - 1) }
}

// A call's link is the last of its block's steps.
pub spec fn Source.before_exit(self, end: u16, exit: Exit, world: World) -> World {
  if exit is :call(_) and @program.get(end - 1) is some(last) {
    world.put(last.register, end)
  } else {
    world
  }
}

// Whether the exit does what so many instructions do, from its block's last.
pub spec fn Source.is_ended_by(self, start: u16, end: u16, exit: Exit, count: u16) -> Bool {
  opaque
  every world: World, fuel: Int {
    fuel < count
      or world.finish(@program, end -% 1, fuel)
        == @leave(start, end, exit, @before_exit(end, exit, world), fuel - count)
  }
}

pub spec fn is_test_of(test: Test, instruction: Instruction) -> Bool {
  instruction.operation is :jeq | :jne | :jlt | :jge and every world: World, next: u16 {
    world.destination(instruction, next)
      == if test.holds_in(world) { instruction.target } else { next }
  }
}

pub spec fn is_exit_for(exit: Exit, instruction: Instruction, starts: [u16], next: u16) -> Bool {
  Instruction { operation, register, base, offset, .. } = instruction
  match exit {
    :branch(test, target) =>
      is_test_of(test, instruction) and starts.get(target) == instruction.target
    :jump(target) => operation is :jump and base == zero_register and starts.get(target) == offset
    :call(target) => operation is :call and base == zero_register and starts.get(target) == offset
    :computed(jump) => (jump.base, jump.offset, jump.return_to) == (base, offset, next)
      and if operation is :call {
        jump.link == register
      } else {
        operation is :jump and jump.link > zero_register
      }
    :fall_through | :plain => false
  }
}

pub proof fn jumps_once(source: Source, start: u16, end: u16, exit: Exit) {
  require 0 < end <= source.program.size,
    is_exit_for(exit, source.program[end - 1], source.starts, end)
  claim source.is_ended_by(start, end, exit, 1)
}

pub proof fn tests_at_the_top(
  source: Source,
  start: u16,
  end: u16,
  top: u16,
  test: Test,
  body: BlockId,
) {
  spec program = source.program

  require top < end <= program.size, source.starts.get(body) == top +% 1
  require program[end - 1] is Instruction { operation: :jump, base: cartridge.zero_register, .. }
  require program[end - 1].offset == top, is_test_of(test, program[top]), program[top].target == end

  claim source.is_ended_by(
    start,
    end,
    :branch(Test { ..test, is_inverted: not test.is_inverted }, body),
    2,
  )

  // First the jump, and then the test.
  prove every world: World, fuel: Int {
    fuel < 2
      or world.finish(program, end -% 1, fuel)
        == world.finish(program, world.destination(program[top], top +% 1), fuel - 2)
  } by {
    prove fuel < 2 or world.finish(program, end -% 1, fuel) == world.finish(program, top, fuel - 1)
  }
}

pub proof fn plays_to_its_exit(
  source: Source,
  start: u16,
  end: u16,
  steps: [Step],
  exit: Exit,
  count: u16,
) {
  spec program = source.program

  require start < end <= program.size, end - 1 - start + count <= 0xffff
  require are_straight(program[start..end - 1]), source.is_ended_by(start, end, exit, count)
  require every world: World {
    after_steps(world, steps)
      == source.before_exit(end, exit, world.after_code(program[start..end - 1]))
  }

  claim source.is_played_by(start, end, steps, exit, u16(end - 1 - start + count))

  runs_straight(program, start, end -% 1)
}

// What the passes after the first cost, or none if they can't be counted.
pub spec fn bulk_cost(bulk: Bulk, world: World) -> Int? {
  opaque

  claim if result is some(cost) { cost >= 0 }

  extra = extra_passes(bulk, world)
  if bulk.count.holds_after(world, extra) { none } else { Int(extra) * bulk.length }
}

pub proof fn bulk_is_right(
  piece: Piece,
  source: Source,
  id: Int,
  bulk: Bulk,
  world: World,
  fuel: Size,
) {
  require piece.is_right(source, id), piece.bulk == bulk
  claim piece.exit is :branch(_, _)
  claim if bulk_cost(bulk, world) is some(cost) and cost + piece.length <= fuel {
    source.finish(id, world, fuel) == source.finish(
      id + 1,
      bulk.after(world, extra_passes(bulk, world)),
      fuel - cost - piece.length,
    )
  }

  extra = extra_passes(bulk, world)
  prove bulk.is_sound_at(world, extra)
  if (extra + 1) * piece.length <= fuel {
    runs_in_bulk(piece, source, id, bulk, world, extra, fuel)
  }
}
