// Lemmas about straight-line code.
part of steps

pub proof fn code_in_parts(world: World, code: [Instruction], at: Int, end: Int) {
  require 0 <= at <= end <= code.size
  decreases end
  claim world.after_code(code[..end]) == world.after_code(code[..at]).after_code(code[at..end])

  if at < end { code_in_parts(world, code, at, end - 1) }
}

proof fn stores_are_a_fill(world: World, code: [Instruction], count: Int) {
  require 0 <= count <= code.size, code.size > 0, code[0].operation is :store
  require is_rising(code, 1, count)
  decreases count

  spec first = code[0]
  claim count == 0
    or code[count - 1] == Instruction { ..first, offset: u16.wrap(first.offset + count - 1) }
  claim world.after_code(code[..count])
    == world.after_fill(world.get(first.base) +% first.offset, count, world.get(first.register))

  if count > 0 { stores_are_a_fill(world, code, count - 1) }
}

proof fn pairs_are_a_copy(world: World, code: [Instruction], count: Int) {
  require 1 <= count, 2 * count <= code.size, is_rising(code, 2, 2 * count)
  require code[0].operation is :load,
    code[1].operation is :store,
    code[0].register == code[1].register
  require code[0].register != code[0].base, code[0].register != code[1].base
  decreases count

  spec load = code[0]
  spec store = code[1]
  spec from = world.get(load.base) +% load.offset
  spec to = world.get(store.base) +% store.offset
  claim code[2 * count - 2] == Instruction { ..load, offset: u16.wrap(load.offset + count - 1) }
  claim code[2 * count - 1] == Instruction { ..store, offset: u16.wrap(store.offset + count - 1) }
  claim world.after_code(code[..2 * count]) == world.after_copy(from, to, count, load.register)

  if count > 1 { pairs_are_a_copy(world, code, count - 1) }
  before = world.after_code(code[..2 * count - 2])
  loaded = before.after_instruction(code[2 * count - 2], 0)
  prove world.after_code(code[..2 * count]) == loaded.after_instruction(code[2 * count - 1], 0)
  prove before.memory == world.memory.after_copy(from, to, count - 1)
  prove loaded == before.put(load.register, before.memory.load(u16.wrap(from + count - 1)))
}

pub proof fn steps_in_parts(world: World, steps: [Step], from: Int, at: Int, end: Int) {
  require 0 <= from <= at <= end <= steps.size
  decreases end
  claim after_steps(world, steps[from..end])
    == after_steps(after_steps(world, steps[from..at]), steps[at..end])

  if at < end { steps_in_parts(world, steps, from, at, end - 1) }
}

pub proof fn few_steps(world: World, steps: [Step]) {
  claim steps.size != 0 or after_steps(world, steps) == world
  claim steps.size != 1 or after_steps(world, steps) == after_step(world, steps[0])
  claim steps.size != 2
    or after_steps(world, steps) == after_step(after_step(world, steps[0]), steps[1])
}
