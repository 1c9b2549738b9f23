// What it means for a layout to be right for its graph.
part of ops

// An operation does the steps from..to of a block, and the block's exit if it's the last.
pub spec data Site { block: Int, from: Int, to: Int, is_last: Bool }

pub spec type Condition = always | within(Register, u16, u16) | apart(Register, Base, u16, u32, u32)

pub spec fn Condition.holds_in(self, world: World) -> Bool {
  match self {
    :always => true
    :within(register, low, span) => world.get(register) -% low <= span
    :apart(register, base, offset, low, span) => {
      u32(world.get(register)) -% u32(world.get(base) +% offset) -% low <= span
    }
  }
}

spec fn Condition.is_same_as(self, test: Test) -> Bool {
  opaque
  every world: World { @holds_in(world) == test.holds_in(world) }
}

pub spec fn Branch.condition(self) -> Condition { :within(@register, @low, @span) }

pub spec fn Comparison.condition(self) -> Condition {
  :apart(@register, @base, @offset, @low, @span)
}

// What an operation does after its steps.
pub spec type Control =
  | next
  | jump(Jump, Condition)
  | enter(BlockId)
  | bulk(u16, u32)
  | computed(ComputedJump)
  | plain(BlockId)

pub spec fn Op.control(self) -> Control {
  opaque
  match self {
    :branch(b) | :sum_branch(_, b) | :load_branch(_, b) | :field_branch(_, b) =>
      :jump(b.jump, b.condition())
    :compare(b) | :repeat(b) | :sum_compare(_, b) | :sum_repeat(_, b) | :load_compare(_, b) => {
      :jump(b.jump, b.condition())
    }
    :jump(b) | :repeat_always(b) | :sum_jump(_, b) => :jump(b, :always)
    :enter(block) => :enter(block)
    :bulk(bulk, after) => :bulk(bulk, after)
    :computed(jump) => :computed(jump)
    :plain(block) => :plain(block)
    else => :next
  }
}

pub spec fn Op.steps(self) -> List<Step> {
  opaque

  claim result.size <= 2

  match self {
    :sum(a) | :sum_branch(a, _) | :sum_compare(a, _) | :sum_repeat(a, _) | :sum_jump(a, _) => [
      :sum(a),
    ]
    :load(a) | :load_branch(a, _) | :load_compare(a, _) => [:load(a)]
    :field(a) | :field_branch(a, _) => [:field(a)]
    :store(a) => [:store(a)]
    :lookup(a) => [:lookup(a)]
    :binary(binary, a) => [:binary(binary, a)]
    :fill(to, count) => [:fill(to, count)]
    :copy_run(from, to, count) => [:copy_run(from, to, count)]
    :input(register) => [:input(register)]
    :tone(a) => [:tone(a)]
    :sum_sum(a, b) => [:sum(a), :sum(b)]
    :sum_load(a, b) => [:sum(a), :load(b)]
    :sum_store(a, b) => [:sum(a), :store(b)]
    :sum_field(a, b) => [:sum(a), :field(b)]
    :load_sum(a, b) => [:load(a), :sum(b)]
    :load_load(a, b) => [:load(a), :load(b)]
    :load_store(a, b) => [:load(a), :store(b)]
    :load_field(a, b) => [:load(a), :field(b)]
    :store_sum(a, b) => [:store(a), :sum(b)]
    :store_load(a, b) => [:store(a), :load(b)]
    :store_store(a, b) => [:store(a), :store(b)]
    :store_field(a, b) => [:store(a), :field(b)]
    :field_sum(a, b) => [:field(a), :sum(b)]
    :field_load(a, b) => [:field(a), :load(b)]
    :field_store(a, b) => [:field(a), :store(b)]
    :field_field(a, b) => [:field(a), :field(b)]
    else => []
  }
}

// Whether a test that takes its value from a step is one of that step's register.
pub spec fn Op.is_well_paired(self) -> Bool {
  opaque
  match self {
    :sum_branch(a, b) | :load_branch(a, b) => a.register == b.register
    :sum_compare(a, b) | :sum_repeat(a, b) | :load_compare(a, b) => a.register == b.register
    :field_branch(a, b) => a.register == b.register
    else => true
  }
}

// Until the places are known, a block's number stands for its place.
spec fn place_of(places: [u32], block: Int) -> u32 { places.get(block) else u32.wrap(block) }

spec fn Control.aimed(self, places: [u32]) -> Control {
  match self {
    :jump(jump, condition) =>
      :jump(Jump { ..jump, target: place_of(places, jump.block) }, condition)
    :bulk(bulk, after) => :bulk(bulk, place_of(places, after))
    else => self
  }
}

spec fn Control.stays_within(self, blocks: Int) -> Bool {
  match self {
    :jump(jump, _) => jump.block < blocks
    :bulk(_, after) => after < blocks
    else => true
  }
}

spec fn Jump.is_to(self, graph: Graph, block: BlockId, unused: u16, places: [u32]) -> Bool {
  graph.blocks.get(block) is some(to)
    and @block == block
    and @cost == to.run_length - unused
    and @target == place_of(places, block)
}

spec fn Control.is_exit_of(self, graph: Graph, id: Int, places: [u32]) -> Bool {
  block = graph.blocks.get(id) else return false
  match block.exit {
    :fall_through => self is :next
    :branch(test, target) => self is :jump(jump, condition)
      and condition.is_same_as(test)
      and graph.blocks.get(id + 1) is some(next)
      and jump.is_to(graph, target, next.run_length, places)
    :jump(target) | :call(target) =>
      self is :jump(jump, :always) and jump.is_to(graph, target, 0, places)
    :computed(jump) => self == :computed(jump)
    :plain => self is :plain(stop) and stop == id
  }
}

spec fn Placed.is_right(self, graph: Graph, places: [u32]) -> Bool {
  opaque
  Site { block: id, from, to, is_last } = @site
  block = graph.blocks.get(id) else return false
  steps = graph.piece(id).steps
  if not (0 <= from <= to <= steps.size
      and @op.steps() == steps[from..to]
      and @op.is_well_paired()) {
    return false
  }

  if is_last {
    return to == steps.size and @op.control().is_exit_of(graph, id, places)
  }

  match @op.control() {
    :next => true
    :enter(stop) => to == 0 and stop == id
    :bulk(bulk, after) => to == 0 and block.bulk == bulk and after == place_of(places, id + 1)
    else => false
  }
}

spec fn Placed.leads_to(self, next: Placed) -> Bool {
  if @site.is_last {
    next.site.block == @site.block + 1 and next.site.from == 0
  } else {
    next.site.block == @site.block
      and next.site.from == @site.to
      and next.op.control() is not :enter(_)
  }
}

spec fn is_chain(ops: [Placed], graph: Graph, places: [u32]) -> Bool {
  (every placed in ops { placed.is_right(graph, places) })
    and every at in 1..ops.size { ops[at - 1].leads_to(ops[at]) }
}

spec fn is_top_of(ops: [Placed], at: Int, block: Int) -> Bool {
  ops.get(at) is some(top)
    and top.site.block == block
    and top.site.from == 0
    and top.op.control() is not :enter(_)
}

spec fn ends_block(ops: [Placed], block: Int) -> Bool {
  ops.last() is some(last) and last.site.block == block and last.site.is_last
}

spec fn are_laid_out(ops: [Placed], graph: Graph, places: [u32]) -> Bool {
  places.size == graph.blocks.size
    and ends_block(ops, graph.blocks.size - 1)
    and every block, at in places { is_top_of(ops, at, block) }
}

pub spec fn Landing.is_for(self, graph: Graph, counter: Int) -> Bool {
  graph.blocks.get(@block) is some(block)
    and counter <= block.end
    and (@run_length == 0 or (counter == block.start and @run_length == block.run_length))
}

spec fn are_landings(landings: [Landing], graph: Graph, places: [u32]) -> Bool {
  every counter, landing in landings {
    landing.is_for(graph, counter)
      and (landing.run_length == 0 or places.get(landing.block) == landing.op)
  }
}

pub spec fn Layout.is_for(self, graph: Graph) -> Bool {
  opaque
  graph.is_right()
    and is_chain(@ops, graph, @places)
    and are_laid_out(@ops, graph, @places)
    and are_landings(@landings, graph, @places)
}

// The fuel that has been paid for an operation's run. It's one more just before a loop, since some
// instruction has to have run to get there.
pub spec fn Layout.paid_at(self, graph: Graph, at: Int) -> Int {
  opaque

  claim result >= 0

  placed = @ops.get(at) else return 0
  block = graph.blocks.get(placed.site.block) else return 0
  block.run_length + Int(placed.op.control() is :enter(_))
}

// How the frame ends from an operation, with this much fuel beyond what has been paid.
pub spec fn Layout.finish(self, graph: Graph, at: Int, world: World, fuel: Int) -> Finish? {
  opaque

  claim result is none or (0 <= at < @ops.size and fuel >= 0)

  placed = try @ops.get(at)
  site = placed.site
  block = try graph.blocks.get(site.block)
  steps = graph.piece(site.block).steps
  if not (0 <= site.from <= steps.size and fuel >= 0) { return none }
  left = fuel + block.run_length - block.length
  graph.source.leave(
    block.start,
    block.end,
    block.exit,
    after_steps(world, steps[site.from..]),
    left,
  )
}

// Whether going to an operation is the same as going to the top of a block, with this much fuel.
pub spec fn Layout.lands(self, graph: Graph, at: Int, id: Int, world: World, fuel: Int) -> Bool {
  graph.blocks.get(id) is some(block)
    and @paid_at(graph, at) == block.run_length
    and (fuel < block.run_length
      or @finish(graph, at, world, fuel - block.run_length) == graph.source.finish(id, world, fuel))
}

proof fn top_is_right(layout: Layout, graph: Graph, at: Int, world: World, fuel: Int) {
  require graph.is_right(), 0 <= at < layout.ops.size, 0 <= fuel <= instructions_per_frame

  spec site = layout.ops[at].site

  require 0 <= site.block < graph.blocks.size, site.from == 0

  claim layout.finish(graph, at, world, fuel)
      == graph.source.finish(site.block, world, fuel + graph.blocks[site.block].run_length)
    or graph.blocks[site.block].run_length > instructions_per_frame
}

proof fn place_is_right(layout: Layout, graph: Graph, id: Int, world: World, fuel: Int) {
  require layout.is_for(graph), 0 <= id < graph.blocks.size, fuel <= instructions_per_frame
  claim layout.lands(graph, place_of(layout.places, id), id, world, fuel)

  if fuel >= graph.blocks[id].run_length {
    top_is_right(layout, graph, layout.places[id], world, fuel - graph.blocks[id].run_length)
  }
}

pub proof fn landing_is_right(layout: Layout, graph: Graph, counter: u16, world: World, fuel: Int) {
  require layout.is_for(graph), fuel <= instructions_per_frame
  claim if layout.landings.get(counter) is some(to) and 0 < to.run_length <= fuel {
    layout.paid_at(graph, to.op) == to.run_length
      and layout.finish(graph, to.op, world, fuel - to.run_length)
        == world.finish(graph.source.program, counter, fuel)
  }

  if layout.landings.get(counter) is some(to) {
    block_is_right(graph, to.block)
    place_is_right(layout, graph, to.block, world, fuel)
  }
}

// Whether doing what the control says, once the steps have left this world, leads to the goal.
pub spec fn Layout.goes_on(
  self,
  graph: Graph,
  at: Int,
  control: Control,
  world: World,
  fuel: Int,
  goal: Finish,
) -> Bool {
  paid = @paid_at(graph, at)
  match control {
    :jump(jump, condition) if condition.holds_in(world) => {
      target = graph.blocks.get(jump.block) else return false
      left = fuel - jump.cost + target.run_length
      return 0 <= left < fuel + paid
        and graph.source.finish(jump.block, world, left) == goal
        and @lands(graph, jump.target, jump.block, world, left)
    }
    :computed(jump) => {
      counter = world.get(jump.base) +% jump.offset
      return paid > 0
        and world.put(jump.link, jump.return_to).finish(graph.source.program, counter, fuel) == goal
    }
    :plain(id) => return graph.blocks.get(id) is some(Block { exit: :plain, run_length: 0, .. })
      and graph.source.finish(id, world, fuel) == goal
    :enter(id) => {
      block = graph.blocks.get(id) else return false
      if block.run_length >= paid
          or graph.source.finish(id, world, fuel + block.run_length) != goal {
        return false
      }
    }
    :bulk(id, after) => {
      bulk = graph.bulks.get(id) else return false
      if bulk_cost(bulk, world) is some(cost) and cost <= fuel {
        done = bulk.after(world, extra_passes(bulk, world))
        if @paid_at(graph, after) >= paid or @finish(graph, after, done, fuel - cost) != goal {
          return false
        }
      }
    }
    :next | :jump(_, _) => {}
  }

  @paid_at(graph, at + 1) <= paid and @finish(graph, at + 1, world, fuel) == goal
}

pub proof fn op_is_right(
  layout: Layout,
  graph: Graph,
  at: Int,
  world: World,
  fuel: Int,
  goal: Finish,
) {
  require layout.is_for(graph), layout.finish(graph, at, world, fuel) == goal
  require fuel + layout.paid_at(graph, at) <= instructions_per_frame

  spec op = layout.ops[at].op
  spec after = after_steps(world, op.steps())
  claim op.is_well_paired() and if op.control() is :jump(jump, _) { jump.block < graph.blocks.size }
  claim layout.goes_on(graph, at, op.control(), after, fuel, goal)

  Site { block: id, from, to, is_last } = layout.ops[at].site
  prove graph.is_right() and layout.ops[at].is_right(graph, layout.places)
  block_is_right(graph, id)
  (block, steps) = (graph.blocks[id], graph.piece(id).steps)
  steps_in_parts(world, steps, from, to, steps.size)
  left = fuel + block.run_length - block.length
  prove block.length <= block.run_length <= layout.paid_at(graph, at)
  if is_last {
    if block.exit is :branch(_, target) | :jump(target) | :call(target) {
      place_is_right(layout, graph, target, after, left)
    }

    if block.exit is :fall_through | :branch(_, _) {
      prove at + 1 < layout.ops.size and layout.ops[at].leads_to(layout.ops[at + 1])
      top_is_right(layout, graph, at + 1, after, fuel)
    }
  } else {
    prove at + 1 < layout.ops.size and layout.ops[at].leads_to(layout.ops[at + 1])
    if from == 0 { top_is_right(layout, graph, at, world, fuel) }
    if op.control() is :bulk(number, _)
        and bulk_cost(graph.bulks[number], world) is some(cost)
        and cost <= fuel {
      bulk = graph.bulks[number]
      bulk_is_right(graph.piece(id), graph.source, id, bulk, world, fuel + block.run_length)
      place_is_right(
        layout,
        graph,
        id + 1,
        bulk.after(world, extra_passes(bulk, world)),
        left - cost,
      )
    }
  }
}
