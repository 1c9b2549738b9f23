// Runs up to 64 passes of a loop side by side, one in each lane of a vector.
//
// Each lane starts from a guess at its registers, which is that every pass adds the same to each.
// Lanes that branch apart take turns, and join up again where they meet. Nothing is kept until
// the guesses and the loads have been checked, and then only the passes before the first wrong one.
import cpu/simd512
import ../console/cartridge
import ../console/core { instructions_per_frame }
import ../console/memory { Memory }
import ./accesses { Log }
import ./blocks { Block, BlockId, ComputedJump, Graph, Loop, RegisterSet, Test }
import ./bulk { Bulk }
import ./narrow { State }
import ./ops { Landing }
import ./rows {
  LaneCount, Lanes, Row, blend, each_lane, first_lane, first_lanes, lane_count, lanes_where,
  last_lane, ramp, row_of,
}
import ./steps { Binary, Field, Operands, Register, Step }

// What a pass is expected to add to each register, and what its instructions cost one at a time.
pub data Forecast {
  steps: [u16; cartridge.register_count] = [0; cartridge.register_count],
  moving: RegisterSet = 0,

  // In 256ths of an ordinary instruction's time. It's less if the pass has fills or loops of its
  // own that are already quick.
  rate: Int = 256,
}

// `gain` is roughly the time that it saved, counted in instructions, and may be negative.
pub data Outcome { passes: LaneCount, resume: BlockId, gain: Int }

// Room to work in. Nothing in it matters from one run to the next.
pub type Wide {
  registers: [Row; steps.register_count] = [[0; lane_count]; steps.register_count],

  // The addresses of the access that's being made.
  addresses: Row = [0; lane_count],

  // For each lane, the registers that it has set, those that it read before that, and the number of
  // instructions that it has run.
  defined: Row = [0; lane_count],
  exposed: Row = [0; lane_count],
  lengths: Row = [0; lane_count],
  log: Log = Log.new(),

  // The lanes that have yet to run a block, in the reverse of the order in which they will.
  queue: [Group; lane_count] = [Group {}; lane_count],
}

// The turn is the block's number, counted from just after the loop. So what the loop calls comes
// first, and lanes that skip ahead wait for the others.
data Group { turn: u16 = 0, lanes: Lanes = 0 }

// The state of one run.
data Run {
  head: BlockId,
  last: BlockId,

  // The passes that may still be kept, and where to go on from after the last of them.
  passes: LaneCount,
  resume: BlockId,
  queued: LaneCount = 0,
  changed: RegisterSet = 0,
  instructions: Int = 0,
  effort: Int = 40,
}

// A run is given up once it's this far behind running one pass at a time.
const worst_loss = 400

pub fn Wide.new() -> Wide { Wide {} }

// Guesses how many passes are left, from the test at the bottom of the loop.
pub simd fn passes_left(test: Test, forecast: Forecast, state: State) -> LaneCount {
  simd512.enable()
  (left_step, right_step) = (forecast.step(test.register), forecast.step(test.base))
  left = ramp(state.get(test.register) +% left_step, left_step)
  right = ramp(state.get(test.base) +% test.offset +% right_step, right_step)
  min((~holding(test, left, right)).trailing_zeros() + 1, lane_count)
}

inline fn Forecast.step(self, register: Register) -> u16 { @steps.get(register) else 0 }

// Runs at most so many passes from the top of the loop, whose instructions haven't been paid for.
pub simd fn Wide.run(
  edit self,
  graph: Graph,
  landings: [Landing],
  the_loop: Loop,
  forecast: Forecast,
  passes: LaneCount,
  edit state: State,
  edit memory: Memory,
) -> Outcome {
  simd512.enable()
  each_register(the_loop.registers, register => {
    @registers[register] = ramp(state.get(register), forecast.steps[register])
  })

  @defined = [0; lane_count]
  @exposed = [0; lane_count]
  @lengths = [0; lane_count]
  @log.clear()

  var run = Run { head: the_loop.head, last: the_loop.last, passes, resume: the_loop.head }
  var id = run.head, lanes = first_lanes(passes)
  loop {
    @run_block(graph, landings, id, lanes, state, memory, edit run)
    is_losing = run.effort + @log.effort > worst_loss + run.instructions * forecast.rate / 256
    if is_losing or run.instructions > 2 * instructions_per_frame {
      for group in @queue[..run.queued] { run.give_up(group.lanes) }
      break
    }

    (id, lanes) = @next_group(edit run) else break
  }

  run.give_up(@log.find_stale_lanes())
  exposed = @check_guesses(forecast, state, edit run)
  length = @fit_to_fuel(state.fuel, edit run)
  if run.passes > 0 {
    @log.commit(run.passes, edit memory)
    @keep_registers(run, exposed, forecast, edit state)
    state.fuel -= length
  }

  effort = run.effort + @log.effort
  state.saved += length - effort
  gain = length * forecast.rate / 256 - effort
  Outcome { passes: run.passes, resume: run.resume, gain }
}

inline fn Wide.run_block(
  edit self,
  graph: Graph,
  landings: [Landing],
  id: BlockId,
  lanes: Lanes,
  state: State,
  memory: Memory,
  edit run: Run,
) {
  block = graph.blocks[id]
  @count(block, lanes, edit run)
  if block.bulk is some(bulk) {
    if @run_bulk(graph.bulks[bulk], lanes, memory, edit run) {
      @go_to(id, id + 1, lanes, edit run)
    } else {
      run.give_up(lanes)
    }

    return
  }

  for step in graph.steps_in(block) {
    if not @run_step(step, lanes, state, memory) {
      run.give_up(lanes)
      return
    }
  }

  run.effort += 2 * (block.end_step - block.first_step)
  match block.exit {
    :fall_through => @go_to(id, id + 1, lanes, edit run)
    :branch(test, target) => {
      taken = lanes & holding(test, @registers[test.register], @plus(test.base, test.offset))
      if taken != 0 { @go_to(id, target, taken, edit run) }
      if taken != lanes { @go_to(id, id + 1, lanes & ~taken, edit run) }
    }
    :jump(target) => @go_to(id, target, lanes, edit run)
    :call(target) => @enqueue(target, lanes, edit run)
    :computed(jump) => @jump_apart(jump, landings, lanes, edit run)
    :plain => run.give_up(lanes)
  }
}

inline fn Wide.count(edit self, block: Block, lanes: Lanes, edit run: Run) {
  usage = block.usage
  @exposed = blend(lanes, row_of(lane => @exposed[lane] | (usage.read & ~@defined[lane])), @exposed)
  @defined = blend(lanes, row_of(lane => @defined[lane] | usage.defined), @defined)
  @add_lengths([block.length; lane_count], lanes)
  run.changed |= usage.changed
  run.instructions += block.length * lanes.count_ones()
  run.effort += 6
}

// A length that reaches the top of its range is far more than a frame has, so it's never kept.
inline fn Wide.add_lengths(edit self, more: Row, lanes: Lanes) {
  @lengths = blend(lanes, row_of(lane => @lengths[lane].saturating_add(more[lane])), @lengths)
}

// Returns false if the step can't be run side by side.
inline fn Wide.run_step(edit self, step: Step, lanes: Lanes, state: State, memory: Memory) -> Bool {
  match step {
    :sum(a) => @put(a.register, @total(a), lanes)
    :field(a) => @put(a.register, @field_value(a), lanes)
    :binary(binary, a) => {
      @put(a.register, combined(binary, @registers[a.first], @plus(a.second, a.offset)), lanes)
    }
    :input(register) => @put(register, [u16(state.buttons.bits); lane_count], lanes)
    :tone(_) => return false
    _ if not @log.has_room() => return false
    :load(a) => @load(a.register, @total(a), lanes, memory)
    :lookup(a) => @load(a.register, @field_value(a), lanes, memory)
    :store(a) => {
      @addresses = @total(a)
      @log.store(@addresses, @registers[a.register], lanes)
    }
    :fill(to, size) => {
      @log.store_spans(:fill, @total(to), @registers[to.register], [u16(size); lane_count], lanes)
    }
    :copy_run(from, to, size) => @copy_spans(from, to, [u16(size); lane_count], lanes, memory)
  }

  true
}

// Returns false, and does nothing, unless every lane has a span that the log can hold.
simd fn Wide.run_bulk(edit self, bulk: Bulk, lanes: Lanes, memory: Memory, edit run: Run) -> Bool {
  simd512.enable()
  count = bulk.count
  (left, right) = (@total(count.left.first_pass), @total(count.right.first_pass))
  extra = blend(
    holding(count.test, left, right),
    row_of(lane => count.extra_passes(left[lane], right[lane])),
    [0; lane_count],
  )

  last_left = row_of(lane => count.left.after(extra[lane], left[lane]))
  last_right = row_of(lane => count.right.after(extra[lane], right[lane]))
  most_passes = u16(255) / max(bulk.width, bulk.length / 128 + 1)
  too_long = lanes_where(lane => extra[lane] >= most_passes)
  if (holding(count.test, last_left, last_right) | too_long) & lanes != 0 { return false }
  if not @log.has_room() { return false }

  sizes = row_of(lane => (extra[lane] +% 1) *% bulk.width)
  if bulk.is_copy {
    @copy_spans(bulk.source, bulk.to, sizes, lanes, memory)
  } else {
    @log.store_spans(:fill, @total(bulk.to), @total(bulk.source), sizes, lanes)
  }

  for update in bulk.updates[..bulk.update_count] {
    first_values = @total(update.first_pass)
    values = row_of(lane => update.after(extra[lane], first_values[lane]))
    @put(update.first_pass.register, values, lanes)
  }

  @add_lengths(row_of(lane => extra[lane] *% bulk.length), lanes)
  run.instructions += Int(rows.total(extra, lanes)) * bulk.length
  run.effort += 20
  true
}

inline fn Wide.copy_spans(
  edit self,
  from: Operands,
  to: Operands,
  sizes: Row,
  lanes: Lanes,
  memory: Memory,
) {
  sources = @total(from)
  @log.store_spans(:copy_span, @total(to), sources, sizes, lanes)
  @load(from.register, row_of(lane => sources[lane] +% sizes[lane] -% 1), lanes, memory)
}

inline fn Wide.load(edit self, register: Register, addresses: Row, lanes: Lanes, memory: Memory) {
  @addresses = addresses
  @log.load(memory, @addresses, lanes, edit @registers[register])
}

inline fn Wide.put(edit self, register: Register, values: Row, lanes: Lanes) {
  @registers[register] = blend(lanes, values, @registers[register])
}

inline fn Wide.plus(self, register: Register, offset: u16) -> Row {
  row_of(lane => @registers[register][lane] +% offset)
}

inline fn Wide.total(self, a: Operands) -> Row {
  row_of(lane => @registers[a.first][lane] +% @registers[a.second][lane] +% a.offset)
}

inline fn Wide.field_value(self, field: Field) -> Row {
  row_of(lane => field.value(@registers[field.source][lane], @registers[field.plus][lane]))
}

// Each arm is the same, but for an operation that's known there, and so it can be vectorized.
inline fn combined(binary: Binary, left: Row, right: Row) -> Row {
  match binary {
    :mul => row_of(lane => Binary.mul.value(left[lane], right[lane]))
    :band => row_of(lane => Binary.band.value(left[lane], right[lane]))
    :bor => row_of(lane => Binary.bor.value(left[lane], right[lane]))
    :bxor => row_of(lane => Binary.bxor.value(left[lane], right[lane]))
    :shl => row_of(lane => Binary.shl.value(left[lane], right[lane]))
    :shr => row_of(lane => Binary.shr.value(left[lane], right[lane]))
  }
}

inline fn holding(test: Test, left: Row, right: Row) -> Lanes {
  lanes = if test.is_ordered {
    lanes_where(lane => left[lane] < right[lane])
  } else {
    lanes_where(lane => left[lane] != right[lane])
  }

  if test.is_inverted { ~lanes } else { lanes }
}

// Sends each lane to its own target.
inline fn Wide.jump_apart(
  edit self,
  jump: ComputedJump,
  landings: [Landing],
  lanes: Lanes,
  edit run: Run,
) {
  @addresses = @plus(jump.base, jump.offset)
  @put(jump.link, [jump.return_to; lane_count], lanes)
  var left = lanes
  while left != 0 {
    target = @addresses[first_lane(left)]
    alike = left & lanes_where(lane => @addresses[lane] == target)
    left &= ~alike
    run.effort += 6
    if landings.get(target) is some(landing) and landing.run_length > 0 {
      @enqueue(landing.block, alike, edit run)
    } else {
      run.give_up(alike)
    }
  }
}

// A lane that jumps out of the loop has made its last pass.
inline fn Wide.go_to(edit self, from: BlockId, to: BlockId, lanes: Lanes, edit run: Run) {
  if run.head <= to <= run.last or not (run.head <= from <= run.last) {
    @enqueue(to, lanes, edit run)
  } else if first_lane(lanes) < run.passes {
    (run.passes, run.resume) = (first_lane(lanes) + 1, to)
  }
}

// A lane that comes back to the top has finished its pass.
inline fn Wide.enqueue(edit self, block: BlockId, lanes: Lanes, edit run: Run) {
  if block == run.head { return }
  turn = block -% run.last -% 1
  var at: Int = run.queued
  while at > 0 and @queue[at - 1].turn < turn { at -= 1 }
  if at > 0 and @queue[at - 1].turn == turn {
    @queue[at - 1].lanes |= lanes
    return
  }

  // No lane is in two groups, so there's room.
  var moved = Group { turn, lanes }
  run.queued += 1
  for edit group in @queue[at..run.queued] { moved = replace(edit group, moved) }
}

inline fn Wide.next_group(self, edit run: Run) -> (BlockId, Lanes)? {
  while run.queued > 0 {
    run.queued -= 1
    group = @queue[run.queued]
    lanes = group.lanes & first_lanes(run.passes)
    if lanes != 0 { return (group.turn +% run.last +% 1, lanes) }
  }

  none
}

// Leaves the first of these lanes' passes, and all after it, to be run again.
inline fn Run.give_up(edit self, lanes: Lanes) {
  if lanes.trailing_zeros() < @passes { (@passes, @resume) = (lanes.trailing_zeros(), @head) }
}

// A guess is right if the pass before ended with it. It only matters for a register that some pass
// read before setting it, and this returns those.
inline fn Wide.check_guesses(self, forecast: Forecast, state: State, edit run: Run) -> RegisterSet {
  var exposed = RegisterSet(0), wrong = Lanes(0)
  for registers in @exposed { exposed |= registers }
  each_register(exposed & (run.changed | forecast.moving), register => {
    step = forecast.steps[register]
    expected = ramp(state.get(register) +% step, step)
    wrong |= lanes_where(lane => @registers[register][lane] != expected[lane])
  })

  run.give_up(wrong <<% 1)
  exposed
}

// Gives up the passes that wouldn't end within the frame, and returns the length of the rest.
inline fn Wide.fit_to_fuel(self, fuel: Int, edit run: Run) -> Int {
  var length = Int(rows.total(@lengths, first_lanes(run.passes)))
  while length > fuel {
    (run.passes, run.resume) = (run.passes - 1, run.head)
    length -= @lengths[run.passes]
  }

  length
}

inline fn Wide.keep_registers(
  self,
  run: Run,
  exposed: RegisterSet,
  forecast: Forecast,
  edit state: State,
) {
  last = run.passes - 1
  settled = exposed | @defined[last]
  each_register(run.changed & settled, register => state.put(register, @registers[register][last]))

  // The others have what the last pass to set them left, plus what each later pass added to its
  // guess.
  each_register(run.changed & ~settled, register => {
    row = @registers[register]
    var value = state.get(register), adders = first_lanes(run.passes)
    guesses = ramp(value, forecast.steps[register])
    setters = adders & lanes_where(lane => @defined[lane] & (u16(1) << register) != 0)
    if setters != 0 {
      value = row[last_lane(setters)]
      adders &= ~first_lanes(last_lane(setters) + 1)
    }

    added = rows.total(row_of(lane => row[lane] -% guesses[lane]), adders)
    state.put(register, value +% u16.wrap(added))
  })
}

inline fn each_register(registers: RegisterSet, visit: fn(cartridge.Register)) {
  var left = registers
  while left != 0 {
    visit(u8(left.trailing_zeros()))
    left &= left - 1
  }
}
