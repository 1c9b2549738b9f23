// Runs up to 64 passes of a loop side by side, one in each lane of a vector.
//
// Each lane starts from a guess at its registers, which is that every pass adds the same to each.
// Lanes that branch apart take turns, and join up again where they meet. Nothing is kept until
// the guesses and the loads have been checked, and then only the passes before the first wrong one.
import cpu/simd512
import ../console/cartridge
import ../console/core { instructions_per_frame }
import ../console/memory { Memory }
import ./accesses { Log }
import ./blocks { Block, BlockId, ComputedJump, Graph, Loop, RegisterSet, Test }
import ./bulk { Bulk }
import ./effort { Effort, add_effort }
import ./narrow { State }
import ./ops { Landing }
import ./rows {
  LaneCount, Lanes, Line, Row, blend, each_lane, first_lane, first_lanes, lane_count, lanes_where,
  last_lane, merge, ramp, row_of,
}
import ./steps { Binary, Field, Operands, Register, Step }

// What a pass is expected to add to each register, and what its instructions cost one at a time.
pub type Forecast {
  steps: [u16; cartridge.register_count] = [0; cartridge.register_count],
  moving: RegisterSet = 0,

  // In 256ths of an ordinary instruction's time. It's less if the pass has fills or loops of its
  // own that are already quick.
  pub readonly rate: Int = 256,
}
  // A wrong step is only caught if its register is listed as moving.
  claim every register, step in @steps { step == 0 or has_bit(@moving, register) }

pub fn Forecast.still() -> Forecast { Forecast {} }

pub fn Forecast.new(steps: [u16; cartridge.register_count], rate: Int) -> Forecast {
  var moving = RegisterSet(0)
  for register, step in steps {
    invariant every done in 0..register { steps[done] == 0 or has_bit(moving, done) }

    if step != 0 { moving |= u16(1) << register }
  }

  Forecast { steps, moving, rate }
}

// How long so many of the loop's instructions take, one pass at a time.
pub inline fn Forecast.effort_of(self, instructions: Int) -> Effort {
  (instructions *% @rate) / 256
}

// `gain` is the time that it saved, and may be negative.
pub data Outcome { passes: LaneCount, resume: BlockId, gain: Effort }

// Room to work in. Nothing in it matters from one run to the next.
pub type Wide {
  registers: [Row; steps.register_count] = [[0; lane_count]; steps.register_count],

  // The number of instructions that each lane has run.
  lengths: Row = [0; lane_count],
  lines: [Line; steps.register_count] = [Line {}; steps.register_count],

  // For each register that's in a run's `partly_defined`, the lanes that have set it.
  setters: [Lanes; cartridge.register_count] = [0; cartridge.register_count],
  log: Log = Log.new(),

  // The lanes that have yet to run a block, in the reverse of the order in which they will.
  queue: [Group; lane_count] = [Group {}; lane_count],
}

// The turn is the block's number, counted from just after the loop. So what the loop calls comes
// first, and lanes that skip ahead wait for the others.
data Group { lanes: Lanes = 0, turn: u16 = 0 }

// The state of one run.
data Run {
  head: BlockId,
  last: BlockId,

  // The passes that may still be kept, and where to go on from after the last of them.
  passes: LaneCount,
  resume: BlockId,
  queued: LaneCount = 0,

  // The registers that any lane has changed, that every lane has set, that some have set, and that
  // some lane read before it set them.
  changed: RegisterSet = 0,
  defined: RegisterSet = 0,
  partly_defined: RegisterSet = 0,
  exposed: RegisterSet = 0,
  instructions: Int = 0,
  effort: Effort = 40,
}

// A run is given up once it's this far behind running one pass at a time.
const worst_loss = 400

pub fn Wide.new() -> Wide { Wide {} }

// Guesses how many passes are left, from the test at the bottom of the loop.
pub simd fn passes_left(test: Test, forecast: Forecast, state: State) -> LaneCount {
  simd512.enable()
  (left_step, right_step) = (forecast.step(test.register), forecast.step(test.base))
  left = ramp(state.get(test.register) +% left_step, left_step)
  right = ramp(state.get(test.base) +% test.offset +% right_step, right_step)
  min((~holding(test, left, right)).trailing_zeros() + 1, lane_count)
}

inline fn Forecast.step(self, register: Register) -> u16 { @steps.get(register) else 0 }

// Runs at most so many passes from the top of the loop, whose instructions haven't been paid for.
pub simd fn Wide.run(
  edit self,
  graph: Graph,
  landings: [Landing],
  the_loop: Loop,
  forecast: Forecast,
  passes: LaneCount,
  edit state: State,
  edit memory: Memory,
) -> Outcome {
  claim memory.follows(old memory)

  simd512.enable()
  each_register(the_loop.registers, register => {
    line = Line { lanes: ~u64(0), start: state.get(register), step: forecast.steps[register] }
    @lines[register] = line
    @registers[register] = ramp(line.start, line.step)
  })

  @lines[cartridge.zero_register] = Line { lanes: ~u64(0) }
  @registers[cartridge.zero_register] = [0; lane_count]
  @lengths = [0; lane_count]
  @log.clear()

  var run = Run { head: the_loop.head, last: the_loop.last, passes, resume: the_loop.head }
  var group = Group { lanes: first_lanes(passes), turn: run.turn_of(run.head) }
  while group.lanes != 0 {
    turn = group.turn
    group = @next_group(@run_block(graph, landings, group, state, memory, edit run), edit run)

    // Lanes that go round for ever have to go back at some point.
    if group.turn <= turn and run.is_hopeless(@log.effort, forecast) {
      run.give_up(group.lanes)
      for waiting in @queue[..run.queued] { run.give_up(waiting.lanes) }
      break
    }
  }

  run.give_up(@log.find_stale_lanes(proof_only(memory)))
  @check_guesses(forecast, state, edit run)
  is_whole = run.passes == passes and run.instructions <= state.fuel
  length = if is_whole { run.instructions } else { @fit_to_fuel(state.fuel, edit run) }
  if run.passes > 0 {
    @log.commit(run.passes, proof_only(0), edit memory)
    @keep_registers(run, forecast, edit state)
    state.fuel -= length
  }

  effort = run.effort +% @log.effort
  add_effort(edit state.saved, length -% effort)
  gain = forecast.effort_of(length) -% effort
  Outcome { passes: run.passes, resume: run.resume, gain }
}

inline fn Run.is_hopeless(self, log_effort: Effort, forecast: Forecast) -> Bool {
  @effort +% log_effort > worst_loss + forecast.effort_of(@instructions)
    or @instructions > 2 * instructions_per_frame
}

// Returns where the lanes go next. If they part, the others join the queue.
inline fn Wide.run_block(
  edit self,
  graph: Graph,
  landings: [Landing],
  group: Group,
  state: State,
  memory: Memory,
  edit run: Run,
) -> Group {
  (id, lanes) = (group.turn +% run.last +% 1, group.lanes)
  block = graph.blocks[id]
  @count(block, lanes, edit run)
  if block.bulk is some(bulk) {
    if @run_bulk(graph.bulks[bulk], lanes, memory) is some(instructions) {
      run.instructions += instructions
      add_effort(edit run.effort, 25)
      return run.go_to(id, id + 1, lanes)
    }

    run.give_up(lanes)
    return Group {}
  }

  for step in graph.steps_in(block) {
    if not @run_step(step, lanes, state, memory) {
      run.give_up(lanes)
      return Group {}
    }
  }

  match block.exit {
    :fall_through => return run.go_to(id, id + 1, lanes)
    :branch(test, target) => {
      taken = lanes & holding(test, @registers[test.register], @plus(test.base, test.offset))
      if taken == 0 { return run.go_to(id, id + 1, lanes) }
      jumping = run.go_to(id, target, taken)
      if taken == lanes { return jumping }
      @enqueue(jumping, edit run)
      return run.go_to(id, id + 1, lanes & ~taken)
    }
    :jump(target) => return run.go_to(id, target, lanes)
    :call(target) => return run.group_at(target, lanes)
    :computed(jump) => @jump_apart(jump, landings, lanes, edit run)
    :plain => run.give_up(lanes)
  }

  Group {}
}

inline fn Wide.count(edit self, block: Block, lanes: Lanes, edit run: Run) {
  usage = block.usage
  unsure = usage.read & ~run.defined
  run.exposed |= unsure & ~run.partly_defined
  each_register(unsure & ~run.exposed, register => {
    if lanes & ~@setters[register] != 0 { run.exposed |= u16(1) << register }
  })

  if lanes == first_lanes(run.passes) {
    run.defined |= usage.defined
  } else {
    each_register(usage.defined & ~run.defined, register => {
      earlier = if run.partly_defined & (u16(1) << register) != 0 { @setters[register] } else { 0 }
      @setters[register] = earlier | lanes
    })

    run.partly_defined |= usage.defined & ~run.defined
  }

  @add_lengths([block.length; lane_count], lanes)
  run.changed |= usage.changed
  run.instructions += block.length * lanes.count_ones()
  add_effort(edit run.effort, 5 + 2 * (block.end_step - block.first_step))
}

// A length that reaches the top of its range is far more than a frame has, so it's never kept.
inline fn Wide.add_lengths(edit self, more: Row, lanes: Lanes) {
  longer = row_of(lane => @lengths[lane].saturating_add(more[lane]))
  merge(edit @lengths, lanes, longer)
}

// Returns false if the step can't be run side by side.
inline fn Wide.run_step(edit self, step: Step, lanes: Lanes, state: State, memory: Memory) -> Bool {
  match step {
    :sum(a) => @put(a.register, @total(a), @total_line(a, lanes), lanes)
    :field(a) => @put(a.register, @field_value(a), @field_line(a, lanes), lanes)
    :binary(binary, a) => {
      values = combined(binary, @registers[a.first], @plus(a.second, a.offset))
      @put(a.register, values, Line {}, lanes)
    }
    :input(register) => @put_constant(register, state.buttons.bits, lanes)
    :tone(_) => return false
    :load(a) => {
      if not @log.has_room() { return false }
      @load(a.register, @plus(a.first, a.offset), @plus_line(a.first, a.offset), lanes, memory)
    }
    :lookup(a) => {
      if not @log.has_room() { return false }
      @load(a.register, @field_value(a), @field_line(a, lanes), lanes, memory)
    }
    :store(a) => {
      if not @log.has_room() { return false }
      line = @plus_line(a.first, a.offset)
      @log.store(proof_only(memory), @plus(a.first, a.offset), line, @registers[a.register], lanes)
    }
    :fill(to, size) => {
      if not @log.has_room() { return false }
      @log.store_spans(
        proof_only(memory),
        :fill,
        @total(to),
        @registers[to.register],
        [u16(size); lane_count],
        lanes,
      )
    }
    :copy_run(from, to, size) => {
      if not @log.has_room() { return false }
      @copy_spans(from, to, [u16(size); lane_count], lanes, memory)
    }
  }

  true
}

// Returns the instructions that the passes after the first took. Returns none, and does nothing,
// unless every lane has a span that the log can hold.
simd fn Wide.run_bulk(edit self, bulk: Bulk, lanes: Lanes, memory: Memory) -> Int? {
  simd512.enable()
  count = bulk.count
  (left, right) = (@total(count.left.first_pass), @total(count.right.first_pass))
  extra = blend(
    holding(count.test, left, right),
    row_of(lane => count.extra_passes(left[lane], right[lane])),
    [0; lane_count],
  )

  last_left = row_of(lane => count.left.after(extra[lane], left[lane]))
  last_right = row_of(lane => count.right.after(extra[lane], right[lane]))
  most_passes = u16(255) / max(bulk.width, bulk.length / 128 + 1)
  too_long = lanes_where(lane => extra[lane] >= most_passes)
  if (holding(count.test, last_left, last_right) | too_long) & lanes != 0 { return none }
  if not @log.has_room() { return none }

  sizes = row_of(lane => (extra[lane] +% 1) *% bulk.width)
  if bulk.is_copy {
    @copy_spans(bulk.source, bulk.to, sizes, lanes, memory)
  } else {
    @log.store_spans(proof_only(memory), :fill, @total(bulk.to), @total(bulk.source), sizes, lanes)
  }

  for update in bulk.updates[..bulk.update_count] {
    first_values = @total(update.first_pass)
    values = row_of(lane => update.after(extra[lane], first_values[lane]))
    @put(update.first_pass.register, values, Line {}, lanes)
  }

  @add_lengths(row_of(lane => extra[lane] *% bulk.length), lanes)
  Int(rows.total(extra, lanes)) * bulk.length
}

inline fn Wide.copy_spans(
  edit self,
  from: Operands,
  to: Operands,
  sizes: Row,
  lanes: Lanes,
  memory: Memory,
) {
  sources = @total(from)
  @log.store_spans(proof_only(memory), :copy_span, @total(to), sources, sizes, lanes)
  @load(from.register, row_of(lane => sources[lane] +% sizes[lane] -% 1), Line {}, lanes, memory)
}

inline fn Wide.load(
  edit self,
  register: Register,
  addresses: Row,
  line: Line,
  lanes: Lanes,
  memory: Memory,
) {
  @lines[register] = @log.load(memory, addresses, line, lanes, edit @registers[register])
}

inline fn Wide.put(edit self, register: Register, values: Row, line: Line, lanes: Lanes) {
  merge(edit @registers[register], lanes, values)
  @lines[register] = line
}

inline fn Wide.put_constant(edit self, register: Register, value: u16, lanes: Lanes) {
  @put(register, [value; lane_count], Line { lanes, start: value }, lanes)
}

inline fn Wide.plus_line(self, register: Register, offset: u16) -> Line {
  Line { ..@lines[register], start: @lines[register].start +% offset }
}

inline fn Wide.total_line(self, a: Operands, lanes: Lanes) -> Line {
  (first, second) = (@lines[a.first], @lines[a.second])
  Line {
    lanes: lanes & first.lanes & second.lanes,
    start: first.start +% second.start +% a.offset,
    step: first.step +% second.step,
  }
}

inline fn Wide.field_line(self, field: Field, lanes: Lanes) -> Line {
  (source, plus) = (@lines[field.source], @lines[field.plus])
  is_straight = (source.step == 0) | ((field.shift == 0) & (field.mask == 0xffff))
  Line {
    lanes: if is_straight { lanes & source.lanes & plus.lanes } else { 0 },
    start: field.value(source.start, plus.start),
    step: (source.step *% field.factor) +% plus.step,
  }
}

inline fn Wide.plus(self, register: Register, offset: u16) -> Row {
  row_of(lane => @registers[register][lane] +% offset)
}

inline fn Wide.total(self, a: Operands) -> Row {
  row_of(lane => @registers[a.first][lane] +% @registers[a.second][lane] +% a.offset)
}

inline fn Wide.field_value(self, field: Field) -> Row {
  row_of(lane => field.value(@registers[field.source][lane], @registers[field.plus][lane]))
}

// Each arm is the same, but for an operation that's known there, and so it can be vectorized.
inline fn combined(binary: Binary, left: Row, right: Row) -> Row {
  match binary {
    :mul => row_of(lane => Binary.mul.value(left[lane], right[lane]))
    :band => row_of(lane => Binary.band.value(left[lane], right[lane]))
    :bor => row_of(lane => Binary.bor.value(left[lane], right[lane]))
    :bxor => row_of(lane => Binary.bxor.value(left[lane], right[lane]))
    :shl => row_of(lane => Binary.shl.value(left[lane], right[lane]))
    :shr => row_of(lane => Binary.shr.value(left[lane], right[lane]))
  }
}

inline fn holding(test: Test, left: Row, right: Row) -> Lanes {
  lanes = if test.is_ordered {
    lanes_where(lane => left[lane] < right[lane])
  } else {
    lanes_where(lane => left[lane] != right[lane])
  }

  if test.is_inverted { ~lanes } else { lanes }
}

// Sends each lane to its own target.
inline fn Wide.jump_apart(
  edit self,
  jump: ComputedJump,
  landings: [Landing],
  lanes: Lanes,
  edit run: Run,
) {
  targets = @plus(jump.base, jump.offset)
  @put_constant(jump.link, jump.return_to, lanes)
  var left = lanes
  while left != 0 {
    target = targets[first_lane(left)]
    alike = left & lanes_where(lane => targets[lane] == target)
    left &= ~alike
    add_effort(edit run.effort, 6)
    if landings.get(target) is some(landing) and landing.run_length > 0 {
      @enqueue(run.group_at(landing.block, alike), edit run)
    } else {
      run.give_up(alike)
    }
  }
}

// A lane that jumps out of the loop has made its last pass, and goes into no group.
inline fn Run.go_to(edit self, from: BlockId, to: BlockId, lanes: Lanes) -> Group {
  if @head <= to <= @last or not (@head <= from <= @last) { return @group_at(to, lanes) }
  if first_lane(lanes) < @passes { (@passes, @resume) = (first_lane(lanes) + 1, to) }
  Group {}
}

// Nor does one that has come back to the top.
inline fn Run.group_at(self, block: BlockId, lanes: Lanes) -> Group {
  if block == @head { Group {} } else { Group { lanes, turn: @turn_of(block) } }
}

inline fn Run.turn_of(self, block: BlockId) -> u16 { block -% @last -% 1 }

inline fn Wide.enqueue(edit self, group: Group, edit run: Run) {
  if group.lanes == 0 { return }
  var at: Int = run.queued
  while at > 0 and @queue[at - 1].turn < group.turn { at -= 1 }
  if at > 0 and @queue[at - 1].turn == group.turn {
    @queue[at - 1].lanes |= group.lanes
    return
  }

  // No lane is in two groups, so there's room.
  var to: Int = run.queued
  while to > at {
    @queue[to] = @queue[to - 1]
    to -= 1
  }

  @queue[at] = group
  run.queued += 1
}

// Returns whichever group's turn it is, of this one and those in the queue. It's empty at the end.
inline fn Wide.next_group(edit self, ready: Group, edit run: Run) -> Group {
  var group = Group { ..ready, lanes: ready.lanes & first_lanes(run.passes) }
  while run.queued > 0 {
    top = @queue[run.queued - 1]
    if group.lanes != 0 and group.turn < top.turn { break }
    run.queued -= 1
    waiting = top.lanes & first_lanes(run.passes)
    if group.turn == top.turn {
      group.lanes |= waiting
    } else {
      @enqueue(group, edit run)
      group = Group { ..top, lanes: waiting }
    }
  }

  group
}

// Leaves the first of these lanes' passes, and all after it, to be run again.
inline fn Run.give_up(edit self, lanes: Lanes) {
  if lanes.trailing_zeros() < @passes { (@passes, @resume) = (lanes.trailing_zeros(), @head) }
}

// A guess is right if the pass before ended with it. It only matters for a register that some pass
// read before setting it.
inline fn Wide.check_guesses(self, forecast: Forecast, state: State, edit run: Run) {
  each_register(run.exposed & (run.changed | forecast.moving), register => {
    (line, step) = (@lines[register], forecast.steps[register])
    start = state.get(register) +% step
    if line.covers(first_lanes(run.passes)) and line.start == start and line.step == step { return }
    expected = ramp(start, step)
    run.give_up(lanes_where(lane => @registers[register][lane] != expected[lane]) <<% 1)
  })
}

// Gives up the passes that wouldn't end within the frame, and returns the length of the rest.
inline fn Wide.fit_to_fuel(self, fuel: Int, edit run: Run) -> Int {
  var length = Int(rows.total(@lengths, first_lanes(run.passes)))
  while length > fuel {
    (run.passes, run.resume) = (run.passes - 1, run.head)
    length -= @lengths[run.passes]
  }

  length
}

inline fn Wide.keep_registers(self, run: Run, forecast: Forecast, edit state: State) {
  last = run.passes - 1
  settled = run.exposed | run.defined
  each_register(run.changed & settled, register => state.put(register, @registers[register][last]))

  // The others have what the last pass to set them left, plus what each later pass added to its
  // guess.
  each_register(run.changed & ~settled, register => {
    row = @registers[register]
    var value = state.get(register), adders = first_lanes(run.passes)
    guesses = ramp(value, forecast.steps[register])
    setters = if run.partly_defined & (u16(1) << register) != 0 {
      adders & @setters[register]
    } else {
      0
    }

    if setters != 0 {
      value = row[last_lane(setters)]
      adders &= ~first_lanes(last_lane(setters) + 1)
    }

    if adders != 0 {
      value = value +% u16.wrap(rows.total(row_of(lane => row[lane] -% guesses[lane]), adders))
    }

    state.put(register, value)
  })
}

inline fn each_register(registers: RegisterSet, visit: fn(cartridge.Register)) {
  var left = registers
  while left != 0 {
    visit(u8(left.trailing_zeros()))
    left &= left - 1
  }
}
