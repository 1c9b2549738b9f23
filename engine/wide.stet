// Runs up to 64 passes of a loop side by side, one in each lane of a vector.
//
// Each lane starts from a guess at its registers, which is that every pass adds the same to each.
// Lanes that branch apart take turns, and join up again where they meet. Nothing is kept until
// the guesses and the loads have been checked, and then only the passes before the first wrong one.
part proofs/lanes, proofs/queue

import cpu/simd512
import ../console/buttons { Buttons }
import ../console/cartridge
import ../console/core { instructions_per_frame }
import ../console/memory { Memory }
import ../console/world { World }
import ./accesses { Log, fresh_lane_holds }
import ./blocks { Block, BlockId, Graph, Link, Loop, RegisterSet, Test, Usage, block_is_right }
import ./bulk { Bulk, Moving, after_updates }
import ./effort { Effort, add_effort }
import ./narrow { Fuel, State }
import ./ops { Landing }
import ./proofs/guesses {
  Way, after_way, are_alike, carries, cost_of, goes_the_same_way, is_way_of, keeps,
}
import ./proofs/pieces { Piece, Source, bulk_cost, extra_passes }
import ./rows {
  Lane, LaneCount, Lanes, Line, Row, along, blend, first_lane, first_lanes, lane_count, lanes_where,
  last_lane, merge, ramp, row_of, sum_of,
}
import ./steps { Binary, Field, Operands, Register, Step, after_step, after_steps }

// What a pass is expected to add to each register, and what its instructions cost one at a time.
pub type Forecast {
  steps: [u16; cartridge.register_count] = [0; cartridge.register_count],
  moving: RegisterSet = 0,

  // In 256ths of an ordinary instruction's time. It's less if the pass has fills or loops of its
  // own that are already quick.
  pub readonly rate: Int = 256,
}
  // A wrong step is only caught if its register is listed as moving.
  claim every register, step in @steps { step == 0 or has_bit(@moving, register) }

pub fn Forecast.still() -> Forecast { Forecast {} }

pub fn Forecast.new(steps: [u16; cartridge.register_count], rate: Int) -> Forecast {
  var moving = RegisterSet(0)
  for register, step in steps {
    if step != 0 { moving |= u16(1) << register }
  }

  Forecast { steps, moving, rate }
}

// How long so many of the loop's instructions take, one pass at a time.
pub inline fn Forecast.effort_of(self, instructions: Int) -> Effort {
  (instructions *% @rate) / 256
}

// `gain` is the time that it saved, and may be negative.
pub data Outcome { passes: LaneCount, resume: BlockId, gain: Effort }

// Room to work in. Nothing in it matters from one run to the next.
pub type Wide {
  registers: [Row; steps.register_count] = [[0; lane_count]; steps.register_count],

  // The number of instructions that each lane has run.
  lengths: Row = [0; lane_count],
  lines: [Line; steps.register_count] = [Line {}; steps.register_count],

  // For each register that's in a run's `partly_defined`, the lanes that have set it.
  setters: [Lanes; cartridge.register_count] = [0; cartridge.register_count],
  log: Log = Log.new(),

  // The instruction that each lane's computed jump goes to.
  targets: Row = [0; lane_count],

  // The lanes that have yet to run a block, in the reverse of the order in which they will.
  queue: [Group; lane_count] = [Group {}; lane_count],
}

// The turn is the block's number, counted from just after the loop. So what the loop calls comes
// first, and lanes that skip ahead wait for the others.
data Group { lanes: Lanes = 0, turn: u16 = 0 }

// The state of one run.
data Run {
  head: BlockId,
  last: BlockId,

  // The passes that may still be kept, and where to go on from after the last of them.
  passes: LaneCount,
  resume: BlockId,
  queued: LaneCount = 0,

  // The registers that any lane has changed, that every lane has set, that some have set, and that
  // some lane read before it set them.
  changed: RegisterSet = 0,
  defined: RegisterSet = 0,
  partly_defined: RegisterSet = 0,
  exposed: RegisterSet = 0,
  instructions: Int = 0,
  effort: Effort = 40,
  origin: ProofOnly<Origin>,

  // Where each lane is, and which are in the queue.
  places: ProofOnly<Places>,
  waiting: ProofOnly<Lanes> = proof_only(0),
}

// A run is given up once it's this far behind running one pass at a time.
const worst_loss = 400

// Or once its lanes have run this many instructions between them.
const most_instructions = 2 * instructions_per_frame

pub fn Wide.new() -> Wide { Wide {} }

// Guesses how many passes are left, from the test at the bottom of the loop.
pub simd fn passes_left(test: Test, forecast: Forecast, state: State) -> LaneCount {
  simd512.enable()
  (left_step, right_step) = (forecast.step(test.register), forecast.step(test.base))
  left = ramp(state.get(test.register) +% left_step, left_step)
  right = ramp(state.get(test.base) +% test.offset +% right_step, right_step)
  min((~holding(test, left, right)).trailing_zeros() + 1, lane_count)
}

inline fn Forecast.step(self, register: Register) -> u16 { @steps.get(register) else 0 }

// Runs at most so many passes from the top of the loop, whose instructions haven't been paid for.
pub simd fn Wide.run(
  edit self,
  graph: Graph,
  landings: [Landing],
  the_loop: Loop,
  forecast: Forecast,
  passes: LaneCount,
  edit state: State,
  edit memory: Memory,
) -> Outcome {
  proved require graph.is_right() and are_for(landings, graph) and the_loop.head < graph.blocks.size

  claim state.fuel <= old state.fuel and result.resume < graph.blocks.size
  claim graph.source.finish(result.resume, state.world(memory), state.fuel)
    == graph.source.finish(the_loop.head, (old state).world(old memory), old state.fuel)

  simd512.enable()
  var run = @begin(proof_only(graph.source), the_loop, forecast, passes, state, proof_only(memory))
  @run_lanes(graph, landings, forecast, state, memory, edit run)
  length = @keep_right_passes(the_loop.registers, forecast, edit run, edit state, edit memory)

  effort = run.effort +% @log.effort
  add_effort(edit state.saved, length -% effort)
  gain = forecast.effort_of(length) -% effort
  Outcome { passes: run.passes, resume: run.resume, gain }
}

pub spec fn are_for(landings: [Landing], graph: Graph) -> Bool {
  opaque
  every counter, landing in landings { landing.is_for(graph, counter) }
}

inline fn Wide.begin(
  edit self,
  source: ProofOnly<Source>,
  the_loop: Loop,
  forecast: Forecast,
  passes: LaneCount,
  state: State,
  memory: ProofOnly<Memory>,
) -> Run {
  proved require the_loop.head < source.starts.size

  claim result.origin
    == Origin { source, head: the_loop.head, world: state.world(memory), guesses: @registers }
  claim result.origin.has_guessed(the_loop.registers, forecast) and result.head == the_loop.head
  claim @is_tidy(memory) and @follows_program(result) and result.instructions == 0
  claim @is_ready(result, result.first_group())

  @lines = [Line {}; steps.register_count]
  @lines[cartridge.zero_register] = Line { lanes: ~u64(0) }
  @registers[cartridge.zero_register] = [0; lane_count]
  each_register(the_loop.registers, (register, done) => {
    invariant are_tidy(@registers, @lines)
    invariant every at in 0..done, lane in 0..lane_count {
      not has_bit(the_loop.registers, at)
        or @registers[at][lane] == along(state.get(u8(at)), forecast.steps[at], lane)
    }

    line = Line { lanes: ~u64(0), start: state.get(register), step: forecast.steps[register] }
    @lines[register] = line
    @registers[register] = ramp(line.start, line.step)
  })

  @lengths = [0; lane_count]
  @log.clear()

  Loop { head, last, .. } = the_loop
  spec origin = Origin { source, head, world: state.world(memory), guesses: @registers }
  run = Run {
    head,
    last,
    passes,
    resume: head,
    origin: proof_only(origin),
    places: proof_only([Place(head); lane_count]),
  }

  prove every lane: Lane, start: World { @progress(run).real(lane, start) == start }
  run
}

inline fn Run.first_group(self) -> Group {
  Group { lanes: first_lanes(@passes), turn: @turn_of(@head) }
}

// Goes on until each lane has finished its pass, or has been given up.
inline fn Wide.run_lanes(
  edit self,
  graph: Graph,
  landings: [Landing],
  forecast: Forecast,
  state: State,
  memory: Memory,
  edit run: Run,
) {
  proved require graph.is_right() and are_for(landings, graph)
  proved require run.origin.source == graph.source and run.origin.world.buttons == state.buttons
  proved require @is_tidy(memory) and @follows_program(run) and run.instructions == 0
  proved require @is_ready(run, run.first_group())
  claim terminates

  claim @is_tidy(memory)
    and @follows_program(run)
    and run.accounts_for(0)
    and run.has_given_up(run.waiting)

  var group = run.first_group()
  while group.lanes != 0 {
    // Each lane has followed the program, and is in this group, in the queue or at its pass's end.
    invariant @is_tidy(memory) and @follows_program(run) and @is_ready(run, group)
    invariant run.may_keep(group.lanes) and (group.lanes != 0 or run.has_given_up(run.waiting))
    decreases most_instructions - run.instructions + run.passes

    turn = group.turn
    group = @next_group(@run_block(graph, landings, group, state, memory, edit run), edit run)

    // Lanes that go round for ever have to go back at some point.
    if run.instructions > most_instructions
        or (group.turn <= turn and run.is_behind(@log.effort, forecast)) {
      run.give_up(group.lanes)
      @give_up_waiting(edit run)
      break
    }
  }
}

inline fn Wide.give_up_waiting(self, edit run: Run) {
  proved require @has_queue(run) and run.accounts_for(0)

  claim run.accounts_for(0) and run.has_given_up(run.waiting) and run.passes <= old run.passes

  for done in 0..run.queued {
    invariant run.accounts_for(0) and run.passes <= old run.passes
    invariant every at in 0..done { run.has_given_up(@queue[at].lanes) }

    run.give_up(@queue[done].lanes)
  }
}

// Returns the number of instructions that they took.
inline fn Wide.keep_right_passes(
  edit self,
  guessed: RegisterSet,
  forecast: Forecast,
  edit run: Run,
  edit state: State,
  edit memory: Memory,
) -> Fuel {
  spec origin = old run.origin
  proved require origin.world == state.world(memory) and origin.has_guessed(guessed, forecast)
  proved require origin.head == run.head < origin.source.starts.size
  proved require @is_tidy(memory)
    and @follows_program(run)
    and run.accounts_for(0)
    and run.has_given_up(run.waiting)

  claim state.fuel <= old state.fuel and run.resume < origin.source.starts.size
  claim origin.source.finish(run.resume, state.world(memory), state.fuel)
    == origin.source.finish(origin.head, origin.world, old state.fuel)

  spec progress = @progress(run)

  // A loop lists the registers that it may use, and testing that here saves proving it.
  if (run.exposed | run.changed) & ~guessed != 0 {
    (run.passes, run.resume) = (0, run.head)
    return 0
  }

  @check_guesses(forecast, state, proof_only(memory), edit run)
  stale = @log.find_stale_lanes(proof_only(memory))
  run.give_up(stale)
  length = @fit_to_fuel(state.fuel, edit run)
  if run.passes == 0 { return 0 }
  prove every lane in 0..run.passes {
    progress.log.loads_hold(lane, progress.log.memory_after(lane, memory))
  } by {
    fresh_lane_holds(@log, memory, stale, lane)
  }

  prove run.places[run.passes - 1] == run.resume
  proof passes_follow_on(progress, run.passes, run.resume, state.fuel)
  @keep_registers(run, forecast, proof_only(progress), edit state)
  @log.commit(run.passes, proof_only(stale), edit memory)
  state.fuel -= length
  prove state.world(memory) == progress.after(run.passes)
  length
}

inline fn Run.is_behind(self, log_effort: Effort, forecast: Forecast) -> Bool {
  @effort +% log_effort > worst_loss + forecast.effort_of(@instructions)
}

// Returns where the lanes go next. If they part, the others join the queue.
inline fn Wide.run_block(
  edit self,
  graph: Graph,
  landings: [Landing],
  group: Group,
  state: State,
  memory: Memory,
  edit run: Run,
) -> Group {
  proved require graph.is_right() and are_for(landings, graph)
  proved require run.origin.source == graph.source and run.origin.world.buttons == state.buttons
  proved require @is_tidy(memory) and @follows_program(run) and @is_ready(run, group)
  proved require group.lanes != 0
    and run.may_keep(group.lanes)
    and 0 <= run.instructions <= most_instructions
  claim never panics
  claim terminates

  claim @is_tidy(memory) and @follows_program(run) and @is_ready(run, result)
  claim run.instructions >= old run.instructions and run.passes <= old run.passes
  claim run.instructions > old run.instructions or run.passes < old run.passes

  (id, lanes) = (run.block_of(group.turn), group.lanes)
  prove first_lane(lanes) < run.passes and run.places[first_lane(lanes)] == id
  proof block_is_right(graph, id)
  block = graph.blocks[id]
  @count(block, lanes, edit run)
  is_done = @run_body(
    graph,
    proof_only(landings),
    id,
    lanes,
    state,
    memory,
    edit run.instructions,
    edit run.effort,
  )
  run.places = proof_only(@places_after(run.places, block, id, landings, lanes, is_done))
  spec before = (old self).progress(old run)
  spec after = @progress(run)
  prove every lane in 0..run.passes {
    place = run.places[lane]
    place == lost or (0 <= place < graph.source.starts.size and after.is_at(lane, place))
  } by {
    if has_bit(lanes, lane) {
      lane_moves(before, after, graph.piece(id), lanes, lane, id, run.places[lane])
    } else {
      lane_stays(before, after, block.usage, lanes, lane, run.places[lane])
    }
  }

  prove @has_queue(run) and run.accounts_for(lanes)
  if is_done { return @send_on(block, id, landings, lanes, edit run) }
  run.give_up(lanes)
  Group {}
}

// Returns false if the block can't be run side by side.
inline fn Wide.run_body(
  edit self,
  graph: Graph,
  landings: ProofOnly<List<Landing>>,
  id: BlockId,
  lanes: Lanes,
  state: State,
  memory: Memory,
  edit instructions: Int,
  edit effort: Effort,
) -> Bool {
  proved require graph.is_right() and are_for(landings, graph) and id < graph.blocks.size
  proved require @is_tidy(memory) and lanes != 0 and 0 <= instructions <= most_instructions

  claim @is_tidy(memory) and rows.matches_outside(@lengths, old @lengths, lanes)
  claim instructions >= old instructions + Int(result)
    and not (result and graph.blocks[id].exit is :plain)
  claim @has_done(old self, :unknown, lanes, state.buttons)
  claim every lane: Lane {
    @destination(graph.blocks[id], id, landings, lane) < graph.blocks.size
  }

  claim every lane: Lane, start: World {
    to = @destination(graph.blocks[id], id, landings, lane)
    if result
        and has_bit(lanes, lane)
        and to != lost
        and start.buttons == state.buttons
        and @log.loads_hold(lane, start.memory) {
      (before, after) = ((old self).world(lane, start), @world(lane, start))
      is_move(
        graph.piece(id),
        graph.source,
        id,
        to,
        before,
        after,
        (old @lengths)[lane],
        @lengths[lane],
      )
    }
  }

  proof block_is_right(graph, id)
  block = graph.blocks[id]
  prove block.bulk is none or block.exit is :branch(_, _)
  if block.exit is :plain { return false }
  @add_lengths([block.length; lane_count], lanes)
  instructions += block.length * lanes.count_ones()
  if block.bulk is some(bulk) {
    more = @run_bulk(graph.bulks[bulk], lanes, memory, proof_only(state.buttons)) else return false
    instructions += more
    add_effort(edit effort, 25)
    return true
  }

  if not @run_steps(graph.steps_in(block), lanes, state, memory) { return false }
  if block.exit is :computed(jump) {
    prove every counter: u16 {
      place_at(landings, counter) == lost
        or graph.source.starts.get(place_at(landings, counter)) == counter
    } by {
      block_is_right(graph, place_at(landings, counter))
    }

    @targets = @plus(jump.base, jump.offset)
    @put_constant(jump.link, jump.return_to, lanes)
  }

  true
}

inline fn Wide.run_steps(
  edit self,
  all: [Step],
  lanes: Lanes,
  state: State,
  memory: Memory,
) -> Bool {
  proved require @is_tidy(memory) and lanes != 0

  claim @is_tidy(memory)
    and @has_done(old self, if result { :steps(all) } else { :unknown }, lanes, state.buttons)

  for done, step in all {
    invariant @is_tidy(memory) and @has_done(old self, :steps(all[..done]), lanes, state.buttons)

    if not @run_step(step, lanes, state, memory) { return false }
  }

  true
}

inline fn Wide.send_on(
  edit self,
  block: Block,
  id: BlockId,
  landings: [Landing],
  lanes: Lanes,
  edit run: Run,
) -> Group {
  proved require id < 0xffff and lanes != 0 and @has_queue(run) and run.accounts_for(lanes)
  proved require every lane in 0..lane_count {
    not has_bit(lanes, lane) or run.places[lane] == @destination(block, id, landings, lane)
  }

  claim @is_ready(run, result) and run.passes <= old run.passes

  if block.bulk is not none { return run.go_to(id, id + 1, lanes, proof_only(0)) }
  match block.exit {
    :fall_through => return run.go_to(id, id + 1, lanes, proof_only(0))
    :branch(test, target) => {
      taken = lanes & holding(test, @registers[test.register], @plus(test.base, test.offset))

      if taken == 0 { return run.go_to(id, id + 1, lanes, proof_only(0)) }
      jumping = run.go_to(id, target, taken, proof_only(lanes & ~taken))
      if taken == lanes { return jumping }
      @enqueue(jumping, edit run)
      return run.go_to(id, id + 1, lanes & ~taken, proof_only(0))
    }
    :jump(target) => return run.go_to(id, target, lanes, proof_only(0))
    :call(target) => return run.group_at(target, lanes)
    :computed(_) => @jump_apart(landings, lanes, edit run)
    :plain => run.give_up(lanes)
  }

  Group {}
}

inline fn Wide.count(edit self, block: Block, lanes: Lanes, edit run: Run) {
  claim every lane in 0..run.passes {
    @marks(run).have_counted((old self).marks(old run), block.usage, lanes, lane)
  }

  @note_reads(block.usage.read, lanes, edit run)
  @note_defined(block.usage.defined, lanes, edit run)
  run.changed |= block.usage.changed
  add_effort(edit run.effort, 5 + 2 * (block.end_step - block.first_step))
}

inline fn Wide.note_reads(self, registers: RegisterSet, lanes: Lanes, edit run: Run) {
  claim every at in 0..cartridge.register_count {
    has_bit(run.exposed, at) or not has_bit(old run.exposed, at)
  }

  claim every at in 0..cartridge.register_count, lane in 0..lane_count {
    if has_bit(lanes, lane) and has_bit(registers, at) {
      @marks(run).is_set(lane, at) or has_bit(run.exposed, at)
    }
  }

  unsure = registers & ~run.defined
  known = run.exposed | (unsure & ~run.partly_defined)
  run.exposed = known
  each_register(unsure & ~known, (register, done) => {
    invariant every at in 0..cartridge.register_count {
      has_bit(run.exposed, at)
        or (not has_bit(known, at)
          and (at >= done or not has_bit(unsure, at) or lanes & ~@setters[at] == 0))
    }

    if lanes & ~@setters[register] != 0 { run.exposed |= u16(1) << register }
  })
}

inline fn Wide.note_defined(edit self, registers: RegisterSet, lanes: Lanes, edit run: Run) {
  claim every at in 0..cartridge.register_count, lane in 0..run.passes {
    @marks(run).is_set(lane, at)
      == ((old self).marks(old run).is_set(lane, at)
        or (has_bit(lanes, lane) and has_bit(registers, at)))
  }

  if lanes == first_lanes(run.passes) {
    run.defined |= registers
    return
  }

  partly = registers & ~run.defined
  each_register(partly, (register, done) => {
    invariant every at, setters in @setters {
      setters
        == if at < done and has_bit(partly, at) {
          (old self).setters_of(u8(at), run) | lanes
        } else {
          (old @setters)[at]
        }
    }

    @setters[register] = @setters_of(register, run) | lanes
  })

  run.partly_defined |= partly
}

inline fn Wide.setters_of(self, register: cartridge.Register, run: Run) -> Lanes {
  claim result == if has_bit(run.partly_defined, register) { @setters[register] } else { 0 }

  if run.partly_defined & (u16(1) << register) != 0 { @setters[register] } else { 0 }
}

// A length that reaches the top of its range is far more than a frame has, so it's never kept.
inline fn Wide.add_lengths(edit self, more: Row, lanes: Lanes) {
  claim every lane, length in @lengths {
    length == min((old @lengths)[lane] + if has_bit(lanes, lane) { more[lane] } else { 0 }, 0xffff)
  }

  longer = row_of(lane => @lengths[lane].saturating_add(more[lane]))
  merge(edit @lengths, lanes, longer)
}

// Returns false if the step can't be run side by side.
inline fn Wide.run_step(edit self, step: Step, lanes: Lanes, state: State, memory: Memory) -> Bool {
  proved require @is_tidy(memory) and lanes != 0

  claim @is_tidy(memory)
    and @has_done(old self, if result { :step(step) } else { :unknown }, lanes, state.buttons)

  match step {
    :sum(a) => @put(a.register, @total(a), @total_line(a, lanes), lanes)
    :field(a) => @put(a.register, @field_value(a), @field_line(a, lanes), lanes)
    :binary(binary, a) => {
      values = combined(binary, @registers[a.first], @plus(a.second, a.offset))
      @put(a.register, values, Line {}, lanes)
    }
    :input(register) => @put_constant(register, state.buttons.bits, lanes)
    :tone(_) => return false
    :load(a) => {
      if not @log.has_room() { return false }
      @load(a.register, @plus(a.first, a.offset), @plus_line(a.first, a.offset), lanes, memory)
    }
    :lookup(a) => {
      if not @log.has_room() { return false }
      addresses = @field_value(a)
      prove every lane: Lane, start: World { addresses[lane] == a.value_in(@world(lane, start)) }
      @load(a.register, addresses, @field_line(a, lanes), lanes, memory)
    }
    :store(a) => {
      if not @log.has_room() { return false }
      line = @plus_line(a.first, a.offset)
      @log.store(proof_only(memory), @plus(a.first, a.offset), line, @registers[a.register], lanes)
    }
    :fill(to, size) => {
      if not @log.has_room() { return false }
      @log.store_spans(
        proof_only(memory),
        :fill,
        @total(to),
        @registers[to.register],
        [u16(size); lane_count],
        lanes,
      )
    }
    :copy_run(from, to, size) => {
      if not @log.has_room() { return false }
      @copy_spans(from, to, [u16(size); lane_count], lanes, memory)
    }
  }

  true
}

// Returns the instructions that the passes after the first took. Returns none, and does nothing,
// unless every lane has a span that the log can hold.
simd fn Wide.run_bulk(
  edit self,
  bulk: Bulk,
  lanes: Lanes,
  memory: Memory,
  buttons: ProofOnly<Buttons>,
) -> Size? {
  proved require @is_tidy(memory) and lanes != 0

  claim @is_tidy(memory) and rows.matches_outside(@lengths, old @lengths, lanes)
  claim @has_done(old self, :unknown, lanes, buttons)
  claim every lane: Lane, start: World {
    if result is not none
        and has_bit(lanes, lane)
        and start.buttons == buttons
        and @log.loads_hold(lane, start.memory) {
      before = (old self).world(lane, start)
      bulk_cost(bulk, before) is some(cost)
        and @lengths[lane] == min((old @lengths)[lane] + cost, 0xffff)
        and @world(lane, start) == bulk.after(before, extra_passes(bulk, before))
    }
  }

  simd512.enable()
  extra = try @count_passes(bulk, lanes)
  if not @log.has_room() { return none }
  @run_passes(bulk, extra, lanes, memory, buttons)
  @add_lengths(row_of(lane => extra[lane] *% bulk.length), lanes)
  Int(rows.total(extra, lanes)) * bulk.length
}

spec fn has_short_spans(bulk: Bulk, extra: Row, lanes: Lanes) -> Bool {
  every lane, passes in extra {
    not has_bit(lanes, lane)
      or (1 <= span_size(bulk, passes) <= 255
        and (passes +% 1) *% bulk.width == span_size(bulk, passes))
  }
}

// Returns how many passes follow the first in each lane.
inline fn Wide.count_passes(self, bulk: Bulk, lanes: Lanes) -> Row? {
  proved require are_tidy(@registers, @lines)

  claim if result is some(extra) {
    has_short_spans(bulk, extra, lanes) and every lane: Lane, start: World {
      world = @world(lane, start)
      not has_bit(lanes, lane)
        or (extra_passes(bulk, world) == extra[lane]
          and bulk_cost(bulk, world) == Int(extra[lane] *% bulk.length))
    }
  }

  count = bulk.count
  (left, right) = (@total(count.left.first_pass), @total(count.right.first_pass))
  extra = blend(
    holding(count.test, left, right),
    row_of(lane => count.extra_passes(left[lane], right[lane])),
    [0; lane_count],
  )

  last_left = row_of(lane => count.left.after(extra[lane], left[lane]))
  last_right = row_of(lane => count.right.after(extra[lane], right[lane]))
  most_passes = u16(255) / max(bulk.width, bulk.length / 128 + 1)
  too_long = lanes_where(lane => extra[lane] >= most_passes)
  if (holding(count.test, last_left, last_right) | too_long) & lanes != 0 { return none }
  prove every lane in 0..lane_count {
    extra[lane] == count.extra_for(left[lane], right[lane])
      and last_left[lane] == count.left.moved(extra[lane], left[lane])
      and last_right[lane] == count.right.moved(extra[lane], right[lane])
  }

  prove every lane in 0..lane_count {
    not has_bit(lanes, lane)
      or (extra[lane] < most_passes and not count.test.holds(last_left[lane], last_right[lane]))
  }

  prove every lane, passes in extra {
    if has_bit(lanes, lane) {
      1 <= span_size(bulk, passes) <= 255
        and (passes +% 1) *% bulk.width == span_size(bulk, passes)
        and passes *% bulk.length == passes * bulk.length
    }
  } by {
    span_is_short(bulk, passes)
  }

  extra
}

inline fn Wide.run_passes(
  edit self,
  bulk: Bulk,
  extra: Row,
  lanes: Lanes,
  memory: Memory,
  buttons: ProofOnly<Buttons>,
) {
  proved require @is_tidy(memory)
    and @log.has_room()
    and lanes != 0
    and has_short_spans(bulk, extra, lanes)

  claim @is_tidy(memory)
    and @has_done(
      old self,
      :updates(bulk, extra, bulk.updates[..bulk.update_count]),
      lanes,
      buttons,
    )

  sizes = row_of(lane => (extra[lane] +% 1) *% bulk.width)
  prove every lane, size in sizes {
    not has_bit(lanes, lane) or size == span_size(bulk, extra[lane])
  }

  if bulk.is_copy {
    @copy_spans(bulk.source, bulk.to, sizes, lanes, memory)
  } else {
    @log.store_spans(proof_only(memory), :fill, @total(bulk.to), @total(bulk.source), sizes, lanes)
  }

  prove @is_tidy(memory) and @has_done(old self, :span(bulk, sizes), lanes, buttons)

  for done, update in bulk.updates[..bulk.update_count] {
    invariant @is_tidy(memory)
      and @has_done(old self, :updates(bulk, extra, bulk.updates[..done]), lanes, buttons)

    first_values = @total(update.first_pass)
    values = row_of(lane => update.after(extra[lane], first_values[lane]))
    prove every lane: Lane {
      values[lane] == update.moved(extra[lane], first_values[lane])
    }

    prove every lane: Lane, start: World {
      values[lane] == update.value_in(@world(lane, start), extra[lane])
    }

    prove every world: World, passes: u16 {
      earlier = after_updates(world, bulk.updates[..done], passes)
      after_updates(world, bulk.updates[..done + 1], passes)
        == earlier.put(update.first_pass.register, update.value_in(earlier, passes))
    }

    @put(update.first_pass.register, values, Line {}, lanes)
  }
}

inline fn Wide.copy_spans(
  edit self,
  from: Operands,
  to: Operands,
  sizes: Row,
  lanes: Lanes,
  memory: Memory,
) {
  proved require @is_tidy(memory) and @log.has_room() and lanes != 0
  proved require every lane, size in sizes { not has_bit(lanes, lane) or 1 <= size <= 255 }

  claim @is_tidy(memory)
  claim every buttons: Buttons {
    @has_done(old self, :copy_spans(from, to, sizes), lanes, buttons)
  }

  sources = @total(from)
  @log.store_spans(proof_only(memory), :copy_span, @total(to), sources, sizes, lanes)
  @load(from.register, row_of(lane => sources[lane] +% sizes[lane] -% 1), Line {}, lanes, memory)
}

inline fn Wide.load(
  edit self,
  register: Link,
  addresses: Row,
  line: Line,
  lanes: Lanes,
  memory: Memory,
) {
  proved require @is_tidy(memory) and @log.can_load() and lanes != 0 and line.describes(addresses)

  claim @is_tidy(memory)
  claim every buttons: Buttons {
    @has_done(old self, :load(register, addresses), lanes, buttons)
  }

  @lines[register] = @log.load(memory, addresses, line, lanes, edit @registers[register])
}

inline fn Wide.put(edit self, register: Link, values: Row, line: Line, lanes: Lanes) {
  proved require are_tidy(@registers, @lines)
  proved require every lane, value in values {
    not has_bit(line.lanes, lane) or (has_bit(lanes, lane) and value == line.value(lane))
  }

  claim are_tidy(@registers, @lines)
  claim every lane: Lane, start: World {
    before = (old self).world(lane, start)
    @world(lane, start)
      == if has_bit(lanes, lane) { before.put(register, values[lane]) } else { before }
  }

  merge(edit @registers[register], lanes, values)
  @lines[register] = line
}

inline fn Wide.put_constant(edit self, register: Link, value: u16, lanes: Lanes) {
  @put(register, [value; lane_count], Line { lanes, start: value }, lanes)
}

inline fn Wide.plus_line(self, register: Register, offset: u16) -> Line {
  claim result.lanes == @lines[register].lanes
  claim every lane: Lane { result.value(lane) == @lines[register].value(lane) +% offset }

  Line { ..@lines[register], start: @lines[register].start +% offset }
}

inline fn Wide.total_line(self, a: Operands, lanes: Lanes) -> Line {
  proved require are_tidy(@registers, @lines)

  claim every lane in 0..lane_count {
    total = @registers[a.first][lane] +% @registers[a.second][lane] +% a.offset
    not has_bit(result.lanes, lane) or (has_bit(lanes, lane) and result.value(lane) == total)
  } by {
    lines_add(@lines[a.first], @lines[a.second], a.offset, lane)
  }

  (first, second) = (@lines[a.first], @lines[a.second])
  Line {
    lanes: lanes & first.lanes & second.lanes,
    start: first.start +% second.start +% a.offset,
    step: first.step +% second.step,
  }
}

inline fn Wide.field_line(self, field: Field, lanes: Lanes) -> Line {
  proved require are_tidy(@registers, @lines)

  claim every lane in 0..lane_count {
    value = field.value(@registers[field.source][lane], @registers[field.plus][lane])
    not has_bit(result.lanes, lane) or (has_bit(lanes, lane) and result.value(lane) == value)
  }

  (source, plus) = (@lines[field.source], @lines[field.plus])
  is_straight = (source.step == 0) | ((field.shift == 0) & (field.mask == 0xffff))
  spec scaled = Line {
    start: Field { ..field, after: 0 }.value(source.start, 0),
    step: source.step *% field.factor,
  }

  prove every lane: Lane {
    if is_straight {
      along(field.value(source.start, plus.start), scaled.step +% plus.step, lane)
        == field.value(source.value(lane), plus.value(lane))
    }
  } by {
    lines_add(scaled, plus, field.after, lane)
    lines_scale(source, field.before, field.factor, lane)
    line_steps_on(source.start, source.step, lane)
    line_steps_on(scaled.start, scaled.step, lane)
  }

  Line {
    lanes: if is_straight { lanes & source.lanes & plus.lanes } else { 0 },
    start: field.value(source.start, plus.start),
    step: (source.step *% field.factor) +% plus.step,
  }
}

inline fn Wide.plus(self, register: Register, offset: u16) -> Row {
  claim every lane, value in result { value == @registers[register][lane] +% offset }

  row_of(lane => @registers[register][lane] +% offset)
}

inline fn Wide.total(self, a: Operands) -> Row {
  claim every lane, value in result {
    value == @registers[a.first][lane] +% @registers[a.second][lane] +% a.offset
  }

  row_of(lane => @registers[a.first][lane] +% @registers[a.second][lane] +% a.offset)
}

inline fn Wide.field_value(self, field: Field) -> Row {
  claim every lane, value in result {
    value == field.value(@registers[field.source][lane], @registers[field.plus][lane])
  }

  row_of(lane => field.value(@registers[field.source][lane], @registers[field.plus][lane]))
}

// Each arm is the same, but for an operation that's known there, and so it can be vectorized.
inline fn combined(binary: Binary, left: Row, right: Row) -> Row {
  claim every lane, value in result { value == binary.value(left[lane], right[lane]) }

  match binary {
    :mul => row_of(lane => Binary.mul.value(left[lane], right[lane]))
    :band => row_of(lane => Binary.band.value(left[lane], right[lane]))
    :bor => row_of(lane => Binary.bor.value(left[lane], right[lane]))
    :bxor => row_of(lane => Binary.bxor.value(left[lane], right[lane]))
    :shl => row_of(lane => Binary.shl.value(left[lane], right[lane]))
    :shr => row_of(lane => Binary.shr.value(left[lane], right[lane]))
  }
}

inline fn holding(test: Test, left: Row, right: Row) -> Lanes {
  claim every lane in 0..lane_count { has_bit(result, lane) == test.holds(left[lane], right[lane]) }

  lanes = if test.is_ordered {
    lanes_where(lane => left[lane] < right[lane])
  } else {
    lanes_where(lane => left[lane] != right[lane])
  }

  if test.is_inverted { ~lanes } else { lanes }
}

// Sends each lane to its own target.
inline fn Wide.jump_apart(edit self, landings: [Landing], lanes: Lanes, edit run: Run) {
  proved require @has_queue(run) and run.accounts_for(lanes)
  proved require every lane, target in @targets {
    not has_bit(lanes, lane) or run.places[lane] == place_at(landings, target)
  }

  claim @has_queue(run) and run.accounts_for(0) and run.passes <= old run.passes

  var left = lanes
  while left != 0 {
    invariant @has_queue(run) and run.accounts_for(left) and run.passes <= old run.passes
    invariant every lane in 0..lane_count { has_bit(lanes, lane) or not has_bit(left, lane) }
    decreases left

    target = @targets[first_lane(left)]
    alike = left & lanes_where(lane => @targets[lane] == target)
    prove every lane in 0..lane_count {
      has_bit(alike, lane) == (has_bit(left, lane) and @targets[lane] == target)
    }

    prove has_bit(alike, first_lane(left)) and left & ~alike < left
    left &= ~alike
    add_effort(edit run.effort, 6)
    if landings.get(target) is some(landing) and landing.run_length > 0 {
      @enqueue(run.group_at(landing.block, alike), edit run)
    } else {
      run.give_up(alike)
    }
  }
}

// A lane that jumps out of the loop has made its last pass, and goes into no group.
inline fn Run.go_to(
  edit self,
  from: BlockId,
  to: BlockId,
  lanes: Lanes,
  others: ProofOnly<Lanes>,
) -> Group {
  proved require lanes != 0 and @accounts_for(lanes | others)
  proved require every lane in 0..lane_count {
    not has_bit(lanes, lane) or (@places[lane] == to and not has_bit(others, lane))
  }

  claim @accounts_for(result.lanes | others) and @has_placed(result) and @passes <= old @passes
  claim result.lanes == 0 or result.lanes == lanes

  if @head <= to <= @last or not (@head <= from <= @last) { return @group_at(to, lanes) }
  if first_lane(lanes) < @passes { (@passes, @resume) = (first_lane(lanes) + 1, to) }
  Group {}
}

// Nor does one that has come back to the top.
inline fn Run.group_at(self, block: BlockId, lanes: Lanes) -> Group {
  if block == @head { Group {} } else { Group { lanes, turn: @turn_of(block) } }
}

inline fn Run.turn_of(self, block: BlockId) -> u16 { block -% @last -% 1 }

inline fn Run.block_of(self, turn: u16) -> BlockId { block_after(@last, turn) }

inline fn block_after(last: BlockId, turn: u16) -> BlockId { turn +% last +% 1 }

inline fn Wide.enqueue(edit self, group: Group, edit run: Run) {
  proved require @has_queue(run) and run.has_placed(group)
  proved require every lane in 0..lane_count {
    not has_bit(group.lanes, lane) or not has_bit(run.waiting, lane)
  }

  claim @has_queue(run) and run.waiting == old run.waiting | group.lanes
  claim run.queued <= old run.queued + Int(group.lanes != 0)

  if group.lanes == 0 { return }
  proof queue_has_room(
    @queue,
    run.queued,
    run.waiting,
    run.places,
    run.last,
    first_lane(group.lanes),
  )
  run.waiting = proof_only(run.waiting | group.lanes)
  var at: Int = run.queued
  while at > 0 and @queue[at - 1].turn < group.turn { at -= 1 }
  if at > 0 and @queue[at - 1].turn == group.turn {
    @queue[at - 1].lanes |= group.lanes
    return
  }

  // No lane is in two groups, so there's room.
  var to: Int = run.queued
  while to > at {
    invariant at <= to <= run.queued and every place, queued in @queue {
      queued == (old @queue)[if to < place <= run.queued { place - 1 } else { place }]
    }

    @queue[to] = @queue[to - 1]
    to -= 1
  }

  @queue[at] = group
  prove every place in 0..run.queued {
    (old @queue)[place] == @queue[if place < at { place } else { place + 1 }]
  }

  run.queued += 1
}

// Returns whichever group's turn it is, of this one and those in the queue. It's empty at the end.
inline fn Wide.next_group(edit self, ready: Group, edit run: Run) -> Group {
  proved require @is_ready(run, ready)

  claim @is_ready(run, result)
    and run.may_keep(result.lanes)
    and (result.lanes != 0 or run.has_given_up(run.waiting))

  var group = Group { ..ready, lanes: ready.lanes & first_lanes(run.passes) }
  while run.queued > 0 {
    invariant @is_ready(run, group) and run.may_keep(group.lanes)
    decreases (run.queued, group.turn)

    top = @queue[run.queued - 1]
    if group.lanes != 0 and group.turn < top.turn { break }
    run.queued -= 1
    run.waiting = proof_only(run.waiting & ~top.lanes)
    prove @has_queue(run)
    waiting = top.lanes & first_lanes(run.passes)
    if group.turn == top.turn {
      group.lanes |= waiting
    } else {
      @enqueue(group, edit run)
      group = Group { ..top, lanes: waiting }
    }
  }

  group
}

// Leaves the first of these lanes' passes, and all after it, to be run again.
inline fn Run.give_up(edit self, lanes: Lanes) {
  claim @has_given_up(lanes)
  claim if @passes < old @passes {
    @resume == @head
  } else {
    @passes == old @passes and @resume == old @resume
  }

  if lanes.trailing_zeros() < @passes { (@passes, @resume) = (lanes.trailing_zeros(), @head) }
}

// A guess is right if the pass before ended with it. It only matters for a register that some pass
// read before setting it.
inline fn Wide.check_guesses(
  self,
  forecast: Forecast,
  state: State,
  memory: ProofOnly<Memory>,
  edit run: Run,
) {
  proved require are_tidy(@registers, @lines) and run.accounts_for(0)
  proved require run.origin.world == state.world(memory)
    and run.origin.has_guessed(run.exposed, forecast)
  spec progress = @progress(old run)

  claim run.accounts_for(0) and run.passes <= old run.passes
  claim every at in 0..cartridge.register_count {
    not has_bit(run.exposed, at) or progress.has_right_guesses_for(at, run.passes)
  }

  doubtful = run.exposed & (run.changed | forecast.moving)
  prove every at in 0..cartridge.register_count, lane in 0..lane_count {
    not has_bit(run.exposed, at)
      or has_bit(doubtful, at)
      or run.origin.guesses[at][lane] == run.origin.world.registers[at]
  }

  each_register(doubtful, (register, done) => {
    invariant every at in 0..done {
      not has_bit(doubtful, at) or progress.has_right_guesses_for(at, run.passes)
    }

    @check_guess(register, state.get(register), forecast.steps[register], edit run)
  })
}

inline fn Wide.check_guess(
  self,
  register: cartridge.Register,
  first: u16,
  step: u16,
  edit run: Run,
) {
  proved require @lines[register].describes(@registers[register]) and run.accounts_for(0)

  claim run.accounts_for(0) and run.passes <= old run.passes and along(first, step, 0) == first
  claim every lane in 1..run.passes { along(first, step, lane) == @registers[register][lane - 1] }

  (line, start) = (@lines[register], first +% step)
  prove every lane in 1..lane_count { along(first, step, lane) == along(start, step, lane - 1) }
  if line.covers(first_lanes(run.passes)) and line.start == start and line.step == step { return }
  expected = ramp(start, step)
  wrong = lanes_where(lane => @registers[register][lane] != expected[lane])
  run.give_up(wrong <<% 1)
}

// Gives up the passes that wouldn't end within the frame, and returns the length of the rest.
inline fn Wide.fit_to_fuel(self, fuel: Fuel, edit run: Run) -> Fuel {
  proved require run.accounts_for(0)

  claim run.accounts_for(0) and run.passes <= old run.passes
  claim result == sum_of(@lengths, ~u64(0), run.passes) and result <= fuel

  proof sums_first_lanes(@lengths, run.passes, lane_count)
  var length = Int(rows.total(@lengths, first_lanes(run.passes)))
  while length > fuel {
    invariant length == sum_of(@lengths, ~u64(0), run.passes)

    (run.passes, run.resume) = (run.passes - 1, run.head)
    length -= @lengths[run.passes]
  }

  length
}

inline fn Wide.keep_registers(
  self,
  run: Run,
  forecast: Forecast,
  progress: ProofOnly<Progress>,
  edit state: State,
) {
  proved require progress.registers == @registers and progress.marks == @marks(run)
  proved require progress.has_plain_registers(run.passes)
    and progress.origin.has_guessed(run.changed, forecast)
  proved require every at, value in progress.origin.world.registers { state.get(u8(at)) == value }
  spec first = progress.origin.world.registers
  spec goal = progress.after(run.passes).registers

  claim every at, value in goal { state.get(u8(at)) == value }

  last = run.passes - 1
  settled = run.changed & (run.exposed | run.defined)
  each_register(settled, (register, done) => {
    invariant every at in 0..cartridge.register_count {
      state.get(u8(at)) == if at < done and has_bit(settled, at) { goal[at] } else { first[at] }
    }

    state.put(register, @registers[register][last])
  })

  summed = run.changed & ~settled
  each_register(summed, (register, done) => {
    invariant every at in 0..cartridge.register_count {
      state.get(u8(at)) == if at >= done and has_bit(summed, at) { first[at] } else { goal[at] }
    }

    state.put(
      register,
      @summed(register, state.get(register), forecast.steps[register], run, progress),
    )
  })
}

// What the last pass to set a register left, plus what each later pass added to its guess.
inline fn Wide.summed(
  self,
  register: cartridge.Register,
  first: u16,
  step: u16,
  run: Run,
  progress: ProofOnly<Progress>,
) -> u16 {
  proved require progress.registers == @registers and progress.marks == @marks(run)
  proved require not has_bit(run.defined, register)
    and first == progress.origin.world.registers[register]
  proved require every lane in 0..lane_count {
    progress.origin.guesses[register][lane] == along(first, step, lane)
  }

  claim result == progress.after(run.passes).registers[register]

  row = @registers[register]
  var value = first, adders = first_lanes(run.passes)
  spec var from = 0
  setters = adders & @setters_of(register, run)
  prove every lane in 0..lane_count {
    has_bit(setters, lane) == (lane < run.passes and progress.marks.is_set(lane, register))
  }

  if setters != 0 {
    value = row[last_lane(setters)]
    adders &= ~first_lanes(last_lane(setters) + 1)
    spec from = last_lane(setters) + 1
  }

  prove from <= run.passes and value == progress.after(from).registers[register]
  prove from == run.passes or has_bit(adders, from)
  if adders == 0 { return value }
  guesses = ramp(first, step)
  gains = row_of(lane => row[lane] -% guesses[lane])
  proof passes_add_up(progress, register, gains, adders, from, run.passes, lane_count)
  value +% u16.wrap(rows.total(gains, adders))
}

// `visit` also gets the register after the last one that it was given, for its invariant to use.
inline fn each_register(registers: RegisterSet, visit: fn(cartridge.Register, Int)) {
  var left = registers, done = 0
  while left != 0 {
    invariant 0 <= done <= cartridge.register_count
    invariant every at in 0..cartridge.register_count {
      has_bit(left, at) == (at >= done and has_bit(registers, at))
    }

    register = first_register(left)
    visit(register, done)
    done = register + 1
    left &= left - 1
  }
}

inline fn first_register(registers: RegisterSet) -> cartridge.Register {
  require registers != 0
  claim has_bit(registers, result) and every at in 0..cartridge.register_count {
    (at >= result or not has_bit(registers, at))
      and has_bit(registers & (registers -% 1), at) == (at != result and has_bit(registers, at))
  }

  u8(registers.trailing_zeros())
}
