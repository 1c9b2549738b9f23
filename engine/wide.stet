// Runs up to 64 passes of a loop side by side, one in each lane of a vector.
//
// Each lane starts from a guess at its registers, which is that every pass adds the same to each.
// Lanes that branch apart take turns, and join up again where they meet. Nothing is kept until
// the guesses and the loads have been checked, and then only the passes before the first wrong one.
//
// This file begins a run and takes the lanes round the loop. Its parts in wide/ do the rest.
part wide/one_block, wide/one_step, wide/spans, wide/turns, wide/keeping
part proofs/lanes, proofs/queue

import cpu/simd512
import ../console/buttons { Buttons }
import ../console/cartridge { Register, register_count, zero_register }
import ../console/core { instructions_per_frame }
import ../console/memory { Memory }
import ../console/world { World }
import ./accesses { Log, fresh_lane_holds, longest_span }
import ./blocks { Block, BlockId, Graph, Link, Loop, RegisterSet, Test, Usage, block_is_right }
import ./bulk { Bulk, Moving, after_updates }
import ./effort {
  Effort, add_effort, jump_target_effort, wide_block_effort, wide_bulk_effort, wide_run_effort,
  wide_step_effort,
}
import ./forecast { Forecast }
import ./narrow { Fuel, State }
import ./ops { Landing }
import ./proofs/guesses {
  Way, after_way, are_alike, carries, cost_of, goes_the_same_way, is_way_of, keeps,
}
import ./proofs/pieces { Piece, Source, bulk_cost, extra_passes }
import ./rows {
  Lane, LaneCount, Lanes, Line, Row, along, blend, first_lane, first_lanes, lane_count, lanes_where,
  last_lane, merge, ramp, row_of, sum_of,
}
import ./steps { Binary, Field, Operands, Slot, Step, after_step, after_steps, slot_count }

// `gain` is the time that it saved, and may be negative.
pub data Outcome { passes: LaneCount, resume: BlockId, gain: Effort }

// Room to work in. Nothing in it matters from one run to the next.
pub type Wide {
  registers: [Row; slot_count] = [[0; lane_count]; slot_count],

  // The number of instructions that each lane has run.
  lengths: Row = [0; lane_count],
  lines: [Line; slot_count] = [Line {}; slot_count],

  // For each register that's in a run's `partly_defined`, the lanes that have set it.
  setters: [Lanes; register_count] = [0; register_count],
  log: Log = Log.new(),

  // The instruction that each lane's computed jump goes to.
  targets: Row = [0; lane_count],

  // The lanes that have yet to run a block, in the reverse of the order in which they will.
  queue: [Group; lane_count] = [Group {}; lane_count],
}

// The state of one run.
data Run {
  head: BlockId,
  last: BlockId,

  // The passes that may still be kept, and where to go on from after the last of them.
  passes: LaneCount,
  resume: BlockId,
  queued: LaneCount = 0,

  // The registers that any lane has changed, that every lane has set, that some have set, and that
  // some lane read before it set them.
  changed: RegisterSet = 0,
  defined: RegisterSet = 0,
  partly_defined: RegisterSet = 0,
  exposed: RegisterSet = 0,
  instructions: Int = 0,
  effort: Effort = wide_run_effort,
  origin: ProofOnly<Origin>,

  // Where each lane is, and which are in the queue.
  places: ProofOnly<Places>,
  waiting: ProofOnly<Lanes> = proof_only(0),
}

// A run is given up once it's this far behind running one pass at a time.
const worst_loss = 400

// Or once its lanes have run this many instructions between them.
const most_instructions = 2 * instructions_per_frame

pub fn Wide.new() -> Wide { Wide {} }

// Guesses how many passes are left, from the test at the bottom of the loop.
pub simd fn passes_left(test: Test, forecast: Forecast, state: State) -> LaneCount {
  simd512.enable()
  (left_step, right_step) = (forecast.step(test.register), forecast.step(test.base))
  left = ramp(state.get(test.register) +% left_step, left_step)
  right = ramp(state.get(test.base) +% test.offset +% right_step, right_step)
  min((~holding(test, left, right)).trailing_zeros() + 1, lane_count)
}

// Runs at most so many passes from the top of the loop, whose instructions haven't been paid for.
pub simd fn Wide.run(
  edit self,
  graph: Graph,
  landings: [Landing],
  the_loop: Loop,
  forecast: Forecast,
  passes: LaneCount,
  edit state: State,
  edit memory: Memory,
) -> Outcome {
  proved require graph.is_right() and are_for(landings, graph) and the_loop.head < graph.blocks.size

  claim state.fuel <= old state.fuel and result.resume < graph.blocks.size
  claim graph.source.finish(result.resume, state.world(memory), state.fuel)
    == graph.source.finish(the_loop.head, (old state).world(old memory), old state.fuel)

  simd512.enable()
  var run = @begin(proof_only(graph.source), the_loop, forecast, passes, state, proof_only(memory))
  @run_lanes(graph, landings, forecast, state, memory, edit run)
  length = @keep_right_passes(the_loop.registers, forecast, edit run, edit state, edit memory)

  effort = run.effort +% @log.effort
  add_effort(edit state.saved, length -% effort)
  gain = forecast.effort_of(length) -% effort
  Outcome { passes: run.passes, resume: run.resume, gain }
}

pub spec fn are_for(landings: [Landing], graph: Graph) -> Bool {
  opaque
  every counter, landing in landings { landing.is_for(graph, counter) }
}

inline fn Wide.begin(
  edit self,
  source: ProofOnly<Source>,
  the_loop: Loop,
  forecast: Forecast,
  passes: LaneCount,
  state: State,
  memory: ProofOnly<Memory>,
) -> Run {
  proved require the_loop.head < source.starts.size

  claim result.origin
    == Origin { source, head: the_loop.head, world: state.world(memory), guesses: @registers }
  claim result.origin.has_guessed(the_loop.registers, forecast) and result.head == the_loop.head
  claim @is_tidy(memory) and @follows_program(result) and result.instructions == 0
  claim @is_ready(result, result.first_group())

  @lines = [Line {}; slot_count]
  @lines[zero_register] = Line { lanes: ~u64(0) }
  @registers[zero_register] = [0; lane_count]
  each_register(the_loop.registers, (register, done) => {
    invariant every at in 0..done, lane in 0..lane_count {
      not has_bit(the_loop.registers, at)
        or @registers[at][lane] == along(state.get(u8(at)), forecast.steps[at], lane)
    }

    line = Line { lanes: ~u64(0), start: state.get(register), step: forecast.steps[register] }
    @lines[register] = line
    @registers[register] = ramp(line.start, line.step)
  })

  @lengths = [0; lane_count]
  @log.clear()

  Loop { head, last, .. } = the_loop
  spec origin = Origin { source, head, world: state.world(memory), guesses: @registers }
  run = Run {
    head,
    last,
    passes,
    resume: head,
    origin: proof_only(origin),
    places: proof_only([Place(head); lane_count]),
  }

  prove every lane: Lane, start: World { @progress(run).real(lane, start) == start }
  run
}

// Goes on until each lane has finished its pass, or has been given up.
inline fn Wide.run_lanes(
  edit self,
  graph: Graph,
  landings: [Landing],
  forecast: Forecast,
  state: State,
  memory: Memory,
  edit run: Run,
) {
  proved require graph.is_right() and are_for(landings, graph)
  proved require run.origin.source == graph.source and run.origin.world.buttons == state.buttons
  proved require @is_tidy(memory) and @follows_program(run) and run.instructions == 0
  proved require @is_ready(run, run.first_group())
  claim terminates

  claim @is_tidy(memory)
    and @follows_program(run)
    and run.accounts_for(0)
    and run.has_given_up(run.waiting)

  var group = run.first_group()
  while group.lanes != 0 {
    // Each lane has followed the program, and is in this group, in the queue or at its pass's end.
    invariant @is_tidy(memory) and @follows_program(run) and @is_ready(run, group)
    invariant run.may_keep(group.lanes) and (group.lanes != 0 or run.has_given_up(run.waiting))
    decreases most_instructions - run.instructions + run.passes

    turn = group.turn
    group = @next_group(@run_block(graph, landings, group, state, memory, edit run), edit run)

    // Lanes that go round for ever have to go back at some point.
    if run.instructions > most_instructions
        or (group.turn <= turn and run.is_behind(@log.effort, forecast)) {
      run.give_up(group.lanes)
      @give_up_waiting(edit run)
      break
    }
  }
}

inline fn Run.is_behind(self, log_effort: Effort, forecast: Forecast) -> Bool {
  @effort +% log_effort > worst_loss + forecast.effort_of(@instructions)
}

// Leaves the first of these lanes' passes, and all after it, to be run again.
inline fn Run.give_up(edit self, lanes: Lanes) {
  claim @has_given_up(lanes)
  claim if @passes < old @passes {
    @resume == @head
  } else {
    @passes == old @passes and @resume == old @resume
  }

  if lanes.trailing_zeros() < @passes { (@passes, @resume) = (lanes.trailing_zeros(), @head) }
}

// `visit` also gets the register after the last one that it was given, for its invariant to use.
inline fn each_register(registers: RegisterSet, visit: fn(Register, Int)) {
  var left = registers, done = 0
  while left != 0 {
    invariant 0 <= done <= register_count
    invariant every at in 0..register_count {
      has_bit(left, at) == (at >= done and has_bit(registers, at))
    }

    register = first_register(left)
    visit(register, done)
    done = register + 1
    left &= left - 1
  }
}

inline fn first_register(registers: RegisterSet) -> Register {
  require registers != 0
  claim has_bit(registers, result) and every at in 0..register_count {
    (at >= result or not has_bit(registers, at))
      and has_bit(registers & (registers -% 1), at) == (at != result and has_bit(registers, at))
  }

  u8(registers.trailing_zeros())
}
