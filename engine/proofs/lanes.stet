// What each lane of a wide run stands for, and why the lanes that are kept make up the first
// passes.
part of wide

// How a run began, and what each lane guessed that its registers were.
spec data Origin { source: Source, head: Int, world: World, guesses: [Row; slot_count] }

spec fn column(rows: [Row; slot_count], lane: Lane) -> [u16; register_count] {
  opaque

  claim every at, value in result { value == rows[at][lane] }

  var registers = [u16(0); register_count]
  for at in 0..register_count { registers[at] = rows[at][lane] }
  registers
}

// A lane's registers, and the memory that it would have left if its pass began at `start`.
spec fn Wide.world(self, lane: Lane, start: World) -> World {
  World {
    ..start,
    registers: column(@registers, lane),
    memory: @log.memory_for(lane, start.memory),
  }
}

spec fn are_tidy(registers: [Row; slot_count], lines: [Line; slot_count]) -> Bool {
  (every value in registers[zero_register] { value == 0 })
    and every at, line in lines { line.describes(registers[at]) }
}

spec fn Wide.is_tidy(self, memory: Memory) -> Bool {
  @log.is_of(memory) and are_tidy(@registers, @lines)
}

spec type Work =
  | load(Link, Row)
  | copy_spans(Operands, Operands, Row)
  | step(Step)
  | steps(List<Step>)
  | span(Bulk, Row)
  | updates(Bulk, Row, List<Moving>)
  | unknown

spec fn Work.leads(self, lane: Lane, before: World, after: World) -> Bool {
  match self {
    :load(register, addresses) => after == before.put(register, before.memory.load(addresses[lane]))
    :copy_spans(from, to, sizes) => {
      after
        == before.after_copy(from.total_in(before), to.total_in(before), sizes[lane], from.register)
    }
    :step(step) => after == after_step(before, step)
    :steps(all) => after == after_steps(before, all)
    :span(bulk, sizes) => after == bulk.after_span(before, sizes[lane])
    :updates(bulk, extra, updates) => {
      after == after_updates(
        bulk.after_span(before, span_size(bulk, extra[lane])),
        updates,
        extra[lane],
      )
    }
    :unknown => true
  }
}

spec fn span_size(bulk: Bulk, extra: u16) -> Int {
  opaque
  (extra + 1) * bulk.width
}

// Whether these lanes have done the work, and the others nothing, supposing that their loads hold.
spec fn Wide.has_done(self, earlier: Wide, work: Work, lanes: Lanes, buttons: Buttons) -> Bool {
  every lane: Lane, start: World {
    if start.buttons == buttons and @log.loads_hold(lane, start.memory) {
      (before, after) = (earlier.world(lane, start), @world(lane, start))
      earlier.log.loads_hold(lane, start.memory)
        and if has_bit(lanes, lane) { work.leads(lane, before, after) } else { after == before }
    }
  }
}

// All of a run but its queue.
spec data Progress {
  origin: Origin,
  registers: [Row; slot_count],
  lengths: Row,
  log: Log,
  marks: Marks,
}

spec data Marks {
  changed: RegisterSet,
  defined: RegisterSet,
  partly_defined: RegisterSet,
  exposed: RegisterSet,
  setters: [Lanes; register_count],
}

spec fn Wide.marks(self, run: Run) -> Marks {
  Run { changed, defined, partly_defined, exposed, .. } = run
  Marks { changed, defined, partly_defined, exposed, setters: @setters }
}

spec fn Wide.progress(self, run: Run) -> Progress {
  Progress {
    origin: run.origin,
    registers: @registers,
    lengths: @lengths,
    log: @log,
    marks: @marks(run),
  }
}

spec fn Marks.is_set(self, lane: Int, register: Int) -> Bool {
  require 0 <= register < register_count

  has_bit(@defined, register)
    or (has_bit(@partly_defined, register) and has_bit(@setters[register], lane))
}

// Whether these are the earlier marks, and those of a block that these lanes have run.
spec fn Marks.have_counted(self, earlier: Marks, usage: Usage, lanes: Lanes, lane: Lane) -> Bool {
  every at in 0..register_count {
    (has_bit(@exposed, at) or not has_bit(earlier.exposed, at))
      and has_bit(@changed, at) == (has_bit(earlier.changed, at) or has_bit(usage.changed, at))
      and @is_set(lane, at)
        == (earlier.is_set(lane, at) or (has_bit(lanes, lane) and has_bit(usage.defined, at)))
      and if has_bit(lanes, lane) and has_bit(usage.read, at) {
        earlier.is_set(lane, at) or has_bit(@exposed, at)
      }
  }
}

spec fn Progress.guessed(self, lane: Lane, start: World) -> World {
  World {
    ..start,
    registers: column(@registers, lane),
    memory: @log.memory_for(lane, start.memory),
  }
}

// A register that the lane hasn't set is out by as much as its guess was.
spec fn Progress.real_value(self, lane: Lane, start: World, at: Int) -> u16 {
  require 0 <= at < register_count

  error = if @marks.is_set(lane, at) {
    u16(0)
  } else {
    start.registers[at] -% @origin.guesses[at][lane]
  }

  @registers[at][lane] +% error
}

// Where a lane's pass would really be, if it began at `start`.
spec fn Progress.real(self, lane: Lane, start: World) -> World {
  opaque

  claim result == World { ..@guessed(lane, start), registers: result.registers }
  claim every at, value in result.registers { value == @real_value(lane, start, at) }

  var registers = start.registers
  for at in 0..register_count { registers[at] = @real_value(lane, start, at) }
  World { ..@guessed(lane, start), registers }
}

// Whether all that a lane has relied on is true of a pass that begins at `start`.
spec fn Progress.fits(self, lane: Lane, start: World) -> Bool {
  start.buttons == @origin.world.buttons
    and @log.loads_hold(lane, start.memory)
    and every at, value in start.registers {
      not has_bit(@marks.exposed, at) or value == @origin.guesses[at][lane]
    }
}

spec fn Progress.leads_to(self, lane: Lane, block: Int, start: World, fuel: Fuel) -> Bool {
  if @fits(lane, start) and @lengths[lane] <= fuel {
    real = @real(lane, start)
    @origin.source.finish(@origin.head, start, fuel)
        == @origin.source.finish(block, real, fuel - @lengths[lane])
      and every at, value in real.registers {
        has_bit(@marks.changed, at) or value == start.registers[at]
      }
  }
}

// Whether any pass that fits a lane has come to the top of this block.
spec fn Progress.is_at(self, lane: Lane, block: Int) -> Bool {
  opaque
  every start: World, fuel: Fuel { @leads_to(lane, block, start, fuel) }
}

spec fn Wide.follows_program(self, run: Run) -> Bool {
  are_placed(@progress(run), run.places, run.passes)
}

spec fn are_placed(progress: Progress, places: Places, passes: LaneCount) -> Bool {
  every lane in 0..passes {
    places[lane] == lost
      or (0 <= places[lane] < progress.origin.source.starts.size
        and progress.is_at(lane, places[lane]))
  }
}

// Where a lane that has run a block goes next.
spec fn Wide.destination(
  self,
  block: Block,
  id: BlockId,
  landings: [Landing],
  lane: Lane,
) -> Place {
  if block.bulk is not none { return Int(id) + 1 }
  match block.exit {
    :branch(test, target)
      if test.holds(@registers[test.register][lane], @registers[test.base][lane] +% test.offset) =>
        target
    :fall_through | :branch(_, _) => Int(id) + 1
    :jump(target) | :call(target) => target
    :computed(_) => place_at(landings, @targets[lane])
    :plain => lost
  }
}

spec fn place_at(landings: [Landing], counter: u16) -> Place {
  if landings.get(counter) is some(landing) and landing.run_length > 0 {
    landing.block
  } else {
    lost
  }
}

spec fn Wide.places_after(
  self,
  places: Places,
  block: Block,
  id: BlockId,
  landings: [Landing],
  lanes: Lanes,
  is_done: Bool,
) -> Places {
  opaque

  claim every lane, place in result {
    place
      == if not has_bit(lanes, lane) {
        places[lane]
      } else if is_done {
        @destination(block, id, landings, lane)
      } else {
        lost
      }
  }

  var after = places
  for lane in 0..lane_count {
    if has_bit(lanes, lane) {
      after[lane] = if is_done { @destination(block, id, landings, lane) } else { lost }
    }
  }

  after
}

spec fn extra_in(piece: Piece, world: World) -> u16 {
  if piece.bulk is some(bulk) { extra_passes(bulk, world) } else { 0 }
}

// Whether a block takes a lane from one world to the other, and adds this much to its length.
spec fn is_move(
  piece: Piece,
  source: Source,
  id: Int,
  to: Int,
  before: World,
  after: World,
  earlier: u16,
  length: u16,
) -> Bool {
  opaque
  extra = extra_in(piece, before)
  is_way_of(Way { extra, to }, piece, source, id, before)
    and after == after_way(piece, before, extra)
    and length == min(earlier + cost_of(piece, extra), 0xffff)
}

spec fn Progress.has_stayed(self, earlier: Progress, lane: Lane) -> Bool {
  @lengths[lane] == earlier.lengths[lane] and every start: World {
    if start.buttons == @origin.world.buttons and @log.loads_hold(lane, start.memory) {
      earlier.log.loads_hold(lane, start.memory)
        and @guessed(lane, start) == earlier.guessed(lane, start)
    }
  }
}

spec fn Progress.has_moved(
  self,
  earlier: Progress,
  lane: Lane,
  piece: Piece,
  id: Int,
  to: Int,
) -> Bool {
  every start: World {
    if start.buttons == @origin.world.buttons and @log.loads_hold(lane, start.memory) {
      (before, after) = (earlier.guessed(lane, start), @guessed(lane, start))
      earlier.log.loads_hold(lane, start.memory)
        and is_move(
          piece,
          @origin.source,
          id,
          to,
          before,
          after,
          earlier.lengths[lane],
          @lengths[lane],
        )
    }
  }
}

proof fn stays_from(
  before: Progress,
  after: Progress,
  usage: Usage,
  lanes: Lanes,
  lane: Lane,
  block: Int,
  start: World,
  fuel: Fuel,
) {
  require after.origin == before.origin, after.marks.have_counted(before.marks, usage, lanes, lane)
  require not has_bit(lanes, lane), after.has_stayed(before, lane), before.is_at(lane, block)
  claim after.leads_to(lane, block, start, fuel)

  if after.fits(lane, start) {
    prove after.real(lane, start) == before.real(lane, start)
    prove before.leads_to(lane, block, start, fuel)
  }
}

proof fn moves_from(
  before: Progress,
  after: Progress,
  piece: Piece,
  lanes: Lanes,
  lane: Lane,
  id: Int,
  to: Int,
  start: World,
  fuel: Fuel,
) {
  spec source = before.origin.source

  require after.origin == before.origin,
    after.marks.have_counted(before.marks, piece.usage, lanes, lane)
  require has_bit(lanes, lane), after.has_moved(before, lane, piece, id, to), before.is_at(lane, id)
  require piece.is_right(source, id)

  claim after.leads_to(lane, to, start, fuel)

  if after.fits(lane, start) and after.lengths[lane] <= fuel {
    (real, guess, guess_after) =
      (before.real(lane, start), before.guessed(lane, start), after.guessed(lane, start))
    prove is_move(
      piece,
      source,
      id,
      to,
      guess,
      guess_after,
      before.lengths[lane],
      after.lengths[lane],
    )
    way = Way { extra: extra_in(piece, guess), to }
    prove after.lengths[lane] == before.lengths[lane] + cost_of(piece, way.extra)
    prove are_alike(real, guess, piece.usage.read)
    goes_the_same_way(piece, source, id, way, real, guess, fuel - before.lengths[lane])
    real_after = after_way(piece, real, way.extra)
    prove keeps(piece.usage, guess, guess_after)
      and carries(piece.usage, real, guess, real_after, guess_after)
    prove every at, value in real_after.registers {
      value == after.real_value(lane, start, at)
        and (has_bit(piece.usage.changed, at) or value == real.registers[at])
    }

    prove real_after == after.real(lane, start)
    prove before.leads_to(lane, id, start, fuel)
  }
}

proof fn lane_stays(
  before: Progress,
  after: Progress,
  usage: Usage,
  lanes: Lanes,
  lane: Lane,
  block: Int,
) {
  require after.origin == before.origin, after.marks.have_counted(before.marks, usage, lanes, lane)
  require not has_bit(lanes, lane), after.has_stayed(before, lane), before.is_at(lane, block)
  claim after.is_at(lane, block)

  prove every start: World, fuel: Fuel { after.leads_to(lane, block, start, fuel) } by {
    stays_from(before, after, usage, lanes, lane, block, start, fuel)
  }
}

proof fn lane_moves(
  before: Progress,
  after: Progress,
  piece: Piece,
  lanes: Lanes,
  lane: Lane,
  id: Int,
  to: Int,
) {
  require after.origin == before.origin,
    after.marks.have_counted(before.marks, piece.usage, lanes, lane)
  require has_bit(lanes, lane), after.has_moved(before, lane, piece, id, to), before.is_at(lane, id)
  require piece.is_right(before.origin.source, id)
  claim after.is_at(lane, to)

  prove every start: World, fuel: Fuel { after.leads_to(lane, to, start, fuel) } by {
    moves_from(before, after, piece, lanes, lane, id, to, start, fuel)
  }
}

// The world after the first lanes' passes, each of which begins where the one before it ended.
spec fn Progress.after(self, passes: LaneCount) -> World {
  opaque

  claim result == World {
    ..@origin.world,
    registers: result.registers,
    memory: @log.memory_after(passes, @origin.world.memory),
  }

  if passes == 0 { @origin.world } else { @real(passes - 1, @after(passes - 1)) }
}

spec fn Progress.has_right_guesses_for(self, at: Int, passes: LaneCount) -> Bool {
  require 0 <= at < register_count

  guesses = @origin.guesses[at]
  every lane in 0..passes {
    if lane == 0 {
      guesses[0] == @origin.world.registers[at]
    } else {
      guesses[lane] == @registers[at][lane - 1]
        or (guesses[lane] == guesses[lane - 1] and not has_bit(@marks.changed, at))
    }
  }
}

// Whether the first lanes have each finished a pass, with the right guesses and the right loads.
spec fn Progress.can_keep(self, passes: LaneCount, resume: Int) -> Bool {
  (every at in 0..register_count {
    not has_bit(@marks.exposed, at) or @has_right_guesses_for(at, passes)
  })
    and every lane in 0..passes {
      @log.loads_hold(lane, @log.memory_after(lane, @origin.world.memory))
        and @is_at(lane, if lane == passes - 1 { resume } else { @origin.head })
    }
}

// Whether the registers that aren't added up are what the last pass left, or what they were.
spec fn Progress.has_plain_registers(self, passes: LaneCount) -> Bool {
  passes > 0 and every at, value in @after(passes).registers {
    (has_bit(@marks.changed, at) or value == @origin.world.registers[at])
      and if has_bit(@marks.exposed, at) or has_bit(@marks.defined, at) {
        value == @registers[at][passes - 1]
      }
  }
}

proof fn passes_follow_on(progress: Progress, passes: LaneCount, resume: Int, fuel: Fuel) {
  spec origin = progress.origin
  spec length = sum_of(progress.lengths, ~u64(0), passes)

  require passes > 0, progress.can_keep(passes, resume), length <= fuel
  decreases passes

  claim origin.source.finish(origin.head, origin.world, fuel)
    == origin.source.finish(resume, progress.after(passes), fuel - length)
  claim progress.has_plain_registers(passes)
    and progress.fits(passes - 1, progress.after(passes - 1))

  (lane, start) = (passes - 1, progress.after(passes - 1))
  earlier = sum_of(progress.lengths, ~u64(0), lane)
  prove length == earlier + progress.lengths[lane]
  if lane > 0 { passes_follow_on(progress, lane, origin.head, fuel) }
  prove every at in 0..register_count {
    if has_bit(progress.marks.exposed, at) { start.registers[at] == origin.guesses[at][lane] }
  } by {
    if lane > 0 and not has_bit(progress.marks.changed, at) {
      prove progress.leads_to(lane - 1, origin.head, progress.after(lane - 1), fuel)
    }
  }

  prove progress.is_at(lane, resume) and progress.fits(lane, start)
  prove progress.leads_to(lane, resume, start, fuel - earlier)
}

proof fn sums_first_lanes(row: Row, passes: LaneCount, count: LaneCount) {
  decreases count
  claim sum_of(row, first_lanes(passes), count) == sum_of(row, ~u64(0), min(passes, count))

  if count > 0 { sums_first_lanes(row, passes, count - 1) }
}

// The passes from..to, which don't set a register, add to it what they added to their guesses.
proof fn passes_add_up(
  progress: Progress,
  at: Register,
  gains: Row,
  adders: Lanes,
  from: LaneCount,
  to: LaneCount,
  count: LaneCount,
) {
  require from <= to, every lane in 0..lane_count { has_bit(adders, lane) == (from <= lane < to) }
  require every lane in from..to {
    not progress.marks.is_set(lane, at)
      and gains[lane] == progress.registers[at][lane] -% progress.origin.guesses[at][lane]
  }

  decreases count
  claim progress.after(min(max(count, from), to)).registers[at]
    == progress.after(from).registers[at] +% u16.wrap(sum_of(gains, adders, count))

  if count > 0 {
    passes_add_up(progress, at, gains, adders, from, to, count - 1)
  }

  if from < count <= to {
    prove progress.after(count) == progress.real(count - 1, progress.after(count - 1))
  }
}

// Whether each of these registers' guesses went up from its first value by its step.
spec fn Origin.has_guessed(self, registers: RegisterSet, forecast: Forecast) -> Bool {
  every at, first in @world.registers, lane in 0..lane_count {
    not has_bit(registers, at) or @guesses[at][lane] == along(first, forecast.steps[at], lane)
  }
}

proof fn line_steps_on(start: u16, step: u16, lane: Lane) {
  claim along(start, step, lane)
    == if lane == 0 { start } else { along(start, step, lane - 1) +% step }
  claim step != 0 or along(start, step, lane) == start
}

proof fn lines_add(first: Line, second: Line, offset: u16, lane: Lane) {
  decreases lane
  claim along(first.start +% second.start +% offset, first.step +% second.step, lane)
    == first.value(lane) +% second.value(lane) +% offset

  line_steps_on(first.start +% second.start +% offset, first.step +% second.step, lane)
  if lane > 0 { lines_add(first, second, offset, lane - 1) }
}

proof fn lines_scale(line: Line, before: u16, factor: u16, lane: Lane) {
  decreases lane
  claim along((line.start +% before) *% factor, line.step *% factor, lane)
    == (line.value(lane) +% before) *% factor

  line_steps_on((line.start +% before) *% factor, line.step *% factor, lane)
  line_steps_on(line.start, line.step, lane)
  if lane > 0 { lines_scale(line, before, factor, lane - 1) }
}

proof fn span_is_short(bulk: Bulk, extra: u16) {
  require extra < u16(longest_span) / max(bulk.width, bulk.length / 128 + 1)
  claim 1 <= span_size(bulk, extra) <= longest_span
    and (extra +% 1) *% bulk.width == span_size(bulk, extra)
  claim extra *% bulk.length == extra * bulk.length
}
