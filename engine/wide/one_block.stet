// Runs a block in a group of lanes, and notes which registers they read and set.
part of wide

// Returns where the lanes go next. If they part, the others join the queue.
inline fn Wide.run_block(
  edit self,
  graph: Graph,
  landings: [Landing],
  group: Group,
  state: State,
  memory: Memory,
  edit run: Run,
) -> Group {
  proved require graph.is_right() and are_for(landings, graph)
  proved require run.origin.source == graph.source and run.origin.world.buttons == state.buttons
  proved require @is_tidy(memory) and @follows_program(run) and @is_ready(run, group)
  proved require group.lanes != 0
    and run.may_keep(group.lanes)
    and 0 <= run.instructions <= most_instructions
  claim never panics
  claim terminates

  claim @is_tidy(memory) and @follows_program(run) and @is_ready(run, result)
  claim run.instructions >= old run.instructions and run.passes <= old run.passes
  claim run.instructions > old run.instructions or run.passes < old run.passes

  (id, lanes) = (run.block_of(group.turn), group.lanes)
  prove first_lane(lanes) < run.passes and run.places[first_lane(lanes)] == id
  proof block_is_right(graph, id)
  block = graph.blocks[id]
  @count(block, lanes, edit run)
  is_done = @run_body(
    graph,
    proof_only(landings),
    id,
    lanes,
    state,
    memory,
    edit run.instructions,
    edit run.effort,
  )
  run.places = proof_only(@places_after(run.places, block, id, landings, lanes, is_done))
  spec before = (old self).progress(old run)
  spec after = @progress(run)
  prove every lane in 0..run.passes {
    place = run.places[lane]
    place == lost or (0 <= place < graph.source.starts.size and after.is_at(lane, place))
  } by {
    if has_bit(lanes, lane) {
      lane_moves(before, after, graph.piece(id), lanes, lane, id, run.places[lane])
    } else {
      lane_stays(before, after, block.usage, lanes, lane, run.places[lane])
    }
  }

  prove @has_queue(run) and run.accounts_for(lanes)
  if is_done { return @send_on(block, id, landings, lanes, edit run) }
  run.give_up(lanes)
  Group {}
}

// Returns false if the block can't be run side by side.
inline fn Wide.run_body(
  edit self,
  graph: Graph,
  landings: ProofOnly<List<Landing>>,
  id: BlockId,
  lanes: Lanes,
  state: State,
  memory: Memory,
  edit instructions: Int,
  edit effort: Effort,
) -> Bool {
  proved require graph.is_right() and are_for(landings, graph) and id < graph.blocks.size
  proved require @is_tidy(memory) and lanes != 0 and 0 <= instructions <= most_instructions

  claim @is_tidy(memory) and rows.matches_outside(@lengths, old @lengths, lanes)
  claim instructions >= old instructions + Int(result)
    and not (result and graph.blocks[id].exit is :plain)
  claim @has_done(old self, :unknown, lanes, state.buttons)
  claim every lane: Lane {
    @destination(graph.blocks[id], id, landings, lane) < graph.blocks.size
  }

  claim every lane: Lane, start: World {
    to = @destination(graph.blocks[id], id, landings, lane)
    if result
        and has_bit(lanes, lane)
        and to != lost
        and start.buttons == state.buttons
        and @log.loads_hold(lane, start.memory) {
      (before, after) = ((old self).world(lane, start), @world(lane, start))
      is_move(
        graph.piece(id),
        graph.source,
        id,
        to,
        before,
        after,
        (old @lengths)[lane],
        @lengths[lane],
      )
    }
  }

  proof block_is_right(graph, id)
  block = graph.blocks[id]
  prove block.bulk is none or block.exit is :branch(_, _)
  if block.exit is :plain { return false }
  @add_lengths([block.length; lane_count], lanes)
  instructions += block.length * lanes.count_ones()
  if block.bulk is some(bulk) {
    more = @run_bulk(graph.bulks[bulk], lanes, memory, proof_only(state.buttons)) else return false
    instructions += more
    add_effort(edit effort, wide_bulk_effort)
    return true
  }

  if not @run_steps(graph.steps_in(block), lanes, state, memory) { return false }
  if block.exit is :computed(jump) {
    prove every counter: u16 {
      place_at(landings, counter) == lost
        or graph.source.starts.get(place_at(landings, counter)) == counter
    } by {
      block_is_right(graph, place_at(landings, counter))
    }

    @targets = @plus(jump.base, jump.offset)
    @put_constant(jump.link, jump.return_to, lanes)
  }

  true
}

inline fn Wide.count(edit self, block: Block, lanes: Lanes, edit run: Run) {
  claim every lane in 0..run.passes {
    @marks(run).have_counted((old self).marks(old run), block.usage, lanes, lane)
  }

  @note_reads(block.usage.read, lanes, edit run)
  @note_defined(block.usage.defined, lanes, edit run)
  run.changed |= block.usage.changed
  add_effort(
    edit run.effort,
    wide_block_effort + wide_step_effort * (block.end_step - block.first_step),
  )
}

inline fn Wide.note_reads(self, registers: RegisterSet, lanes: Lanes, edit run: Run) {
  claim every at in 0..register_count {
    has_bit(run.exposed, at) or not has_bit(old run.exposed, at)
  }

  claim every at in 0..register_count, lane in 0..lane_count {
    if has_bit(lanes, lane) and has_bit(registers, at) {
      @marks(run).is_set(lane, at) or has_bit(run.exposed, at)
    }
  }

  unsure = registers & ~run.defined
  known = run.exposed | (unsure & ~run.partly_defined)
  run.exposed = known
  each_register(unsure & ~known, (register, done) => {
    invariant every at in 0..register_count {
      has_bit(run.exposed, at)
        or (not has_bit(known, at)
          and (at >= done or not has_bit(unsure, at) or lanes & ~@setters[at] == 0))
    }

    if lanes & ~@setters[register] != 0 { run.exposed |= u16(1) << register }
  })
}

inline fn Wide.note_defined(edit self, registers: RegisterSet, lanes: Lanes, edit run: Run) {
  claim every at in 0..register_count, lane in 0..run.passes {
    @marks(run).is_set(lane, at)
      == ((old self).marks(old run).is_set(lane, at)
        or (has_bit(lanes, lane) and has_bit(registers, at)))
  }

  if lanes == first_lanes(run.passes) {
    run.defined |= registers
    return
  }

  partly = registers & ~run.defined
  each_register(partly, (register, done) => {
    invariant every at, setters in @setters {
      setters
        == if at < done and has_bit(partly, at) {
          (old self).setters_of(u8(at), run) | lanes
        } else {
          (old @setters)[at]
        }
    }

    @setters[register] = @setters_of(register, run) | lanes
  })

  run.partly_defined |= partly
}

inline fn Wide.setters_of(self, register: Register, run: Run) -> Lanes {
  claim result == if has_bit(run.partly_defined, register) { @setters[register] } else { 0 }

  if run.partly_defined & (u16(1) << register) != 0 { @setters[register] } else { 0 }
}

// A length that reaches the top of its range is far more than a frame has, so it's never kept.
inline fn Wide.add_lengths(edit self, more: Row, lanes: Lanes) {
  claim every lane, length in @lengths {
    length == min((old @lengths)[lane] + if has_bit(lanes, lane) { more[lane] } else { 0 }, 0xffff)
  }

  longer = row_of(lane => @lengths[lane].saturating_add(more[lane]))
  merge(edit @lengths, lanes, longer)
}
