// Sends lanes on from the end of a block. Those that part wait in a queue, and take turns.
part of wide

// The turn is the block's number, counted from just after the loop. So what the loop calls comes
// first, and lanes that skip ahead wait for the others.
data Group { lanes: Lanes = 0, turn: u16 = 0 }

inline fn Run.first_group(self) -> Group {
  Group { lanes: first_lanes(@passes), turn: @turn_of(@head) }
}

inline fn Wide.send_on(
  edit self,
  block: Block,
  id: BlockId,
  landings: [Landing],
  lanes: Lanes,
  edit run: Run,
) -> Group {
  proved require id < 0xffff and lanes != 0 and @has_queue(run) and run.accounts_for(lanes)
  proved require every lane in 0..lane_count {
    not has_bit(lanes, lane) or run.places[lane] == @destination(block, id, landings, lane)
  }

  claim @is_ready(run, result) and run.passes <= old run.passes

  if block.bulk is not none { return run.go_to(id, id + 1, lanes, proof_only(0)) }
  match block.exit {
    :fall_through => return run.go_to(id, id + 1, lanes, proof_only(0))
    :branch(test, target) => {
      taken = lanes & holding(test, @registers[test.register], @plus(test.base, test.offset))

      if taken == 0 { return run.go_to(id, id + 1, lanes, proof_only(0)) }
      jumping = run.go_to(id, target, taken, proof_only(lanes & ~taken))
      if taken == lanes { return jumping }
      @enqueue(jumping, edit run)
      return run.go_to(id, id + 1, lanes & ~taken, proof_only(0))
    }
    :jump(target) => return run.go_to(id, target, lanes, proof_only(0))
    :call(target) => return run.group_at(target, lanes)
    :computed(_) => @jump_apart(landings, lanes, edit run)
    :plain => run.give_up(lanes)
  }

  Group {}
}

// Sends each lane to its own target.
inline fn Wide.jump_apart(edit self, landings: [Landing], lanes: Lanes, edit run: Run) {
  proved require @has_queue(run) and run.accounts_for(lanes)
  proved require every lane, target in @targets {
    not has_bit(lanes, lane) or run.places[lane] == place_at(landings, target)
  }

  claim @has_queue(run) and run.accounts_for(0) and run.passes <= old run.passes

  var left = lanes
  while left != 0 {
    invariant @has_queue(run) and run.accounts_for(left) and run.passes <= old run.passes
    invariant every lane in 0..lane_count { has_bit(lanes, lane) or not has_bit(left, lane) }
    decreases left

    target = @targets[first_lane(left)]
    alike = left & lanes_where(lane => @targets[lane] == target)
    prove every lane in 0..lane_count {
      has_bit(alike, lane) == (has_bit(left, lane) and @targets[lane] == target)
    }

    prove has_bit(alike, first_lane(left)) and left & ~alike < left
    left &= ~alike
    add_effort(edit run.effort, jump_target_effort)
    if landings.get(target) is some(landing) and landing.run_length > 0 {
      @enqueue(run.group_at(landing.block, alike), edit run)
    } else {
      run.give_up(alike)
    }
  }
}

// A lane that jumps out of the loop has made its last pass, and goes into no group.
inline fn Run.go_to(
  edit self,
  from: BlockId,
  to: BlockId,
  lanes: Lanes,
  others: ProofOnly<Lanes>,
) -> Group {
  proved require lanes != 0 and @accounts_for(lanes | others)
  proved require every lane in 0..lane_count {
    not has_bit(lanes, lane) or (@places[lane] == to and not has_bit(others, lane))
  }

  claim @accounts_for(result.lanes | others) and @has_placed(result) and @passes <= old @passes
  claim result.lanes == 0 or result.lanes == lanes

  if @head <= to <= @last or not (@head <= from <= @last) { return @group_at(to, lanes) }
  if first_lane(lanes) < @passes { (@passes, @resume) = (first_lane(lanes) + 1, to) }
  Group {}
}

// Nor does one that has come back to the top.
inline fn Run.group_at(self, block: BlockId, lanes: Lanes) -> Group {
  if block == @head { Group {} } else { Group { lanes, turn: @turn_of(block) } }
}

inline fn Run.turn_of(self, block: BlockId) -> u16 { block -% @last -% 1 }

inline fn Run.block_of(self, turn: u16) -> BlockId { block_after(@last, turn) }

inline fn block_after(last: BlockId, turn: u16) -> BlockId { turn +% last +% 1 }

inline fn Wide.enqueue(edit self, group: Group, edit run: Run) {
  proved require @has_queue(run) and run.has_placed(group)
  proved require every lane in 0..lane_count {
    not has_bit(group.lanes, lane) or not has_bit(run.waiting, lane)
  }

  claim @has_queue(run) and run.waiting == old run.waiting | group.lanes
  claim run.queued <= old run.queued + Int(group.lanes != 0)

  if group.lanes == 0 { return }
  proof queue_has_room(
    @queue,
    run.queued,
    run.waiting,
    run.places,
    run.last,
    first_lane(group.lanes),
  )
  run.waiting = proof_only(run.waiting | group.lanes)
  var at: Int = run.queued
  while at > 0 and @queue[at - 1].turn < group.turn { at -= 1 }
  if at > 0 and @queue[at - 1].turn == group.turn {
    @queue[at - 1].lanes |= group.lanes
    return
  }

  // No lane is in two groups, so there's room.
  var to: Int = run.queued
  while to > at {
    invariant at <= to <= run.queued and every place, queued in @queue {
      queued == (old @queue)[if to < place <= run.queued { place - 1 } else { place }]
    }

    @queue[to] = @queue[to - 1]
    to -= 1
  }

  @queue[at] = group
  prove every place in 0..run.queued {
    (old @queue)[place] == @queue[if place < at { place } else { place + 1 }]
  }

  run.queued += 1
}

// Returns whichever group's turn it is, of this one and those in the queue. It's empty at the end.
inline fn Wide.next_group(edit self, ready: Group, edit run: Run) -> Group {
  proved require @is_ready(run, ready)

  claim @is_ready(run, result)
    and run.may_keep(result.lanes)
    and (result.lanes != 0 or run.has_given_up(run.waiting))

  var group = Group { ..ready, lanes: ready.lanes & first_lanes(run.passes) }
  while run.queued > 0 {
    invariant @is_ready(run, group) and run.may_keep(group.lanes)
    decreases (run.queued, group.turn)

    top = @queue[run.queued - 1]
    if group.lanes != 0 and group.turn < top.turn { break }
    run.queued -= 1
    run.waiting = proof_only(run.waiting & ~top.lanes)
    prove @has_queue(run)
    waiting = top.lanes & first_lanes(run.passes)
    if group.turn == top.turn {
      group.lanes |= waiting
    } else {
      @enqueue(group, edit run)
      group = Group { ..top, lanes: waiting }
    }
  }

  group
}

inline fn Wide.give_up_waiting(self, edit run: Run) {
  proved require @has_queue(run) and run.accounts_for(0)

  claim run.accounts_for(0) and run.has_given_up(run.waiting) and run.passes <= old run.passes

  for done in 0..run.queued {
    invariant run.accounts_for(0) and run.passes <= old run.passes
    invariant every at in 0..done { run.has_given_up(@queue[at].lanes) }

    run.give_up(@queue[done].lanes)
  }
}
