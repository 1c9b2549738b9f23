// Why a wide run's queue loses no lane, and has room for them all.
part of wide

// The block that a lane is at. A lost one can't be followed, and has to be given up.
const lost = -1

type Place = Int where lost <= it <= 0x1_0000
type Places = [Place; lane_count]

spec fn Run.has_placed(self, group: Group) -> Bool {
  every lane in 0..lane_count {
    not has_bit(group.lanes, lane) or @places[lane] == @block_of(group.turn)
  }
}

// Whether each lane that may be kept is waiting, is one of those that are `held`, or has finished
// its pass. Only the last may have left the loop.
spec fn Run.accounts_for(self, held: Lanes) -> Bool {
  is_last_done =
    @passes > 0 and not has_bit(held, @passes - 1) and not has_bit(@waiting, @passes - 1)
  (is_last_done or @resume == @head) and every lane in 0..lane_count {
    if has_bit(held, lane) {
      not has_bit(@waiting, lane)
    } else {
      lane >= @passes
        or has_bit(@waiting, lane)
        or @places[lane] == if lane == @passes - 1 { @resume } else { @head }
    }
  }
}

// Whether the groups share out the waiting lanes, and each is at its lanes' block.
spec fn is_queue(
  queue: [Group; lane_count],
  size: LaneCount,
  waiting: Lanes,
  places: Places,
  last: BlockId,
) -> Bool {
  opaque
  (every at in 0..size { queue[at].lanes != 0 })
    and (every at in 0..size, lane in 0..lane_count {
      not has_bit(queue[at].lanes, lane)
        or (has_bit(waiting, lane) and places[lane] == block_after(last, queue[at].turn))
    })
    and (every at in 0..size, earlier in 0..at, lane in 0..lane_count {
      not has_bit(queue[at].lanes, lane) or not has_bit(queue[earlier].lanes, lane)
    })
    and every lane in 0..lane_count {
      not has_bit(waiting, lane) or any at in 0..size { has_bit(queue[at].lanes, lane) }
    }
}

spec fn Wide.has_queue(self, run: Run) -> Bool {
  is_queue(@queue, run.queued, run.waiting, run.places, run.last)
}

// Whether the run is between blocks, and holds the group whose turn it is.
spec fn Wide.is_ready(self, run: Run, group: Group) -> Bool {
  @has_queue(run) and run.accounts_for(group.lanes) and run.has_placed(group)
}

spec fn Run.may_keep(self, lanes: Lanes) -> Bool {
  every lane in @passes..lane_count { not has_bit(lanes, lane) }
}

spec fn Run.has_given_up(self, lanes: Lanes) -> Bool {
  every lane in 0..@passes { not has_bit(lanes, lane) }
}

// Each group has a first lane of its own.
proof fn queue_has_room(
  queue: [Group; lane_count],
  size: LaneCount,
  waiting: Lanes,
  places: Places,
  last: BlockId,
  spare: Lane,
) {
  require is_queue(queue, size, waiting, places, last), not has_bit(waiting, spare)
  claim size < lane_count

  firsts =
    range_list(0, size + 1).map(at => if at < size { some_lane(queue[at].lanes) } else { spare })
  pigeonhole_in_range(firsts, lane => lane, 0, lane_count)
}

spec fn some_lane(lanes: Lanes) -> Lane {
  opaque

  claim lanes == 0 or has_bit(lanes, result)

  if lanes == 0 { 0 } else { first_lane(lanes) }
}
