// Does a fill or a copy in each of a group of lanes.
part of wide

// Returns the instructions that the passes after the first took. Returns none, and does nothing,
// unless every lane has a span that the log can hold.
simd fn Wide.run_bulk(
  edit self,
  bulk: Bulk,
  lanes: Lanes,
  memory: Memory,
  buttons: ProofOnly<Buttons>,
) -> Size? {
  proved require @is_tidy(memory) and lanes != 0

  claim @is_tidy(memory) and rows.matches_outside(@lengths, old @lengths, lanes)
  claim @has_done(old self, :unknown, lanes, buttons)
  claim every lane: Lane, start: World {
    if result is not none
        and has_bit(lanes, lane)
        and start.buttons == buttons
        and @log.loads_hold(lane, start.memory) {
      before = (old self).world(lane, start)
      bulk_cost(bulk, before) is some(cost)
        and @lengths[lane] == min((old @lengths)[lane] + cost, 0xffff)
        and @world(lane, start) == bulk.after(before, extra_passes(bulk, before))
    }
  }

  simd512.enable()
  extra = try @count_passes(bulk, lanes)
  if not @log.has_room() { return none }
  @run_passes(bulk, extra, lanes, memory, buttons)
  @add_lengths(row_of(lane => extra[lane] *% bulk.length), lanes)
  Int(rows.total(extra, lanes)) * bulk.length
}

spec fn has_short_spans(bulk: Bulk, extra: Row, lanes: Lanes) -> Bool {
  every lane, passes in extra {
    not has_bit(lanes, lane)
      or (1 <= span_size(bulk, passes) <= longest_span
        and (passes +% 1) *% bulk.width == span_size(bulk, passes))
  }
}

// Returns how many passes follow the first in each lane.
inline fn Wide.count_passes(self, bulk: Bulk, lanes: Lanes) -> Row? {
  proved require are_tidy(@registers, @lines)

  claim if result is some(extra) {
    has_short_spans(bulk, extra, lanes) and every lane: Lane, start: World {
      world = @world(lane, start)
      not has_bit(lanes, lane)
        or (extra_passes(bulk, world) == extra[lane]
          and bulk_cost(bulk, world) == Int(extra[lane] *% bulk.length))
    }
  }

  count = bulk.count
  (left, right) = (@total(count.left.first_pass), @total(count.right.first_pass))
  extra = blend(
    holding(count.test, left, right),
    row_of(lane => count.extra_passes(left[lane], right[lane])),
    [0; lane_count],
  )

  last_left = row_of(lane => count.left.after(extra[lane], left[lane]))
  last_right = row_of(lane => count.right.after(extra[lane], right[lane]))

  // A span has to fit in the log, and the instructions that it stands for in 16 bits.
  most_passes = u16(longest_span) / max(bulk.width, bulk.length / 128 + 1)
  too_long = lanes_where(lane => extra[lane] >= most_passes)
  if (holding(count.test, last_left, last_right) | too_long) & lanes != 0 { return none }
  prove every lane in 0..lane_count {
    extra[lane] == count.extra_for(left[lane], right[lane])
      and last_left[lane] == count.left.moved(extra[lane], left[lane])
      and last_right[lane] == count.right.moved(extra[lane], right[lane])
  }

  prove every lane in 0..lane_count {
    not has_bit(lanes, lane)
      or (extra[lane] < most_passes and not count.test.holds(last_left[lane], last_right[lane]))
  }

  prove every lane, passes in extra {
    if has_bit(lanes, lane) {
      1 <= span_size(bulk, passes) <= longest_span
        and (passes +% 1) *% bulk.width == span_size(bulk, passes)
        and passes *% bulk.length == passes * bulk.length
    }
  } by {
    span_is_short(bulk, passes)
  }

  extra
}

inline fn Wide.run_passes(
  edit self,
  bulk: Bulk,
  extra: Row,
  lanes: Lanes,
  memory: Memory,
  buttons: ProofOnly<Buttons>,
) {
  proved require @is_tidy(memory)
    and @log.has_room()
    and lanes != 0
    and has_short_spans(bulk, extra, lanes)

  claim @is_tidy(memory)
    and @has_done(
      old self,
      :updates(bulk, extra, bulk.updates[..bulk.update_count]),
      lanes,
      buttons,
    )

  sizes = row_of(lane => (extra[lane] +% 1) *% bulk.width)
  prove every lane, size in sizes {
    not has_bit(lanes, lane) or size == span_size(bulk, extra[lane])
  }

  if bulk.is_copy {
    @copy_spans(bulk.source, bulk.to, sizes, lanes, memory)
  } else {
    @log.store_spans(proof_only(memory), :fill, @total(bulk.to), @total(bulk.source), sizes, lanes)
  }

  prove @is_tidy(memory) and @has_done(old self, :span(bulk, sizes), lanes, buttons)

  for done, update in bulk.updates[..bulk.update_count] {
    invariant @is_tidy(memory)
      and @has_done(old self, :updates(bulk, extra, bulk.updates[..done]), lanes, buttons)

    first_values = @total(update.first_pass)
    values = row_of(lane => update.after(extra[lane], first_values[lane]))
    prove every lane: Lane {
      values[lane] == update.moved(extra[lane], first_values[lane])
    }

    prove every lane: Lane, start: World {
      values[lane] == update.value_in(@world(lane, start), extra[lane])
    }

    prove every world: World, passes: u16 {
      earlier = after_updates(world, bulk.updates[..done], passes)
      after_updates(world, bulk.updates[..done + 1], passes)
        == earlier.put(update.first_pass.register, update.value_in(earlier, passes))
    }

    @put(update.first_pass.register, values, Line {}, lanes)
  }
}

inline fn Wide.copy_spans(
  edit self,
  from: Operands,
  to: Operands,
  sizes: Row,
  lanes: Lanes,
  memory: Memory,
) {
  proved require @is_tidy(memory) and @log.has_room() and lanes != 0
  proved require every lane, size in sizes { not has_bit(lanes, lane) or 1 <= size <= longest_span }

  claim @is_tidy(memory)
  claim every buttons: Buttons {
    @has_done(old self, :copy_spans(from, to, sizes), lanes, buttons)
  }

  sources = @total(from)
  @log.store_spans(proof_only(memory), :copy_span, @total(to), sources, sizes, lanes)
  @load(from.register, row_of(lane => sources[lane] +% sizes[lane] -% 1), Line {}, lanes, memory)
}
