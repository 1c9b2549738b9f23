// Runs a step in a group of lanes, and keeps track of which registers lie along a line.
part of wide

inline fn Wide.run_steps(
  edit self,
  all: [Step],
  lanes: Lanes,
  state: State,
  memory: Memory,
) -> Bool {
  proved require @is_tidy(memory) and lanes != 0

  claim @is_tidy(memory)
    and @has_done(old self, if result { :steps(all) } else { :unknown }, lanes, state.buttons)

  for done, step in all {
    invariant @is_tidy(memory) and @has_done(old self, :steps(all[..done]), lanes, state.buttons)

    if not @run_step(step, lanes, state, memory) { return false }
  }

  true
}

// Returns false if the step can't be run side by side.
inline fn Wide.run_step(edit self, step: Step, lanes: Lanes, state: State, memory: Memory) -> Bool {
  proved require @is_tidy(memory) and lanes != 0

  claim @is_tidy(memory)
    and @has_done(old self, if result { :step(step) } else { :unknown }, lanes, state.buttons)

  match step {
    :sum(a) => @put(a.register, @total(a), @total_line(a, lanes), lanes)
    :field(a) => @put(a.register, @field_value(a), @field_line(a, lanes), lanes)
    :binary(binary, a) => {
      values = combined(binary, @registers[a.first], @plus(a.second, a.offset))
      @put(a.register, values, Line {}, lanes)
    }
    :input(register) => @put_constant(register, state.buttons.bits, lanes)
    :tone(_) => return false
    :load(a) => {
      if not @log.has_room() { return false }
      @load(a.register, @plus(a.first, a.offset), @plus_line(a.first, a.offset), lanes, memory)
    }
    :lookup(a) => {
      if not @log.has_room() { return false }
      addresses = @field_value(a)
      prove every lane: Lane, start: World { addresses[lane] == a.value_in(@world(lane, start)) }
      @load(a.register, addresses, @field_line(a, lanes), lanes, memory)
    }
    :store(a) => {
      if not @log.has_room() { return false }
      line = @plus_line(a.first, a.offset)
      @log.store(proof_only(memory), @plus(a.first, a.offset), line, @registers[a.register], lanes)
    }
    :fill(to, size) => {
      if not @log.has_room() { return false }
      @log.store_spans(
        proof_only(memory),
        :fill,
        @total(to),
        @registers[to.register],
        [u16(size); lane_count],
        lanes,
      )
    }
    :copy_run(from, to, size) => {
      if not @log.has_room() { return false }
      @copy_spans(from, to, [u16(size); lane_count], lanes, memory)
    }
  }

  true
}

inline fn Wide.load(
  edit self,
  register: Link,
  addresses: Row,
  line: Line,
  lanes: Lanes,
  memory: Memory,
) {
  proved require @is_tidy(memory) and @log.can_load() and lanes != 0 and line.describes(addresses)

  claim @is_tidy(memory)
  claim every buttons: Buttons {
    @has_done(old self, :load(register, addresses), lanes, buttons)
  }

  @lines[register] = @log.load(memory, addresses, line, lanes, edit @registers[register])
}

inline fn Wide.put(edit self, register: Link, values: Row, line: Line, lanes: Lanes) {
  proved require are_tidy(@registers, @lines)
  proved require every lane, value in values {
    not has_bit(line.lanes, lane) or (has_bit(lanes, lane) and value == line.value(lane))
  }

  claim are_tidy(@registers, @lines)
  claim every lane: Lane, start: World {
    before = (old self).world(lane, start)
    @world(lane, start)
      == if has_bit(lanes, lane) { before.put(register, values[lane]) } else { before }
  }

  merge(edit @registers[register], lanes, values)
  @lines[register] = line
}

inline fn Wide.put_constant(edit self, register: Link, value: u16, lanes: Lanes) {
  @put(register, [value; lane_count], Line { lanes, start: value }, lanes)
}

inline fn Wide.plus(self, register: Slot, offset: u16) -> Row {
  claim every lane, value in result { value == @registers[register][lane] +% offset }

  row_of(lane => @registers[register][lane] +% offset)
}

inline fn Wide.plus_line(self, register: Slot, offset: u16) -> Line {
  claim result.lanes == @lines[register].lanes
  claim every lane: Lane { result.value(lane) == @lines[register].value(lane) +% offset }

  Line { ..@lines[register], start: @lines[register].start +% offset }
}

inline fn Wide.total(self, a: Operands) -> Row {
  claim every lane, value in result {
    value == @registers[a.first][lane] +% @registers[a.second][lane] +% a.offset
  }

  row_of(lane => @registers[a.first][lane] +% @registers[a.second][lane] +% a.offset)
}

inline fn Wide.total_line(self, a: Operands, lanes: Lanes) -> Line {
  proved require are_tidy(@registers, @lines)

  claim every lane in 0..lane_count {
    total = @registers[a.first][lane] +% @registers[a.second][lane] +% a.offset
    not has_bit(result.lanes, lane) or (has_bit(lanes, lane) and result.value(lane) == total)
  } by {
    lines_add(@lines[a.first], @lines[a.second], a.offset, lane)
  }

  (first, second) = (@lines[a.first], @lines[a.second])
  Line {
    lanes: lanes & first.lanes & second.lanes,
    start: first.start +% second.start +% a.offset,
    step: first.step +% second.step,
  }
}

inline fn Wide.field_value(self, field: Field) -> Row {
  claim every lane, value in result {
    value == field.value(@registers[field.source][lane], @registers[field.plus][lane])
  }

  row_of(lane => field.value(@registers[field.source][lane], @registers[field.plus][lane]))
}

inline fn Wide.field_line(self, field: Field, lanes: Lanes) -> Line {
  proved require are_tidy(@registers, @lines)

  claim every lane in 0..lane_count {
    value = field.value(@registers[field.source][lane], @registers[field.plus][lane])
    not has_bit(result.lanes, lane) or (has_bit(lanes, lane) and result.value(lane) == value)
  }

  (source, plus) = (@lines[field.source], @lines[field.plus])
  is_straight = (source.step == 0) | ((field.shift == 0) & (field.mask == 0xffff))
  spec scaled = Line {
    start: Field { ..field, after: 0 }.value(source.start, 0),
    step: source.step *% field.factor,
  }

  prove every lane: Lane {
    if is_straight {
      along(field.value(source.start, plus.start), scaled.step +% plus.step, lane)
        == field.value(source.value(lane), plus.value(lane))
    }
  } by {
    lines_add(scaled, plus, field.after, lane)
    lines_scale(source, field.before, field.factor, lane)
    line_steps_on(source.start, source.step, lane)
    line_steps_on(scaled.start, scaled.step, lane)
  }

  Line {
    lanes: if is_straight { lanes & source.lanes & plus.lanes } else { 0 },
    start: field.value(source.start, plus.start),
    step: (source.step *% field.factor) +% plus.step,
  }
}

// Each arm is the same, but for an operation that's known there, and so it can be vectorized.
inline fn combined(binary: Binary, left: Row, right: Row) -> Row {
  claim every lane, value in result { value == binary.value(left[lane], right[lane]) }

  match binary {
    :mul => row_of(lane => Binary.mul.value(left[lane], right[lane]))
    :band => row_of(lane => Binary.band.value(left[lane], right[lane]))
    :bor => row_of(lane => Binary.bor.value(left[lane], right[lane]))
    :bxor => row_of(lane => Binary.bxor.value(left[lane], right[lane]))
    :shl => row_of(lane => Binary.shl.value(left[lane], right[lane]))
    :shr => row_of(lane => Binary.shr.value(left[lane], right[lane]))
  }
}

inline fn holding(test: Test, left: Row, right: Row) -> Lanes {
  claim every lane in 0..lane_count { has_bit(result, lane) == test.holds(left[lane], right[lane]) }

  lanes = if test.is_ordered {
    lanes_where(lane => left[lane] < right[lane])
  } else {
    lanes_where(lane => left[lane] != right[lane])
  }

  if test.is_inverted { ~lanes } else { lanes }
}
