// Why all of a loop's passes can be done at once.
part of bulk

// Where a pass loads from and stores to, and what it fills with.
spec data Span { from: u16, to: u16, value: u16 }

spec fn is_tidy(sum: Operands) -> Bool { sum.first != zero_register or sum.second == zero_register }

spec fn Pass.is_tidy(self) -> Bool {
  @values[zero_register] == itself(zero_register)
    and (@carrier is none) == @loads.is_empty()
    and @loads.size <= @stores.size + 1
    and (if @stored_values.is_empty() { @stores.size <= @loads.size })
    and every register, value in @values {
      if value is some(sum) {
        is_tidy(sum)
      } else {
        @carrier is some(carrier) and carrier == register
      }
    }
}

spec fn Pass.lies_along(self, start: World, span: Span) -> Bool {
  (every at, address in @loads { address.total_in(start) == u16.wrap(span.from + at) })
    and (every at, address in @stores { address.total_in(start) == u16.wrap(span.to + at) })
    and every value in @stored_values { value.total_in(start) == span.value }
}

spec fn Pass.has_registers(self, start: World, now: World) -> Bool {
  now.tone == start.tone and now.buttons == start.buttons and every register, value in @values {
    if value is some(sum) { now.get(u8(register)) == sum.total_in(start) }
  }
}

spec fn Pass.has_memory(self, start: World, now: World, span: Span) -> Bool {
  if @loads.is_empty() {
    now.memory == start.memory.after_fill(span.to, @stores.size, u8.wrap(span.value))
  } else if @stored_values.is_empty() {
    now.memory == start.memory.after_copy(span.from, span.to, @stores.size)
      and if @carrier is some(carrier) and @values[carrier] is none {
        now.get(carrier) == now.memory.load(u16.wrap(span.from + @loads.size - 1))
      }
  }
}

spec fn Pass.describes(self, start: World, now: World, span: Span) -> Bool {
  opaque
  @has_registers(start, now) and if @lies_along(start, span) { @has_memory(start, now, span) }
}

spec fn Pass.is_of(self, body: [Instruction]) -> Bool {
  opaque
  every start: World, span: Span { @describes(start, start.after_code(body), span) }
}

spec fn rises_by_one(addresses: [Operands], first: Operands) -> Bool {
  every at, address in addresses {
    address.first == first.first
      and address.second == first.second
      and address.offset == u16.wrap(first.offset + at)
  }
}

spec fn Pass.moves_by(self, sum: Operands, step: u16) -> Bool {
  @step_of(sum.first) is some(first)
    and @step_of(sum.second) is some(second)
    and step == first +% second
}

spec fn Pass.is_updated_by(self, update: Moving) -> Bool {
  sum = update.first_pass
  @values[sum.register] is some(value)
    and sum == Operands { ..value, register: sum.register }
    and @moves_by(sum, update.step)
}

spec fn sets_register(updates: [Moving], register: Int) -> Bool {
  any update in updates { update.first_pass.register == register }
}

spec fn are_in_order(updates: [Moving]) -> Bool {
  every later in 0..updates.size, earlier in 0..later {
    (register, sum) = (updates[earlier].first_pass.register, updates[later].first_pass)
    sum.first != register and sum.second != register
  }
}

spec fn Pass.has_updates(self, updates: [Moving]) -> Bool {
  opaque
  are_in_order(updates)
    and (if @carrier is some(carrier) { @values[carrier] is none })
    and (every update in updates { @is_updated_by(update) })
    and every register in 0..zero_register {
      @values[register] is none
        or @values[register] == itself(u8(register))
        or sets_register(updates, register)
    }
}

spec fn Pass.has_count(self, count: Count) -> Bool {
  opaque
  @values[count.test.register] == count.left.first_pass
    and @values[count.test.base] is some(limit)
    and count.right.first_pass == Operands { ..limit, offset: limit.offset +% count.test.offset }
    and @moves_by(count.left.first_pass, count.left.step)
    and @moves_by(count.right.first_pass, count.right.step)
}

spec fn Pass.has_spans(self, bulk: Bulk) -> Bool {
  opaque
  @stores.size == bulk.width
    and rises_by_one(@stores, bulk.to)
    and @moves_by(bulk.to, bulk.width)
    and if bulk.is_copy {
      @loads.size == bulk.width
        and rises_by_one(@loads, bulk.source)
        and @moves_by(bulk.source, bulk.width)
        and @stored_values.is_empty()
        and @carrier == bulk.source.register
    } else {
      @loads.is_empty() and @moves_by(bulk.source, 0) and every value in @stored_values {
        bulk.source == Operands { ..value, register: bulk.source.register }
      }
    }
}

spec fn Pass.gives(self, bulk: Bulk, body: [Instruction]) -> Bool {
  @is_tidy()
    and @is_of(body)
    and @has_spans(bulk)
    and @has_count(bulk.count)
    and @has_updates(bulk.updates[..bulk.update_count])
}

spec fn after_passes(world: World, body: [Instruction], count: Int) -> World {
  opaque
  if count <= 0 { world } else { after_passes(world, body, count - 1).after_code(body) }
}

proof fn moves_steadily(pass: Pass, body: [Instruction], world: World, moving: Moving, count: u16) {
  require pass.is_of(body), pass.moves_by(moving.first_pass, moving.step)
  decreases count
  claim moving.first_pass.total_in(after_passes(world, body, count))
    == moving.value_in(world, count)

  if count > 0 {
    moves_steadily(pass, body, world, moving, count -% 1)
    before = after_passes(world, body, count - 1)
    prove pass.describes(before, before.after_code(body), Span { from: 0, to: 0, value: 0 })
    prove moving.first_pass.total_in(before.after_code(body))
      == moving.first_pass.total_in(before) +% moving.step
    prove moving.value_in(world, count) == moving.value_in(world, count -% 1) +% moving.step
  }
}

proof fn spans_join(memory: Memory, span: Span, done: Int, more: Int) {
  require done >= 0, more >= 0
  decreases more

  spec byte = u8.wrap(span.value)
  claim memory.after_fill(span.to, done, byte).after_fill(u16.wrap(span.to + done), more, byte)
    == memory.after_fill(span.to, done + more, byte)
  claim memory
      .after_copy(span.from, span.to, done)
      .after_copy(u16.wrap(span.from + done), u16.wrap(span.to + done), more)
    == memory.after_copy(span.from, span.to, done + more)

  if more > 0 { spans_join(memory, span, done, more - 1) }
}

proof fn one_pass(pass: Pass, bulk: Bulk, body: [Instruction], world: World) {
  require pass.gives(bulk, body)

  spec now = world.after_code(body)
  spec stored = bulk.after_span(world, bulk.width)
  claim pass.has_registers(world, now) and now.memory == stored.memory
  claim if bulk.is_copy {
    now.get(bulk.source.register) == stored.get(bulk.source.register)
  }

  source = bulk.source.total_in(world)
  span = Span { from: source, to: bulk.to.total_in(world), value: source }
  prove pass.describes(world, now, span)
  prove pass.lies_along(world, span)
}

proof fn many_passes(pass: Pass, bulk: Bulk, body: [Instruction], world: World, extra: u16) {
  require pass.gives(bulk, body)
  decreases extra

  spec now = after_passes(world, body, extra + 1)
  spec stored = bulk.after_span(world, (extra + 1) * bulk.width)
  claim now.memory == stored.memory and now.tone == world.tone and now.buttons == world.buttons
  claim if bulk.is_copy {
    now.get(bulk.source.register) == stored.get(bulk.source.register)
  }

  before = after_passes(world, body, extra)
  one_pass(pass, bulk, body, before)
  if extra > 0 {
    many_passes(pass, bulk, body, world, extra -% 1)
    (source, to, done) = (bulk.source.total_in(world), bulk.to.total_in(world), extra * bulk.width)
    moves_steadily(pass, body, world, Moving { first_pass: bulk.to, step: bulk.width }, extra)
    step = if bulk.is_copy { bulk.width } else { u16(0) }
    moves_steadily(pass, body, world, Moving { first_pass: bulk.source, step }, extra)
    prove bulk.to.total_in(before) == u16.wrap(to + done)
    prove bulk.source.total_in(before)
      == if bulk.is_copy { u16.wrap(source + done) } else { source }
    spans_join(world.memory, Span { from: source, to, value: source }, done, bulk.width)
  }
}

proof fn updates_reach(world: World, updates: [Moving], extra: u16, goal: World) {
  require are_in_order(updates)
  require every update in updates {
    goal.get(update.first_pass.register) == update.value_in(world, extra)
  }

  decreases updates.size

  spec now = after_updates(world, updates, extra)
  claim now == World { ..world, registers: now.registers }
  claim every register, value in now.registers {
    value
      == if sets_register(updates, register) {
        goal.registers[register]
      } else {
        world.registers[register]
      }
  }

  if updates.size > 0 {
    updates_reach(world, updates[..updates.size - 1], extra, goal)
  }
}

proof fn all_passes(pass: Pass, bulk: Bulk, body: [Instruction], world: World, extra: u16) {
  require pass.gives(bulk, body)

  spec now = after_passes(world, body, extra + 1)
  claim bulk.after(world, extra) == now
  claim bulk.count.test.holds_in(now) == bulk.count.holds_after(world, extra)

  before = after_passes(world, body, extra)
  prove now == before.after_code(body)
  one_pass(pass, bulk, body, before)
  many_passes(pass, bulk, body, world, extra)
  moves_steadily(pass, body, world, bulk.count.right, extra)
  test = bulk.count.test
  prove now.get(test.register) == bulk.count.left.value_in(world, extra)
  prove now.get(test.base) +% test.offset == bulk.count.right.value_in(world, extra)
  stored = bulk.after_span(world, (extra + 1) * bulk.width)
  updates = bulk.updates[..bulk.update_count]
  prove every update in updates {
    now.get(update.first_pass.register) == update.value_in(stored, extra)
  } by {
    moves_steadily(pass, body, world, update, extra)
    prove update.first_pass.total_in(stored) == update.first_pass.total_in(world)
  }

  updates_reach(stored, updates, extra, now)
  prove every register in 0..zero_register {
    sets_register(updates, register) or stored.registers[register] == now.registers[register]
  } by {
    if pass.values[register] == itself(u8(register)) {
      moves_steadily(pass, body, world, Moving { first_pass: itself(u8(register)), step: 0 }, extra)
    }
  }
}

proof fn bulk_is_sound(pass: Pass, bulk: Bulk, body: [Instruction]) {
  require pass.gives(bulk, body), bulk.count.is_never_over()
  claim bulk.is_sound()
  claim every world: World { bulk.after(world, 0) == world.after_code(body) } by {
    all_passes(pass, bulk, body, world, 0)
  }

  prove every world: World, extra: u16 { bulk.is_sound_at(world, extra) } by {
    all_passes(pass, bulk, body, world, extra)
    if extra > 0 {
      all_passes(pass, bulk, body, world, extra -% 1)
      all_passes(pass, bulk, body, bulk.after(world, extra -% 1), 0)
    }
  }
}

proof fn gap_stays_open(count: Count, left: u16, right: u16, extra: u16) {
  spec speed = u16(1) <<% count.shift
  spec test = count.test

  require count.left.step == 0 or count.right.step == 0, count.direction is 1 | 0xffff
  require count.left.step -% count.right.step
    == if count.direction == 1 { speed } else { 0 -% speed }
  require if not test.is_ordered {
    not test.is_inverted and count.rounding == 0
  } else if test.is_inverted {
    count.direction == 0xffff and count.rounding == speed
  } else {
    count.direction == 1 and count.rounding == speed - 1
  }

  require extra < count.extra_for(left, right)

  claim test.holds(count.left.moved(extra, left), count.right.moved(extra, right))

  gap = if count.direction == 1 { right -% left } else { left -% right }
  closed = extra *% speed
  prove closed < gap or (closed == gap and count.rounding == speed)
}
