// What the log knows of its accesses, and why the lanes that it passes loaded the right bytes.
part of accesses

spec data Summary { access: Access = Access {}, low: u16 = 0, high: u16 = 0, shared_bits: u16 = 0 }

// `earlier` is how many stores came before it.
spec data Load { access: Int, summary: Summary, addresses: Row, values: Row, earlier: Int }

spec fn Log.summary(self, at: Int) -> Summary {
  require 0 <= at < max_accesses

  Summary { access: @accesses[at], low: @lows[at], high: @highs[at], shared_bits: @shared_bits[at] }
}

spec fn address_at(base: Int, stride: Int, lane: Int) -> Int {
  opaque
  base + stride * lane
}

spec fn Summary.allows(self, address: u16) -> Bool {
  @low <= address <= @high and address & @shared_bits == @low & @shared_bits
}

spec fn Access.is_along(self, addresses: Row) -> Bool {
  every lane in 0..lane_count {
    not has_bit(@lanes, lane) or addresses[lane] == address_at(@base, @stride, lane)
  }
}

spec fn Summary.is_of(self, addresses: Row) -> Bool {
  opaque
  (if @access.is_regular { @access.is_along(addresses) })
    and every lane in 0..lane_count { not has_bit(@access.lanes, lane) or @allows(addresses[lane]) }
}

spec fn Summary.is_near(self, other: Summary) -> Bool {
  other.low <= @high
    and other.high >= @low
    and (other.low ^ @low) & other.shared_bits & @shared_bits == 0
}

spec fn Store.touches(self, lane: Lane, address: u16) -> Bool {
  has_bit(@lanes, lane)
    and is_in_span(address, @addresses[lane], if @kind is :byte { 1 } else { Int(@sizes[lane]) })
}

spec fn Store.is_right(self) -> Bool {
  access = @summary.access
  @lanes != 0
    and access.lanes == @lanes
    and access.is_store
    and if @kind is :byte {
      @summary.is_of(@addresses)
    } else {
      not access.is_regular and @has_right_spans()
    }
}

spec fn Store.has_right_spans(self) -> Bool {
  opaque
  (every lane in 0..lane_count { not has_bit(@lanes, lane) or @sizes[lane] > 0 })
    and every lane in 0..lane_count, address: u16 {
      not @touches(lane, address) or @summary.allows(address)
    }
}

// The byte that a lane last stored with the same addresses as the load's.
spec fn forwarded_byte(stores: [Store], load: Access, lane: Lane) -> u8? {
  opaque

  claim result is none or any store in stores { store.summary.access.has_addresses_of(load) }

  last = try stores.last()
  if last.summary.access.has_addresses_of(load) and has_bit(last.lanes, lane) {
    return u8.wrap(last.values[lane])
  }

  forwarded_byte(stores[..stores.size - 1], load, lane)
}

spec fn has_forwarded(
  stores: [Store],
  load: Access,
  before: Row,
  after: Row,
  forwarded: Lanes,
) -> Bool {
  every lane in 0..lane_count {
    if has_bit(load.lanes, lane) and forwarded_byte(stores, load, lane) is some(byte) {
      has_bit(forwarded, lane) and after[lane] == byte
    } else {
      not has_bit(forwarded, lane) and after[lane] == before[lane]
    }
  }
}

spec fn Load.has_its_bytes(self, earlier: [Store], memory: Memory) -> Bool {
  opaque
  access = @summary.access
  every lane in 0..lane_count {
    if has_bit(access.lanes, lane) {
      byte = forwarded_byte(earlier, Access { ..access, forwarded: 0 }, lane)
      has_bit(access.forwarded, lane) == (byte is not none)
        and @values[lane] == (byte else memory.load(@addresses[lane]))
    }
  }
}

spec fn Load.is_right(self, earlier: [Store], memory: Memory) -> Bool {
  not @summary.access.is_store and @summary.is_of(@addresses) and @has_its_bytes(earlier, memory)
}

spec fn Log.has_store(self, index: Int) -> Bool {
  require 0 <= index < max_stores

  store = @stores[index]
  store.access < @count
    and store.summary == @summary(store.access)
    and store.is_right()
    and (if store.summary.access.is_regular {
      @stored_bases & base_bit(store.summary.access.base) != 0
    })
    and (store.kind is not :copy_span or @is_order_needed)
    and every earlier in 0..index { @stores[earlier].access < store.access }
}

spec fn Log.has_load(self, load: Load, memory: Memory) -> Bool {
  0 <= load.access < @count
    and load.summary == @summary(load.access)
    and 0 <= load.earlier <= @store_count
    and load.is_right(@stores[..load.earlier], memory)
    and every index in 0..load.earlier { @stores[index].access < load.access }
}

spec fn Log.has_its_stores(self) -> Bool {
  opaque
  (every at in 0..@count { @accesses[at].lanes != 0 })
    and every index in 0..@store_count { @has_store(index) }
}

// Whether it's a true record of accesses to this memory.
pub spec fn Log.is_of(self, memory: Memory) -> Bool {
  opaque
  @has_its_stores() and every load in @loads { @has_load(load, memory) }
}

// Whether it has one more access than `earlier`, for these lanes, and has lost nothing.
spec fn Log.has_one_more(self, earlier: Log, lanes: Lanes, is_store: Bool) -> Bool {
  if @count != earlier.count + 1 { return false }
  access = @accesses[earlier.count]
  access.lanes == lanes
    and access.is_store == is_store
    and (every at in 0..earlier.count { @summary(at) == earlier.summary(at) })
    and @stored_bases
      == earlier.stored_bases
        | if is_store and access.is_regular { base_bit(access.base) } else { 0 }
}

spec fn Log.latest_load(self, addresses: Row, values: Row) -> Load {
  require @count > 0

  Load {
    access: @count - 1,
    summary: @summary(@count - 1),
    addresses,
    values,
    earlier: @store_count,
  }
}

spec fn Log.has_fetched(
  self,
  earlier: Log,
  memory: Memory,
  addresses: Row,
  values: Row,
  lanes: Lanes,
) -> Bool {
  @has_one_more(earlier, lanes, is_store: false)
    and @latest_load(addresses, values).is_right(@stores[..@store_count], memory)
}

spec fn Log.has_stored(self, earlier: Log, lanes: Lanes) -> Bool {
  if @store_count != earlier.store_count + 1 or not @has_one_more(earlier, lanes, is_store: true) {
    return false
  }

  store = @stores[earlier.store_count]
  @stores[..earlier.store_count] == earlier.stores[..earlier.store_count]
    and @loads == earlier.loads
    and store.access == earlier.count
    and store.summary == @summary(earlier.count)
    and store.is_right()
    and @is_order_needed == (earlier.is_order_needed or store.kind is :copy_span)
}

proof fn none_is_forwarded(log: Log, load: Access) {
  require log.has_its_stores(), log.stored_bases & base_bit(load.base) == 0
  claim every lane in 0..lane_count {
    forwarded_byte(log.stores[..log.store_count], load, lane) is none
  }
}

proof fn store_is_added(earlier: Log, log: Log, lanes: Lanes, memory: Memory) {
  require earlier.is_of(memory), log.has_stored(earlier, lanes)
  claim log.is_of(memory)
  claim every lane: Lane, start: Memory {
    log.memory_for(lane, start)
        == log.stores[earlier.store_count].after(lane, earlier.memory_for(lane, start))
      and (earlier.loads_hold(lane, start) or not log.loads_hold(lane, start))
  }

  prove earlier.has_its_stores()
}

proof fn stays_on_line(line: Line, base: Int, first: Lane, lane: Lane, last: Lane) {
  spec stride = i16.wrap(line.step)

  require first <= lane <= last, address_at(base, stride, first) == line.value(first)
  require 0 <= address_at(base, stride, last) < memory_size
  decreases lane

  claim address_at(base, stride, lane) == line.value(lane)

  if lane > first { stays_on_line(line, base, first, lane - 1, last) }
}

proof fn lies_between(base: Int, stride: Int, first: Int, lane: Int, last: Int) {
  require first <= lane <= last

  spec one_end = address_at(base, stride, first)
  spec other_end = address_at(base, stride, last)
  claim min(one_end, other_end) <= address_at(base, stride, lane) <= max(one_end, other_end)
}

proof fn keeps_low_bits(base: Int, stride: i16, lane: Lane) {
  spec bits = ~u16.wrap(stride) & (u16.wrap(stride) -% 1)

  decreases lane

  claim u16.wrap(address_at(base, stride, lane)) & bits == u16.wrap(base) & bits

  if lane > 0 {
    keeps_low_bits(base, stride, lane - 1)
    before = u16.wrap(address_at(base, stride, lane - 1))
    step_keeps_low_bits(
      before,
      u16.wrap(stride),
      u16.wrap(address_at(base, stride, lane)),
      u16.wrap(base),
    )
  }
}

proof fn step_keeps_low_bits(before: u16, step: u16, after: u16, first: u16) {
  spec bits = ~step & (step -% 1)

  require after == before +% step, before & bits == first & bits

  claim after & bits == first & bits
}

// Whether a store has been compared with another access.
spec fn is_checked(
  store: Summary,
  other: Summary,
  is_store_first: Bool,
  stale: Lanes,
  is_order_needed: Bool,
) -> Bool {
  opaque
  if store.access.lanes == 0 or other.access.lanes == 0 or not store.is_near(other) { return true }
  if not other.access.is_store {
    return stale_lanes(store.access, other.access, is_store_first) & ~stale == 0
  }

  not is_store_first or is_order_needed or not is_overtaken(store.access, other.access)
}

proof fn stays_checked(stale: Lanes, more: Lanes, was_needed: Bool, is_needed: Bool) {
  require stale & ~more == 0, is_needed or not was_needed
  claim every store: Summary, other: Summary, is_first: Bool {
    if is_checked(store, other, is_first, stale, was_needed) {
      is_checked(store, other, is_first, more, is_needed)
    }
  }
}

spec fn Log.has_checked(self, at: u8, end: AccessCount, stale: Lanes) -> Bool {
  every other in 0..end {
    is_checked(@summary(at), @summary(other), at < other, stale, @is_order_needed)
  }
}

// Whether every store has been compared with every access, and only these lanes may be stale.
pub spec fn Log.is_checked(self, stale: Lanes) -> Bool {
  opaque
  every index in 0..@store_count { @has_checked(@stores[index].access, @count, stale) }
}

proof fn shares_a_byte(first: Summary, second: Summary, address: u16) {
  require first.allows(address), second.allows(address)
  claim first.is_near(second)
}

proof fn meets_at_distance(first: Access, second: Access, lane: Lane, other: Lane) {
  require first.is_regular, second.is_regular, first.stride == second.stride, first.stride != 0
  require address_at(first.base, first.stride, lane)
    == address_at(second.base, second.stride, other)
  claim lane_distance(first, second) == other - lane
    and (first.base == second.base) == (lane == other)
}

// A store that comes before a load of the same byte was either forwarded, or makes its lane stale.
proof fn conflict_is_found(
  store: Store,
  load: Load,
  is_first: Bool,
  stale: Lanes,
  is_needed: Bool,
  storer: Lane,
  lane: Lane,
) {
  spec stored = store.summary.access
  spec loaded = load.summary.access

  require store.is_right(), load.summary.is_of(load.addresses), not loaded.is_store
  require is_checked(store.summary, load.summary, is_first, stale, is_needed)
  require has_bit(loaded.lanes, lane), not has_bit(stale, lane)
  require storer < lane or (storer == lane and is_first),
    store.touches(storer, load.addresses[lane])

  claim stored.has_addresses_of(loaded) and (storer == lane or has_bit(loaded.forwarded, lane))

  shares_a_byte(store.summary, load.summary, load.addresses[lane])
  if lane_distance(stored, loaded) is not none { meets_at_distance(stored, loaded, storer, lane) }
}

proof fn own_stores_are_forwarded(stores: [Store], load: Load, lane: Lane, memory: Memory) {
  spec access = load.summary.access
  spec address = load.addresses[lane]

  require load.summary.is_of(load.addresses), has_bit(access.lanes, lane)
  require every store in stores {
    store.is_right()
      and (store.summary.access.has_addresses_of(access) or not store.touches(lane, address))
  }

  decreases stores.size

  claim after_stores(stores, lane, memory).load(address)
    == (forwarded_byte(stores, Access { ..access, forwarded: 0 }, lane) else memory.load(address))

  if stores.last() is some(last) {
    own_stores_are_forwarded(stores[..stores.size - 1], load, lane, memory)
  }
}

proof fn load_holds(log: Log, memory: Memory, stale: Lanes, load: Load, lane: Lane) {
  spec stores = log.stores[..log.store_count]

  require log.has_its_stores(), log.has_load(load, memory), log.is_checked(stale)
  require has_bit(load.summary.access.lanes, lane), not has_bit(stale, lane)

  claim load.values[lane]
    == after_stores(log.stores[..load.earlier], lane, after_lanes(stores, lane, memory))
      .load(load.addresses[lane])

  address = load.addresses[lane]
  prove every index in 0..log.store_count, storer in 0..lane + 1 {
    if (storer < lane or index < load.earlier) and log.stores[index].touches(storer, address) {
      log.stores[index].summary.access.has_addresses_of(load.summary.access)
        and (storer == lane or has_bit(load.summary.access.forwarded, lane))
    }
  } by {
    prove log.has_store(index) and log.has_checked(log.stores[index].access, log.count, stale)
    conflict_is_found(
      log.stores[index],
      load,
      log.stores[index].access < load.access,
      stale,
      log.is_order_needed,
      storer,
      lane,
    )
  }

  own_stores_are_forwarded(
    log.stores[..load.earlier],
    load,
    lane,
    after_lanes(stores, lane, memory),
  )
  if not has_bit(load.summary.access.forwarded, lane) {
    lanes_leave_alone(stores, lane, memory, address)
  }
}

// A lane that isn't stale loaded what it would have after the lanes before it.
pub proof fn fresh_lane_holds(log: Log, memory: Memory, stale: Lanes, lane: Lane) {
  require log.is_of(memory), log.is_checked(stale), not has_bit(stale, lane)
  claim log.loads_hold(lane, log.memory_after(lane, memory))

  prove every load in log.loads { log.holds(load, lane, log.memory_after(lane, memory)) } by {
    if has_bit(load.summary.access.lanes, lane) { load_holds(log, memory, stale, load, lane) }
  }
}
