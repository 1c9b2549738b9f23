// What the log's stores do to memory, and when they can be made in another order.
part of accesses

spec fn Store.after(self, lane: Lane, memory: Memory) -> Memory {
  opaque

  claim every address: u16 {
    @touches(lane, address) or result.load(address) == memory.load(address)
  }

  if not has_bit(@lanes, lane) { return memory }
  (address, value) = (@addresses[lane], @values[lane])
  match @kind {
    :byte => memory.after_store(address, u8.wrap(value))
    :fill => memory.after_fill(address, @sizes[lane], u8.wrap(value))
    :copy_span => memory.after_copy(value, address, @sizes[lane])
  }
}

// One store, for each of the first lanes in turn.
spec fn Store.after_all(self, count: LaneCount, memory: Memory) -> Memory {
  opaque
  if count == 0 { memory } else { @after(count - 1, @after_all(count - 1, memory)) }
}

// Each store in turn, for one lane.
spec fn after_stores(stores: [Store], lane: Lane, memory: Memory) -> Memory {
  opaque
  last = stores.last() else return memory
  last.after(lane, after_stores(stores[..stores.size - 1], lane, memory))
}

// All of each lane's stores before any of the next one's, as the program has them.
spec fn after_lanes(stores: [Store], count: LaneCount, memory: Memory) -> Memory {
  opaque
  if count == 0 {
    memory
  } else {
    after_stores(stores, count - 1, after_lanes(stores, count - 1, memory))
  }
}

// What a lane's stores so far would leave, if its pass began with this memory.
pub spec fn Log.memory_for(self, lane: Lane, start: Memory) -> Memory {
  after_stores(@stores[..@store_count], lane, start)
}

pub spec fn Log.memory_after(self, passes: LaneCount, start: Memory) -> Memory {
  after_lanes(@stores[..@store_count], passes, start)
}

spec fn Log.holds(self, load: Load, lane: Lane, start: Memory) -> Bool {
  if has_bit(load.summary.access.lanes, lane) and 0 <= load.earlier <= max_stores {
    load.values[lane]
      == after_stores(@stores[..load.earlier], lane, start).load(load.addresses[lane])
  }
}

// Whether a lane's loads so far were right, if its pass began with this memory.
pub spec fn Log.loads_hold(self, lane: Lane, start: Memory) -> Bool {
  opaque
  every load in @loads { @holds(load, lane, start) }
}

proof fn stores_leave_alone(stores: [Store], lane: Lane, memory: Memory, address: u16) {
  require every store in stores { not store.touches(lane, address) }
  claim after_stores(stores, lane, memory).load(address) == memory.load(address)

  if stores.size > 0 {
    stores_leave_alone(stores[..stores.size - 1], lane, memory, address)
  }
}

proof fn lanes_leave_alone(stores: [Store], count: LaneCount, memory: Memory, address: u16) {
  require every store in stores, lane in 0..count { not store.touches(lane, address) }
  claim after_lanes(stores, count, memory).load(address) == memory.load(address)

  if count > 0 {
    lanes_leave_alone(stores, count - 1, memory, address)
    stores_leave_alone(stores, count - 1, after_lanes(stores, count - 1, memory), address)
  }
}

// Whether a lane of the second store can wait for the later lanes of the first.
spec fn can_swap(first: Store, second: Store) -> Bool {
  opaque
  every later: Lane, lane: Lane, memory: Memory {
    lane >= later
      or second.after(lane, first.after(later, memory))
        == first.after(later, second.after(lane, memory))
  }
}

proof fn overlap_is_found(
  first: Store,
  second: Store,
  stale: Lanes,
  later: Lane,
  lane: Lane,
  address: u16,
) {
  require first.is_right(),
    second.is_right(),
    is_checked(first.summary, second.summary, true, stale, false)
  require lane < later, first.touches(later, address)
  claim not second.touches(lane, address)

  if second.touches(lane, address) {
    (one, other) = (first.summary.access, second.summary.access)
    shares_a_byte(first.summary, second.summary, address)
    prove not is_overtaken(one, other)
    meets_at_distance(other, one, lane, later)
  }
}

proof fn is_a_fill(store: Store, lane: Lane, memory: Memory) {
  require store.kind is not :copy_span

  spec size = if not has_bit(store.lanes, lane) {
    0
  } else if store.kind is :byte {
    1
  } else {
    Int(store.sizes[lane])
  }

  claim store.after(lane, memory)
    == memory.after_fill(store.addresses[lane], size, u8.wrap(store.values[lane]))
}

proof fn checked_lanes_swap(
  first: Store,
  second: Store,
  stale: Lanes,
  later: Lane,
  lane: Lane,
  memory: Memory,
) {
  require first.is_right(),
    second.is_right(),
    is_checked(first.summary, second.summary, true, stale, false)
  require first.kind is not :copy_span, second.kind is not :copy_span, lane < later
  claim second.after(lane, first.after(later, memory))
    == first.after(later, second.after(lane, memory))

  (one, other) = (first.addresses[later], second.addresses[lane])
  if first.touches(later, one) { overlap_is_found(first, second, stale, later, lane, one) }
  if first.touches(later, other) { overlap_is_found(first, second, stale, later, lane, other) }
  is_a_fill(second, lane, memory)
}

proof fn checked_stores_swap(log: Log, stale: Lanes, index: Int) {
  require log.has_its_stores(),
    log.is_checked(stale),
    not log.is_order_needed,
    0 <= index < log.store_count
  claim every earlier in 0..index { can_swap(log.stores[earlier], log.stores[index]) } by {
    prove log.has_store(earlier)
      and log.has_store(index)
      and log.has_checked(log.stores[earlier].access, log.count, stale)
    (first, second) = (log.stores[earlier], log.stores[index])
    prove every later: Lane, lane: Lane, memory: Memory {
      lane >= later
        or second.after(lane, first.after(later, memory))
          == first.after(later, second.after(lane, memory))
    } by {
      checked_lanes_swap(first, second, stale, later, lane, memory)
    }
  }
}

proof fn lane_can_wait(stores: [Store], last: Store, later: Lane, lane: Lane, memory: Memory) {
  require lane < later, every store in stores { can_swap(store, last) }
  claim last.after(lane, after_stores(stores, later, memory))
    == after_stores(stores, later, last.after(lane, memory))

  if stores.size > 0 {
    lane_can_wait(stores[..stores.size - 1], last, later, lane, memory)
  }
}

proof fn lanes_can_wait(
  stores: [Store],
  last: Store,
  later: Lane,
  count: LaneCount,
  memory: Memory,
) {
  require count <= later, every store in stores { can_swap(store, last) }
  claim last.after_all(count, after_stores(stores, later, memory))
    == after_stores(stores, later, last.after_all(count, memory))

  if count > 0 {
    lanes_can_wait(stores, last, later, count - 1, memory)
    lane_can_wait(stores, last, later, count - 1, last.after_all(count - 1, memory))
  }
}

proof fn store_can_wait(stores: [Store], last: Store, count: LaneCount, memory: Memory) {
  require every store in stores { can_swap(store, last) }
  claim after_lanes(stores + [last], count, memory)
    == last.after_all(count, after_lanes(stores, count, memory))

  if count > 0 {
    store_can_wait(stores, last, count - 1, memory)
    lanes_can_wait(stores, last, count - 1, count - 1, after_lanes(stores, count - 1, memory))
  }
}

proof fn skip_lanes(store: Store, from: LaneCount, to: LaneCount, memory: Memory) {
  require from <= to, every lane in from..to { not has_bit(store.lanes, lane) }
  claim store.after_all(to, memory) == store.after_all(from, memory)

  if from < to { skip_lanes(store, from, to - 1, memory) }
}

proof fn stores_a_row(store: Store, stride: Int, count: LaneCount, memory: Memory) {
  spec access = store.summary.access

  require store.is_right(), store.kind is :byte, 1 <= stride <= 2, access.is_in_a_row(stride)

  claim store.after_all(count, memory)
    .has_stored_row(memory, access.base, stride, store.values, store.lanes & first_lanes(count))

  if count > 0 {
    stores_a_row(store, stride, count - 1, memory)
    prove not has_bit(store.lanes, count - 1)
      or store.addresses[count - 1] == access.base + stride * (count - 1)
  }
}
