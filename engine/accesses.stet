// The loads and stores of passes that run side by side, one in each lane. A store is only noted, so
// every load sees memory as it was before the first pass. Afterward the log tells which lanes
// that was right for, and makes their stores.
part proofs/accesses, proofs/stores

import masks
import cpu/simd512
import ../console/memory { Memory, is_in_span, memory_size }
import ./effort {
  Effort, add_effort, bounds_effort, check_access_effort, check_pair_effort, check_store_effort,
  close_load_effort, lane_span_effort, picked_lanes_per_effort, row_store_effort,
  scattered_load_effort, scattered_store_effort, unpicked_lanes_per_effort,
}
import ./rows {
  Lane, LaneCount, Lanes, Line, Row, each_lane, first_lane, first_lanes, has_lane, lane_count,
  lanes_where, last_lane, merge, row_of,
}

// A pass that needs more room than this isn't run side by side.
const max_accesses = 256
const max_stores = 64
pub const longest_span = 255

// A load's addresses are close together if they're spread over fewer bytes than this for each lane.
// Its bytes are then picked out of windows of memory, each of which fills a vector.
const close_bytes_per_lane = 12
const window_size = 64

// Any other load only skips the lanes that aren't in use if few are: at most this many, plus one in
// every so many up to its last.
const few_lanes = 8
const few_lanes_share = 4

type AccessCount = Int where 0 <= it <= max_accesses
type StoreCount = Int where 0 <= it <= max_stores

// Where lane 0 would be, which can be outside memory if that lane isn't in use.
type BaseAddress = i32 where -0x40_0000 <= it <= 0x40_0000

pub type Log {
  stores: [Store; max_stores] = [Store {}; max_stores],

  // The access that's being made.
  addresses: Row = [0; lane_count],

  // Each access's lowest and highest address, and the low bits that all its addresses share. They
  // rule out most pairs of accesses, 64 at a time.
  lows: [u16; max_accesses] = [0; max_accesses],
  highs: [u16; max_accesses] = [0; max_accesses],
  shared_bits: [u16; max_accesses] = [0; max_accesses],
  accesses: [Access; max_accesses] = [Access {}; max_accesses],
  count: AccessCount = 0,
  store_count: StoreCount = 0,
  loads: ProofOnly<List<Load>> = proof_only([]),

  // A bit for the hash of each regular store's base.
  stored_bases: u64 = 0,

  // Whether the stores have to be made a lane at a time, and not each for all its lanes.
  is_order_needed: Bool = false,

  // How long all this has taken.
  pub readonly effort: Effort = 0,
}

// If it's regular, a lane's address is base + stride * lane, with no wrapping.
data Access {
  lanes: Lanes = 0,
  is_regular: Bool = false,
  is_store: Bool = false,
  base: BaseAddress = 0,
  stride: i16 = 0,

  // The lanes of a load that took their byte from a store of their own with the same addresses.
  forwarded: Lanes = 0,
}

pub type StoreKind = byte | fill | copy_span

// A copy's values are the addresses that it copies from.
data Store {
  addresses: Row = [0; lane_count],
  values: Row = [0; lane_count],
  sizes: [u8; lane_count] = [0; lane_count],
  lanes: Lanes = 0,
  access: u8 = 0,
  kind: StoreKind = :byte,
  summary: ProofOnly<Summary> = proof_only(Summary {}),
}

pub fn Log.new() -> Log { Log {} }

pub inline fn Log.clear(edit self) {
  claim every memory: Memory { @is_of(memory) }
  claim every lane: Lane, start: Memory { @memory_for(lane, start) == start }

  (@count, @store_count, @stored_bases, @is_order_needed, @effort) = (0, 0, 0, false, 0)
  @loads = proof_only([])
}

// Whether there's room for a store and a load.
pub inline fn Log.has_room(self) -> Bool {
  @count + 2 <= max_accesses and @store_count < max_stores
}

pub spec fn Log.can_load(self) -> Bool { @count < max_accesses }

// Loads a byte into each of these lanes of `target`, and returns what's known of the result.
pub inline fn Log.load(
  edit self,
  memory: Memory,
  addresses: Row,
  line: Line,
  lanes: Lanes,
  edit target: Row,
) -> Line {
  proved require @is_of(memory)
    and @count < max_accesses
    and lanes != 0
    and line.describes(addresses)

  claim @is_of(memory)
    and result.describes(target)
    and rows.matches_outside(target, old target, lanes)
  claim every lane: Lane, start: Memory {
    @memory_for(lane, start) == (old self).memory_for(lane, start)
      and if @loads_hold(lane, start) {
        (old self).loads_hold(lane, start)
          and (not has_bit(lanes, lane)
            or target[lane] == @memory_for(lane, start).load(addresses[lane]))
      }
  }

  known = @fetch(memory, addresses, line, lanes, edit target)
  spec latest = @latest_load(addresses, target)
  @loads = proof_only(@loads + [latest])

  known
}

inline fn Log.fetch(
  edit self,
  memory: Memory,
  addresses: Row,
  line: Line,
  lanes: Lanes,
  edit target: Row,
) -> Line {
  proved require @has_its_stores()
    and @count < max_accesses
    and lanes != 0
    and line.describes(addresses)

  claim @has_fetched(old self, memory, addresses, target, lanes)
  claim result.describes(target) and rows.matches_outside(target, old target, lanes)

  start = line.start
  if line.covers(lanes) and @stored_bases & base_bit(start) == 0 {
    access = Access { lanes, is_regular: true, base: start }
    if line.step == 1 and start <= memory_size - lane_count {
      prove every lane in 0..lane_count {
        not has_bit(lanes, lane) or addresses[lane] == start + lane
      }

      proof none_is_forwarded(self, Access { ..access, stride: 1 })
      (low, high) = (start + u16(first_lane(lanes)), start + u16(last_lane(lanes)))
      @add(Access { ..access, stride: 1 }, low, high, 0)
      window = memory.bytes.value[start..Int(start) + lane_count]
      merge(edit target, lanes, row_of(lane => window[lane]))
      return Line {}
    }

    if line.step == 0 {
      prove every lane in 0..lane_count { not has_bit(lanes, lane) or addresses[lane] == start }
      proof none_is_forwarded(self, access)
      @add(access, start, start, 0xffff)
      byte = u16(memory.load(start))
      merge(edit target, lanes, [byte; lane_count])
      return Line { lanes, start: byte }
    }
  }

  @addresses = addresses
  @gather(memory, line, lanes, edit target)
  Line {}
}

simd fn Log.gather(edit self, memory: Memory, line: Line, lanes: Lanes, edit target: Row) {
  require @count < max_accesses, lanes != 0
  proved require @has_its_stores() and line.describes(@addresses)

  claim @has_fetched(old self, memory, @addresses, target, lanes)
    and rows.matches_outside(target, old target, lanes)

  simd512.enable()
  at = @count
  @note(line, lanes, is_store: false)
  (low, high, count) = (@lows[at], @highs[at], lanes.count_ones())
  last = last_lane(lanes)
  bytes = memory.bytes.value
  prove every lane in 0..lane_count { not has_bit(lanes, lane) or low <= @addresses[lane] <= high }
  if high - low < close_bytes_per_lane * count {
    merge(edit target, lanes, look_up(bytes, @addresses, low, high))
    add_effort(edit @effort, close_load_effort + (high - low) / window_size)
  } else if count > few_lanes + last / few_lanes_share {
    // Any address can be read, so it's quicker not to skip the other lanes.
    if last < lane_count / 2 {
      merge(edit target, lanes, bytes_at(bytes, @addresses, lane_count / 2))
    } else {
      merge(edit target, lanes, bytes_at(bytes, @addresses, lane_count))
    }

    add_effort(edit @effort, scattered_load_effort + count / unpicked_lanes_per_effort)
  } else {
    each_lane(lanes, (lane, done) => {
      invariant every other in 0..lane_count {
        is_loaded = other < done and has_bit(lanes, other)
        target[other] == if is_loaded { u16(bytes[@addresses[other]]) } else { (old target)[other] }
      }

      target[lane] = bytes[@addresses[lane]]
    })

    add_effort(edit @effort, scattered_load_effort + count / picked_lanes_per_effort)
  }

  prove rows.matches_outside(target, old target, lanes) and every lane in 0..lane_count {
    not has_bit(lanes, lane) or target[lane] == memory.load(@addresses[lane])
  }

  spec access = @accesses[at]
  prove every index in 0..@store_count { (old self).has_store(index) }
  if @stored_bases & base_bit(@accesses[at].base) != 0 {
    @accesses[at].forwarded = @forward(@accesses[at], edit target)
    add_effort(edit @effort, @store_count)
  } else {
    proof none_is_forwarded(old self, access)
  }

  prove Access { ..@accesses[at], forwarded: 0 } == access
}

inline fn bytes_at(bytes: [u8; memory_size], addresses: Row, count: LaneCount) -> Row {
  claim every lane in 0..count { result[lane] == bytes[addresses[lane]] }

  var found = [u8(0); lane_count]
  for lane in 0..count { found[lane] = bytes[addresses[lane]] }
  row_of(lane => found[lane])
}

// Picks the bytes out of each window in turn, which is quicker than loading each if they're close.
inline fn look_up(bytes: [u8; memory_size], addresses: Row, low: u16, high: u16) -> Row {
  claim every lane in 0..lane_count {
    not (low <= addresses[lane] <= high) or result[lane] == bytes[addresses[lane]]
  }

  var places = [u8(0); lane_count], found = [u8(0); lane_count]
  for lane in 0..lane_count { places[lane] = u8.wrap(addresses[lane]) }
  for part in Int(low) / window_size..Int(high) / window_size + 1 {
    invariant every lane in 0..lane_count {
      not (low <= addresses[lane] < part * window_size) or found[lane] == bytes[addresses[lane]]
    }

    var window = [u8(0); window_size], picked = [u8(0); lane_count]
    for at in 0..window_size { window[at] = bytes[part * window_size + at] }
    for lane in 0..lane_count { picked[lane] = window[Int(places[lane] & (window_size - 1))] }
    inside = lanes_where(lane => addresses[lane] >= u16(part * window_size))
    for lane in 0..lane_count {
      found[lane] = if has_lane(inside, lane) { picked[lane] } else { found[lane] }
    }
  }

  row_of(lane => found[lane])
}

// Gives a load the bytes that its own lanes have stored at the same addresses, and returns those
// lanes.
simd fn Log.forward(self, load: Access, edit target: Row) -> Lanes {
  proved require every index in 0..@store_count {
    @stores[index].summary.access == @accesses[@stores[index].access]
  }

  claim has_forwarded(@stores[..@store_count], load, old target, target, result)

  simd512.enable()
  var forwarded = Lanes(0)
  for done, store in @stores[..@store_count] {
    invariant has_forwarded(@stores[..done], load, old target, target, forwarded)

    if @accesses[store.access].has_addresses_of(load) {
      lanes = store.lanes & load.lanes
      merge(edit target, lanes, row_of(lane => store.values[lane] & 0xff))
      forwarded |= lanes
    }
  }

  forwarded
}

pub inline fn Log.store(
  edit self,
  memory: ProofOnly<Memory>,
  addresses: Row,
  line: Line,
  values: Row,
  lanes: Lanes,
) {
  proved require @is_of(memory) and @has_room() and lanes != 0 and line.describes(addresses)

  claim @is_of(memory)
  claim every lane: Lane, start: Memory {
    before = (old self).memory_for(lane, start)
    after = if has_bit(lanes, lane) {
      before.after_store(addresses[lane], u8.wrap(values[lane]))
    } else {
      before
    }

    @memory_for(lane, start) == after
      and ((old self).loads_hold(lane, start) or not @loads_hold(lane, start))
  }

  @add_store(:byte, addresses, values, lanes)
  if Access.along(line, lanes, proof_only(addresses)) is some(access) {
    @add_regular(Access { ..access, is_store: true }, proof_only(addresses))
  } else {
    @note_last_store(lanes)
  }

  @stores[@store_count - 1].summary = proof_only(@summary(@count - 1))
  proof store_is_added(old self, self, lanes, memory)
}

simd fn Log.note_last_store(edit self, lanes: Lanes) {
  require @store_count > 0, @count < max_accesses, lanes != 0
  claim @has_one_more(old self, lanes, is_store: true)
  claim @summary(old @count).is_of(@stores[@store_count - 1].addresses)

  simd512.enable()
  @addresses = @stores[@store_count - 1].addresses
  @note(Line {}, lanes, is_store: true)
}

// Notes a fill or a copy.
pub simd fn Log.store_spans(
  edit self,
  memory: ProofOnly<Memory>,
  kind: StoreKind,
  addresses: Row,
  values: Row,
  sizes: Row,
  lanes: Lanes,
) {
  require @has_room()
  proved require @is_of(memory) and lanes != 0 and kind is not :byte
  proved require every lane in 0..lane_count {
    not has_bit(lanes, lane) or 1 <= sizes[lane] <= longest_span
  }

  claim @is_of(memory) and @count < max_accesses
  claim every lane: Lane, start: Memory {
    before = (old self).memory_for(lane, start)
    after = if not has_bit(lanes, lane) {
      before
    } else if kind is :fill {
      before.after_fill(addresses[lane], sizes[lane], u8.wrap(values[lane]))
    } else {
      before.after_copy(values[lane], addresses[lane], sizes[lane])
    }

    @memory_for(lane, start) == after
      and ((old self).loads_hold(lane, start) or not @loads_hold(lane, start))
  }

  simd512.enable()
  var bytes = [u8(0); lane_count]
  for lane in 0..lane_count { bytes[lane] = u8.wrap(sizes[lane]) }
  @stores[@store_count].sizes = bytes
  @add_store(kind, addresses, values, lanes)
  (low, high) = bounds_of(addresses, sizes, lanes)
  @add(Access { lanes, is_store: true }, low, high, 0)

  // A copy reads its bytes as it's made, so every store before it has to have been made.
  if kind is :copy_span { @is_order_needed = true }
  @stores[@store_count - 1].summary = proof_only(@summary(@count - 1))
  prove @stores[@store_count - 1].has_right_spans()
  proof store_is_added(old self, self, lanes, memory)
}

// The lowest and the highest address in these lanes' spans.
inline fn bounds_of(addresses: Row, sizes: Row, lanes: Lanes) -> (u16, u16) {
  claim every lane in 0..lane_count, address: u16 {
    if has_bit(lanes, lane) and is_in_span(address, addresses[lane], sizes[lane]) {
      result.0 <= address <= result.1
    }
  }

  ends = row_of(lane => addresses[lane] +% sizes[lane] -% 1)
  if lanes_where(lane => ends[lane] < addresses[lane]) & lanes != 0 { return (0, 0xffff) }
  (rows.lowest(addresses, lanes), rows.highest(ends, lanes))
}

inline fn Log.add_store(edit self, kind: StoreKind, addresses: Row, values: Row, lanes: Lanes) {
  edit store = @stores[@store_count]
  store.addresses = addresses
  store.values = values
  (store.lanes, store.access, store.kind) = (lanes, u8(@count), kind)
  @store_count += 1
}

// Notes an access at `addresses`, which may lie along a line even if none is known.
inline fn Log.note(edit self, line: Line, lanes: Lanes, is_store: Bool) {
  proved require @count < max_accesses and lanes != 0 and line.describes(@addresses)

  claim @has_one_more(old self, lanes, is_store) and @accesses[old @count].forwarded == 0
  claim @summary(old @count).is_of(@addresses)

  known = if line.covers(lanes) { line } else { Line.fitted(@addresses, lanes) }
  if Access.along(known, lanes, proof_only(@addresses)) is some(access) {
    @add_regular(Access { ..access, is_store }, proof_only(@addresses))
  } else {
    (low, high) = (rows.lowest(@addresses, lanes), rows.highest(@addresses, lanes))
    @add(Access { lanes, is_store }, low, high, 0)
    add_effort(edit @effort, bounds_effort)
  }
}

// Returns none unless it's regular.
inline fn Access.along(line: Line, lanes: Lanes, addresses: ProofOnly<Row>) -> Access? {
  proved require lanes != 0 and line.describes(addresses)

  claim if result is some(access) {
    access.lanes == lanes
      and access.is_regular
      and access.forwarded == 0
      and access.is_along(addresses)
  }

  if not line.covers(lanes) { return none }
  stride = i16.wrap(line.step)
  base = Int(line.at(first_lane(lanes))) - stride * first_lane(lanes)
  if not (0 <= base + stride * last_lane(lanes) < memory_size) { return none }
  prove every lane in 0..lane_count {
    if has_bit(lanes, lane) { addresses[lane] == address_at(base, stride, lane) }
  } by {
    stays_on_line(line, base, first_lane(lanes), lane, last_lane(lanes))
  }

  Access { lanes, is_regular: true, base: i32(base), stride }
}

inline fn Log.add_regular(edit self, access: Access, addresses: ProofOnly<Row>) {
  proved require @count < max_accesses
    and access.lanes != 0
    and access.is_regular
    and access.is_along(addresses)

  claim @has_one_more(old self, access.lanes, access.is_store) and @accesses[old @count] == access
  claim @summary(old @count).is_of(addresses)

  one_end = u16.wrap(access.base + access.stride * first_lane(access.lanes))
  other_end = u16.wrap(access.base + access.stride * last_lane(access.lanes))
  spacing = if one_end == other_end { u16(0) } else { u16.wrap(access.stride) }
  @add(access, min(one_end, other_end), max(one_end, other_end), ~spacing & (spacing -% 1))
  if access.is_store { @stored_bases |= base_bit(access.base) }
  spec first = first_lane(access.lanes)
  spec last = last_lane(access.lanes)
  prove one_end == addresses[first] and other_end == addresses[last]
  prove every lane in 0..lane_count {
    if has_bit(access.lanes, lane) { @summary(@count - 1).allows(addresses[lane]) }
  } by {
    lies_between(access.base, access.stride, first, lane, last)
    keeps_low_bits(access.base, access.stride, first)
    keeps_low_bits(access.base, access.stride, lane)
    keeps_low_bits(access.base, access.stride, last)
  }
}

inline fn Log.add(edit self, access: Access, low: u16, high: u16, shared_bits: u16) {
  @accesses[@count] = access
  (@lows[@count], @highs[@count], @shared_bits[@count]) = (low, high, shared_bits)
  @count += 1
}

// Whether all 64 lanes would be inside memory at this stride.
inline fn Access.is_in_a_row(self, stride: Int) -> Bool {
  @is_regular and @stride == stride and 0 <= @base <= memory_size - stride * lane_count
}

inline fn Access.has_addresses_of(self, other: Access) -> Bool {
  @is_regular and other.is_regular and @base == other.base and @stride == other.stride
}

inline fn base_bit(base: i32) -> u64 { u64(1) << ((u32.wrap(base) *% 0x9e37_79b1) >> 26) }

// Returns lanes that may have loaded a byte which had been stored to by then. Those below the first
// of them are certainly right.
pub simd fn Log.find_stale_lanes(edit self, memory: ProofOnly<Memory>) -> Lanes {
  proved require @is_of(memory)

  claim @is_of(memory) and @is_checked(result)
  claim every passes: LaneCount {
    @memory_after(passes, memory) == (old self).memory_after(passes, memory)
  }

  claim every lane: Lane, start: Memory {
    @memory_for(lane, start) == (old self).memory_for(lane, start)
      and @loads_hold(lane, start) == (old self).loads_hold(lane, start)
  }

  prove every index in 0..@store_count { @has_store(index) }
  simd512.enable()
  add_effort(edit @effort, check_access_effort * @count + check_store_effort * @store_count)
  var stale = Lanes(0)
  for index in 0..@store_count {
    invariant every done in 0..index { @has_checked(@stores[done].access, @count, stale) }

    spec before = (stale, @is_order_needed)
    @check_store(@stores[index].access, edit stale)
    proof stays_checked(before.0, stale, before.1, @is_order_needed)
  }

  stale
}

inline fn Log.check_store(edit self, at: u8, edit stale: Lanes) {
  proved require at < @count and every other in 0..@count { @accesses[other].lanes != 0 }
  claim never panics

  claim @has_checked(at, @count, stale)
    and old stale & ~stale == 0
    and (@is_order_needed or not old @is_order_needed)

  for group in 0..(@count + lane_count - 1) / lane_count {
    invariant @has_checked(at, min(group * lane_count, @count), stale)

    start = group * lane_count
    var left = @neighbors(at, start)
    while left != 0 {
      invariant every other in 0..min(start + lane_count, @count) {
        has_bit(left, other - start)
          or is_checked(@summary(at), @summary(other), at < other, stale, @is_order_needed)
      }

      spec before = (stale, @is_order_needed)
      @check_pair(at, u8(start + first_lane(left)), edit stale)
      proof stays_checked(before.0, stale, before.1, @is_order_needed)
      left = masks.clear_first_set_bit(left)
    }
  }
}

inline fn Log.check_pair(edit self, at: u8, other: u8, edit stale: Lanes) {
  proved require @accesses[at].lanes != 0 and @accesses[other].lanes != 0

  claim is_checked(@summary(at), @summary(other), at < other, stale, @is_order_needed)
  claim old stale & ~stale == 0 and (@is_order_needed or not old @is_order_needed)

  if not @accesses[other].is_store {
    stale |= stale_lanes(@accesses[at], @accesses[other], is_store_first: at < other)
  } else if at < other and not @is_order_needed {
    @is_order_needed = is_overtaken(@accesses[at], @accesses[other])
  }

  add_effort(edit @effort, check_pair_effort)
}

// Which of the 64 accesses from `start` might share a byte with this one.
inline fn Log.neighbors(self, at: u8, start: Int) -> Lanes {
  require 0 <= start <= max_accesses - lane_count, start <= @count
  claim every other in start..start + lane_count {
    has_bit(result, other - start) == (other < @count and @summary(at).is_near(@summary(other)))
  }

  (low, high, bits) = (@lows[at], @highs[at], @shared_bits[at])
  end = start + lane_count
  (lows, highs, shared_bits) = (@lows[start..end], @highs[start..end], @shared_bits[start..end])
  lanes_where(lane => lows[lane] <= high)
    & lanes_where(lane => highs[lane] >= low)
    & lanes_where(lane => (lows[lane] ^ low) & shared_bits[lane] & bits == 0)
    & first_lanes(min(@count - start, lane_count))
}

// The lanes of a load that may have missed a store by an earlier lane, or earlier in their own.
inline fn stale_lanes(store: Access, load: Access, is_store_first: Bool) -> Lanes {
  earliest = first_lane(store.lanes)
  if store.has_addresses_of(load) {
    // What a lane stored itself was forwarded, and hides what others stored there.
    if store.stride != 0 { return 0 }
    return load.lanes & ~load.forwarded & ~first_lanes(earliest + 1)
  }

  if lane_distance(store, load) is some(distance) {
    return if 0 < distance < lane_count { (store.lanes <<% distance) & load.lanes } else { 0 }
  }

  load.lanes & ~first_lanes(earliest + Int(not is_store_first))
}

// Whether a lane of the second store may hit a byte that a later lane of the first one does.
inline fn is_overtaken(first: Access, second: Access) -> Bool {
  if lane_distance(second, first) is some(distance) {
    return 0 < distance < lane_count and (second.lanes <<% distance) & first.lanes != 0
  }

  first_lane(second.lanes) < last_lane(first.lanes)
}

// If two accesses move in step, how many lanes after the first the second comes to the same byte.
// That's 64 if it never does.
inline fn lane_distance(first: Access, second: Access) -> Int? {
  if not first.is_regular or not second.is_regular { return none }
  if first.stride != second.stride or first.stride == 0 { return none }
  gap = first.base - second.base
  if gap % first.stride == 0 { Int(gap / first.stride) } else { lane_count }
}

// Makes the stores of the first lanes, with the result that they'd have had in order.
pub simd fn Log.commit(edit self, count: LaneCount, stale: ProofOnly<Lanes>, edit memory: Memory) {
  proved require @is_of(memory) and @is_checked(stale)

  claim memory == (old self).memory_after(count, old memory)

  simd512.enable()
  stores = @stores[..@store_count]
  var effort = 0
  if @is_order_needed {
    for lane in 0..count {
      invariant memory == after_lanes(stores, lane, old memory)

      spec start = memory
      for done, store in stores {
        invariant memory == after_stores(stores[..done], lane, start)

        if has_lane(store.lanes, lane) { store.make(lane, edit memory) }
      }
    }

    for store in stores {
      add_effort(edit effort, if store.kind is :byte { count } else { lane_span_effort * count })
    }
  } else {
    for done, store in stores {
      invariant memory == after_lanes(stores[..done], count, old memory)

      proof {
        checked_stores_swap(self, stale, done)
        store_can_wait(stores[..done], store, count, old memory)
      }

      add_effort(edit effort, store.make_all(@accesses[store.access], count, edit memory))
    }
  }

  add_effort(edit @effort, effort)
}

inline fn Store.make(self, lane: Lane, edit memory: Memory) {
  proved require @is_right() and has_bit(@lanes, lane)

  claim memory == @after(lane, old memory)

  (address, value) = (@addresses[lane], @values[lane])
  match @kind {
    :byte => memory.store(address, u8.wrap(value))
    :fill => memory.fill(address, @sizes[lane], u8.wrap(value))
    :copy_span => memory.copy_span(value, address, @sizes[lane])
  }
}

// Returns the effort that it took.
inline fn Store.make_all(self, access: Access, count: LaneCount, edit memory: Memory) -> Effort {
  proved require @is_right() and access == @summary.access
  claim never panics

  claim memory == @after_all(count, old memory)

  lanes = @lanes & first_lanes(count)
  if lanes == 0 {
    proof skip_lanes(self, 0, count, memory)
    return 0
  }

  proof skip_lanes(self, last_lane(lanes) + 1, count, memory)
  if @kind is not :byte {
    var left = lanes
    spec var done = 0
    while left != 0 {
      invariant 0 <= done <= last_lane(lanes) + 1 and memory == @after_all(done, old memory)
      invariant every lane in 0..lane_count {
        has_bit(left, lane) == (lane >= done and has_bit(lanes, lane))
      }

      proof skip_lanes(self, done, first_lane(left), old memory)
      @make(first_lane(left), edit memory)
      spec done = first_lane(left) + 1
      left = masks.clear_first_set_bit(left)
    }

    return lane_span_effort * lanes.count_ones()
  }

  if access.is_in_a_row(1) {
    proof stores_a_row(self, 1, count, memory)
    memory.store_row(access.base, @values, lanes)
  } else if access.is_in_a_row(2) {
    proof stores_a_row(self, 2, count, memory)
    memory.store_alternate(access.base, @values, lanes)
  } else {
    each_lane(lanes, (lane, done) => {
      invariant done <= last_lane(lanes) + 1 and memory == @after_all(done, old memory)

      proof skip_lanes(self, done, lane, old memory)
      memory.store(@addresses[lane], u8.wrap(@values[lane]))
    })

    return scattered_store_effort + lanes.count_ones() / picked_lanes_per_effort
  }

  row_store_effort
}
