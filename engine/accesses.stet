// The loads and stores of passes that run side by side, one in each lane. A store is only noted, so
// every load sees memory as it was before the first pass. Afterward the log tells which lanes
// that was right for, and makes their stores.
import cpu/simd512
import ../console/memory { Memory, memory_size }
import ./effort { Effort, add_effort }
import ./rows {
  Lane, LaneCount, Lanes, Line, Row, each_lane, first_lane, first_lanes, has_lane, lane_count,
  lanes_where, last_lane, merge, row_of,
}

// A pass that needs more room than this isn't run side by side.
const max_accesses = 256
const max_stores = 64

pub type Log {
  stores: [Store; max_stores] = [Store {}; max_stores],

  // The access that's being made.
  addresses: Row = [0; lane_count],

  // Each access's lowest and highest address, and the low bits that all its addresses share. They
  // rule out most pairs of accesses, 64 at a time.
  lows: [u16; max_accesses] = [0; max_accesses],
  highs: [u16; max_accesses] = [0; max_accesses],
  shared_bits: [u16; max_accesses] = [0; max_accesses],
  accesses: [Access; max_accesses] = [Access {}; max_accesses],
  count: Int = 0,
  store_count: Int = 0,

  // A bit for the hash of each regular store's base.
  stored_bases: u64 = 0,

  // Whether the stores have to be made a lane at a time, and not each for all its lanes.
  is_order_needed: Bool = false,

  // How long all this has taken.
  pub readonly effort: Effort = 0,
}

// If it's regular, a lane's address is base + stride * lane, with no wrapping.
data Access {
  lanes: Lanes = 0,
  is_regular: Bool = false,
  is_store: Bool = false,
  base: i32 = 0,
  stride: i16 = 0,

  // The lanes of a load that took their byte from a store of their own with the same addresses.
  forwarded: Lanes = 0,
}

pub type StoreKind = byte | fill | copy_span

// A copy's values are the addresses that it copies from.
data Store {
  addresses: Row = [0; lane_count],
  values: Row = [0; lane_count],
  sizes: [u8; lane_count] = [0; lane_count],
  lanes: Lanes = 0,
  access: u8 = 0,
  kind: StoreKind = :byte,
}

pub fn Log.new() -> Log { Log {} }

pub inline fn Log.clear(edit self) {
  (@count, @store_count, @stored_bases, @is_order_needed, @effort) = (0, 0, 0, false, 0)
}

// Whether there's room for a store and a load.
pub inline fn Log.has_room(self) -> Bool {
  @count + 2 <= max_accesses and @store_count < max_stores
}

// Loads a byte into each of these lanes of `target`, and returns what's known of the result.
pub inline fn Log.load(
  edit self,
  memory: Memory,
  addresses: Row,
  line: Line,
  lanes: Lanes,
  edit target: Row,
) -> Line {
  start = line.start
  if line.covers(lanes) and @stored_bases & base_bit(start) == 0 {
    access = Access { lanes, is_regular: true, base: start }
    if line.step == 1 and start <= memory_size - lane_count {
      (low, high) = (start + u16(first_lane(lanes)), start + u16(last_lane(lanes)))
      @add(Access { ..access, stride: 1 }, low, high, 0)
      window = memory.bytes.value[start..Int(start) + lane_count]
      merge(edit target, lanes, row_of(lane => window[lane]))
      return Line {}
    }

    if line.step == 0 {
      @add(access, start, start, 0xffff)
      byte = u16(memory.load(start))
      merge(edit target, lanes, [byte; lane_count])
      return Line { lanes, start: byte }
    }
  }

  @addresses = addresses
  @gather(memory, line, lanes, edit target)
  Line {}
}

simd fn Log.gather(edit self, memory: Memory, line: Line, lanes: Lanes, edit target: Row) {
  simd512.enable()
  at = @count
  @note(line, lanes, is_store: false)
  (low, high, count) = (@lows[at], @highs[at], lanes.count_ones())
  last = last_lane(lanes)
  bytes = memory.bytes.value
  if high - low < 12 * count {
    merge(edit target, lanes, look_up(bytes, @addresses, low, high))
    add_effort(edit @effort, 2 + (high - low) / 64)
  } else if count > 8 + last / 4 {
    // Any address can be read, so it's quicker not to skip the other lanes.
    if last < lane_count / 2 {
      merge(edit target, lanes, bytes_at(bytes, @addresses, lane_count / 2))
    } else {
      merge(edit target, lanes, bytes_at(bytes, @addresses, lane_count))
    }

    add_effort(edit @effort, 6 + count / 4)
  } else {
    each_lane(lanes, lane => { target[lane] = bytes[@addresses[lane]] })
    add_effort(edit @effort, 6 + count / 2)
  }

  if @stored_bases & base_bit(@accesses[at].base) != 0 { @forward(at, edit target) }
}

inline fn bytes_at(bytes: [u8; memory_size], addresses: Row, count: LaneCount) -> Row {
  var found = [u8(0); lane_count]
  for lane in 0..count { found[lane] = bytes[addresses[lane]] }
  row_of(lane => found[lane])
}

// Picks the bytes out of each 64 in turn, which is quicker than loading each if they're close.
inline fn look_up(bytes: [u8; memory_size], addresses: Row, low: u16, high: u16) -> Row {
  var places = [u8(0); lane_count], found = [u8(0); lane_count]
  for lane in 0..lane_count { places[lane] = u8.wrap(addresses[lane]) }
  for part in Int(low) / 64..=Int(high) / 64 {
    var window = [u8(0); 64], picked = [u8(0); lane_count]
    for at in 0..64 { window[at] = bytes[part * 64 + at] }
    for lane in 0..lane_count { picked[lane] = window[Int(places[lane] & 63)] }
    inside = lanes_where(lane => addresses[lane] >= u16(part * 64))
    for lane in 0..lane_count {
      found[lane] = if has_lane(inside, lane) { picked[lane] } else { found[lane] }
    }
  }

  row_of(lane => found[lane])
}

// Gives a load the bytes that its own lanes have stored at the same addresses.
simd fn Log.forward(edit self, load: Int, edit target: Row) {
  simd512.enable()
  for store in @stores[..@store_count] {
    if @accesses[store.access].has_addresses_of(@accesses[load]) {
      lanes = store.lanes & @accesses[load].lanes
      merge(edit target, lanes, row_of(lane => store.values[lane] & 0xff))
      @accesses[load].forwarded |= lanes
    }
  }

  add_effort(edit @effort, @store_count)
}

pub inline fn Log.store(edit self, addresses: Row, line: Line, values: Row, lanes: Lanes) {
  @add_store(:byte, addresses, values, lanes)
  if Access.along(line, lanes) is some(access) {
    @add_regular(Access { ..access, is_store: true })
  } else {
    @note_last_store(lanes)
  }
}

simd fn Log.note_last_store(edit self, lanes: Lanes) {
  simd512.enable()
  @addresses = @stores[@store_count - 1].addresses
  @note(Line {}, lanes, is_store: true)
}

// Notes a fill or a copy. Each size is from 1 to 255.
pub simd fn Log.store_spans(
  edit self,
  kind: StoreKind,
  addresses: Row,
  values: Row,
  sizes: Row,
  lanes: Lanes,
) {
  simd512.enable()
  for lane in 0..lane_count { @stores[@store_count].sizes[lane] = u8.wrap(sizes[lane]) }
  @add_store(kind, addresses, values, lanes)
  ends = row_of(lane => addresses[lane] +% sizes[lane] -% 1)
  if lanes_where(lane => ends[lane] < addresses[lane]) & lanes != 0 {
    @add(Access { lanes, is_store: true }, 0, 0xffff, 0)
  } else {
    @add(
      Access { lanes, is_store: true },
      rows.lowest(addresses, lanes),
      rows.highest(ends, lanes),
      0,
    )
  }

  // A copy reads its bytes as it's made, so every store before it has to have been made.
  if kind is :copy_span { @is_order_needed = true }
}

inline fn Log.add_store(edit self, kind: StoreKind, addresses: Row, values: Row, lanes: Lanes) {
  edit store = @stores[@store_count]
  store.addresses = addresses
  store.values = values
  (store.lanes, store.access, store.kind) = (lanes, u8(@count), kind)
  @store_count += 1
}

// Notes an access at `addresses`, which may lie along a line even if none is known.
inline fn Log.note(edit self, line: Line, lanes: Lanes, is_store: Bool) {
  known = if line.covers(lanes) { line } else { Line.fitted(@addresses, lanes) }
  if Access.along(known, lanes) is some(access) {
    @add_regular(Access { ..access, is_store })
  } else {
    (low, high) = (rows.lowest(@addresses, lanes), rows.highest(@addresses, lanes))
    @add(Access { lanes, is_store }, low, high, 0)
    add_effort(edit @effort, 6)
  }
}

// Returns none unless it's regular.
inline fn Access.along(line: Line, lanes: Lanes) -> Access? {
  if not line.covers(lanes) { return none }
  stride = i16.wrap(line.step)
  base = Int(line.at(first_lane(lanes))) - stride * first_lane(lanes)
  if not (0 <= base + stride * last_lane(lanes) < memory_size) { return none }
  Access { lanes, is_regular: true, base: i32(base), stride }
}

inline fn Log.add_regular(edit self, access: Access) {
  one_end = u16.wrap(access.base + access.stride * first_lane(access.lanes))
  other_end = u16.wrap(access.base + access.stride * last_lane(access.lanes))
  spacing = if one_end == other_end { u16(0) } else { u16.wrap(access.stride) }
  @add(access, min(one_end, other_end), max(one_end, other_end), ~spacing & (spacing -% 1))
  if access.is_store { @stored_bases |= base_bit(access.base) }
}

inline fn Log.add(edit self, access: Access, low: u16, high: u16, shared_bits: u16) {
  @accesses[@count] = access
  (@lows[@count], @highs[@count], @shared_bits[@count]) = (low, high, shared_bits)
  @count += 1
}

// Whether all 64 lanes would be inside memory at this stride.
inline fn Access.is_in_a_row(self, stride: Int) -> Bool {
  @is_regular and @stride == stride and 0 <= @base <= memory_size - stride * lane_count
}

inline fn Access.has_addresses_of(self, other: Access) -> Bool {
  @is_regular and other.is_regular and @base == other.base and @stride == other.stride
}

inline fn base_bit(base: i32) -> u64 { u64(1) << ((u32.wrap(base) *% 0x9e37_79b1) >> 26) }

// Returns lanes that may have loaded a byte which had been stored to by then. Those below the first
// of them are certainly right.
pub simd fn Log.find_stale_lanes(edit self) -> Lanes {
  simd512.enable()
  add_effort(edit @effort, 3 * @count + 3 * @store_count)
  var stale = Lanes(0)
  for index in 0..@store_count {
    at = Int(@stores[index].access)
    for start in 0..@count by lane_count {
      each_lane(@neighbors(at, start), lane => {
        other = start + lane
        if not @accesses[other].is_store {
          stale |= stale_lanes(@accesses[at], @accesses[other], is_store_first: at < other)
        } else if at < other and not @is_order_needed {
          @is_order_needed = is_overtaken(@accesses[at], @accesses[other])
        }

        add_effort(edit @effort, 1)
      })
    }
  }

  stale
}

// Which of the 64 accesses from `start` might share a byte with this one.
inline fn Log.neighbors(self, at: Int, start: Int) -> Lanes {
  (low, high, bits) = (@lows[at], @highs[at], @shared_bits[at])
  end = start + lane_count
  (lows, highs, shared_bits) = (@lows[start..end], @highs[start..end], @shared_bits[start..end])
  lanes_where(lane => lows[lane] <= high)
    & lanes_where(lane => highs[lane] >= low)
    & lanes_where(lane => (lows[lane] ^ low) & shared_bits[lane] & bits == 0)
    & first_lanes(min(@count - start, lane_count))
}

// The lanes of a load that may have missed a store by an earlier lane, or earlier in their own.
inline fn stale_lanes(store: Access, load: Access, is_store_first: Bool) -> Lanes {
  earliest = first_lane(store.lanes)
  if store.has_addresses_of(load) {
    // What a lane stored itself was forwarded, and hides what others stored there.
    if store.stride != 0 { return 0 }
    return load.lanes & ~load.forwarded & ~first_lanes(earliest + 1)
  }

  if lane_distance(store, load) is some(distance) {
    return if 0 < distance < lane_count { (store.lanes <<% distance) & load.lanes } else { 0 }
  }

  load.lanes & ~first_lanes(earliest + Int(not is_store_first))
}

// Whether a lane of the second store may hit a byte that a later lane of the first one does.
inline fn is_overtaken(first: Access, second: Access) -> Bool {
  if lane_distance(second, first) is some(distance) {
    return 0 < distance < lane_count and (second.lanes <<% distance) & first.lanes != 0
  }

  first_lane(second.lanes) < last_lane(first.lanes)
}

// If two accesses move in step, how many lanes after the first the second comes to the same byte.
// That's 64 if it never does.
inline fn lane_distance(first: Access, second: Access) -> Int? {
  if not first.is_regular or not second.is_regular { return none }
  if first.stride != second.stride or first.stride == 0 { return none }
  gap = first.base - second.base
  if gap % first.stride == 0 { Int(gap / first.stride) } else { lane_count }
}

// Makes the stores of the first lanes, with the result that they'd have had in order.
pub simd fn Log.commit(edit self, count: LaneCount, edit memory: Memory) {
  claim memory.follows(old memory)

  simd512.enable()
  stores = @stores[..@store_count]
  var effort = 0
  if @is_order_needed {
    for lane in 0..count {
      for store in stores {
        if has_lane(store.lanes, lane) { store.make(lane, edit memory) }
      }
    }

    for store in stores {
      add_effort(edit effort, if store.kind is :byte { count } else { 3 * count })
    }
  } else {
    for store in stores {
      lanes = store.lanes & first_lanes(count)
      if lanes != 0 {
        add_effort(edit effort, store.make_all(@accesses[store.access], lanes, edit memory))
      }
    }
  }

  add_effort(edit @effort, effort)
}

inline fn Store.make(self, lane: Lane, edit memory: Memory) {
  claim memory.follows(old memory)

  (address, value) = (@addresses[lane], @values[lane])
  match @kind {
    :byte => memory.store(address, u8.wrap(value))
    :fill => memory.fill(address, @sizes[lane], u8.wrap(value))
    :copy_span => memory.copy_span(value, address, @sizes[lane])
  }
}

// Returns the effort that it took.
inline fn Store.make_all(self, access: Access, lanes: Lanes, edit memory: Memory) -> Int {
  claim memory.follows(old memory)

  if @kind is not :byte {
    each_lane(lanes, lane => @make(lane, edit memory))
    return 3 * lanes.count_ones()
  }

  if access.is_in_a_row(1) {
    memory.store_row(access.base, @values, lanes)
  } else if access.is_in_a_row(2) {
    memory.store_alternate(access.base, @values, lanes)
  } else {
    each_lane(lanes, lane => memory.store(@addresses[lane], u8.wrap(@values[lane])))
    return 2 + lanes.count_ones() / 2
  }

  4
}
