// The console's 64 KiB of memory, which keeps track of the pages that are written.
//
//   0x0000 to 0xf6ff  free for the game
//   0xf700 to 0xf7ff  the save page
//   0xf800 to 0xffff  the screen, one byte for each pixel, row by row from the top
part proofs/memory

import masks
import cpu/simd512

pub const page_size = 256
pub const page_count = 256
pub const memory_size = page_size * page_count

pub const save_start = 0xf700
pub const save_size = page_size

pub const screen_start = 0xf800
pub const screen_width = 64
pub const screen_height = 32
pub const screen_size = screen_width * screen_height

// A flag for each page. They're bytes and not bits, so that marking a page is a single store.
pub type PageFlags = [Bool; page_count]

pub type PageCount = Int where 0 <= it <= page_count

pub type SpanSize = Int where 1 <= it <= memory_size

pub type Memory {
  pub readonly bytes: Box<[u8; memory_size]> = Box.of([u8(0); memory_size]),
  pub readonly written: PageFlags = [false; page_count],
}

// Whether every change since `earlier` is in a marked page, and no mark has been lost.
pub spec fn Memory.follows(self, earlier: Memory) -> Bool {
  opaque
  @matches_outside(earlier, @written) and has_pages(@written, earlier.written)
}

pub spec fn has_pages(pages: PageFlags, others: PageFlags) -> Bool {
  every page in 0..page_count { pages[page] or not others[page] }
}

pub fn Memory.new() -> Memory { Memory {} }

pub inline fn Memory.load(self, address: u16) -> u8 { @bytes.value[address] }

pub inline fn Memory.store(edit self, address: u16, byte: u8) {
  claim @follows(old self)

  @bytes.value[address] = byte
  @written[address / page_size] = true
}

pub spec fn Memory.after_store(self, address: u16, byte: u8) -> Memory {
  var memory = self
  memory.store(address, byte)
  memory
}

// Whether an address is one of the `count` from `start`, which wrap around.
pub spec fn is_in_span(address: Int, start: u16, count: Int) -> Bool {
  start <= address < start + count or address + memory_size < start + count
}

// Whether this differs from `earlier` just as storing to each address of the span would make it.
pub spec fn Memory.has_written(self, earlier: Memory, start: u16, count: Int) -> Bool {
  (every at in 0..memory_size {
    is_in_span(at, start, count) or @bytes.value[at] == earlier.bytes.value[at]
  })
    and every page in 0..page_count {
      is_reached =
        (count > 0 and page == start / page_size) or is_in_span(page * page_size, start, count)
      @written[page] == (earlier.written[page] or is_reached)
    }
}

pub spec fn Memory.after_fill(self, to: u16, count: Int, byte: u8) -> Memory {
  opaque

  claim result.has_written(self, to, count)
  claim every at in 0..memory_size {
    not is_in_span(at, to, count) or result.bytes.value[at] == byte
  }

  if count <= 0 { return self }
  @after_fill(to, count - 1, byte).after_store(u16.wrap(to + count - 1), byte)
}

pub spec fn Memory.after_copy(self, from: u16, to: u16, count: Int) -> Memory {
  opaque

  claim result.has_written(self, to, count)

  if count <= 0 { return self }
  earlier = @after_copy(from, to, count - 1)
  earlier.after_store(u16.wrap(to + count - 1), earlier.load(u16.wrap(from + count - 1)))
}

// Stores a byte at each of `count` addresses, which wrap around.
pub inline fn Memory.fill(edit self, to: u16, count: SpanSize, byte: u8) {
  claim self == (old self).after_fill(to, count, byte)

  if to + count > memory_size {
    for at in 0..count { @store(to +% u16(at), byte) }

    return
  }

  edit span = @bytes.value[to..to + count]
  word = u64(byte) * 0x0101_0101_0101_0101
  if count > 16 {
    span.fill(byte)
  } else if count >= 8 {
    span.store_le64(0, word)
    span.store_le64(count - 8, word)
  } else if count >= 4 {
    span.store_le32(0, u32.wrap(word))
    span.store_le32(count - 4, u32.wrap(word))
  } else {
    (span[0], span[count / 2], span[count - 1]) = (byte, byte, byte)
  }

  @mark_span(to, count)
}

// Copies as a loop would, a byte at a time from the lowest, with addresses that wrap around.
pub inline fn Memory.copy_span(edit self, from: u16, to: u16, count: SpanSize) {
  claim self == (old self).after_copy(from, to, count)

  if max(from, to) + count > memory_size or to -% from < count {
    for at in 0..count { @store(to +% u16(at), @load(from +% u16(at))) }

    return
  }

  proof copies_at_once(self, from, to, count)
  edit bytes = @bytes.value
  if count > 16 {
    bytes.copy_items(from, to, count)
  } else if count >= 8 {
    (head, tail) = (bytes.load_le64(from), bytes.load_le64(from + count - 8))
    bytes.store_le64(to, head)
    bytes.store_le64(to + count - 8, tail)
  } else if count >= 4 {
    (head, tail) = (bytes.load_le32(from), bytes.load_le32(from + count - 4))
    bytes.store_le32(to, head)
    bytes.store_le32(to + count - 4, tail)
  } else {
    (head, middle, tail) = (bytes[from], bytes[from + count / 2], bytes[from + count - 1])
    (bytes[to], bytes[to + count / 2], bytes[to + count - 1]) = (head, middle, tail)
  }

  @mark_span(to, count)
}

// Whether this is `earlier` with a store at start + stride * at, for each bit `at` of `chosen`.
pub spec fn Memory.has_stored_row(
  self,
  earlier: Memory,
  start: Int,
  stride: Int,
  values: [u16; 64],
  chosen: u64,
) -> Bool {
  (every address in 0..memory_size {
    at = if stride == 1 { address - start } else { (address - start) / 2 }
    is_stored = has_bit(chosen, at) and address == start + stride * at
    @bytes.value[address]
      == if is_stored { u8.wrap(values[at]) } else { earlier.bytes.value[address] }
  })
    and every page in 0..page_count {
      @written[page]
        == (earlier.written[page] or any at in 0..64 {
          has_bit(chosen, at) and (start + stride * at) / page_size == page
        })
    }
}

// Stores the low byte of `values[at]` at start + at, for each bit `at` of `chosen`.
pub inline fn Memory.store_row(edit self, start: Int, values: [u16; 64], chosen: u64) {
  require 0 <= start <= memory_size - 64, chosen != 0
  claim @has_stored_row(old self, start, 1, values, chosen)

  var row = [u8(0); 64]
  for at in 0..64 { row[at] = @bytes.value[start + at] }
  for at in 0..64 {
    row[at] = if (chosen >> at) & 1 != 0 { u8.wrap(values[at]) } else { row[at] }
  }

  for at in 0..64 { @bytes.value[start + at] = row[at] }
  @mark_row(start, 1, chosen)
}

// The same, at start + 2 * at.
pub inline fn Memory.store_alternate(edit self, start: Int, values: [u16; 64], chosen: u64) {
  require 0 <= start <= memory_size - 128, chosen != 0
  claim @has_stored_row(old self, start, 2, values, chosen)

  // Starting on an even address lets the store of the other bytes read this one straight back.
  (even, shift) = (start & ~1, (start & 1) * 8)
  kept = u16(0xff00) >> shift
  var pairs = [u16(0); 64]
  for at in 0..64 { pairs[at] = @bytes.value.load_le16(even + 2 * at) }
  for at in 0..64 {
    changed = (pairs[at] & kept) | ((values[at] <<% shift) & ~kept)
    pairs[at] = if (chosen >> at) & 1 != 0 { changed } else { pairs[at] }
  }

  prove every at in 0..64, half in 0..2 {
    u8.wrap(pairs[at] >> (8 * half))
      == if has_bit(chosen, at) and half == start % 2 {
        u8.wrap(values[at])
      } else {
        @bytes.value[even + 2 * at + half]
      }
  } by {
    cases half, start % 2
  }

  for at in 0..64 {
    invariant every address in 0..memory_size {
      lane = (address - start) / 2
      is_stored = lane < at and has_bit(chosen, lane) and address == start + 2 * lane
      @bytes.value[address]
        == if is_stored { u8.wrap(values[lane]) } else { (old self).bytes.value[address] }
    }

    @bytes.value.store_le16(even + 2 * at, pairs[at])
    prove every half in 0..2 {
      @bytes.value[even + 2 * at + half] == u8.wrap(pairs[at] >> (8 * half))
    }
  }

  @mark_row(start, 2, chosen)
}

// A row is shorter than a page, so its ends are in all the pages that it writes.
inline fn Memory.mark_row(edit self, start: Int, stride: Int, chosen: u64) {
  proved require 1 <= stride <= 2, 0 <= start <= memory_size - 64 * stride, chosen != 0

  claim every page in 0..page_count {
    @written[page]
      == ((old @written)[page] or any at in 0..64 {
        has_bit(chosen, at) and (start + stride * at) / page_size == page
      })
  }

  (first, last) = (chosen.trailing_zeros(), 63 - chosen.leading_zeros())
  prove has_bit(chosen, first) and has_bit(chosen, last)
  prove every at in 0..64 { not has_bit(chosen, at) or first <= at <= last }
  @written[(start + stride * first) >> 8] = true
  @written[(start + stride * last) >> 8] = true
}

inline fn Memory.mark_span(edit self, start: u16, count: SpanSize) {
  require start + count <= memory_size

  (first, last) = (Int(start) >> 8, (start + count - 1) >> 8)
  (@written[first], @written[last]) = (true, true)
  if count > page_size { @written[first..last].fill(true) }
}

pub fn Memory.forget_writes(edit self) { @written = [false; page_count] }

// How many of the pages below `end` are flagged.
pub spec fn pages_below(pages: PageFlags, end: Int) -> Int {
  require 0 <= end <= page_count
  claim 0 <= result <= end
  claim every page in 0..end { not pages[page] or pages_below(pages, page) < result }

  if end == 0 { 0 } else { pages_below(pages, end - 1) + Int(pages[end - 1]) }
}

pub spec fn packed_size(pages: PageFlags) -> Int { pages_below(pages, page_count) * page_size }

// Where an address's byte is, when the flagged pages are put one after another.
spec fn packed_at(pages: PageFlags, address: Int) -> Int {
  require 0 <= address < memory_size

  pages_below(pages, address / page_size) * page_size + address % page_size
}

// Whether `packed` has this memory's flagged pages.
pub spec fn Memory.is_packed_in(self, pages: PageFlags, packed: [u8]) -> Bool {
  opaque
  packed_size(pages) <= packed.size and every at in 0..memory_size {
    if pages[at / page_size] { packed[packed_at(pages, at)] == @bytes.value[at] }
  }
}

// Copies these pages into `packed`, one after another.
pub simd fn Memory.export_pages(self, pages: PageFlags, edit packed: [u8]) {
  proved require packed_size(pages) <= packed.size
  claim @is_packed_in(pages, packed)

  simd512.enable()
  each_page(pages, (start, at) => {
    invariant every address in 0..memory_size {
      if pages[address / page_size] and packed_at(pages, address) < at {
        packed[packed_at(pages, address)] == @bytes.value[address]
      }
    }

    copy_page(edit packed[at..at + page_size], @bytes.value[start..start + page_size])
  })
}

// Takes the pages that `export_pages` gave out, as the writes of a new frame.
pub simd fn Memory.import_written(edit self, written: PageFlags, packed: [u8]) {
  proved require packed_size(written) <= packed.size
  claim @written == written
  claim every at in 0..memory_size {
    @bytes.value[at]
      == if written[at / page_size] {
        packed[packed_at(written, at)]
      } else {
        (old self).bytes.value[at]
      }
  }

  simd512.enable()
  each_page(written, (start, at) => {
    invariant every address in 0..memory_size {
      @bytes.value[address]
        == if written[address / page_size] and packed_at(written, address) < at {
          packed[packed_at(written, address)]
        } else {
          (old self).bytes.value[address]
        }
    }

    copy_page(edit @bytes.value[start..start + page_size], packed[at..at + page_size])
  })

  @written = written
}

pub simd fn count_pages(pages: PageFlags) -> PageCount {
  claim result == pages_below(pages, page_count)

  var count = 0
  for group in 0..page_count / 64 {
    bits = page_bits(pages, group)
    proof ones_are_pages(pages, group, bits, 64)
    count += bits.count_ones()
  }

  count
}

// Calls `visit` with the first address of each flagged page, and where that is once they're packed.
inline fn each_page(pages: PageFlags, visit: fn(Int, Int)) {
  var at = 0
  for group in 0..page_count / 64 {
    invariant at == pages_below(pages, group * 64) * page_size

    var left = page_bits(pages, group)
    spec var from = 0
    while left != 0 {
      invariant 0 <= from <= 64 and at == pages_below(pages, group * 64 + from) * page_size
      invariant every bit in 0..64 {
        has_bit(left, bit) == (bit >= from and pages[group * 64 + bit])
      }

      first = masks.first_set_bit(left)
      proof skip_pages(pages, group, from, first)
      visit((group * 64 + first) * page_size, at)
      at += page_size
      spec from = first + 1
      left = masks.clear_first_set_bit(left)
    }

    proof skip_pages(pages, group, from, 64)
  }
}

inline fn page_bits(pages: PageFlags, group: Int) -> u64 {
  require 0 <= group < page_count / 64
  claim every bit in 0..64 { has_bit(result, bit) == pages[group * 64 + bit] }

  masks.bitmask_x64(page => pages[group * 64 + page])
}

inline fn copy_page(edit to: [u8], from: [u8]) {
  require to.size == page_size, from.size == page_size
  claim to == from

  for at in 0..page_size { to[at] = from[at] }
}

// Whether two memories hold the same bytes, apart from those in the flagged pages.
pub spec fn Memory.matches_outside(self, other: Memory, pages: PageFlags) -> Bool {
  every at in 0..memory_size {
    pages[at / page_size] or @bytes.value[at] == other.bytes.value[at]
  }
}

// How many of the pages below `end` don't hold the same bytes in both.
pub spec fn Memory.pages_unlike(self, other: Memory, end: PageCount) -> Int {
  if end == 0 { return 0 }
  start = (end - 1) * page_size
  is_unlike = @bytes.value[start..start + page_size] != other.bytes.value[start..start + page_size]
  @pages_unlike(other, end - 1) + Int(is_unlike)
}

// Makes this equal to `source`, given that only the suspect pages can differ. Returns how many did.
pub fn Memory.resync(edit self, source: Memory, suspect: PageFlags) -> PageCount {
  spec is_tracked = (old self).matches_outside(source, suspect)

  claim if is_tracked {
    self == source and result == (old self).pages_unlike(source, page_count)
  }

  claim every at in 0..memory_size {
    @bytes.value[at]
      == if suspect[at / page_size] { source.bytes.value[at] } else { (old self).bytes.value[at] }
  }

  var copied: PageCount = 0
  for page in 0..page_count {
    invariant every at in 0..memory_size {
      is_done = at < page * page_size and suspect[at / page_size]
      @bytes.value[at] == if is_done { source.bytes.value[at] } else { (old self).bytes.value[at] }
    }

    if not suspect[page] { continue }
    start = page * page_size
    wanted = source.bytes.value[start..start + page_size]

    // Both sides mostly write the same bytes, so a suspect page often hasn't changed.
    if @bytes.value[start..start + page_size] != wanted {
      @bytes.value[start..start + page_size].copy_from(wanted)
      copied += 1
    }
  }

  @written = source.written
  copied
}
