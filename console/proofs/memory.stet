// Lemmas about marks, spans and packed pages.
part of memory

proof fn follows_itself(memory: Memory) {
  about memory.follows(memory)
  claim memory.follows(memory)
}

proof fn follows_in_turn(first: Memory, second: Memory, third: Memory) {
  about second.follows(first), third.follows(second)
  claim if second.follows(first) and third.follows(second) { third.follows(first) }
}

proof fn ones_are_pages(pages: PageFlags, group: Int, bits: u64, end: Int) {
  require 0 <= group < page_count / 64, 0 <= end <= 64
  require every bit in 0..64 {
    has_bit(bits, bit) == (bit < end and pages[group * 64 + bit])
  }

  decreases end
  claim pages_below(pages, group * 64 + end) == pages_below(pages, group * 64) + bits.count_ones()

  if end > 0 {
    rest = bits & ~(u64(1) <<% (end - 1))
    prove bits.count_ones() == rest.count_ones() + Int(has_bit(bits, end - 1)) by bits
    ones_are_pages(pages, group, rest, end - 1)
  }
}

proof fn skip_pages(pages: PageFlags, group: Int, from: Int, to: Int) {
  require 0 <= group < page_count / 64, 0 <= from <= to <= 64
  require every bit in from..to { not pages[group * 64 + bit] }
  claim pages_below(pages, group * 64 + to) == pages_below(pages, group * 64 + from)

  if from < to { skip_pages(pages, group, from, to - 1) }
}

// Unless a copy wraps, or reads what it has written, it's as if all its bytes moved at once.
proof fn copies_at_once(memory: Memory, from: u16, to: u16, count: Int) {
  require 0 <= count, max(from, to) + count <= memory_size, to <= from or to >= from + count
  decreases count
  claim every at in to..to + count {
    memory.after_copy(from, to, count).bytes.value[at] == memory.bytes.value[from + at - to]
  }

  if count > 0 { copies_at_once(memory, from, to, count - 1) }
}
