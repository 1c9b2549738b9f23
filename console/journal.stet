// What the fork's latest frames did. When a guess turns out right, the true machine has just the
// same frame to play, so it takes the result from here and doesn't run the instructions again.
import ./buttons { Buttons }
import ./core { Core, Ending, Processor, after_frame, after_frames, ending_of, right_guess }
import ./memory { PageFlags, count_pages, packed_size, page_count, page_size }

// The journal's room, which its frames share equally. Room that's never used is never touched, and
// a frame that writes more than its share is simply run again.
const total_pages = 1024

pub type Journal {
  entries: List<Entry?>,
  pages: List<u8>,
  pages_per_frame: Size,

  // The entries are a ring, so this is both the oldest one and the next to be written.
  oldest: Size = 0,
}
  claim @oldest < max(@entries.size, 1) and @entries.size <= total_pages
  claim @pages_per_frame <= page_count
    and @pages.size == @entries.size * @pages_per_frame * page_size
  claim every entry in @entries {
    if entry is some(kept) { packed_size(kept.written) <= @pages_per_frame * page_size }
  }

// How a frame left a core. The contents of the written pages are in the frame's share of `pages`.
pub data Entry { processor: Processor, written: PageFlags, ending: Ending }

// Whether the entry that's `number` after the oldest, if there is one, is of a frame that left this
// core and had this ending.
spec fn Journal.has_result(self, number: Int, core: Core, ending: Ending) -> Bool {
  opaque
  if not (0 <= number < @entries.size) { return true }
  slot = if @oldest + number < @entries.size {
    @oldest + number
  } else {
    @oldest + number - @entries.size
  }

  entry = @entries[slot] else return true
  entry == (Entry { processor: core.processor, written: core.memory.written, ending })
    and core.memory.is_packed_in(entry.written, @pages.chunk(slot, @pages_per_frame * page_size))
}

// The same, for the frame that the plain interpreter would play from `start` with these buttons.
// The newest entry's age is 1.
pub spec fn Journal.has_frame(self, age: Int, start: Core, buttons: Buttons) -> Bool {
  @has_result(@entries.size - age, after_frame(start, buttons), ending_of(start, buttons))
}

// Whether its newest entries are of the first frames that `start` would play with these buttons.
pub spec fn Journal.ends_with(self, start: Core, buttons: Buttons, frames: Int) -> Bool {
  opaque
  every done in 0..frames {
    @has_frame(frames - done, after_frames(start, buttons, done), buttons)
  }
}

pub spec fn Journal.is_sized_for(self, frames: Size) -> Bool {
  @entries.size == frames or @entries.is_empty()
}

// The first of those entries is the next frame, and the rest follow on from there.
pub proof fn first_is_next(journal: Journal, start: Core, buttons: Buttons, frames: Size) {
  require frames > 0, journal.ends_with(start, buttons, frames)
  claim journal.has_frame(frames, start, buttons)
  claim journal.ends_with(after_frame(start, buttons), buttons, frames - 1)

  prove every done in 0..frames - 1 {
    journal.has_frame(
      frames - 1 - done,
      after_frames(after_frame(start, buttons), buttons, done),
      buttons,
    )
  } by {
    right_guess(start, buttons, done)
  }
}

pub fn Journal.new(frames: Size) -> Journal {
  claim result.is_sized_for(frames)

  // It has no entries, so none of them is wrong.
  claim every start: Core, buttons: Buttons, count: Size { result.ends_with(start, buttons, count) }

  if frames == 0 or frames > total_pages {
    return Journal { entries: [], pages: [], pages_per_frame: 0 }
  }

  pages_per_frame = min(page_count, total_pages / frames)
  Journal {
    entries: List.filled(frames, none),
    pages: List.filled(frames * pages_per_frame * page_size, u8(0)),
    pages_per_frame,
  }
}

// Notes the frame that `core` has just played, in place of the oldest one.
pub fn Journal.record(edit self, core: Core, ending: Ending) {
  claim @entries.size == old @entries.size
  claim @has_result(@entries.size - 1, core, ending)
  claim every number in 0..@entries.size - 1, kept: Core, its_ending: Ending {
    if (old self).has_result(number + 1, kept, its_ending) { @has_result(number, kept, its_ending) }
  }

  if @entries.is_empty() { return }
  share = @pages_per_frame * page_size
  written = core.memory.written
  if count_pages(written) <= @pages_per_frame {
    core.memory.export_pages(written, edit @pages.chunk(@oldest, share))
    @entries[@oldest] = Entry { processor: core.processor, written, ending }
  } else {
    @entries[@oldest] = none
  }

  prove every slot in 0..@entries.size {
    slot == @oldest or @pages.chunk(slot, share) == (old @pages).chunk(slot, share)
  }

  @oldest = if @oldest + 1 == @entries.size { 0 } else { @oldest + 1 }
}

// Does to `core` what the frame of that age did, given that it's where that frame began. Returns
// none, and does nothing, if that frame wasn't kept.
pub fn Journal.replay(self, age: Size, edit core: Core) -> Ending? {
  proved require age > 0

  claim if result is none {
    identical(core, old core)
  } else {
    core.is_near(old core, core.memory.written)
  }

  claim every buttons: Buttons {
    if result is some(ending) and @has_frame(age, old core, buttons) {
      identical(core, after_frame(old core, buttons)) and ending == ending_of(old core, buttons)
    }
  }

  if age > @entries.size { return none }
  slot = if age <= @oldest { @oldest - age } else { @oldest - age + @entries.size }
  entry = try @entries[slot]
  share = @pages_per_frame * page_size
  core.restore(entry.processor, entry.written, @pages.chunk(slot, share))
  entry.ending
}
