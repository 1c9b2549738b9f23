// What the fork's latest frames did. When a guess turns out right, the true machine has just the
// same frame to play, so it takes the result from here and doesn't run the instructions again.
import ./core { Core, Ending, Processor }
import ./memory { PageFlags, count_pages, packed_size, page_count, page_size }

// The journal's room, which its frames share equally. Room that's never used is never touched, and
// a frame that writes more than its share is simply run again.
const total_pages = 1024

pub type Journal {
  entries: List<Entry?>,
  pages: List<u8>,
  pages_per_frame: Size,

  // The entries are a ring, so this is both the oldest one and the next to be written.
  oldest: Size = 0,
}
  claim @oldest < max(@entries.size, 1) and @entries.size <= total_pages
  claim @pages_per_frame <= page_count
    and @pages.size == @entries.size * @pages_per_frame * page_size
  claim every entry in @entries {
    if entry is some(kept) { packed_size(kept.written) <= @pages_per_frame * page_size }
  }

// How a frame left a core. The contents of the written pages are in the frame's share of `pages`.
pub data Entry { processor: Processor, written: PageFlags, ending: Ending }

pub fn Journal.new(frames: Size) -> Journal {
  if frames == 0 or frames > total_pages {
    return Journal { entries: [], pages: [], pages_per_frame: 0 }
  }

  pages_per_frame = min(page_count, total_pages / frames)
  Journal {
    entries: List.filled(frames, none),
    pages: List.filled(frames * pages_per_frame * page_size, u8(0)),
    pages_per_frame,
  }
}

// Notes the frame that `core` has just played, in place of the oldest one.
pub fn Journal.record(edit self, core: Core, ending: Ending) {
  if @entries.is_empty() { return }
  share = @pages_per_frame * page_size
  written = core.memory.written
  if count_pages(written) <= @pages_per_frame {
    core.memory.export_pages(written, edit @pages.chunk(@oldest, share))
    @entries[@oldest] = Entry { processor: core.processor, written, ending }
  } else {
    @entries[@oldest] = none
  }

  @oldest = if @oldest + 1 == @entries.size { 0 } else { @oldest + 1 }
}

// Does to `core` what the oldest frame did, given that it's where that frame began. Returns none,
// and does nothing, if that frame didn't fit.
pub fn Journal.replay_oldest(self, edit core: Core) -> Ending? {
  some(some(entry)) = @entries.get(@oldest) else return none
  share = @pages_per_frame * page_size
  core.restore(entry.processor, entry.written, @pages.chunk(@oldest, share))
  entry.ending
}
