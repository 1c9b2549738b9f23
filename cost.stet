// Counts the work that play takes.
import ./console/counts { count_on }
import ./console/memory { PageCount }

// The work that play has taken so far. Measuring isn't counted. An emulated frame is one that
// either machine has played, even if the true machine took its result from the fork.
pub data Cost {
  displayed_frames: Int = 0,
  emulated_frames: Int = 0,
  resyncs: Int = 0,
  pages_copied: Int = 0,
}

// These aren't methods, since the package's callers could call those.
pub inline fn count_frame(edit cost: Cost, emulated_frames: Int) {
  cost.displayed_frames = count_on(cost.displayed_frames, 1)
  cost.emulated_frames = count_on(cost.emulated_frames, emulated_frames)
}

pub inline fn count_resync(edit cost: Cost, pages_copied: PageCount) {
  cost.resyncs = count_on(cost.resyncs, 1)
  cost.pages_copied = count_on(cost.pages_copied, pages_copied)
}
