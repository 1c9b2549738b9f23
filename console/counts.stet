// Adds to a count of frames or pages. Filling one takes 2^56 frames, or 2^55 that each copy every
// page, which is centuries even at full speed.
pub inline fn count_on(count: Int, more: Int) -> Int {
  count.checked_add(more) else count_is_full()
}

pub inline fn frames_after(frames: Size, more: Size) -> Size {
  Size.of(frames + more) else count_is_full()
}

pub fn count_is_full() -> never { panic("a count of frames or pages is full") }
