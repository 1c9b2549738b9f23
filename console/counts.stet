// Counts of frames and pages. Filling one takes at least 2^55 frames, which is decades even at
// full speed. That's the one way in which measuring or playing can panic.

pub inline fn count_on(count: Int, more: Int) -> Int {
  count.checked_add(more) else count_is_full()
}

pub inline fn frames_after(frames: Size, more: Size) -> Size {
  Size.of(frames + more) else count_is_full()
}

pub fn count_is_full() -> never { panic("a count of frames or pages is full") }
