// The lead of each scene, chosen from the shortest delay that has been measured there.

// A scene is the value of a byte.
pub const scene_count = 256

pub data Leads {
  // No lead is longer than this. It's the session's `max_lead`, except as `cap_for` says.
  cap: Size?,

  // These are the reports', and are kept so that adding to a long one doesn't go through it all.
  shortest_delays: [Size?; scene_count] = [none; scene_count],
}

// The cap gives way to the frames that a right guess has kept, or the picture would go back.
pub fn cap_for(max_lead: Size?, frames_kept: Size) -> Size? { max(try max_lead, frames_kept) }

pub fn Leads.get(self, scene: u8) -> Size { @under(@cap, scene) }

// Any longer lead would skip the start of the quickest reaction.
pub fn Leads.under(self, cap: Size?, scene: u8) -> Size {
  shortest = @shortest_delays[scene] else return 0
  min(shortest, cap else shortest)
}

pub fn Leads.longest_under(self, cap: Size?) -> Size {
  claim every scene: u8 { @under(cap, scene) <= result }
  claim any scene: u8 { @under(cap, scene) == result }

  var longest = @under(cap, 0)
  for scene in 1..scene_count { longest = max(longest, @under(cap, u8(scene))) }

  longest
}

pub fn Leads.note(edit self, scene: u8, delay: Size) {
  @shortest_delays[scene] = min(delay, @shortest_delays[scene] else delay)
}
