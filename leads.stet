// The lead of each scene, chosen from the shortest delay that has been measured there.

// A scene is the value of a byte.
pub const scene_count = 256

// The delays are the reports', and are kept so that adding to a long one doesn't go through it all.
pub data Leads { limit: Size?, shortest_delays: [Size?; scene_count] = [none; scene_count] }

pub fn Leads.get(self, scene: u8) -> Size { @under(@limit, scene) }

// Any longer lead would skip the start of the quickest reaction.
pub fn Leads.under(self, limit: Size?, scene: u8) -> Size {
  shortest = @shortest_delays[scene] else return 0
  min(shortest, limit else shortest)
}

pub fn Leads.longest_under(self, limit: Size?) -> Size {
  claim every scene: u8 { @under(limit, scene) <= result }
  claim any scene: u8 { @under(limit, scene) == result }

  var longest = @under(limit, 0)
  for scene in 1..scene_count {
    invariant any earlier: u8 { @under(limit, earlier) == longest }

    longest = max(longest, @under(limit, u8(scene)))
  }

  longest
}

pub fn Leads.note(edit self, scene: u8, delay: Size) {
  @shortest_delays[scene] = min(delay, @shortest_delays[scene] else delay)
}
