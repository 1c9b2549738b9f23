// How far ahead the picture may be. Each scene on its way holds it back, so that it doesn't run on
// into a quicker one.
import ./console/buttons { Buttons }
import ./console/core { Core, after_frame, after_frames, right_guess }
import ./leads { Leads }

// What a game would go on to do with the same buttons held, and the leads of its scenes.
pub spec data Future { core: Core, buttons: Buttons, leads: Leads, address: u16? }

// The lead of the scene that the game is in after so many frames.
pub spec fn Future.lead_after(self, frames: Int) -> Int {
  @leads.get(after_frames(@core, @buttons, frames).scene(@address))
}

// How far ahead the picture may be, by the present scene and those of so many more frames.
pub spec fn Future.limit(self, frames: Int) -> Int {
  claim every later in 0..=frames { result <= later + @lead_after(later) }
  claim frames < 0 or any later in 0..=frames { result == later + @lead_after(later) }
  claim if @address is none { result == @leads.get(0) }

  if frames <= 0 { @lead_after(0) } else { min(@limit(frames - 1), frames + @lead_after(frames)) }
}

pub spec fn Future.next(self) -> Future { Future { ..self, core: after_frame(@core, @buttons) } }

// Playing a frame brings each scene a frame closer, so the picture can stay where it was.
pub proof fn comes_closer(future: Future, frames: Size) {
  claim every later in 0..=frames {
    future.next().lead_after(later) == future.lead_after(later + 1)
  }

  claim future.next().limit(frames) >= future.limit(frames + 1) - 1

  right_guess(future.core, future.buttons, frames)
  if frames > 0 { comes_closer(future, frames - 1) }
}

// The scene's lead after each frame that the fork is ahead by, with the nearest first. A game
// that's all one scene has nothing to run into, so its route is empty and takes no time.
pub type Route { leads: List<Size> }

pub fn Route.new(leads: Leads, address: u16?) -> Route {
  claim result.is_sized_for(leads, address)

  Route { leads: List.filled(if address is none { 0 } else { leads.longest() }, Size(0)) }
}

pub spec fn Route.is_sized_for(self, leads: Leads, address: u16?) -> Bool {
  if address is none {
    @leads.is_empty()
  } else {
    every scene: u8 { leads.get(scene) <= @leads.size }
  }
}

// Whether it has the future's first frames.
pub spec fn Route.starts_with(self, future: Future, frames: Int) -> Bool {
  future.address is none
    or (frames <= @leads.size and every at in 0..frames { @leads[at] == future.lead_after(at + 1) })
}

// Notes the lead of the scene that the fork is in, when it's so many frames ahead.
pub fn Route.note(edit self, frames: Size, lead: Size, future: ProofOnly<Future>) {
  proved require @is_sized_for(future.leads, future.address) and @starts_with(future, frames - 1)
  proved require 0 < frames <= future.lead_after(0) and lead == future.lead_after(frames)

  claim @is_sized_for(future.leads, future.address) and @starts_with(future, frames)

  if not @leads.is_empty() { @leads[frames - 1] = lead }
}

// Drops the frame that the true machine has just played, which leaves it in a scene with this lead,
// and so many frames behind the fork. Returns how far ahead those let the picture be.
pub fn Route.move_on(edit self, frames: Size, lead: Size, earlier: ProofOnly<Future>) -> Size {
  proved require @is_sized_for(earlier.leads, earlier.address) and @starts_with(earlier, frames + 1)
  proved require lead == earlier.next().lead_after(0)

  claim @is_sized_for(earlier.leads, earlier.address) and @starts_with(earlier.next(), frames)
  claim result == earlier.next().limit(frames)

  if @leads.is_empty() { return lead }
  proof comes_closer(earlier, frames)
  var limit = lead
  for at in 0..frames {
    @leads[at] = @leads[at + 1]
    limit = min(limit, at + 1 + @leads[at])
  }

  limit
}
