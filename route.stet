// How far ahead the picture may be. Each scene on its way holds it back, so that it doesn't run on
// into a quicker one.
import ./console/buttons { Buttons }
import ./console/core { Core, after_frames }
import ./leads { Leads }

// The lead of the scene that the game is in, once it has held these buttons for so many frames.
pub spec fn lead_after(
  core: Core,
  buttons: Buttons,
  frames: Int,
  leads: Leads,
  address: u16?,
) -> Int {
  leads.get(after_frames(core, buttons, frames).scene(address))
}

// Whether the picture may be so many frames ahead. Where `later` is 0, that's the present scene.
pub spec fn is_allowed(
  core: Core,
  buttons: Buttons,
  frames: Int,
  leads: Leads,
  address: u16?,
) -> Bool {
  every later in 0..frames {
    frames <= later + lead_after(core, buttons, later, leads, address)
  }
}

// The scene's lead after each frame that the fork is ahead by, with the nearest first. A game
// that's all one scene has nothing to run into, so its route is empty and takes no time.
pub type Route { leads: List<Size> }

pub fn Route.new(leads: Leads, address: u16?) -> Route {
  claim result.is_sized_for(leads, address)

  Route { leads: List.filled(if address is none { 0 } else { leads.longest() }, Size(0)) }
}

pub spec fn Route.is_sized_for(self, leads: Leads, address: u16?) -> Bool {
  if address is none {
    @leads.is_empty()
  } else {
    every scene: u8 { leads.get(scene) <= @leads.size }
  }
}

// Whether it has the first frames that the core would play with these buttons.
pub spec fn Route.starts_with(
  self,
  core: Core,
  buttons: Buttons,
  frames: Int,
  leads: Leads,
  address: u16?,
) -> Bool {
  every at in 0..min(frames, @leads.size) {
    @leads[at] == lead_after(core, buttons, at + 1, leads, address)
  }
}

// Notes the lead of the scene that the fork is in, when it's so many frames ahead.
pub fn Route.note(edit self, frames: Size, lead: Size) {
  proved require frames > 0 and (@leads.is_empty() or frames <= @leads.size)

  if not @leads.is_empty() { @leads[frames - 1] = lead }
}

// Drops the frame that the true machine has just played, which leaves it in a scene with this lead
// and so many frames behind the fork. Returns how far ahead the picture may be, as far as that
// goes.
pub fn Route.move_on(edit self, frames: Size, lead: Size) -> Size {
  proved require @leads.is_empty() or frames < @leads.size

  if @leads.is_empty() { return lead }
  var limit = lead
  for at in 0..frames {
    @leads[at] = @leads[at + 1]
    limit = min(limit, at + 1 + @leads[at])
  }

  limit
}
