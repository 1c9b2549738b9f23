// The picture's reach, which is how far ahead the scenes let it be. Each scene on its way holds it
// back, so that it doesn't run on into a quicker one.
import ./console/buttons { Buttons }
import ./console/core { Core, after_frame, after_frames, right_guess }
import ./leads { Leads }

// What a game would go on to do with the same buttons held, and the leads of its scenes.
pub spec data Future { core: Core, buttons: Buttons, leads: Leads, address: u16? }

// The scene that the game is in after so many frames.
pub spec fn Future.scene_after(self, frames: Int) -> u8 {
  after_frames(@core, @buttons, frames).scene(@address)
}

pub spec fn Future.lead_after(self, frames: Int) -> Int { @leads.get(@scene_after(frames)) }

// The reach, by the present scene and those of so many more frames.
pub spec fn Future.reach(self, frames: Int) -> Int {
  claim every later in 0..=frames { result <= later + @lead_after(later) }
  claim frames < 0 or any later in 0..=frames { result == later + @lead_after(later) }
  claim if @address is none { result == @leads.get(0) }

  if frames <= 0 { @lead_after(0) } else { min(@reach(frames - 1), frames + @lead_after(frames)) }
}

// Whether the scenes on the way would let the picture be so far ahead, if there were no cap.
pub spec fn Future.allows(self, frames: Int) -> Bool {
  every later in 0..=frames { frames <= later + @leads.under(none, @scene_after(later)) }
}

pub spec fn Future.next(self) -> Future { Future { ..self, core: after_frame(@core, @buttons) } }

// Playing a frame brings each scene a frame closer.
proof fn comes_closer(future: Future, frames: Size) {
  claim every later in 0..=frames {
    future.next().scene_after(later) == future.scene_after(later + 1)
  }

  claim if future.allows(frames + 1) { future.next().allows(frames) }

  right_guess(future.core, future.buttons, frames)
  if frames > 0 { comes_closer(future, frames - 1) }
}

// So the picture can stay where it was, if the cap lets it.
pub proof fn stays_in_reach(future: Future, frames: Size) {
  require future.allows(frames + 1), (future.leads.cap else frames) >= frames
  claim frames <= future.next().reach(frames)

  comes_closer(future, frames)
}

// The scene after each frame that the fork is ahead by, with the nearest first. A game that's all
// one scene has nothing to run into, so its route is empty and takes no time.
pub type Route { scenes: List<u8> }

pub fn Route.new() -> Route { Route { scenes: [] } }

pub spec fn Route.has_room_for(self, frames: Int, address: u16?) -> Bool {
  if address is none { @scenes.is_empty() } else { frames <= @scenes.size }
}

// Whether it has the future's first frames.
pub spec fn Route.starts_with(self, future: Future, frames: Int) -> Bool {
  @has_room_for(frames, future.address)
    and (future.address is none
      or every at in 0..frames { @scenes[at] == future.scene_after(at + 1) })
}

// It keeps the scenes that it has.
pub fn Route.make_room_for(edit self, frames: Size, address: u16?) {
  if address is not none { @scenes.grow_to(frames, 0) }
}

// Notes the scene that the fork is in, when it's so many frames ahead.
pub fn Route.note(edit self, frames: Size, scene: u8, future: ProofOnly<Future>) {
  proved require @has_room_for(frames, future.address) and @starts_with(future, frames - 1)
  proved require frames > 0 and scene == future.scene_after(frames)

  claim @scenes.size == old @scenes.size and @starts_with(future, frames)

  if not @scenes.is_empty() { @scenes[frames - 1] = scene }
}

// Drops the frame that the true machine has just played, which leaves it in a scene with this lead,
// and so many frames behind the fork. Returns the reach that those allow.
pub fn Route.move_on(
  edit self,
  frames: Size,
  lead: Size,
  leads: Leads,
  earlier: ProofOnly<Future>,
) -> Size {
  proved require @starts_with(earlier, frames + 1)
  proved require lead == earlier.next().lead_after(0) and leads == earlier.leads

  claim @scenes.size == old @scenes.size and @starts_with(earlier.next(), frames)
  claim result == earlier.next().reach(frames)

  if @scenes.is_empty() { return lead }
  proof comes_closer(earlier, frames)

  // Usually it's all one scene, and counting finds that far sooner than the loop below.
  present = @scenes[0]
  if @scenes[..frames + 1].count(scene => scene != present) == 0 { return lead }
  var reach = lead
  for at in 0..frames {
    @scenes[at] = @scenes[at + 1]
    reach = min(reach, at + 1 + leads.get(@scenes[at]))
  }

  reach
}
