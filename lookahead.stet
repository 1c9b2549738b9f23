// The fork that runs ahead of the true machine, and what it has noted of the frames between them.
// In each frame a session calls either `hand_over` or `start_over`, and then `run_on`.
import ./console/buttons { Buttons }
import ./console/core { Core, right_guess }
import ./console/fork { Fork }
import ./console/journal { Journal, first_is_next }
import ./console/machine { Machine, catch_up, core_of, scene_of }
import ./cost { Cost, count_resync }
import ./leads { Leads }
import ./route { Future, Route, stays_in_reach }

pub type Lookahead {
  pub readonly fork: Fork,
  pub readonly scene_address: u16?,

  // What each of those frames did, and the scene that it ended in.
  journal: Journal = Journal.new(0),
  route: Route = Route.new(),

  // How many frames they have room for.
  pub readonly room: Size = 0,
}
  claim @journal.is_sized_for(@room) and @route.has_room_for(@room, @scene_address)
  claim every method { @scene_address == old @scene_address }
  claim every method except [make_room_for] { @room == old @room }

pub fn Lookahead.of(machine: Machine, scene_address: u16?) -> Lookahead {
  Lookahead { fork: Fork.of(machine), scene_address }
}

// What the machine would go on to do, if its latest buttons were held.
pub spec fn Lookahead.future(self, machine: Machine, leads: Leads) -> Future {
  Future { core: core_of(machine), buttons: machine.last_buttons, leads, address: @scene_address }
}

// Whether the journal and the route have the future's first frames.
pub spec fn Lookahead.has_noted(self, future: Future, frames: Int) -> Bool {
  @journal.ends_with(future.core, future.buttons, frames) and @route.starts_with(future, frames)
}

// A guess survives this. The route keeps its scenes, and the true machine simply runs any frame
// that a new journal doesn't have.
pub fn Lookahead.make_room_for(edit self, frames: Size) {
  claim @room == frames and identical(@fork, old @fork)
  claim every future: Future, count: Size {
    if future.address == @scene_address and (old self).has_noted(future, count) {
      @has_noted(future, count)
    }
  }

  if frames == @room { return }
  @journal = Journal.new(frames)
  @route.make_room_for(frames, @scene_address)
  @room = frames
}

// Plays the true machine's frame after a right guess. The fork has already played that frame, and
// `kept` more. Returns the reach, as far as those frames tell.
pub fn Lookahead.hand_over(edit self, edit machine: Machine, kept: Size, leads: Leads) -> Size {
  spec earlier = (old self).future(old machine, leads)
  proved require @fork.tracks(machine) and @has_noted(earlier, kept + 1)
  proved require @fork.is_ahead_of(machine, machine.last_buttons, kept + 1)
  proved require earlier.allows(kept + 1) and (leads.cap else kept) >= kept
  proved require Size.of(kept + 1) is not none

  claim machine.has_played(old machine, earlier.buttons)
  claim @fork.tracks(machine) and @fork.is_ahead_of(machine, earlier.buttons, kept)
  claim @has_noted(@future(machine, leads), kept)
  claim kept <= result and result == @future(machine, leads).reach(kept)

  buttons = machine.last_buttons
  proof first_is_next(@journal, core_of(machine), buttons, kept + 1)
  proof right_guess(core_of(machine), buttons, kept)
  proof stays_in_reach(earlier, kept)
  catch_up(edit machine, @journal, kept + 1, buttons)
  @fork.note_frame(machine)
  lead = leads.get(scene_of(machine, @scene_address))
  @route.move_on(kept, lead, leads, proof_only(earlier))
}

// Plays the true machine's frame after a wrong guess, or none. Returns its scene's lead, and brings
// the fork back to it unless that's 0.
pub fn Lookahead.start_over(
  edit self,
  edit machine: Machine,
  buttons: Buttons,
  leads: Leads,
  edit cost: Cost,
) -> Size {
  proved require @fork.tracks(machine)

  claim machine.has_played(old machine, buttons)
  claim result == leads.get(scene_of(machine, @scene_address))
  claim @fork.tracks(machine) and (result == 0 or @fork.is_ahead_of(machine, buttons, 0))
  claim Fork.resync.calls.size == Int(result > 0)
  claim cost.displayed_frames == old cost.displayed_frames
    and cost.emulated_frames == old cost.emulated_frames
    and cost.resyncs == old cost.resyncs + Int(result > 0)
    and cost.pages_copied
      == old cost.pages_copied + if result > 0 { (old @fork).pages_unlike(machine) } else { 0 }

  machine.advance(buttons)
  @fork.note_frame(machine)
  lead = leads.get(scene_of(machine, @scene_address))
  if lead > 0 { count_resync(edit cost, @fork.resync(machine)) }
  lead
}

// Runs the fork on from `kept` frames ahead until it's at the picture's reach, and returns that.
pub fn Lookahead.run_on(
  edit self,
  machine: Machine,
  leads: Leads,
  kept: Size,
  reach_so_far: Size,
) -> Size {
  spec future = (old self).future(machine, leads)
  proved require kept <= reach_so_far and reach_so_far == future.reach(kept)
  proved require kept == reach_so_far or reach_so_far <= @room
  proved require @fork.tracks(machine) and @has_noted(future, kept)
  proved require reach_so_far == 0 or @fork.is_ahead_of(machine, future.buttons, kept)

  claim kept <= result <= reach_so_far and result == future.reach(result)
  claim @fork.tracks(machine) and @has_noted(future, result)
  claim result == 0 or @fork.is_ahead_of(machine, future.buttons, result)
  claim Fork.advance_noting.calls.size == result - kept
  claim Core.run_frame_on.calls.size <= result - kept
  claim terminates

  // A scene only holds the picture back beyond its own frame, so the fork never goes too far.
  var frames = kept, reach = reach_so_far
  while frames < reach {
    invariant kept <= frames <= reach <= reach_so_far and reach == future.reach(frames)
    invariant @fork.tracks(machine)
      and (reach == 0 or @fork.is_ahead_of(machine, future.buttons, frames))
    decreases reach - frames

    @fork.advance_noting(machine.last_buttons, edit @journal)
    frames += 1
    scene = @fork.scene(@scene_address)
    @route.note(frames, scene, proof_only(future))
    reach = min(reach, frames + leads.get(scene))
  }

  frames
}
