// Play with the lag removed: a true machine gives the sound and the saves, and a fork that runs
// ahead of it gives the picture.
import ./console/buttons { Buttons }
import ./console/core { Core }
import ./console/counts { count_is_full }
import ./console/fork { Fork }
import ./console/machine { Frame, Machine, catch_up, scene_of }
import ./cost { Cost, count_frame }
import ./lag/lag { probe_moment, probe_recording }
import ./lag/meaning { are_probes_of, are_probes_of_now }
import ./lag/report { LagReport, Probe, is_shortest_delay, shortest_delay_of }
import ./lag/sampling { Sampling, default_horizon, schedule_of }
import ./leads { Leads, cap_for, scene_count }
import ./lookahead { Lookahead }
import ./route { Future }

pub type Session {
  // The true machine, which is played just as it would be without a session.
  pub readonly machine: Machine,

  // The true machine's byte at `scene_address`, or 0 if there's no address.
  pub readonly scene: u8,

  // The present scene's report and lead.
  pub readonly report: LagReport = LagReport {},
  pub readonly lead: Size = 0,

  // How far the latest picture is ahead of the true machine. It's less than the lead on the way
  // into a quicker scene.
  pub readonly frames_ahead: Size = 0,
  pub readonly cost: Cost = Cost {},
  pub readonly scene_address: u16?,

  // The limit that was last set, or else the one that the session started with.
  pub readonly max_lead: Size?,

  // By scene. The present scene's report is moved out to `report`, so its place here is unused.
  other_reports: [LagReport; scene_count],

  leads: Leads,
  ahead: Lookahead,

  // The buttons with which the fork can carry on. There are none if the picture isn't ahead, or if
  // measuring has changed a lead since.
  guess: Buttons? = none,
}
  claim @scene == scene_of(@machine, @scene_address) and @lead == @lead_of(@scene)
  claim every scene: u8 {
    is_lead_for(@lead_of(scene), @report_of(scene).probes, @leads.cap)
  }
  claim every scene: u8 {
    is_shortest_delay(@leads.shortest_delays[scene], @report_of(scene).probes)
  }
  claim every method { @scene_address == old @scene_address }
  claim every method except [set_max_lead] { @max_lead == old @max_lead }
  claim every method except [set_max_lead, advance] { @leads.cap == old @leads.cap }

  // The cap is the caller's limit, unless the picture is still beyond that.
  claim @leads.cap == @max_lead
    or (@max_lead is some(wanted) and wanted < @frames_ahead and @leads.cap == @frames_ahead)

  // No write goes unnoticed, so a resync leaves no trace of a wrong guess.
  claim @ahead.fork.tracks(@machine)

  // The fork is where the picture is said to be.
  claim if @frames_ahead > 0 {
    @ahead.fork.is_ahead_of(@machine, @machine.last_buttons, @frames_ahead)
  }

  // There's room for any scene's lead, so play never has to allocate.
  claim @ahead.room == @leads.longest_under(@max_lead) and @ahead.scene_address == @scene_address

  // A guess skips no reaction, and the frames that lead there have been noted.
  claim if @guess is some(buttons) {
    @frames_ahead > 0
      and buttons == @machine.last_buttons
      and future_of(self).allows(@frames_ahead)
      and @ahead.has_noted(future_of(self), @frames_ahead)
  }

// It isn't a method, since the package's callers could use that.
pub spec fn future_of(session: Session) -> Future {
  session.ahead.future(session.machine, session.leads)
}

// A lead never skips part of a reaction that was measured, and there's none without a reaction.
// It's as long as those rules and the cap allow, so it's either the cap or the shortest delay.
spec fn is_lead_for(lead: Size, probes: [Probe], cap: Size?) -> Bool {
  (every probe in probes {
    if probe.delay is some(delay) { lead <= delay }
  })
    and lead <= (cap else lead)
    and if probes.all(probe => probe.delay is none) {
      lead == 0
    } else {
      cap == lead or probes.any(probe => probe.delay == lead)
    }
}

// A scene's lead is 0 until it has a measured reaction. A change of buttons costs a frame for each
// frame of lead, and makes the picture skip as far, so a caller may want to limit it.
// `scene_address` is where the game keeps its mode.
pub fn Session.new(
  take machine: Machine,
  max_lead: Size? = none,
  scene_address: u16? = none,
) -> Session {
  claim identical(result.machine, old machine)
  claim result.max_lead == max_lead and result.leads.cap == max_lead
  claim result.scene_address == scene_address
  claim every scene: u8 { result.report_of(scene).probes.is_empty() }

  scene = scene_of(machine, scene_address)
  leads = Leads { cap: max_lead }
  ahead = Lookahead.of(machine, scene_address)
  other_reports = [LagReport {}; scene_count]

  // Without this step, the proof takes more than a minute.
  prove every at in 0..scene_count { other_reports[at].probes.is_empty() }
  Session { ahead, machine, scene, scene_address, max_lead, other_reports, leads }
}

// Replaces the limit on every scene's lead, without playing or measuring. Play follows it from the
// next frame, but the picture never goes back while the same buttons are held. So one that's too
// far ahead stands still until the true machine has caught up, or the buttons change.
pub fn Session.set_max_lead(edit self, max_lead: Size?) {
  claim @max_lead == max_lead and @leads.cap == max_lead
  claim every scene: u8 {
    @report_of(scene) == (old self).report_of(scene)
      and is_lead_for(@lead_of(scene), @report_of(scene).probes, max_lead)
  }

  claim identical(@machine, old @machine) and @frame() == (old self).frame()
  claim @frames_ahead == old @frames_ahead and @cost == old @cost and @guess == old @guess
  claim Core.run_frame_on never called and Core.run_frame never called
  claim never panics
  claim terminates

  (@max_lead, @leads.cap) = (max_lead, max_lead)
  @lead = @leads.get(@scene)
  @ahead.make_room_for(@leads.longest_under(max_lead))
}

// The scenes that have probes, in rising order.
pub fn Session.measured_scenes(self) -> List<u8> {
  claim every scene: u8 { result.has(scene) == not @report_of(scene).probes.is_empty() }
  claim every at in 1..result.size { result[at - 1] < result[at] }

  List
    .filled_by(scene_count, scene => u8(scene))
    .filter(scene => not @report_of(scene).probes.is_empty())
}

pub fn Session.report_of(self, scene: u8) -> read LagReport {
  if scene == @scene { @report } else { @other_reports[scene] }
}

pub fn Session.lead_of(self, scene: u8) -> Size { @leads.get(scene) }

// Whether each scene's report is what it was, followed by those of these probes that are its own.
pub spec fn Session.has_added(self, earlier: Session, probes: [Probe]) -> Bool {
  every scene: u8 {
    @report_of(scene).probes
      == earlier.report_of(scene).probes + probes.filter(probe => probe.scene == scene)
  }
}

// Measures the lag in a recording of what a player might do from here, and sets each scene's lead
// by all that has been measured in it so far. The game itself stays where it is.
pub fn Session.measure(edit self, recording: [Buttons], sampling: Sampling = Sampling {}) {
  spec probes = probe_recording(old @machine, old @scene_address, recording, sampling)
  spec schedule = schedule_of(recording, sampling)

  claim never panics except [count_is_full]
  claim terminates
  claim identical(@machine, old @machine) and @has_added(old self, probes)
  claim are_probes_of(probes, @machine, @scene_address, recording, schedule, sampling.horizon)

  @add_probes(probe_recording(@machine, @scene_address, recording, sampling))
}

// Like `measure`, for just the present moment. It suits a scene that has no probes yet. It can
// overstate the delay of a game that doesn't read its buttons in every frame.
pub fn Session.measure_now(edit self, held: Buttons, horizon: Size = default_horizon) {
  spec earlier = old @report.probes

  claim identical(@machine, old @machine) and earlier.is_prefix_of(@report.probes)
  claim are_probes_of_now(@report.probes[earlier.size..], @machine, @scene_address, held, horizon)

  claim every other: u8 {
    other == @scene or @report_of(other) == (old self).report_of(other)
  }

  claim never panics except [count_is_full]
  claim terminates

  probes = probe_moment(@machine, @scene_address, held, horizon)

  // They're all the present scene's. Without these steps, the proof takes a long search.
  prove every probe in probes { probe.scene == @scene }
  prove every other: u8 {
    other == @scene or probes.filter(probe => probe.scene == other).is_empty()
  }

  prove probes.filter(probe => probe.scene == @scene) == probes
  @add_probes(probes)
}

// Files each probe under its scene. The tests also use this to give a session made-up delays.
internal fn Session.add_probes(edit self, take probes: List<Probe>) {
  claim identical(@machine, old @machine) and @has_added(old self, old probes)

  // Grouping copies the probes, which a game with one scene needn't pay for.
  if probes.all(probe => probe.scene == @scene) {
    @add_to_scene(@scene, probes)
  } else {
    var groups = probes.group_by(probe => probe.scene)
    for scene in 0..scene_count {
      invariant every other: u8 {
        earlier = (old self).report_of(other).probes
        own = probes.filter(probe => probe.scene == other)
        if other < scene {
          @report_of(other).probes == earlier + own
        } else {
          @report_of(other).probes == earlier and (groups.get(other) else []) == own
        }
      }

      if groups.swap_remove(u8(scene)) is some(group) { @add_to_scene(u8(scene), group) }
    }
  }
}

fn Session.add_to_scene(edit self, scene: u8, take probes: List<Probe>) {
  claim identical(@machine, old @machine)
  claim @report_of(scene).probes == (old self).report_of(scene).probes + old probes
  claim every other: u8 {
    other == scene or @report_of(other) == (old self).report_of(other)
  }

  earlier_lead = @leads.get(scene)

  // If the limit has just been lowered, the guess may rely on more of a delay than the lead does.
  relied_on = @leads.under(@frames_ahead, scene)
  if shortest_delay_of(probes) is some(delay) { @leads.note(scene, delay) }

  // So unless this scene's lead has changed, there's still the right amount of room.
  prove every other: u8 {
    other == scene or @leads.get(other) == (old @leads).get(other)
  }

  prove if @leads.get(scene) == earlier_lead {
    @leads.longest_under(@max_lead) == (old @leads).longest_under(@max_lead)
  }

  // Taking over the first list, which is usually the long one, saves holding it twice.
  edit report = if scene == @scene { @report } else { @other_reports[scene] }
  if report.probes.is_empty() { report.probes = probes } else { report.probes.append(probes) }
  if @leads.get(scene) != earlier_lead or @leads.under(none, scene) < relied_on {
    (@lead, @guess) = (@leads.get(@scene), none)
    @ahead.make_room_for(@leads.longest_under(@max_lead))
  }
}

// Plays one frame with these buttons held.
pub fn Session.advance(edit self, buttons: Buttons) {
  claim @machine.has_played(old @machine, buttons)
  claim @cost.emulated_frames - old @cost.emulated_frames
    == Machine.advance.calls.size + catch_up.calls.size + Fork.advance_noting.calls.size

  // The picture is just as far ahead as it may be, and a right guess keeps the frames that it
  // played.
  claim @frames_ahead == future_of(self).reach(@frames_ahead)
  claim @frames_ahead <= @lead and (@scene_address is not none or @frames_ahead == @lead)
  claim if old @guess == buttons {
    @frames_ahead >= old @frames_ahead - 1
      and @cost.emulated_frames == old @cost.emulated_frames + 2 + @frames_ahead - old @frames_ahead
  } else {
    @cost.emulated_frames == old @cost.emulated_frames + 1 + @frames_ahead
  }

  claim @cost.emulated_frames - old @cost.emulated_frames <= 1 + @frames_ahead

  // The cap is the caller's limit, unless the picture has stood still.
  claim @leads.cap == @max_lead
    or (old @guess == buttons and @frames_ahead == old @frames_ahead - 1)

  // No frame is run without being counted, and the other counts are true too.
  claim Core.run_frame_on.calls.size <= @cost.emulated_frames - old @cost.emulated_frames
  claim Core.run_frame never called
  claim @cost.displayed_frames == old @cost.displayed_frames + 1
  claim @cost.resyncs - old @cost.resyncs == Fork.resync.calls.size
  claim if @lead == 0 or old @guess == buttons {
    @cost.resyncs == old @cost.resyncs and @cost.pages_copied == old @cost.pages_copied
  } else {
    @cost.resyncs == old @cost.resyncs + 1
      and @cost.pages_copied == old @cost.pages_copied + (old @ahead.fork).pages_unlike(@machine)
  }

  claim never panics except [count_is_full]
  claim terminates

  claim every scene: u8 {
    (@lead_of(scene) == (old self).lead_of(scene) or @leads.cap != old @leads.cap)
      and @report_of(scene) == (old self).report_of(scene)
  }

  claim if @frames_ahead == 0 { @guess is none } else { @guess == buttons }
  claim never allocates

  // After a right guess, the fork keeps all but the first of the frames that it has played.
  is_right_guess = @guess == buttons
  kept: Size = if is_right_guess { @frames_ahead - 1 } else { 0 }
  @leads.cap = cap_for(@max_lead, kept)
  reach = if is_right_guess {
    @ahead.hand_over(edit @machine, kept, @leads)
  } else {
    @ahead.start_over(edit @machine, buttons, @leads, edit @cost)
  }

  @frames_ahead = @ahead.run_on(@machine, @leads, kept, reach)
  @guess = if @frames_ahead > 0 { buttons } else { none }
  count_frame(edit @cost, 1 + @frames_ahead - kept)

  scene = scene_of(@machine, @scene_address)
  switch_report(edit @report, edit @other_reports, from: @scene, to: scene)
  (@scene, @lead) = (scene, @leads.get(scene))
}

// Puts one scene's report back in its place, and moves the other's out.
inline fn switch_report(
  edit present: LagReport,
  edit others: [LagReport; scene_count],
  from: u8,
  to: u8,
) {
  if from == to { return }
  swap(edit present, edit others[from])
  swap(edit present, edit others[to])
}

// Returns the true machine's latest sound and save, with the picture from ahead.
pub fn Session.frame(self) -> Frame {
  frame = @machine.frame()
  if @frames_ahead == 0 { frame } else { Frame { ..frame, picture: @ahead.fork.picture() } }
}
