// Rules about several calls. This file is only here for its claims, and users can't import it.
import ./console/core { after_frames }
import ./console/machine { core_of }
import ./lag/lag { probe_recording }
import ./lag/meaning {
  cut_short, frames_in_scene, one_frame_on, is_change_delay, is_tap_delay, picture_after,
  tap_buttons,
}
import ./lag/sampling { schedule_of }
import ./session { future_of }
import ./runahead { Button, Buttons, Machine, Probe, Sampling, Session }

// Whatever a session has guessed so far, its next frame has the state, sound and save of ordinary
// play.
pub fn plays_as_usual(take session: Session, buttons: Buttons) -> Bool {
  claim result

  var ordinary = copy session.machine
  ordinary.advance(buttons)
  session.advance(buttons)
  session.machine == ordinary
    and session.frame().sound == ordinary.frame().sound
    and session.frame().save == ordinary.frame().save
}

// Its picture is the one that ordinary play would show after `frames_ahead` frames, with the same
// buttons held.
pub fn shows_the_future(take session: Session, buttons: Buttons) -> Bool {
  claim result

  session.advance(buttons)
  var ordinary = copy session.machine
  for done in 0..session.frames_ahead {
    invariant identical(core_of(ordinary), after_frames(core_of(session.machine), buttons, done))

    ordinary.advance(buttons)
  }

  session.frame().picture == ordinary.frame().picture
}

// The picture is no further ahead than the present scene's lead, nor than N plus the lead of the
// scene that ordinary play is in after N more frames. One of those is just how far it is.
pub fn goes_as_far_as_it_may(take session: Session, buttons: Buttons) -> Bool {
  claim result

  session.advance(buttons)
  spec future = future_of(session)
  var ordinary = copy session.machine, reach: Int = session.lead
  for done in 0..session.lead {
    invariant identical(core_of(ordinary), after_frames(future.core, buttons, done))
    invariant reach == future.reach(done)

    ordinary.advance(buttons)
    reach = min(reach, done + 1 + session.lead_of(scene_on(ordinary, session.scene_address)))
  }

  session.scene == scene_on(session.machine, session.scene_address)
    and session.lead == session.lead_of(session.scene)
    and session.frames_ahead == reach
}

// Where a session has just measured, no button changes any of the pictures that its lead skips, as
// far as the horizon and the end of the scene.
pub fn skips_no_reaction(
  take session: Session,
  held: Buttons,
  button: Button,
  horizon: Size,
) -> Bool {
  claim result

  spec at = session.report.probes.size + Int(button)
  session.measure_now(held, horizon)
  kept = tap_buttons(session.machine.last_buttons, held, button).toggled(button)
  prove is_change_delay(
    session.report.probes[at].delay,
    core_of(session.machine),
    session.scene_address,
    kept,
    button,
    horizon,
  )
  prove session.lead <= (session.report.probes[at].delay else session.lead)
  proof cut_short(
    core_of(session.machine),
    session.scene_address,
    kept,
    min(session.lead, horizon),
    horizon,
  )
  look_alike(session, session.machine, kept, kept.toggled(button), min(session.lead, horizon))
}

// The same goes for the opposite change: pressing a button that was up and letting it go in the
// next frame, or letting go of one that was down and pressing it again.
pub fn skips_no_reaction_to_a_tap(
  take session: Session,
  held: Buttons,
  button: Button,
  horizon: Size,
) -> Bool {
  claim result

  spec at = session.report.probes.size + Button.all.size + Int(button)
  session.measure_now(held, horizon)
  var ordinary = copy session.machine, tapped = held
  if held.has(button) == ordinary.last_buttons.has(button) { tapped = held.toggled(button) }
  prove is_tap_delay(
    session.report.probes[at].delay,
    core_of(ordinary),
    session.scene_address,
    tapped,
    button,
    horizon,
  )
  prove session.lead <= (session.report.probes[at].delay else session.lead)
  proof one_frame_on(core_of(ordinary), session.scene_address, tapped, horizon)
  ordinary.advance(tapped)
  proof cut_short(
    core_of(ordinary),
    session.scene_address,
    tapped,
    min(session.lead, horizon),
    horizon,
  )
  look_alike(session, ordinary, tapped, tapped.toggled(button), min(session.lead, horizon))
}

// Whether ordinary play shows the same pictures with either set of buttons, for so many frames or
// until `held` has taken the game out of the session's scene.
fn look_alike(
  session: Session,
  machine: Machine,
  held: Buttons,
  changed: Buttons,
  frames: Size,
) -> Bool {
  spec core = core_of(machine)
  spec compared = if core.scene(session.scene_address) == session.scene {
    frames_in_scene(core, session.scene_address, held, frames)
  } else {
    0
  }

  claim result == every done in 0..compared {
    picture_after(core, changed, done) == picture_after(core, held, done)
  }

  var steady = copy machine, disturbed = copy machine
  for done in 0..frames {
    invariant identical(core_of(steady), after_frames(core, held, done))
      and identical(core_of(disturbed), after_frames(core, changed, done))
    invariant done <= compared and every same in 0..done {
      picture_after(core, changed, same) == picture_after(core, held, same)
    }

    if scene_on(steady, session.scene_address) != session.scene { break }
    steady.advance(held)
    disturbed.advance(changed)

    // These are the two pictures that the claim compares next.
    prove steady.frame().picture == picture_after(core, held, done)
      and disturbed.frame().picture == picture_after(core, changed, done)
    if steady.frame().picture != disturbed.frame().picture { return false }
  }

  true
}

// The scene, as a caller would read it from ordinary play.
fn scene_on(machine: Machine, scene_address: u16?) -> u8 {
  if scene_address is some(address) { machine.memory()[address] } else { 0 }
}

// Measuring samples each of the interval's moments, each change of buttons unless that's switched
// off, and nothing else. Each moment is later than the one before it, so none is sampled twice.
pub fn samples_once(
  machine: Machine,
  address: u16?,
  recording: [Buttons],
  sampling: Sampling,
  played: Int,
) -> Bool {
  claim result

  probes = probe_recording(machine, address, recording, sampling)
  moments = List.filled_by(probes.size / 16, at => probes[16 * at].frame - machine.frames_played)
  spec schedule = schedule_of(recording, sampling)
  prove moments.size == schedule.size
  prove every at, moment in schedule { moments[at] == moment }
  is_regular = 0 <= played < recording.size and played % sampling.interval == 0
  is_change = 0 < played < recording.size and recording[played] != recording[played - 1]
  probes.size == 16 * moments.size
    and moments.has(played) == (is_regular or (sampling.at_changes and is_change))
    and every at in 1..moments.size { moments[at - 1] < moments[at] }
}

// Whichever way a button can change, each sample moment tries that exactly once. All of the
// moment's probes are of one scene, whose report gets them.
pub fn tries_once(
  take session: Session,
  recording: [Buttons],
  sampling: Sampling,
  moment: Size,
  button: Button,
  is_release: Bool,
) -> Bool {
  require moment < schedule_of(recording, sampling).size

  claim result

  earlier = copy session
  session.measure(recording, sampling)
  found = probe_recording(earlier.machine, earlier.scene_address, recording, sampling)
  probes = found.chunk(moment, 2 * Button.all.size)
  scene = probes[0].scene
  prove every number, probe in probes {
    probe.scene == scene and probe.button == Button.all[number % Button.all.size]
  }

  prove every number in 0..Button.all.size {
    probes[number].is_release != probes[Button.all.size + number].is_release
  }

  probes.count(probe => probe.button == button and probe.is_release == is_release) == 1
    and probes.all(probe => probe.scene == scene)
    and has_filed(session, earlier, found, scene)
}

// Whether the scene's report is what it was, followed by those of the probes that are its own.
fn has_filed(session: Session, earlier: Session, found: [Probe], scene: u8) -> Bool {
  claim result or not session.has_added(earlier, found)

  session.report_of(scene).probes
    == earlier.report_of(scene).probes + found.filter(probe => probe.scene == scene)
}

// Returns how many frames are emulated to display one whose buttons are the same as the last one's,
// in a game that's all one scene.
pub fn cost_of_holding(take session: Session, buttons: Buttons) -> Int {
  require session.scene_address is none

  // A picture that's beyond a lowered limit may stand still, which only costs one.
  spec is_beyond_limit =
    old session.frames_ahead > (old session.max_lead else old session.frames_ahead)

  claim result == (if old session.lead == 0 { 1 } else { 2 }) or (is_beyond_limit and result == 1)

  session.advance(buttons)
  before = session.cost.emulated_frames
  session.advance(buttons)
  session.cost.emulated_frames - before
}

// In any game, such a frame's picture is never of an earlier frame than the last one's, and it
// costs at most two unless its picture is further ahead. That holds whatever limits are set between
// the two.
pub fn holds_steadily(take session: Session, buttons: Buttons, limits: [Size?]) -> Bool {
  claim result

  session.advance(buttons)
  (before, was_ahead) = (session.cost.emulated_frames, session.frames_ahead)
  shown = session.machine.frames_played + was_ahead
  for limit in limits { session.set_max_lead(limit) }
  session.advance(buttons)
  session.machine.frames_played + session.frames_ahead >= shown
    and (session.cost.emulated_frames - before <= 2 or session.frames_ahead > was_ahead)
}

// After a frame, each lead is what setting the limit again would make it. The one exception is a
// picture that's still beyond the limit, and then the buttons are the same and it has stood still.
pub fn follows_the_limit(take session: Session, buttons: Buttons, scene: u8) -> Bool {
  claim result

  (was_held, was_ahead) = (session.machine.last_buttons, session.frames_ahead)
  session.advance(buttons)
  if session.max_lead is some(limit) and session.frames_ahead > limit {
    return buttons == was_held and session.frames_ahead == was_ahead - 1
  }

  lead = session.lead_of(scene)
  session.set_max_lead(session.max_lead)
  session.lead_of(scene) == lead
}

// Whatever the limit, no lead skips a reaction that was measured, and there's none without one.
pub fn no_limit_skips_a_reaction(take session: Session, limit: Size?, scene: u8) -> Bool {
  claim result

  session.set_max_lead(limit)
  lead = session.lead_of(scene)
  probes = session.report_of(scene).probes
  probes.all(probe => lead <= (probe.delay else lead))
    and (lead == 0 or probes.any(probe => probe.delay is not none))
}
