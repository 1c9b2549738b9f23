// What a right probe is, in terms of the plain interpreter. The code that measures is proved to
// meet these definitions.
import ../console/buttons { Button, Buttons }
import ../console/core { Core, after_frame, after_frames, after_recording, right_guess }
import ../console/machine { Machine, core_of }
import ./report { Probe }

// A moment has a probe that changes each button, and then a tap of each.
pub const probes_per_moment = 2 * Button.all.size

// What's held in the one frame of a tap, given what was held before the moment and at it.
pub fn tap_buttons(previous: Buttons, held: Buttons, button: Button) -> Buttons {
  claim result.has(button) != previous.has(button)
  claim every other: Button { other == button or result.has(other) == held.has(other) }

  if held.has(button) == previous.has(button) { held.toggled(button) } else { held }
}

// What the plain interpreter would show next, after `earlier` other pictures with these buttons.
pub spec fn picture_after(core: Core, held: Buttons, earlier: Int) -> [u8] {
  after_frames(core, held, earlier + 1).picture()
}

// How many of the next frames, up to a limit, are played before the game has left the core's scene.
// So the frame that leaves is the last one that's counted.
pub spec fn frames_in_scene(core: Core, address: u16?, held: Buttons, limit: Int) -> Int {
  claim if limit > 0 { 0 < result <= limit } else { result == 0 }
  claim every done in 0..result {
    after_frames(core, held, done).scene(address) == core.scene(address)
  }

  claim result >= limit or after_frames(core, held, result).scene(address) != core.scene(address)

  if limit <= 0 { return 0 }
  earlier = frames_in_scene(core, address, held, limit - 1)
  earlier + Int(after_frames(core, held, earlier).scene(address) == core.scene(address))
}

// Whether it's the number of pictures that are the same with either set of buttons.
pub spec fn is_delay(
  delay: Size?,
  core: Core,
  held: Buttons,
  changed: Buttons,
  horizon: Int,
) -> Bool {
  opaque
  (every same in 0..(delay else horizon) {
    picture_after(core, changed, same) == picture_after(core, held, same)
  })
    and if delay is some(first) {
      first < horizon and picture_after(core, changed, first) != picture_after(core, held, first)
    }
}

// Whether it's the delay of changing the button from what it is in `kept`. Pictures are compared
// until the future that keeps those buttons has left the scene.
pub spec fn is_change_delay(
  delay: Size?,
  core: Core,
  address: u16?,
  kept: Buttons,
  button: Button,
  horizon: Size,
) -> Bool {
  is_delay(delay, core, kept, kept.toggled(button), frames_in_scene(core, address, kept, horizon))
}

// Whether it's the delay of changing the button back, after one frame with these buttons. That
// frame may leave the scene too.
pub spec fn is_tap_delay(
  delay: Size?,
  core: Core,
  address: u16?,
  tapped: Buttons,
  button: Button,
  horizon: Size,
) -> Bool {
  compared = frames_in_scene(core, address, tapped, horizon + 1) - 1
  is_delay(delay, after_frame(core, tapped), tapped, tapped.toggled(button), compared)
}

// What was held in the frame before this one of the recording.
pub spec fn buttons_before(start: Machine, recording: [Buttons], played: Int) -> Buttons {
  recording.get(played - 1) else start.last_buttons
}

// Whether this is what a sample moment's probe of that number shows, after so many frames of the
// recording.
pub spec fn is_right(
  probe: Probe,
  number: Int,
  start: Machine,
  address: u16?,
  recording: [Buttons],
  played: Int,
  horizon: Size,
) -> Bool {
  opaque
  held = recording.get(played) else return false
  previous = buttons_before(start, recording, played)
  core = after_recording(core_of(start), recording, played)
  is_labeled(probe, number, start.frames_played + played, previous)
    and is_found_in(probe, core, address, previous, held, horizon)
}

// Whether it says which experiment has that number, at a moment that follows `previous`.
pub spec fn is_labeled(probe: Probe, number: Int, frame: Int, previous: Buttons) -> Bool {
  probe.button == Button.all[number % Button.all.size]
    and probe.is_tap == (number >= Button.all.size)
    and if probe.is_tap {
      probe.frame == frame + 1 and probe.is_release == not previous.has(probe.button)
    } else {
      probe.frame == frame and probe.is_release == previous.has(probe.button)
    }
}

// Whether it has the right scene and delay, where `core` is the state at the sample moment.
pub spec fn is_found_in(
  probe: Probe,
  core: Core,
  address: u16?,
  previous: Buttons,
  held: Buttons,
  horizon: Size,
) -> Bool {
  tapped = tap_buttons(previous, held, probe.button)
  probe.scene == core.scene(address)
    and if probe.is_tap {
      is_tap_delay(probe.delay, core, address, tapped, probe.button, horizon)
    } else {
      is_change_delay(
        probe.delay,
        core,
        address,
        tapped.toggled(probe.button),
        probe.button,
        horizon,
      )
    }
}

// Whether these are right for each probe in turn, at each sample moment in turn.
pub spec fn are_right(
  probes: [Probe],
  start: Machine,
  address: u16?,
  recording: [Buttons],
  schedule: [Size],
  horizon: Size,
) -> Bool {
  every at, probe in probes {
    schedule.get(at / probes_per_moment) is some(played)
      and is_right(probe, at % probes_per_moment, start, address, recording, played, horizon)
  }
}

// Whether these are right, and none is missing.
pub spec fn are_probes_of(
  probes: [Probe],
  start: Machine,
  address: u16?,
  recording: [Buttons],
  schedule: [Size],
  horizon: Size,
) -> Bool {
  probes.size == schedule.size * probes_per_moment
    and are_right(probes, start, address, recording, schedule, horizon)
}

// The same for just the present moment. That's like a recording of one frame, whose schedule has
// one moment, with none of the recording played before it.
pub spec fn are_probes_of_now(
  probes: [Probe],
  machine: Machine,
  address: u16?,
  held: Buttons,
  horizon: Size,
) -> Bool {
  are_probes_of(probes, machine, address, recording: [held], schedule: [0], horizon: horizon)
}

// A lower limit only cuts the count short.
pub proof fn cut_short(core: Core, address: u16?, held: Buttons, limit: Size, longer: Int) {
  require limit <= longer
  claim frames_in_scene(core, address, held, limit)
    == min(limit, frames_in_scene(core, address, held, longer))
}

// After a frame that stays in the scene, the count is one less.
pub proof fn one_frame_on(core: Core, address: u16?, held: Buttons, limit: Size) {
  spec next = after_frame(core, held)

  claim if next.scene(address) == core.scene(address) {
    frames_in_scene(next, address, held, limit)
      == frames_in_scene(core, address, held, limit + 1) - 1
  }

  if limit > 0 {
    one_frame_on(core, address, held, limit - 1)
    right_guess(core, held, frames_in_scene(next, address, held, limit - 1))
  }
}
