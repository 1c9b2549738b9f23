// Probes one sample moment, by playing its futures and comparing their pictures.
import ../console/buttons { Button, Buttons }
import ../console/core { Core, after_frame, after_frames, right_guess }
import ../console/fork { Fork, Snapshot }
import ../console/machine { Machine }
import ../console/memory { screen_size }
import ./meaning {
  cut_short, frames_in_scene, is_change_delay, is_delay, is_found_in, is_labeled, is_tap_delay,
  picture_after, probes_per_moment, tap_buttons,
}
import ./report { Probe }
import ./sampling { default_horizon }

// The state before a frame, and the buttons that are held in it and in the frame before.
pub data SampleMoment {
  state: Snapshot = Snapshot.new(),
  frame: Size = 0,
  held: Buttons = Buttons {},
  previous: Buttons = Buttons {},
}

// It's kept from one moment to the next, so that its engines don't have to learn the game again.
pub type Prober {
  fork: Fork,
  tapper: Fork,
  undisturbed: List<u8> = [],
  pub readonly probes: List<Probe> = [],
}

pub spec fn Prober.tracks(self, start: Machine) -> Bool {
  @fork.tracks(start) and @tapper.tracks(start)
}

pub spec fn Prober.has_probed(
  self,
  start: Machine,
  address: u16?,
  moment: SampleMoment,
  horizon: Size,
) -> Bool {
  @tracks(start)
    and @probes.size == probes_per_moment
    and every number, probe in @probes { is_of(probe, number, start, address, moment, horizon) }
}

// Whether this is what the probe of that number shows, in the state that the moment holds.
spec fn is_of(
  probe: Probe,
  number: Int,
  start: Machine,
  address: u16?,
  moment: SampleMoment,
  horizon: Size,
) -> Bool {
  opaque
  is_labeled(probe, number, moment.frame, moment.previous) and every core: Core {
    if moment.state.holds(start, core) {
      is_found_in(probe, core, address, moment.previous, moment.held, horizon)
    }
  }
}

// Making room here, and not on each thread as it goes, leaves less memory in use.
pub fn Prober.of(machine: Machine) -> Prober {
  var prober = Prober { fork: Fork.of(machine), tapper: Fork.of(machine) }
  prober.undisturbed.reserve((default_horizon + 1) * screen_size)
  prober.probes.reserve(probes_per_moment)
  prober
}

// Probes each button, by comparing a future in which it changes with one in which nothing does. So
// whatever moves by itself is in both, and isn't mistaken for a reaction.
pub fn Prober.probe(edit self, start: Machine, address: u16?, moment: SampleMoment, horizon: Size) {
  proved require @tracks(start) and Size.of(moment.frame + 1) is not none

  claim @has_probed(start, address, moment, horizon)

  SampleMoment { state, frame, held, previous } = moment
  var taps = List<Probe>()
  @probes.clear()
  @fork.load(start, state)
  scene = @fork.scene(address)

  // A tap's horizon starts a frame later.
  held_stay = film(edit @fork, address, held, horizon + 1, edit @undisturbed)
  for done, button in Button.all {
    invariant @tracks(start) and @probes.size == done and taps.size == done
    invariant every at, probe in @probes { is_of(probe, at, start, address, moment, horizon) }
    invariant every at, tap in taps {
      is_of(tap, Button.all.size + at, start, address, moment, horizon)
    }

    @fork.load(start, state)
    @tapper.load(start, state)
    (delay, tap_delay) = first_differences(
      edit @fork,
      edit @tapper,
      address,
      previous,
      held,
      button,
      @undisturbed,
      held_stay,
      horizon,
    )
    was_down = previous.has(button)
    @probes.push(Probe { frame, button, is_release: was_down, delay, scene })
    taps.push(Probe {
      frame: frame + 1,
      button,
      is_release: not was_down,
      delay: tap_delay,
      is_tap: true,
      scene,
    })
  }

  @probes.append(taps)
}

// Whether these are the pictures that the core would show next, one after another.
spec fn is_film_of(pictures: [u8], core: Core, held: Buttons) -> Bool {
  every at in 0..pictures.size / screen_size {
    pictures.chunk(at, screen_size) == picture_after(core, held, at)
  }
}

// Returns how many of the frames were played before the game had left its scene.
fn film(
  edit fork: Fork,
  address: u16?,
  held: Buttons,
  frames: Int,
  edit pictures: List<u8>,
) -> Int {
  proved require frames >= 0

  claim pictures.size == frames * screen_size and fork.tracks_all_of(old fork)
  claim every core: Core {
    if (old fork).is_at(core) {
      is_film_of(pictures, core, held) and result == frames_in_scene(core, address, held, frames)
    }
  }

  scene = fork.scene(address)
  var stay = 0
  pictures.clear()
  for done in 0..frames {
    invariant pictures.size == done * screen_size and fork.tracks_all_of(old fork)
    invariant every core: Core {
      if (old fork).is_at(core) {
        fork.is_at(after_frames(core, held, done))
          and is_film_of(pictures, core, held)
          and stay == frames_in_scene(core, address, held, done)
      }
    }

    if stay == done and fork.scene(address) == scene { stay += 1 }
    fork.advance(held)
    pictures.extend(fork.picture())
  }

  stay
}

// Returns the delays of a button's change and of its tap, from forks that are both at the moment.
// A future's stay is how many of its frames are played before it has left the moment's scene.
//
// They run side by side, since keeping a tap's buttons is a future that's played anyway: usually
// the change's, or else the undisturbed one. Playing it again would take half as long again.
fn first_differences(
  edit fork: Fork,
  edit tapper: Fork,
  address: u16?,
  previous: Buttons,
  held: Buttons,
  button: Button,
  undisturbed: [u8],
  held_stay: Int,
  horizon: Size,
) -> (Size?, Size?) {
  proved require undisturbed.size == (horizon + 1) * screen_size

  claim fork.tracks_all_of(old fork) and tapper.tracks_all_of(old tapper)
  claim every core: Core {
    tapped = tap_buttons(previous, held, button)
    if (old fork).is_at(core)
        and (old tapper).is_at(core)
        and is_film_of(undisturbed, core, held)
        and held_stay == frames_in_scene(core, address, held, horizon + 1) {
      is_change_delay(result.0, core, address, tapped.toggled(button), button, horizon)
        and is_tap_delay(result.1, core, address, tapped, button, horizon)
    }
  }

  (changed, tapped) = (held.toggled(button), tap_buttons(previous, held, button))
  back = tapped.toggled(button)
  prove back.toggled(button) == tapped and changed.toggled(button) == held by bits
  prove if tapped == held { back == changed } else { tapped == changed and back == held }
  scene = fork.scene(address)
  var delay: Size? = none, tap_delay: Size? = none, changed_stay = 1
  fork.advance(changed)
  tapper.advance(tapped)
  for same in 0..horizon {
    invariant every core: Core {
      if (old fork).is_at(core) {
        fork.is_at(after_frames(core, changed, same + 1))
          and changed_stay == min(same + 1, frames_in_scene(core, address, changed, horizon + 1))
      }
    }

    invariant every core: Core {
      if (old tapper).is_at(core)
          and tap_delay is none
          and same < if tapped == held { held_stay } else { changed_stay } {
        tapper.is_at(after_frames(after_frame(core, tapped), back, same))
      }
    }

    invariant every core: Core {
      if (old fork).is_at(core)
          and (old tapper).is_at(core)
          and is_film_of(undisturbed, core, held)
          and held_stay == frames_in_scene(core, address, held, horizon + 1) {
        is_delay(
          delay,
          core,
          back,
          tapped,
          min(same, frames_in_scene(core, address, back, horizon + 1)),
        )
          and is_delay(
            tap_delay,
            after_frame(core, tapped),
            tapped,
            back,
            min(same, frames_in_scene(core, address, tapped, horizon + 1) - 1),
          )
      }
    }

    if changed_stay == same + 1 and fork.scene(address) == scene { changed_stay += 1 }
    prove every core: Core {
      if (old fork).is_at(core) {
        changed_stay == min(same + 2, frames_in_scene(core, address, changed, horizon + 1))
      }
    }

    // If the recording changes the button here too, it's the fork that keeps it as it was.
    (kept_stay, tapped_stay) = if tapped == held {
      (changed_stay, held_stay)
    } else {
      (held_stay, changed_stay)
    }

    if delay is none
        and same < kept_stay
        and fork.picture() != undisturbed.chunk(same, screen_size) {
      delay = same
    }

    is_tapping = tap_delay is none and same + 1 < tapped_stay
    if not is_tapping and (delay is not none or same + 1 >= kept_stay) { break }
    fork.advance(changed)
    if is_tapping {
      tapper.advance(back)
      kept = if tapped == held { undisturbed.chunk(same + 1, screen_size) } else { fork.picture() }
      prove every core: Core {
        if (old fork).is_at(core) and is_film_of(undisturbed, core, held) {
          kept == picture_after(after_frame(core, tapped), tapped, same)
        }
      } by {
        right_guess(core, tapped, same + 1)
        prove if (old fork).is_at(core) and is_film_of(undisturbed, core, held) {
          kept == picture_after(core, tapped, same + 1)
        }
      }

      prove every core: Core {
        if (old tapper).is_at(core) {
          tapper.picture() == picture_after(after_frame(core, tapped), back, same)
        }
      }

      if tapper.picture() != kept { tap_delay = same }
    }
  }

  prove every core: Core {
    frames_in_scene(core, address, back, horizon)
      == min(horizon, frames_in_scene(core, address, back, horizon + 1))
  } by {
    cut_short(core, address, back, horizon, horizon + 1)
  }

  (delay, tap_delay)
}
