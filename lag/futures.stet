// Finds one button's two delays at a sample moment, by comparing the pictures of three futures:
// - The kept future leaves the button as it was in the frame before.
// - The changed future has it the other way.
// - The tap has it the other way for one frame, and then puts it back.
//
// The change's delay is where the changed future first differs from the kept one, and the tap's is
// where the tap first differs from the changed future. So whatever moves by itself is in both, and
// isn't mistaken for a reaction.
import ../console/buttons { Buttons }
import ../console/core { Core, after_frame, after_frames, right_guess }
import ../console/fork { Fork }
import ../console/memory { screen_size }
import ./meaning { frames_in_scene, is_delay, picture_after }
import ./sampling { default_horizon }

// What all of a moment's futures have in common. `core` is the state that they start from.
pub data Setting { address: u16?, horizon: Size, core: ProofOnly<Core> }

// How many of a future's frames are played before it has left the moment's scene.
spec fn Setting.stay_with(self, held: Buttons) -> Int {
  frames_in_scene(@core, @address, held, @horizon + 1)
}

// The future that holds the recording's own buttons. It's either the kept or the changed future of
// every button, so it's played just once. It has a picture more than the horizon, since a tap's
// horizon starts a frame later.
pub type Film { pictures: List<u8> = [], stay: Int = 0 }

// It has room for the default horizon.
pub fn Film.new() -> Film {
  var film = Film {}
  film.pictures.reserve((default_horizon + 1) * screen_size)
  film
}

pub spec fn Film.is_of(self, setting: Setting, held: Buttons) -> Bool {
  @pictures.size == (setting.horizon + 1) * screen_size
    and @stay == setting.stay_with(held)
    and are_pictures_of(@pictures, setting.core, held)
}

spec fn are_pictures_of(pictures: [u8], core: Core, held: Buttons) -> Bool {
  every at in 0..pictures.size / screen_size {
    pictures.chunk(at, screen_size) == picture_after(core, held, at)
  }
}

inline fn Film.picture(self, at: Int) -> [u8] { @pictures.chunk(at, screen_size) }

pub fn Film.record(edit self, edit fork: Fork, setting: Setting, held: Buttons) {
  proved require fork.is_at(setting.core)

  claim @is_of(setting, held) and fork.tracks_all_of(old fork)

  scene = fork.scene(setting.address)
  @pictures.clear()
  @stay = 0
  for done in 0..setting.horizon + 1 {
    invariant @pictures.size == done * screen_size and fork.tracks_all_of(old fork)
    invariant fork.is_at(after_frames(setting.core, held, done))
    invariant are_pictures_of(@pictures, setting.core, held)

    // The stay stops growing for good once a frame has left the scene.
    invariant @stay == frames_in_scene(setting.core, setting.address, held, done)

    if @stay == done and fork.scene(setting.address) == scene { @stay += 1 }
    fork.advance(held)
    @pictures.extend(fork.picture())
  }
}

// One button's trial. The two sets of buttons differ in just that one.
pub data Trial { setting: Setting, kept: Buttons, changed: Buttons }

pub spec fn Trial.has_change_delay(self, delay: Size?) -> Bool {
  Setting { address, horizon, core } = @setting
  is_delay(delay, core, @kept, @changed, frames_in_scene(core, address, @kept, horizon))
}

pub spec fn Trial.has_tap_delay(self, delay: Size?) -> Bool {
  next = after_frame(@setting.core, @changed)
  is_delay(delay, next, @changed, @kept, @setting.stay_with(@changed) - 1)
}

// Returns the delays of the change and of the tap, when the film is of the kept future. Both need
// the changed future, so they're found side by side. Playing that future a second time would
// make measuring take half as long again.
pub fn Trial.both_delays(
  self,
  kept_film: Film,
  edit changed_fork: Fork,
  edit tap_fork: Fork,
) -> (Size?, Size?) {
  spec core = @setting.core
  proved require kept_film.is_of(@setting, @kept)
  proved require changed_fork.is_at(core) and tap_fork.is_at(core)

  claim changed_fork.tracks_all_of(old changed_fork) and tap_fork.tracks_all_of(old tap_fork)
  claim @has_change_delay(result.0) and @has_tap_delay(result.1)

  Setting { address, horizon, .. } = @setting
  spec next = after_frame(core, @changed)
  spec tap_stay = @setting.stay_with(@changed) - 1

  scene = changed_fork.scene(address)
  var delay: Size? = none, tap_delay: Size? = none, is_tapping = true
  changed_fork.advance(@changed)
  tap_fork.advance(@changed)
  for same in 0..horizon {
    invariant changed_fork.is_at(after_frames(core, @changed, same + 1))
    invariant is_tapping == (tap_delay is none and same <= tap_stay)
    invariant if is_tapping { tap_fork.is_at(after_frames(next, @kept, same)) }
    invariant is_delay(delay, core, @kept, @changed, min(same, kept_film.stay))
    invariant is_delay(tap_delay, next, @changed, @kept, min(same, tap_stay))

    if delay is none
        and same < kept_film.stay
        and changed_fork.picture() != kept_film.picture(same) {
      delay = same
    }

    if changed_fork.scene(address) != scene { is_tapping = false }
    is_change_settled = delay is not none or same + 1 >= kept_film.stay
    if is_change_settled and not is_tapping { break }
    changed_fork.advance(@changed)
    if is_tapping {
      tap_fork.advance(@kept)
      proof right_guess(core, @changed, same + 1)
      prove changed_fork.picture() == picture_after(next, @changed, same)
      prove tap_fork.picture() == picture_after(next, @kept, same)
      if tap_fork.picture() != changed_fork.picture() { (tap_delay, is_tapping) = (same, false) }
    }
  }

  (delay, tap_delay)
}

// When the film is of the changed future, the two delays share nothing else, and are found in turn.
pub fn Trial.change_delay(self, changed_film: Film, edit kept_fork: Fork) -> Size? {
  spec core = @setting.core
  proved require changed_film.is_of(@setting, @changed) and kept_fork.is_at(core)

  claim kept_fork.tracks_all_of(old kept_fork) and @has_change_delay(result)

  Setting { address, horizon, .. } = @setting
  scene = kept_fork.scene(address)
  for same in 0..horizon {
    invariant kept_fork.is_at(after_frames(core, @kept, same))
    invariant same <= frames_in_scene(core, address, @kept, horizon)
    invariant is_delay(none, core, @kept, @changed, same)

    if kept_fork.scene(address) != scene { break }
    kept_fork.advance(@kept)
    if kept_fork.picture() != changed_film.picture(same) { return same }
  }

  none
}

pub fn Trial.tap_delay(self, changed_film: Film, edit tap_fork: Fork) -> Size? {
  spec core = @setting.core
  proved require changed_film.is_of(@setting, @changed) and tap_fork.is_at(core)

  claim tap_fork.tracks_all_of(old tap_fork) and @has_tap_delay(result)

  spec next = after_frame(core, @changed)
  tap_fork.advance(@changed)
  for same in 0..changed_film.stay - 1 {
    invariant tap_fork.is_at(after_frames(next, @kept, same))

    // All the pictures so far have been the same.
    invariant is_delay(none, next, @changed, @kept, same)

    tap_fork.advance(@kept)
    proof right_guess(core, @changed, same + 1)
    prove changed_film.picture(same + 1) == picture_after(next, @changed, same)
    prove tap_fork.picture() == picture_after(next, @kept, same)
    if tap_fork.picture() != changed_film.picture(same + 1) { return same }
  }

  none
}
