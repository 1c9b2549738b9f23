// Measures how long a game takes to show that a button has changed.
import parallel
import ./console/buttons { Button, Buttons }
import ./console/core { Core, after_frame, after_frames, after_recording, right_guess }
import ./console/counts { frames_after }
import ./console/fork { Fork, Snapshot }
import ./console/machine { Machine, core_of }
import ./console/memory { screen_size }

// This is about a quarter of a second. Anything slower is likelier to be an animation than lag.
pub const default_horizon = 16

pub type Interval = Int where it >= 1

pub data Sampling {
  // The frames from one regular sample moment to the next. The default is prime, so that a game
  // that only reads its buttons every few frames is sampled at each point of that cycle.
  interval: Interval = 29,

  // How many pictures are compared before a probe gives up, unless its scene ends sooner.
  horizon: Size = default_horizon,

  // Whether to sample before each change of buttons in the recording too. A reaction that needs
  // two buttons at once may only be found there.
  at_changes: Bool = true,
}

// When a recording is sampled, as the number of its frames that come before each moment.
pub fn schedule_of(recording: [Buttons], sampling: Sampling) -> List<Size> {
  claim is_schedule_for(result, recording)
  claim every played in 0..recording.size {
    result.has(played) == is_sampled(played, recording, sampling)
  }

  claim never panics
  claim terminates

  var schedule = List<Size>()
  for played in 0..recording.size {
    if is_sampled(played, recording, sampling) { schedule.push(played) }
  }

  schedule
}

// The first frame is always one of the interval's, so any other has a frame before it.
fn is_sampled(played: Size, recording: [Buttons], sampling: Sampling) -> Bool {
  require played < recording.size

  played % sampling.interval == 0
    or (sampling.at_changes and recording[played] != recording[played - 1])
}

// Whether the moments are all in the recording, in order of time and with none repeated.
pub spec fn is_schedule_for(schedule: [Size], recording: [Buttons]) -> Bool {
  every at, played in schedule {
    played < recording.size and every earlier in 0..at { schedule[earlier] < played }
  }
}

// One experiment: after `frame` frames of play, a button was pressed or released, and kept that
// way.
pub data Probe {
  frame: Size,
  button: Button,

  // Whether the button was down in the frame before.
  is_release: Bool,

  // How many pictures stayed the same, or none if they all did.
  delay: Size?,

  // Whether it's the second half of a tap: the button changed at the sample moment, which was the
  // frame before, and here it changed back.
  is_tap: Bool = false,

  // The scene that the game was in at the sample moment.
  scene: u8 = 0,
}

// A moment has a probe that changes each button, and then a tap of each.
const probes_per_moment = 2 * Button.all.size

// What's held in the one frame of a tap, given what was held before the moment and at it.
pub fn tap_buttons(previous: Buttons, held: Buttons, button: Button) -> Buttons {
  claim result.has(button) != previous.has(button)
  claim every other: Button { other == button or result.has(other) == held.has(other) }

  if held.has(button) == previous.has(button) { held.toggled(button) } else { held }
}

// What the plain interpreter would show next, after `earlier` other pictures with these buttons.
pub spec fn picture_after(core: Core, held: Buttons, earlier: Int) -> [u8] {
  after_frames(core, held, earlier + 1).picture()
}

// How many of the next frames, up to a limit, are played before the game has left the core's scene.
// So the frame that leaves is the last one that's counted.
pub spec fn frames_in_scene(core: Core, address: u16?, held: Buttons, limit: Int) -> Int {
  claim if limit > 0 { 0 < result <= limit } else { result == 0 }
  claim every done in 0..result {
    after_frames(core, held, done).scene(address) == core.scene(address)
  }

  claim result >= limit or after_frames(core, held, result).scene(address) != core.scene(address)

  if limit <= 0 { return 0 }
  earlier = frames_in_scene(core, address, held, limit - 1)
  earlier + Int(after_frames(core, held, earlier).scene(address) == core.scene(address))
}

// A lower limit only cuts the count short.
pub proof fn cut_short(core: Core, address: u16?, held: Buttons, limit: Size, longer: Int) {
  require limit <= longer
  claim frames_in_scene(core, address, held, limit)
    == min(limit, frames_in_scene(core, address, held, longer))
}

// After a frame that stays in the scene, the count is one less.
pub proof fn one_frame_on(core: Core, address: u16?, held: Buttons, limit: Size) {
  spec next = after_frame(core, held)

  claim if next.scene(address) == core.scene(address) {
    frames_in_scene(next, address, held, limit)
      == frames_in_scene(core, address, held, limit + 1) - 1
  }

  if limit > 0 {
    one_frame_on(core, address, held, limit - 1)
    right_guess(core, held, frames_in_scene(next, address, held, limit - 1))
  }
}

// Whether it's the number of pictures that are the same with either set of buttons.
pub spec fn is_delay(
  delay: Size?,
  core: Core,
  held: Buttons,
  changed: Buttons,
  horizon: Int,
) -> Bool {
  opaque
  (every same in 0..(delay else horizon) {
    picture_after(core, changed, same) == picture_after(core, held, same)
  })
    and if delay is some(first) {
      first < horizon and picture_after(core, changed, first) != picture_after(core, held, first)
    }
}

// Whether it's the delay of changing the button from what it is in `kept`. Pictures are compared
// until the future that keeps those buttons has left the scene.
pub spec fn is_change_delay(
  delay: Size?,
  core: Core,
  address: u16?,
  kept: Buttons,
  button: Button,
  horizon: Size,
) -> Bool {
  is_delay(delay, core, kept, kept.toggled(button), frames_in_scene(core, address, kept, horizon))
}

// Whether it's the delay of changing the button back, after one frame with these buttons. That
// frame may leave the scene too.
pub spec fn is_tap_delay(
  delay: Size?,
  core: Core,
  address: u16?,
  tapped: Buttons,
  button: Button,
  horizon: Size,
) -> Bool {
  compared = frames_in_scene(core, address, tapped, horizon + 1) - 1
  is_delay(delay, after_frame(core, tapped), tapped, tapped.toggled(button), compared)
}

// What was held in the frame before this one of the recording.
spec fn buttons_before(start: Machine, recording: [Buttons], played: Int) -> Buttons {
  recording.get(played - 1) else start.last_buttons
}

// Whether this is what a sample moment's probe of that number shows, after so many frames of the
// recording.
spec fn Probe.is_right(
  self,
  number: Int,
  start: Machine,
  address: u16?,
  recording: [Buttons],
  played: Int,
  horizon: Size,
) -> Bool {
  opaque
  held = recording.get(played) else return false
  previous = buttons_before(start, recording, played)
  core = after_recording(core_of(start), recording, played)
  @is_labeled(number, start.frames_played + played, previous)
    and @is_found_in(core, address, previous, held, horizon)
}

// Whether it says which experiment has that number, at a moment that follows `previous`.
spec fn Probe.is_labeled(self, number: Int, frame: Int, previous: Buttons) -> Bool {
  @button == Button.all[number % Button.all.size]
    and @is_tap == (number >= Button.all.size)
    and if @is_tap {
      @frame == frame + 1 and @is_release == not previous.has(@button)
    } else {
      @frame == frame and @is_release == previous.has(@button)
    }
}

// Whether it has the right scene and delay, where `core` is the state at the sample moment.
spec fn Probe.is_found_in(
  self,
  core: Core,
  address: u16?,
  previous: Buttons,
  held: Buttons,
  horizon: Size,
) -> Bool {
  tapped = tap_buttons(previous, held, @button)
  @scene == core.scene(address)
    and if @is_tap {
      is_tap_delay(@delay, core, address, tapped, @button, horizon)
    } else {
      is_change_delay(@delay, core, address, tapped.toggled(@button), @button, horizon)
    }
}

// Whether these are right for each probe in turn, at each sample moment in turn.
spec fn are_right(
  probes: [Probe],
  start: Machine,
  address: u16?,
  recording: [Buttons],
  schedule: [Size],
  horizon: Size,
) -> Bool {
  every at, probe in probes {
    schedule.get(at / probes_per_moment) is some(played)
      and probe.is_right(at % probes_per_moment, start, address, recording, played, horizon)
  }
}

// Whether these are right, and none is missing.
pub spec fn are_probes_of(
  probes: [Probe],
  start: Machine,
  address: u16?,
  recording: [Buttons],
  schedule: [Size],
  horizon: Size,
) -> Bool {
  probes.size == schedule.size * probes_per_moment
    and are_right(probes, start, address, recording, schedule, horizon)
}

pub data LagReport { probes: List<Probe> = [] }

// Returns none if no probe found a reaction.
pub fn LagReport.shortest_delay(self) -> Size? { shortest_delay(@probes) }

pub fn shortest_delay(probes: [Probe]) -> Size? {
  claim is_shortest_delay(result, probes)

  probes.filter_map(probe => probe.delay).min()
}

pub spec fn is_shortest_delay(shortest: Size?, probes: [Probe]) -> Bool {
  least = shortest else return probes.all(probe => probe.delay is none)
  probes.any(probe => probe.delay == least)
    and probes.all(probe => (probe.delay else least) >= least)
}

LagReport is Shown {
  fn text(self) -> Text {
    Button.all.map(button => "{button.name.pad_end(6)}  {@summary(button)}").join("\n")
  }
}

fn LagReport.summary(self, button: Button) -> Text {
  probes = @probes.filter(probe => probe.button == button)
  delays = probes.filter_map(probe => probe.delay)
  tried = probes.size.with_noun("probe", "probes")
  (some(shortest), some(longest)) =
    (delays.min(), delays.max()) else return "no reaction in {tried}"
  low = if shortest == longest { "" } else { "{shortest.with_commas()} to " }
  "{low}{longest.with_noun("frame", "frames")} late in {delays.size.with_commas()} of {tried}"
}

// The moments that are probed at once. Playing on to the next ones takes a core for nearly as long,
// so this fills four cores, and more would gain little for their memory.
const moments_at_once = 3

// Plays a recording on a copy of the machine, and probes at each of its sample moments.
pub fn probe_recording(
  start: Machine,
  address: u16?,
  recording: [Buttons],
  sampling: Sampling,
) -> List<Probe> {
  claim are_probes_of(
    result,
    start,
    address,
    recording,
    schedule_of(recording, sampling),
    sampling.horizon,
  )
  claim terminates

  if recording.is_empty() { return [] }
  _ = frames_after(start.frames_played, recording.size)  // Each probe's frame has to fit.
  probe_in_batches(start, address, recording, schedule_of(recording, sampling), sampling.horizon)
}

fn probe_in_batches(
  start: Machine,
  address: u16?,
  recording: [Buttons],
  schedule: [Size],
  horizon: Size,
) -> List<Probe> {
  proved require is_schedule_for(schedule, recording)
  proved require Size.of(start.frames_played + recording.size) is not none

  claim are_probes_of(result, start, address, recording, schedule, horizon)
  claim never panics
  claim terminates

  var probers = List.filled_by(min(schedule.size, moments_at_once), _ => Prober.of(start))
  var scout = Scout { fork: Fork.of(start) }
  var moments = List<SampleMoment>(), coming = List<SampleMoment>(), probes = List<Probe>()
  probes.reserve(schedule.size * probes_per_moment)
  scout.play_on(start, recording, schedule, edit moments)
  while not moments.is_empty() {
    invariant scout.is_on_course(start, recording, schedule)
    invariant scout.has_just_found(moments, start, recording, schedule)
    invariant moments.size <= probers.size and every prober in probers { prober.tracks(start) }
    invariant probes.size == (scout.found - moments.size) * probes_per_moment
    invariant are_right(probes, start, address, recording, schedule, horizon)
    decreases schedule.size * probes_per_moment - probes.size

    spec done = scout.found - moments.size
    probers.truncate(moments.size)
    _ = parallel.both_complete(
      () => scout.play_on(start, recording, schedule, edit coming),
      () => probe_each(edit probers, start, address, moments, horizon),
    )

    for at, prober in probers {
      invariant probes.size == (done + at) * probes_per_moment

      prove every number, probe in prober.probes {
        probe.is_right(number, start, address, recording, schedule[done + at], horizon)
      }

      probes.extend(prober.probes)
    }

    swap(edit moments, edit coming)
  }

  probes
}

fn probe_each(
  edit probers: [Prober],
  start: Machine,
  address: u16?,
  moments: [SampleMoment],
  horizon: Size,
) {
  require probers.size == moments.size
  proved require every prober in probers { prober.tracks(start) }
  proved require every moment in moments { Size.of(moment.frame + 1) is not none }

  claim every at, prober in probers { prober.has_probed(start, address, moments[at], horizon) }

  probers.parallel_each((at, edit prober) => prober.probe(start, address, moments[at], horizon))
}

pub fn probe_moment(machine: Machine, address: u16?, held: Buttons, horizon: Size) -> List<Probe> {
  claim are_probes_of(result, machine, address, [held], [0], horizon)

  probe_recording(machine, address, [held], Sampling { horizon })
}

// The state before a frame, and the buttons that are held in it and in the frame before.
data SampleMoment {
  state: Snapshot = Snapshot.new(),
  frame: Size = 0,
  held: Buttons = Buttons {},
  previous: Buttons = Buttons {},
}

spec fn SampleMoment.is_after(self, start: Machine, recording: [Buttons], played: Int) -> Bool {
  opaque
  recording.get(played) == @held
    and @previous == buttons_before(start, recording, played)
    and @frame == start.frames_played + played
    and @state.holds(start, after_recording(core_of(start), recording, played))
}

// Plays the recording. It has played `played` frames, and found `found` of the schedule's moments.
type Scout { fork: Fork, played: Size = 0, found: Size = 0 }

spec fn Scout.is_on_course(self, start: Machine, recording: [Buttons], schedule: [Size]) -> Bool {
  @fork.tracks(start)
    and is_schedule_for(schedule, recording)
    and @found <= schedule.size
    and @played == (schedule.get(@found - 1) else 0)
    and @fork.is_at(after_recording(core_of(start), recording, @played))
}

// Whether these are its latest moments, and only the schedule's end has made them fewer.
spec fn Scout.has_just_found(
  self,
  moments: [SampleMoment],
  start: Machine,
  recording: [Buttons],
  schedule: [Size],
) -> Bool {
  moments.size <= min(@found, moments_at_once)
    and @found <= schedule.size
    and (moments.size == moments_at_once or @found == schedule.size)
    and every at, moment in moments {
      moment.is_after(start, recording, schedule[@found - moments.size + at])
    }
}

// Replaces `moments` with the next few, reusing their memory.
fn Scout.play_on(
  edit self,
  start: Machine,
  recording: [Buttons],
  schedule: [Size],
  edit moments: List<SampleMoment>,
) {
  proved require @is_on_course(start, recording, schedule)

  claim @is_on_course(start, recording, schedule) and @found == old @found + moments.size
  claim @has_just_found(moments, start, recording, schedule)

  var count = 0
  while count < moments_at_once and @found < schedule.size {
    invariant @is_on_course(start, recording, schedule) and @found == old @found + count
    invariant count <= moments.size and every at in 0..count {
      moments[at].is_after(start, recording, schedule[old @found + at])
    }

    next = schedule[@found]
    for frame in @played..next {
      invariant @fork.tracks(start)
      invariant @fork.is_at(after_recording(core_of(start), recording, frame))

      @fork.advance(recording[frame])
    }

    if count == moments.size { moments.push(SampleMoment {}) }
    edit moment = moments[count]
    @fork.save_to(edit moment.state)
    (moment.frame, moment.held) = (start.frames_played + next, recording[next])
    moment.previous = if next == 0 { start.last_buttons } else { recording[next - 1] }
    prove moment.is_after(start, recording, next)
    count += 1
    @found += 1
    @played = next
  }

  moments.truncate(count)
}

// It's kept from one moment to the next, so that its engines don't have to learn the game again.
type Prober { fork: Fork, tapper: Fork, undisturbed: List<u8> = [], probes: List<Probe> = [] }

spec fn Prober.tracks(self, start: Machine) -> Bool {
  @fork.tracks(start) and @tapper.tracks(start)
}

spec fn Prober.has_probed(
  self,
  start: Machine,
  address: u16?,
  moment: SampleMoment,
  horizon: Size,
) -> Bool {
  @tracks(start)
    and @probes.size == probes_per_moment
    and every number, probe in @probes { probe.is_of(number, start, address, moment, horizon) }
}

// Whether this is what the probe of that number shows, in the state that the moment holds.
spec fn Probe.is_of(
  self,
  number: Int,
  start: Machine,
  address: u16?,
  moment: SampleMoment,
  horizon: Size,
) -> Bool {
  opaque
  @is_labeled(number, moment.frame, moment.previous) and every core: Core {
    if moment.state.holds(start, core) {
      @is_found_in(core, address, moment.previous, moment.held, horizon)
    }
  }
}

// Making room here, and not on each thread as it goes, leaves less memory in use.
fn Prober.of(machine: Machine) -> Prober {
  var prober = Prober { fork: Fork.of(machine), tapper: Fork.of(machine) }
  prober.undisturbed.reserve((default_horizon + 1) * screen_size)
  prober.probes.reserve(probes_per_moment)
  prober
}

// Probes each button, by comparing a future in which it changes with one in which nothing does. So
// whatever moves by itself is in both, and isn't mistaken for a reaction.
fn Prober.probe(edit self, start: Machine, address: u16?, moment: SampleMoment, horizon: Size) {
  proved require @tracks(start) and Size.of(moment.frame + 1) is not none

  claim @has_probed(start, address, moment, horizon)

  SampleMoment { state, frame, held, previous } = moment
  var taps = List<Probe>()
  @probes.clear()
  @fork.load(start, state)
  scene = @fork.scene(address)

  // A tap's horizon starts a frame later.
  held_stay = film(edit @fork, address, held, horizon + 1, edit @undisturbed)
  for done, button in Button.all {
    invariant @tracks(start) and @probes.size == done and taps.size == done
    invariant every at, probe in @probes { probe.is_of(at, start, address, moment, horizon) }
    invariant every at, tap in taps {
      tap.is_of(Button.all.size + at, start, address, moment, horizon)
    }

    @fork.load(start, state)
    @tapper.load(start, state)
    (delay, tap_delay) = first_differences(
      edit @fork,
      edit @tapper,
      address,
      previous,
      held,
      button,
      @undisturbed,
      held_stay,
      horizon,
    )
    was_down = previous.has(button)
    @probes.push(Probe { frame, button, is_release: was_down, delay, scene })
    taps.push(Probe {
      frame: frame + 1,
      button,
      is_release: not was_down,
      delay: tap_delay,
      is_tap: true,
      scene,
    })
  }

  @probes.append(taps)
}

// Whether these are the pictures that the core would show next, one after another.
spec fn is_film_of(pictures: [u8], core: Core, held: Buttons) -> Bool {
  every at in 0..pictures.size / screen_size {
    pictures.chunk(at, screen_size) == picture_after(core, held, at)
  }
}

// Returns how many of the frames were played before the game had left its scene.
fn film(
  edit fork: Fork,
  address: u16?,
  held: Buttons,
  frames: Int,
  edit pictures: List<u8>,
) -> Int {
  proved require frames >= 0

  claim pictures.size == frames * screen_size and fork.tracks_all_of(old fork)
  claim every core: Core {
    if (old fork).is_at(core) {
      is_film_of(pictures, core, held) and result == frames_in_scene(core, address, held, frames)
    }
  }

  scene = fork.scene(address)
  var stay = 0
  pictures.clear()
  for done in 0..frames {
    invariant pictures.size == done * screen_size and fork.tracks_all_of(old fork)
    invariant every core: Core {
      if (old fork).is_at(core) {
        fork.is_at(after_frames(core, held, done))
          and is_film_of(pictures, core, held)
          and stay == frames_in_scene(core, address, held, done)
      }
    }

    if stay == done and fork.scene(address) == scene { stay += 1 }
    fork.advance(held)
    pictures.extend(fork.picture())
  }

  stay
}

// Returns the delays of a button's change and of its tap, from forks that are both at the moment.
// A future's stay is how many of its frames are played before it has left the moment's scene.
//
// They run side by side, since keeping a tap's buttons is a future that's played anyway: usually
// the change's, or else the undisturbed one. Playing it again would take half as long again.
fn first_differences(
  edit fork: Fork,
  edit tapper: Fork,
  address: u16?,
  previous: Buttons,
  held: Buttons,
  button: Button,
  undisturbed: [u8],
  held_stay: Int,
  horizon: Size,
) -> (Size?, Size?) {
  proved require undisturbed.size == (horizon + 1) * screen_size

  claim fork.tracks_all_of(old fork) and tapper.tracks_all_of(old tapper)
  claim every core: Core {
    tapped = tap_buttons(previous, held, button)
    if (old fork).is_at(core)
        and (old tapper).is_at(core)
        and is_film_of(undisturbed, core, held)
        and held_stay == frames_in_scene(core, address, held, horizon + 1) {
      is_change_delay(result.0, core, address, tapped.toggled(button), button, horizon)
        and is_tap_delay(result.1, core, address, tapped, button, horizon)
    }
  }

  (changed, tapped) = (held.toggled(button), tap_buttons(previous, held, button))
  back = tapped.toggled(button)
  prove back.toggled(button) == tapped and changed.toggled(button) == held by bits
  prove if tapped == held { back == changed } else { tapped == changed and back == held }
  scene = fork.scene(address)
  var delay: Size? = none, tap_delay: Size? = none, changed_stay = 1
  fork.advance(changed)
  tapper.advance(tapped)
  for same in 0..horizon {
    invariant every core: Core {
      if (old fork).is_at(core) {
        fork.is_at(after_frames(core, changed, same + 1))
          and changed_stay == min(same + 1, frames_in_scene(core, address, changed, horizon + 1))
      }
    }

    invariant every core: Core {
      if (old tapper).is_at(core)
          and tap_delay is none
          and same < if tapped == held { held_stay } else { changed_stay } {
        tapper.is_at(after_frames(after_frame(core, tapped), back, same))
      }
    }

    invariant every core: Core {
      if (old fork).is_at(core)
          and (old tapper).is_at(core)
          and is_film_of(undisturbed, core, held)
          and held_stay == frames_in_scene(core, address, held, horizon + 1) {
        is_delay(
          delay,
          core,
          back,
          tapped,
          min(same, frames_in_scene(core, address, back, horizon + 1)),
        )
          and is_delay(
            tap_delay,
            after_frame(core, tapped),
            tapped,
            back,
            min(same, frames_in_scene(core, address, tapped, horizon + 1) - 1),
          )
      }
    }

    if changed_stay == same + 1 and fork.scene(address) == scene { changed_stay += 1 }
    prove every core: Core {
      if (old fork).is_at(core) {
        changed_stay == min(same + 2, frames_in_scene(core, address, changed, horizon + 1))
      }
    }

    // If the recording changes the button here too, it's the fork that keeps it as it was.
    (kept_stay, tapped_stay) = if tapped == held {
      (changed_stay, held_stay)
    } else {
      (held_stay, changed_stay)
    }

    if delay is none
        and same < kept_stay
        and fork.picture() != undisturbed.chunk(same, screen_size) {
      delay = same
    }

    is_tapping = tap_delay is none and same + 1 < tapped_stay
    if not is_tapping and (delay is not none or same + 1 >= kept_stay) { break }
    fork.advance(changed)
    if is_tapping {
      tapper.advance(back)
      kept = if tapped == held { undisturbed.chunk(same + 1, screen_size) } else { fork.picture() }
      prove every core: Core {
        if (old fork).is_at(core) and is_film_of(undisturbed, core, held) {
          kept == picture_after(after_frame(core, tapped), tapped, same)
        }
      } by {
        right_guess(core, tapped, same + 1)
        prove if (old fork).is_at(core) and is_film_of(undisturbed, core, held) {
          kept == picture_after(core, tapped, same + 1)
        }
      }

      prove every core: Core {
        if (old tapper).is_at(core) {
          tapper.picture() == picture_after(after_frame(core, tapped), back, same)
        }
      }

      if tapper.picture() != kept { tap_delay = same }
    }
  }

  prove every core: Core {
    frames_in_scene(core, address, back, horizon)
      == min(horizon, frames_in_scene(core, address, back, horizon + 1))
  } by {
    cut_short(core, address, back, horizon, horizon + 1)
  }

  (delay, tap_delay)
}
