// Measures how long a game takes to show that a button has changed.
import parallel
import ./console/buttons { Button, Buttons }
import ./console/fork { Fork, Snapshot }
import ./console/machine { Machine }
import ./console/memory { screen_size }

// This is about a quarter of a second. Anything slower is likelier to be an animation than lag.
pub const default_horizon = 16

pub type Interval = Int where it >= 1

pub data Sampling {
  // The frames from one sample moment to the next. The default is prime, so that a game that only
  // reads its buttons every few frames is sampled at each point of that cycle.
  interval: Interval = 29,

  // How many pictures are compared before a probe gives up.
  horizon: Size = default_horizon,
}

// One experiment: after `frame` frames of play, a button was pressed or released, and kept that
// way.
pub data Probe {
  frame: Size,
  button: Button,
  is_release: Bool,

  // How many pictures stayed the same, or none if they all did.
  delay: Size?,
}

pub data LagReport { probes: List<Probe> = [] }

// Returns none if no probe found a reaction.
pub fn LagReport.shortest_delay(self) -> Size? { @probes.filter_map(probe => probe.delay).min() }

LagReport is Shown {
  fn text(self) -> Text {
    Button.all.map(button => "{button.name.pad_end(6)}  {@summary(button)}").join("\n")
  }
}

fn LagReport.summary(self, button: Button) -> Text {
  probes = @probes.filter(probe => probe.button == button)
  delays = probes.filter_map(probe => probe.delay)
  tried = probes.size.with_noun("probe", "probes")
  (some(shortest), some(longest)) =
    (delays.min(), delays.max()) else return "no reaction in {tried}"
  low = if shortest == longest { "" } else { "{shortest} to " }
  "{low}{longest.with_noun("frame", "frames")} late in {delays.size} of {tried}"
}

// The moments that are probed at once. Playing on to the next ones takes a core for nearly as long,
// so this fills four cores, and more would gain little for their memory.
const moments_at_once = 3

// Plays a recording on a copy of the machine, and probes before its first frame and at each
// interval.
pub fn probe_recording(start: Machine, recording: [Buttons], sampling: Sampling) -> List<Probe> {
  if recording.is_empty() { return [] }
  count = (recording.size - 1) / sampling.interval + 1
  var probers = List.filled_by(min(count, moments_at_once), _ => Prober.of(start))
  var scout = Scout { fork: Fork.of(start), first_frame: start.frames_played }
  var moments = List<SampleMoment>(), coming = List<SampleMoment>(), probes = List<Probe>()
  probes.reserve(count * Button.all.size)
  scout.play_on(recording, sampling.interval, edit moments)
  while not moments.is_empty() {
    probers.truncate(moments.size)
    _ = parallel.both_complete(
      () => scout.play_on(recording, sampling.interval, edit coming),
      () => probers.parallel_each(
        (at, edit prober) => prober.probe(start, moments[at], sampling.horizon)
      ),
    )

    for prober in probers { probes.extend(prober.probes) }
    swap(edit moments, edit coming)
  }

  probes
}

pub fn probe_moment(machine: Machine, held: Buttons, horizon: Size) -> List<Probe> {
  probe_recording(machine, [held], Sampling { horizon })
}

// The state before a frame, and the buttons that the recording holds in it.
data SampleMoment { state: Snapshot = Snapshot.new(), frame: Size = 0, held: Buttons = Buttons {} }

// Plays the recording. It has played `played` frames, and its next moment is at `next`.
type Scout { fork: Fork, first_frame: Size, played: Size = 0, next: Size = 0 }

// Replaces `moments` with the next few, reusing their memory.
fn Scout.play_on(
  edit self,
  recording: [Buttons],
  interval: Interval,
  edit moments: List<SampleMoment>,
) {
  var found = 0
  while found < moments_at_once and @next < recording.size {
    for held in recording[@played..@next] { @fork.advance(held) }
    if found == moments.size { moments.push(SampleMoment {}) }
    edit moment = moments[found]
    @fork.save_to(edit moment.state)
    (moment.frame, moment.held) = (@first_frame + @next, recording[@next])
    found += 1
    @played = @next
    @next += min(interval, recording.size - @next)
  }

  moments.truncate(found)
}

// It's kept from one moment to the next, so that its engine doesn't have to learn the game again.
type Prober { fork: Fork, undisturbed: List<u8> = [], probes: List<Probe> = [] }

// Making room here, and not on each thread as it goes, leaves less memory in use.
fn Prober.of(machine: Machine) -> Prober {
  var prober = Prober { fork: Fork.of(machine) }
  prober.undisturbed.reserve(default_horizon * screen_size)
  prober.probes.reserve(Button.all.size)
  prober
}

// Probes each button, by comparing a future in which it changes with one in which nothing does. So
// whatever moves by itself is in both, and isn't mistaken for a reaction.
fn Prober.probe(edit self, start: Machine, moment: SampleMoment, horizon: Size) {
  SampleMoment { state, frame, held } = moment
  @undisturbed.clear()
  @probes.clear()
  @fork.load(start, state)
  for _ in 0..horizon {
    @fork.advance(held)
    @undisturbed.extend(@fork.picture())
  }

  for button in Button.all {
    @fork.load(start, state)
    delay = first_difference(edit @fork, held.toggled(button), @undisturbed)
    @probes.push(Probe { frame, button, is_release: held.has(button), delay })
  }
}

fn first_difference(edit fork: Fork, held: Buttons, pictures: [u8]) -> Size? {
  for delay in 0..pictures.size / screen_size {
    fork.advance(held)
    if fork.picture() != pictures.chunk(delay, screen_size) { return delay }
  }

  none
}
