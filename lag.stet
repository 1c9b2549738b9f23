// Measures how long a game takes to show that a button has changed.
import ./console/buttons { Button, Buttons }
import ./console/fork { Fork }
import ./console/machine { Machine }

// This is about a quarter of a second. Anything slower is likelier to be an animation than lag.
pub const default_horizon = 16

pub type Interval = Int where it >= 1

pub data Sampling {
  // The frames from one sample moment to the next. The default is prime, so that a game that only
  // reads its buttons every few frames is sampled at each point of that cycle.
  interval: Interval = 29,

  // How many pictures are compared before a probe gives up.
  horizon: Size = default_horizon,
}

// One experiment: after `frame` frames of play, a button was pressed or released, and kept that
// way.
pub data Probe {
  frame: Size,
  button: Button,
  is_release: Bool,

  // How many pictures stayed the same, or none if they all did.
  delay: Size?,
}

pub data LagReport { probes: List<Probe> = [] }

// Returns none if no probe found a reaction.
pub fn LagReport.shortest_delay(self) -> Size? { @probes.filter_map(probe => probe.delay).min() }

LagReport is Shown {
  fn text(self) -> Text {
    Button.all.map(button => "{button.name.pad_end(6)}  {@summary(button)}").join("\n")
  }
}

fn LagReport.summary(self, button: Button) -> Text {
  probes = @probes.filter(probe => probe.button == button)
  delays = probes.filter_map(probe => probe.delay)
  tried = probes.size.with_noun("probe", "probes")
  (some(shortest), some(longest)) =
    (delays.min(), delays.max()) else return "no reaction in {tried}"
  low = if shortest == longest { "" } else { "{shortest} to " }
  "{low}{longest.with_noun("frame", "frames")} late in {delays.size} of {tried}"
}

// Plays a recording on a copy of the machine, and probes before its first frame and at each
// interval.
pub fn probe_recording(start: Machine, recording: [Buttons], sampling: Sampling) -> List<Probe> {
  var machine = copy start, probes = List<Probe>()
  for number, held in recording {
    if number % sampling.interval == 0 {
      probes.append(probe_moment(machine, held, sampling.horizon))
    }

    machine.advance(held)
  }

  probes
}

// Probes each button, by comparing a future in which it changes with one in which nothing does. So
// whatever moves by itself is in both, and isn't mistaken for a reaction.
pub fn probe_moment(machine: Machine, held: Buttons, horizon: Size) -> List<Probe> {
  var fork = Fork.of(machine), undisturbed = List<List<u8>>(), probes = List<Probe>()
  for _ in 0..horizon {
    fork.advance(held)
    undisturbed.push(fork.picture())
  }

  for button in Button.all {
    _ = fork.resync(machine)
    delay = first_difference(edit fork, held.toggled(button), undisturbed)
    probes.push(Probe { frame: machine.frames_played, button, is_release: held.has(button), delay })
  }

  probes
}

fn first_difference(edit fork: Fork, held: Buttons, pictures: [List<u8>]) -> Size? {
  for delay, picture in pictures {
    fork.advance(held)
    if fork.picture() != picture { return delay }
  }

  none
}
