// What measuring gives the caller, and how that's printed.
import ../console/buttons { Button }

// One experiment: after `frame` frames of play, a button was pressed or released, and kept that
// way.
pub data Probe {
  frame: Size,
  button: Button,

  // Whether the button was down in the frame before.
  is_release: Bool,

  // How many pictures stayed the same, or none if they all did.
  delay: Size?,

  // Whether it's the second half of a tap: the button changed at the sample moment, which was the
  // frame before, and here it changed back.
  is_tap: Bool = false,

  // The scene that the game was in at the sample moment.
  scene: u8 = 0,
}

pub data LagReport { probes: List<Probe> = [] }

// Returns none if no probe found a reaction.
pub fn LagReport.shortest_delay(self) -> Size? { shortest_delay_of(@probes) }

pub fn shortest_delay_of(probes: [Probe]) -> Size? {
  claim is_shortest_delay(result, probes)

  probes.filter_map(probe => probe.delay).min()
}

pub spec fn is_shortest_delay(shortest: Size?, probes: [Probe]) -> Bool {
  least = shortest else return probes.all(probe => probe.delay is none)
  probes.any(probe => probe.delay == least)
    and probes.all(probe => (probe.delay else least) >= least)
}

LagReport is Shown {
  fn text(self) -> Text {
    Button.all.map(button => "{button.name.pad_end(6)}  {@summary(button)}").join("\n")
  }
}

fn LagReport.summary(self, button: Button) -> Text {
  probes = @probes.filter(probe => probe.button == button)
  delays = probes.filter_map(probe => probe.delay)
  tried = probes.size.with_noun("probe", "probes")
  (some(shortest), some(longest)) =
    (delays.min(), delays.max()) else return "no reaction in {tried}"
  low = if shortest == longest { "" } else { "{shortest.with_commas()} to " }
  "{low}{longest.with_noun("frame", "frames")} late in {delays.size.with_commas()} of {tried}"
}
