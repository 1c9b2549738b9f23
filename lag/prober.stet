// Makes the 16 probes of one sample moment.
import ../console/buttons { Button, Buttons }
import ../console/core { Core }
import ../console/fork { Fork, Snapshot }
import ../console/machine { Machine }
import ./futures { Film, Setting, Trial }
import ./meaning { is_found_in, is_labeled, probes_per_moment, tap_buttons }
import ./report { Probe }

// The state before a frame, and the buttons that are held in it and in the frame before.
pub data SampleMoment {
  state: Snapshot = Snapshot.new(),
  frame: Size = 0,
  held: Buttons = Buttons {},
  previous: Buttons = Buttons {},

  // What `state` stands for.
  core: ProofOnly<Core>,
}

// Whether that machine's forks can go to it, and the frame of its taps can be counted.
pub spec fn SampleMoment.is_ready_for(self, start: Machine) -> Bool {
  @state.holds(start, @core) and Size.of(@frame + 1) is not none
}

// Whether this is what the moment's probe of that number shows.
spec fn SampleMoment.has_probe(
  self,
  probe: Probe,
  number: Int,
  address: u16?,
  horizon: Size,
) -> Bool {
  opaque
  is_labeled(probe, number, @frame, @previous)
    and is_found_in(probe, @core, address, @previous, @held, horizon)
}

// It's kept from one moment to the next, so that its engines don't have to learn the game again.
pub type Prober { fork: Fork, tap_fork: Fork, film: Film, pub readonly probes: List<Probe> = [] }

pub spec fn Prober.tracks(self, start: Machine) -> Bool {
  @fork.tracks(start) and @tap_fork.tracks(start)
}

pub spec fn Prober.has_probed(
  self,
  start: Machine,
  address: u16?,
  moment: SampleMoment,
  horizon: Size,
) -> Bool {
  @tracks(start)
    and @probes.size == probes_per_moment
    and every number, probe in @probes { moment.has_probe(probe, number, address, horizon) }
}

// Making room here, and not on each thread as it goes, leaves less memory in use.
pub fn Prober.of(machine: Machine) -> Prober {
  var prober = Prober { fork: Fork.of(machine), tap_fork: Fork.of(machine), film: Film.new() }
  prober.probes.reserve(probes_per_moment)
  prober
}

// Replaces `probes` with this moment's, which are a change of each button and then a tap of each.
pub fn Prober.probe(edit self, start: Machine, address: u16?, moment: SampleMoment, horizon: Size) {
  proved require @tracks(start) and moment.is_ready_for(start)

  claim @has_probed(start, address, moment, horizon)

  SampleMoment { state, frame, held, previous, .. } = moment
  setting = Setting { address, horizon, core: moment.core }
  var taps = List<Probe>()
  @probes.clear()
  @fork.load(start, state)
  scene = @fork.scene(address)
  @film.record(edit @fork, setting, held)
  for done, button in Button.all {
    invariant @tracks(start) and @probes.size == done and taps.size == done
    invariant every at, probe in @probes { moment.has_probe(probe, at, address, horizon) }
    invariant every at, tap in taps {
      moment.has_probe(tap, Button.all.size + at, address, horizon)
    }

    changed = tap_buttons(previous, held, button)
    kept = changed.toggled(button)
    prove kept.toggled(button) == changed and held.toggled(button).toggled(button) == held by bits
    trial = Trial { setting, kept, changed }
    @fork.load(start, state)
    @tap_fork.load(start, state)

    // The film is of the kept future, unless the recording changes this button here too.
    (delay, tap_delay) = if held == kept {
      trial.both_delays(@film, edit @fork, edit @tap_fork)
    } else {
      (trial.change_delay(@film, edit @fork), trial.tap_delay(@film, edit @tap_fork))
    }

    was_down = previous.has(button)
    @probes.push(Probe { frame, button, is_release: was_down, delay, scene })
    taps.push(Probe {
      frame: frame + 1,
      button,
      is_release: not was_down,
      delay: tap_delay,
      is_tap: true,
      scene,
    })
  }

  @probes.append(taps)
}
