// Play with the lag removed: a true machine gives the sound and the saves, and a fork that runs
// ahead of it gives the picture.
import ./console/buttons { Buttons }
import ./console/counts { count_is_full, count_on }
import ./console/fork { Fork }
import ./console/core { Core, right_guess }
import ./console/journal { Journal, first_is_next }
import ./console/machine { Frame, Machine, catch_up, core_of, scene_of }
import ./lag { LagReport, Probe, Sampling, are_probes_of, is_shortest_delay }

pub type Session {
  // The true machine, which is played just as it would be without a session.
  pub readonly machine: Machine,

  // The true machine's byte at `scene_address`, or 0 if there's no address.
  pub readonly scene: u8,
  pub readonly report: LagReport = LagReport {},

  // How many frames the picture is ahead of the true machine.
  pub readonly lead: Size = 0,
  pub readonly cost: Cost = Cost {},
  max_lead: Size?,
  pub readonly scene_address: u16?,

  // The report's, which is kept so that adding to a long report doesn't go through all of it.
  shortest_delay: Size? = none,
  ahead: Fork,
  guess: Guess? = none,

  // The frames between the true machine and the fork, if the guess is for the present lead.
  journal: Journal = Journal.new(0),
}
  // The lead never skips part of a reaction that was measured, and there's none without a reaction.
  claim every probe in @report.probes {
    if probe.delay is some(delay) { @lead <= delay }
  }
  claim if @report.probes.all(probe => probe.delay is none) { @lead == 0 }
  claim if @max_lead is some(limit) { @lead <= limit }

  // It's as long as those rules allow, so it's either the limit or the shortest delay.
  claim if @report.probes.any(probe => probe.delay is not none) {
    @max_lead == @lead or @report.probes.any(probe => probe.delay == @lead)
  }
  claim every method {
    @max_lead == old @max_lead and @scene_address == old @scene_address
  }
  claim @scene == scene_of(@machine, @scene_address)
  claim is_shortest_delay(@shortest_delay, @report.probes)

  // There's only a guess if there was a lead.
  claim if @guess is some(guess) { guess.frames > 0 }

  // No write goes unnoticed, so a resync leaves no trace of a wrong guess.
  claim @ahead.tracks(@machine)

  // The fork is where the guess says, and the journal has the frames that lead there.
  claim @journal.is_sized_for(@lead)
  claim if @guess is some(guess) {
    @ahead.is_ahead_of(@machine, guess.buttons, guess.frames)
      and @journal.ends_with(core_of(@machine), guess.buttons, guess.frames)
  }

// Where the fork is: at the true machine's state after `frames` more frames of these buttons.
data Guess { buttons: Buttons, frames: Size }

// The work that play has taken so far. Measuring isn't counted. An emulated frame is one that
// either machine has played, even if the true machine took its result from the fork.
pub data Cost {
  displayed_frames: Int = 0,
  emulated_frames: Int = 0,
  resyncs: Int = 0,
  pages_copied: Int = 0,
}

// The lead is 0 until a reaction has been measured. A change of buttons costs a frame for each
// frame of lead, and makes the picture skip as far, so a caller may want to limit it.
// `scene_address` is where the game keeps its mode.
pub fn Session.new(
  take machine: Machine,
  max_lead: Size? = none,
  scene_address: u16? = none,
) -> Session {
  claim identical(result.machine, old machine)
  claim result.max_lead == max_lead and result.scene_address == scene_address
  claim result.report.probes.is_empty()

  scene = scene_of(machine, scene_address)
  Session { ahead: Fork.of(machine), machine, scene, max_lead, scene_address }
}

// Measures the lag in a recording of what a player might do from here, and sets the lead by all
// that has been measured so far. The game itself stays where it is.
pub fn Session.measure(edit self, recording: [Buttons], sampling: Sampling = Sampling {}) {
  claim never panics except [count_is_full]
  claim terminates
  claim identical(@machine, old @machine) and (old @report.probes).is_prefix_of(@report.probes)
  claim are_probes_of(
    @report.probes[old @report.probes.size..],
    @machine,
    @scene_address,
    recording,
    sampling,
  )

  @add_probes(lag.probe_recording(@machine, @scene_address, recording, sampling))
}

// Like `measure`, for just the present moment. It suits a new scene, which may react sooner. It
// can overstate the delay of a game that doesn't read its buttons in every frame.
pub fn Session.measure_now(edit self, held: Buttons, horizon: Size = lag.default_horizon) {
  claim identical(@machine, old @machine) and (old @report.probes).is_prefix_of(@report.probes)
  claim are_probes_of(
    @report.probes[old @report.probes.size..],
    @machine,
    @scene_address,
    [held],
    Sampling { horizon },
  )

  claim never panics except [count_is_full]
  claim terminates

  @add_probes(lag.probe_moment(@machine, @scene_address, held, horizon))
}

fn Session.add_probes(edit self, take probes: List<Probe>) {
  claim @report.probes == old @report.probes + old probes

  if lag.shortest_delay(probes) is some(delay) {
    @shortest_delay = min(delay, @shortest_delay else delay)
  }

  // Taking over the first list, which is usually the long one, saves holding it twice.
  if @report.probes.is_empty() { @report.probes = probes } else { @report.probes.append(probes) }
  lead = choose_lead(@shortest_delay, @max_lead)
  if lead != @lead { (@lead, @journal) = (lead, Journal.new(lead)) }
}

// Any longer lead would skip the start of the quickest reaction.
fn choose_lead(shortest_delay: Size?, max_lead: Size?) -> Size {
  shortest = shortest_delay else return 0
  min(shortest, max_lead else shortest)
}

// Plays one frame with these buttons held.
pub fn Session.advance(edit self, buttons: Buttons) {
  claim @machine.has_played(old @machine, buttons)
  claim @cost.emulated_frames - old @cost.emulated_frames
    == Machine.advance.calls.size + catch_up.calls.size + Fork.advance_noting.calls.size
  claim @cost.emulated_frames - old @cost.emulated_frames <= 1 + @lead
  claim if @lead == 0 {
    @cost.emulated_frames == old @cost.emulated_frames + 1
  } else if @guess == old @guess {
    @cost.emulated_frames == old @cost.emulated_frames + 2
  }

  // No frame is run without being counted, and the other counts are true too.
  claim Core.run_frame_on.calls.size <= @cost.emulated_frames - old @cost.emulated_frames
  claim Core.run_frame never called
  claim @cost.displayed_frames == old @cost.displayed_frames + 1
  claim @cost.resyncs - old @cost.resyncs == Fork.resync.calls.size
  claim if @lead == 0 or @guess == old @guess {
    @cost.resyncs == old @cost.resyncs and @cost.pages_copied == old @cost.pages_copied
  } else {
    @cost.resyncs == old @cost.resyncs + 1
      and @cost.pages_copied == old @cost.pages_copied + (old @ahead).pages_unlike(@machine)
  }

  claim never panics except [count_is_full]
  claim terminates

  claim @lead == old @lead and @report == old @report
  claim if @lead == 0 { @guess is none } else { @guess == Guess { buttons, frames: @lead } }
  claim never allocates

  @cost.displayed_frames = count_on(@cost.displayed_frames, 1)

  // If the last guess was right, the fork has already played this frame, and needs just one more.
  guess = Guess { buttons, frames: @lead }
  if @guess == guess {
    proof first_is_next(@journal, core_of(@machine), buttons, @lead)
    proof right_guess(core_of(@machine), buttons, @lead - 1)

    catch_up(edit @machine, @journal, @lead, buttons)
    @scene = scene_of(@machine, @scene_address)
    @ahead.note_frame(@machine)
    @ahead.advance_noting(buttons, edit @journal)
    @cost.emulated_frames = count_on(@cost.emulated_frames, 2)
    return
  }

  @machine.advance(buttons)
  @scene = scene_of(@machine, @scene_address)
  @ahead.note_frame(@machine)
  @cost.emulated_frames = count_on(@cost.emulated_frames, 1 + @lead)
  if @lead == 0 {
    @guess = none
    return
  }

  @cost.pages_copied = count_on(@cost.pages_copied, @ahead.resync(@machine))
  @cost.resyncs = count_on(@cost.resyncs, 1)
  @guess = guess
  for done in 0..@lead {
    invariant @ahead.tracks(@machine) and @journal.is_sized_for(@lead)
    invariant @ahead.is_ahead_of(@machine, buttons, done)
      and @journal.ends_with(core_of(@machine), buttons, done)

    @ahead.advance_noting(buttons, edit @journal)
  }
}

// Returns the true machine's latest sound and save, with the picture from ahead.
pub fn Session.frame(self) -> Frame {
  frame = @machine.frame()
  if @guess is none { frame } else { Frame { ..frame, picture: @ahead.picture() } }
}
