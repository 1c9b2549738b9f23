// Measures how long a game takes to show that a button has changed. A scout plays the recording and
// stops at each sample moment, while probers on other cores work on the moments before.
import parallel
import ../console/buttons { Buttons }
import ../console/core { after_recording }
import ../console/counts { frames_after }
import ../console/fork { Fork }
import ../console/machine { Machine, core_of }
import ./meaning {
  are_probes_of, are_probes_of_now, are_right, buttons_before, is_right, probes_per_moment,
}
import ./prober { Prober, SampleMoment }
import ./report { Probe }
import ./sampling { Sampling, is_schedule_for, schedule_of }

// The moments that are probed at once. Playing on to the next ones takes a core for nearly as long,
// so this fills four cores, and more would gain little for their memory.
const moments_at_once = 3

// Plays a recording on a copy of the machine, and probes at each of its sample moments.
pub fn probe_recording(
  start: Machine,
  address: u16?,
  recording: [Buttons],
  sampling: Sampling,
) -> List<Probe> {
  claim are_probes_of(
    result,
    start,
    address,
    recording,
    schedule_of(recording, sampling),
    sampling.horizon,
  )
  claim terminates

  if recording.is_empty() { return [] }
  _ = frames_after(start.frames_played, recording.size)  // Each probe's frame has to fit.
  probe_in_batches(start, address, recording, schedule_of(recording, sampling), sampling.horizon)
}

pub fn probe_moment(machine: Machine, address: u16?, held: Buttons, horizon: Size) -> List<Probe> {
  claim are_probes_of_now(result, machine, address, held, horizon)

  probe_recording(machine, address, [held], Sampling { horizon })
}

fn probe_in_batches(
  start: Machine,
  address: u16?,
  recording: [Buttons],
  schedule: [Size],
  horizon: Size,
) -> List<Probe> {
  proved require is_schedule_for(schedule, recording)
  proved require Size.of(start.frames_played + recording.size) is not none

  claim are_probes_of(result, start, address, recording, schedule, horizon)
  claim never panics
  claim terminates

  var probers = List.filled_by(min(schedule.size, moments_at_once), _ => Prober.of(start))
  var scout = Scout { fork: Fork.of(start) }
  var moments = List<SampleMoment>(), coming = List<SampleMoment>(), probes = List<Probe>()
  probes.reserve(schedule.size * probes_per_moment)
  scout.play_on(start, recording, schedule, edit moments)
  while not moments.is_empty() {
    invariant scout.has_just_found(moments, start, recording, schedule)
    invariant moments.size <= probers.size and every prober in probers { prober.tracks(start) }
    invariant probes.size == (scout.found - moments.size) * probes_per_moment
    invariant are_right(probes, start, address, recording, schedule, horizon)
    decreases schedule.size * probes_per_moment - probes.size

    spec done = scout.found - moments.size
    probers.truncate(moments.size)
    _ = parallel.both_complete(
      () => scout.play_on(start, recording, schedule, edit coming),
      () => probe_each(edit probers, start, address, moments, horizon),
    )

    for at, prober in probers {
      invariant probes.size == (done + at) * probes_per_moment

      prove every number, probe in prober.probes {
        is_right(probe, number, start, address, recording, schedule[done + at], horizon)
      }

      probes.extend(prober.probes)
    }

    swap(edit moments, edit coming)
  }

  probes
}

fn probe_each(
  edit probers: [Prober],
  start: Machine,
  address: u16?,
  moments: [SampleMoment],
  horizon: Size,
) {
  require probers.size == moments.size
  proved require every prober in probers { prober.tracks(start) }
  proved require every moment in moments { moment.is_ready_for(start) }

  claim every at, prober in probers { prober.has_probed(start, address, moments[at], horizon) }

  probers.parallel_each((at, edit prober) => prober.probe(start, address, moments[at], horizon))
}

spec fn is_after(moment: SampleMoment, start: Machine, recording: [Buttons], played: Int) -> Bool {
  opaque
  recording.get(played) == moment.held
    and moment.previous == buttons_before(start, recording, played)
    and moment.frame == start.frames_played + played
    and identical(moment.core, after_recording(core_of(start), recording, played))
    and moment.state.holds(start, moment.core)
}

// Plays the recording. It has played `played` frames, and found `found` of the schedule's moments.
type Scout { fork: Fork, played: Size = 0, found: Size = 0 }

spec fn Scout.is_on_course(self, start: Machine, recording: [Buttons], schedule: [Size]) -> Bool {
  @fork.tracks(start)
    and is_schedule_for(schedule, recording)
    and @found <= schedule.size
    and @played == (schedule.get(@found - 1) else 0)
    and @fork.is_at(after_recording(core_of(start), recording, @played))
}

// Whether these are its latest moments, and only the schedule's end has made them fewer.
spec fn Scout.has_just_found(
  self,
  moments: [SampleMoment],
  start: Machine,
  recording: [Buttons],
  schedule: [Size],
) -> Bool {
  moments.size <= min(@found, moments_at_once)
    and @found <= schedule.size
    and (moments.size == moments_at_once or @found == schedule.size)
    and every at, moment in moments {
      is_after(moment, start, recording, schedule[@found - moments.size + at])
    }
}

// Replaces `moments` with the next few, reusing their memory.
fn Scout.play_on(
  edit self,
  start: Machine,
  recording: [Buttons],
  schedule: [Size],
  edit moments: List<SampleMoment>,
) {
  proved require @is_on_course(start, recording, schedule)

  claim @is_on_course(start, recording, schedule) and @found == old @found + moments.size
  claim @has_just_found(moments, start, recording, schedule)

  var count = 0
  while count < moments_at_once and @found < schedule.size {
    invariant @is_on_course(start, recording, schedule) and @found == old @found + count
    invariant count <= moments.size and every at in 0..count {
      is_after(moments[at], start, recording, schedule[old @found + at])
    }

    next = schedule[@found]
    for frame in @played..next {
      invariant @fork.tracks(start)
      invariant @fork.is_at(after_recording(core_of(start), recording, frame))

      @fork.advance(recording[frame])
    }

    if count == moments.size {
      moments.push(SampleMoment { core: proof_only(core_of(start)) })
    }

    edit moment = moments[count]
    @fork.save_to(edit moment.state)
    (moment.frame, moment.held) = (start.frames_played + next, recording[next])
    moment.previous = if next == 0 { start.last_buttons } else { recording[next - 1] }
    moment.core = proof_only(after_recording(core_of(start), recording, next))
    prove is_after(moment, start, recording, next)
    count += 1
    @found += 1
    @played = next
  }

  moments.truncate(count)
}
