// Which moments of a recording are measured, and how far each one looks.
import ../console/buttons { Buttons }

// This is about a quarter of a second. Anything slower is likelier to be an animation than lag.
pub const default_horizon = 16

pub type Interval = Int where it >= 1

pub data Sampling {
  // The frames from one regular sample moment to the next. The default is prime, so that a game
  // that only reads its buttons every few frames is sampled at each point of that cycle.
  interval: Interval = 29,

  // How many pictures are compared before a probe gives up, unless its scene ends sooner.
  horizon: Size = default_horizon,

  // Whether to sample before each change of buttons in the recording too. A reaction that needs
  // two buttons at once may only be found there.
  at_changes: Bool = true,
}

// When a recording is sampled, as the number of its frames that come before each moment.
pub fn schedule_of(recording: [Buttons], sampling: Sampling) -> List<Size> {
  claim is_schedule_for(result, recording)
  claim every played in 0..recording.size {
    result.has(played) == is_sampled(played, recording, sampling)
  }

  claim never panics
  claim terminates

  var schedule = List<Size>()
  for played in 0..recording.size {
    if is_sampled(played, recording, sampling) { schedule.push(played) }
  }

  schedule
}

// The first frame is always one of the interval's, so any other has a frame before it.
fn is_sampled(played: Size, recording: [Buttons], sampling: Sampling) -> Bool {
  require played < recording.size

  played % sampling.interval == 0
    or (sampling.at_changes and recording[played] != recording[played - 1])
}

// Whether the moments are all in the recording, in order of time and with none repeated.
pub spec fn is_schedule_for(schedule: [Size], recording: [Buttons]) -> Bool {
  every at, played in schedule {
    played < recording.size and every earlier in 0..at { schedule[earlier] < played }
  }
}
