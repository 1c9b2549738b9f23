// The console's one voice, a square wave.
import cpu/simd512
import ./core { Tone }

pub const frames_per_second = 60
pub const sample_rate = 48_000

const samples_per_frame = sample_rate / frames_per_second

// A cycle takes at least two samples. A higher pitch is past hearing, but would come out as a lower
// one that isn't.
const highest_hertz = sample_rate / 2

// Full volume comes just short of the largest sample.
const level_per_volume = 128

// The phase is a fraction of a cycle, in units of 2^-32, and so it's meant to wrap. It carries on
// from frame to frame, since starting again would click.
pub type Speaker {
  phase: u32 = 0,
  pub readonly samples: [i16; samples_per_frame] = [0; samples_per_frame],
}

pub fn Speaker.new() -> Speaker { Speaker {} }

// Replaces the samples with those of the next frame.
pub simd fn Speaker.play(edit self, tone: Tone) {
  simd512.enable()
  step = u32.wrap((Int(tone.hertz) << 32) / sample_rate)
  level = if 1 <= tone.hertz <= highest_hertz { i16(tone.volume) * level_per_volume } else { 0 }
  var phase = @phase
  for edit sample in @samples {
    sample = if phase < 1 << 31 { level } else { -level }
    phase = phase +% step
  }

  @phase = phase
}

// This is `play` in a form that a claim can call.
pub fn Speaker.after_playing(take self, tone: Tone) -> Speaker {
  @play(tone)
  self
}
