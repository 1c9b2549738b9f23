import ../runahead { Machine, Session, assemble }
import ../samples { Delay, holding, late_game, moments_of, nothing, pause_game, play, right }

const both = Buttons.of([:a, :b])

// A late game that steps on right, whatever else is held. Its third pixel is lit for one frame,
// `delay` frames after the whole chord has come to be held.
fn chord_game(chord: Buttons, delay: Int) -> Machine {
  late_game(before_step: "band r0, button_right", after_step: """
    shl r4, 1  ; A bit for each frame that held the chord, with the latest lowest.
    set r0, r1
    band r0, {chord.bits}
    jne r0, {chord.bits}, flash
    bor r4, 1
    flash: set r0, r4
    shr r0, 1
    bxor r0, 0xffff
    band r0, r4
    shr r0, {delay}
    band r0, 1
    store r0, screen + 2
    """)
}

// The frames, counted from 1, whose picture has its third pixel lit.
fn lit_frames(take session: Session, presses: [Buttons]) -> List<Int> {
  var lit = List<Int>()
  for played, buttons in presses {
    session.advance(buttons)
    if session.frame().picture[2] != 0 { lit.push(played + 1) }
  }

  lit
}

test "a flash that's in the recording, between two of the interval's moments, is shown" {
  var session = Session.new(chord_game(both, delay: 0))
  session.measure(holding(both, 36, 45, frames: 120))
  expect lit_frames(session, [nothing, both, both, nothing]) == [2]
  expect moments_of(session.report) == [0, 29, 35, 45, 58, 87, 116]
  expect session.report.probes.size == 112 and session.lead == 0
}

test "with changes switched off, only the interval's moments are sampled" {
  var session = Session.new(chord_game(both, delay: 0))
  session.measure(holding(both, 36, 45, frames: 120), Sampling { at_changes: false })
  expect moments_of(session.report) == [0, 29, 58, 87, 116]
  expect session.report.probes.size == 80 and session.lead == 3
}

test "a change at one of the interval's moments is sampled once" {
  var session = Session.new(chord_game(both, delay: 0))
  session.measure(holding(both, 30, 58, frames: 120))
  expect moments_of(session.report) == [0, 29, 58, 87, 116]
  expect session.report.probes.size == 80 and session.lead == 0
}

fn moments_in(recording: [u8], interval: Interval) -> List<Size> {
  var session = Session.new(Machine.new(assemble("")))
  session.measure(recording.map(bits => Buttons { bits }), Sampling { interval })
  moments_of(session.report)
}

test moments_in {
  [], 1                         => []
  [7], 29                       => [0]
  [7, 7, 7, 7], 3               => [0, 3]
  [0, 0, 0, 0x80], 2            => [0, 2, 3]
  [1, 2, 1, 3, 2, 0, 4], 3      => [0, 1, 2, 3, 4, 5, 6]
  [1, 1, 0, 0], Int.max_value() => [0, 2]
}

type Chord = u8 where it > 0

type FrameCount = Int where 1 <= it <= 40

test "any chord's flash is shown when the recording is played, wherever the interval falls" (
  bits: Chord,
  delay: Delay,
  first: FrameCount,
  length: FrameCount,
  interval: Interval,
) {
  chord = Buttons { bits }
  recording = holding(chord, first, first + length - 1, frames: 50)
  var session = Session.new(chord_game(chord, delay))
  session.measure(recording, Sampling { interval })
  expect lit_frames(session, recording) == [first + max(delay - 3, 0)]
  expect session.lead == min(delay, 3)
}

test "a recording is sampled from the present frame, and again each time that it's measured" {
  var session = Session.new(pause_game())
  _ = play(edit session, List.filled(10, nothing))
  for _ in 0..2 { session.measure(holding(right, 6, 6, frames: 40)) }

  expect moments_of(session.report) == [10, 15, 16, 39, 10, 15, 16, 39]
  expect session.report.probes.size == 128 and session.lead == 3
  expect play(edit session, [nothing]).clock == [14]
}
