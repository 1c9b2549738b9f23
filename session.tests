// Measuring and playing through a session. Scenes and limits have files of their own.
import random
import ./games
import ./runahead { Button, assemble }
import ./samples {
  Delay, Seen, after_holding, expect_same_frame, flash_game, idle_session, moments_of, nothing,
  pause_game, pause_recording, play, probe_with, random_game, random_recording, right,
}

test "a game that's three frames late shows a press at once" {
  var session = idle_session(Machine.new(games.star_catcher(3)))
  for (buttons, column) in [
    (nothing, 28),
    (nothing, 28),
    (Buttons.of([:left]), 27),
    (nothing, 27),
  ] {
    session.advance(buttons)
    expect session.frame().picture[31 * 64..].find(0x1f) == column
  }
}

test "steady buttons cost two frames, and a change costs the lead and one more" {
  var session = idle_session(Machine.new(games.star_catcher(3)))
  for buttons in [nothing, Buttons.of([:left])] {
    for _ in 0..50 { session.advance(buttons) }
  }

  expect session.cost is Cost { displayed_frames: 100, emulated_frames: 204, resyncs: 2, .. }
  expect 0 < session.cost.pages_copied <= 4
}

// Holding A for four frames in a row wipes the save, with a beep and a flash.
const wipe_on_hold = """
  top:
    input r0
    jeq r0, button_a, held
    set r1, 0
    jump rest
  held:
    add r1, 1
    jeq r1, 4, wipe
  rest:
    wait
    jump top
  wipe:
    store r0, screen
    tone r0, 440
    save
  """

test "a save that was only guessed is neither written nor heard" {
  var session = idle_session(Machine.new(assemble(wipe_on_hold)))
  expect session.lead == 2
  held = Buttons.of([:a])
  for (buttons, pixel) in [(held, 0), (held, 0x10), (held, 0x10), (nothing, 0)] {
    session.advance(buttons)
    frame = session.frame()
    expect frame.picture[0] == pixel
    expect frame.save is none and frame.sound.all(sample => sample == 0)
  }

  for count in 1..=5 {
    session.advance(held)
    expect (session.frame().save is not none) == (count == 4)
  }
}

// It ignores the buttons for 20 frames, then is two frames late, then one, and then reacts at once.
const quickening = """
  title:
    wait
    add r1, 1
    jlt r1, 20, title
    input r0
    wait
    wait
    store r0, screen
    wait
    input r0
    wait
    store r0, screen
    wait
    input r0
    store r0, screen
  """

test "measuring during play starts a lead, and after that can only shorten it" {
  var session = Session.new(Machine.new(assemble(quickening))), leads = List<Size>()
  for frames in [0, 20, 3, 2, 1] {
    for _ in 0..frames { session.advance(nothing) }
    session.measure_now(nothing)
    leads.push(session.lead)
  }

  expect leads == [0, 2, 1, 0, 0]
}

test "one moment can overstate a delay that several frames in a row get right" {
  game = assemble("wait\nwait\ninput r0\nstore r0, screen\nwait\njump 0")
  var session = idle_session(Machine.new(game))
  expect session.lead == 1
  session.measure(List.filled(4, nothing), Sampling { interval: 1 })
  expect session.lead == 0
}

test "the lead is the least of the delays, in any order" (delays: List<Size?>) {
  var session = Session.new(Machine.new(assemble(""))), found = List<Size>()
  for delay in delays {
    session.add_probes([probe_with(delay)])
    if delay is some(frames) { found.push(frames) }
    expect session.lead == (found.sorted().first() else 0)
  }
}

// Random games mostly react at once, so this makes up its delays, to try each lead and each change.
test "any game plays as it ordinarily would, with the picture ahead" (seed: u32) {
  var ordinary = random_game(seed), session = Session.new(ordinary), previous: Buttons? = none
  for number, buttons in random_recording(seed, 70) {
    if number > 0 and number % 10 == 0 {
      session.add_probes([probe_with(6 - number / 10)])
      previous = none
    }

    before = session.cost.emulated_frames
    expect_same_frame(edit session, edit ordinary, buttons)
    extra = if previous == buttons { min(session.lead, 1) } else { session.lead }
    expect session.cost.emulated_frames == before + 1 + extra
    previous = buttons
  }
}

test "measuring that changes no lead keeps the guess" {
  var session =
    Session.new(Machine.new(games.star_catcher(3)), scene_address: each(u16(0x8000), none))
  for _ in 0..3 {
    session.measure_now(nothing)
    session.advance(nothing)
  }

  expect session.cost is Cost { emulated_frames: 8, resyncs: 1, .. }
}

test "measuring doesn't disturb play" (seed: u32) {
  var ordinary = Machine.new(games.star_catcher(2)), session = Session.new(ordinary)
  recording = random_recording(seed, 20)
  for number, buttons in recording {
    if number == 5 {
      session.measure(recording, Sampling { horizon: 4, at_changes: false })
    }

    if number == 12 { session.measure_now(buttons, 4) }
    expect_same_frame(edit session, edit ordinary, buttons)
  }

  expect session.lead == 2 and session.report.probes.size == 32
}

test "a game that never waits, and writes every page in each frame, still runs ahead" {
  game = assemble("input r0\nadd r1, r0 + 1\nstore r1, r2\nadd r2, 37\njump 0")
  var ordinary = Machine.new(game), session = Session.new(ordinary)
  session.add_probes([probe_with(2)])
  for bits in [u8(0), 0, 1, 1, 2] {
    expect_same_frame(edit session, edit ordinary, Buttons { bits })
  }

  expect session.cost.pages_copied == 3 * 256
}

test "a frame that doesn't fit in the journal is run again" {
  // It writes 200 pages in every third frame, and at a lead of 8 a frame has room for 128.
  game = assemble("""
    top:
      input r0
      add r1, r0 + 1
      set r2, 0
    next_page:
      store r1, r2
      add r2, 256
      jlt r2, 0xc800, next_page
      store r1, screen
      save
      store r1, 5
      wait
      wait
      jump top
    """)

  var ordinary = Machine.new(game), session = Session.new(ordinary)
  session.add_probes([probe_with(8)])
  for number in 0..24 {
    expect_same_frame(edit session, edit ordinary, Buttons { bits: u8(number / 20) })
  }
}

test "each save that's taken from the journal is the one of its own frame" {
  game = assemble("input r0\nadd r1, r0 + 1\nstore r1, save_page + 255\nsave\njump 0")
  var session = Session.new(Machine.new(game)), saved = List<u8>()
  session.add_probes([probe_with(each(1, 2, 3, 5))])
  for number, bits in [u8(0), 0, 0, 0, 0, 0, 0, 9, 9, 9, 9, 0] {
    if number == 9 { session.add_probes([probe_with(2)]) }
    session.advance(Buttons { bits })
    saved.push((try session.frame().save)[255])
  }

  expect saved == [1, 2, 3, 4, 5, 6, 7, 17, 27, 37, 47, 48]
}

test "a lead that's too long for any journal still plays" {
  var ordinary = random_game(1), session = Session.new(ordinary)
  session.add_probes([probe_with(1025)])
  for _ in 0..2 { expect_same_frame(edit session, edit ordinary, nothing) }
}

// A call that went through the whole report would read 4 billion probes here, and run out of steps.
test "neither measuring nor play slows down as the report grows" {
  var session = Session.new(Machine.new(assemble("")))
  session.add_probes(List.filled(1_000_000, probe_with(3)))
  for number in 0..4000 {
    buttons = Buttons { bits: u8(number / 2 % 2) }
    session.measure_now(buttons, horizon: 1)
    session.measure([buttons], Sampling { horizon: 1 })
    session.advance(buttons)
    expect session.frame().save is none
  }

  expect session.lead == 3 and session.report.probes.size == 1_128_000
}

// Measures 300 idle frames, holds A for two frames and then nothing for four, and returns the first
// pixel of each of those.
fn flashes_after_a_tap(edit session: Session) -> List<u8> {
  session.measure(List.filled(300, nothing))
  List.filled_by(6, number => {
    session.advance(if number < 2 { Buttons.of([:a]) } else { nothing })
    session.frame().picture[0]
  })
}

test "a flash on letting go of a button is shown, though the recording never held it" {
  var session = Session.new(flash_game(is_late: false))
  expect flashes_after_a_tap(edit session) == [0, 0, 255, 0, 0, 0]
  expect session.lead == 0 and session.report.probes.size == 176
  expect "{session.report}".contains("right   3 frames late in 22 of 22 probes\n")
  expect "{session.report}".contains("a       0 frames late in 11 of 22 probes\n")
}

test "a flash that's a frame late is shown as the button is let go" {
  var session = Session.new(flash_game(is_late: true))
  expect flashes_after_a_tap(edit session) == [0, 0, 255, 0, 0, 0]
  expect session.lead == 1

  var ordinary = Session.new(flash_game(is_late: true), max_lead: 0)
  expect flashes_after_a_tap(edit ordinary) == [0, 0, 0, 255, 0, 0]
}

// Its first pixel flashes for a frame after a press of the button, and its second after a release.
fn edge_game(button: Button, press_delay: Delay, release_delay: Delay) -> Machine {
  Machine.new(assemble("""
    top:
      input r0
      band r0, {button.mask}
      shr r0, {Int(button)}
      shl r1, 1
      bor r1, r0  ; A bit for each frame, with the latest lowest.
      set r2, r1
      bxor r2, 0xffff
      set r3, r2
      shr r3, 1
      band r3, r1
      shr r3, {press_delay}
      band r3, 1
      store r3, screen
      set r3, r1
      shr r3, 1
      band r3, r2
      shr r3, {release_delay}
      band r3, 1
      store r3, screen + 1
      wait
      jump top
    """))
}

test "no flash is lost, whatever was held in measuring" (
  button: Button,
  press_delay: Delay,
  release_delay: Delay,
  before: Buttons,
  held: Buttons,
  is_from_recording: Bool,
  seed: u32,
) {
  var ordinary = after_holding(edge_game(button, press_delay, release_delay), before, 1)
  var session = Session.new(ordinary)
  if is_from_recording { session.measure(List.filled(30, held)) } else { session.measure_now(held) }
  expect session.lead == min(press_delay, release_delay)

  // The player sees just what ordinary play shows, and sooner by the lead.
  var rng = random.new(seed), seen = List<List<u8>>()
  for number in 0..24 {
    buttons = Buttons { bits: u8(rng.below(256)) }
    session.advance(buttons)
    ordinary.advance(buttons)
    seen.push(session.frame().picture[..2])
    if number >= session.lead {
      expect ordinary.frame().picture[..2] == seen[number - session.lead]
    }
  }
}

test "a new session on another's machine has measured and cost nothing" {
  var first = Session.new(pause_game())
  first.measure(pause_recording)
  expect first.lead == 0
  _ = play(edit first, [nothing, nothing])

  var second = Session.new(first.machine)
  expect second.report.probes.is_empty() and second.lead == 0 and second.cost == Cost {}
  second.measure_now(nothing)
  expect second.report.probes.size == 16 and moments_of(second.report) == [2] and second.lead == 3
  expect play(edit second, [nothing]) is Seen { clock: [6], costs: [4], .. }
}

test "a copy of a session plays on by itself" {
  var original = idle_session(pause_game())
  _ = play(edit original, [nothing, nothing])
  var copied = copy original
  expect play(edit original, [right, right]) is Seen { clock: [6, 7], steps: [1, 2], .. }
  expect play(edit copied, [nothing, nothing]) is Seen { clock: [6, 7], steps: [0, 0], .. }
  expect original.cost is Cost { emulated_frames: 12, resyncs: 2, .. }
  expect copied.cost is Cost { emulated_frames: 10, resyncs: 1, .. }
}
