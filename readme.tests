// What happens to a caller who does as README.md says.
import random
import system { FakeStdout }
import ./runahead { Buttons, Machine, Sampling, Session, assemble }
import ./samples { findings, holding, late_game, mode_address, moments_of, nothing, right, select }

const readme: Str = embed "README.md"

const this_file: Str = embed "readme.tests"

fn play(game: Machine, recording: [Buttons], presses: [Buttons]) {
  var session = Session.new(game, scene_address: 0x100)
  session.measure(recording)
  for scene in session.measured_scenes() {
    Console.print("scene {scene}\n{session.report_of(scene)}\nlead    {session.lead_of(scene)}")
  }

  for buttons in presses {
    play_frame(edit session, buttons)
    Console.print("scene {session.scene}, with the picture {session.frames_ahead} ahead")
  }
}

fn play_frame(edit session: Session, buttons: Buttons) {
  // Play never measures by itself. A scene with no probes has a lead of 0, so measure it at once.
  // It may still be fading in then, so measure it again about twice a second, for a while.
  probes = session.report.probes.size
  is_due = session.machine.frames_played % 29 == 0 and probes < 128
  if probes == 0 or is_due { session.measure_now(buttons) }

  session.advance(buttons)
}

test "README's scene example is the one that's tested here" {
  section = try readme.cut_text("## Scenes\n").1
  example = (try section.cut_text("```stet\n").1).cut_text("```").0
  expect example.contains("fn play_frame") and this_file.contains(example)
}

// After a title that lasts so many frames, its mode is 0. It then ignores its buttons as it fades
// in, and from then on steps at once. Its first pixel is a clock, and its second counts steps.
fn fade_game(title: Int, fade: Int) -> Machine {
  Machine.new(assemble("""
    data 0x100, {min(title, 1)}
    top:
      add r7, 1
      jlt r7, {title}, draw
      store r6, 0x100
      jlt r7, {title + fade + 1}, draw
      input r0
      jne r0, button_right, draw
      add r5, 1
    draw:
      store r7, screen
      store r5, screen + 1
      wait
      jump top
    """))
}

test "a fade-in is only taken for lag until the scene is measured again" {
  game = fade_game(title: 0, fade: 12)
  presses = List.filled_by(300, played => if played == 40 { right } else { nothing })
  var session = Session.new(game, scene_address: mode_address), stdout = FakeStdout.new()
  var clock = List<u8>(), steps = List<u8>()
  for buttons in presses {
    play_frame(edit session, buttons)
    clock.push(session.frame().picture[0])
    steps.push(session.frame().picture[1])
  }

  expect steps[39..42] == [0, 1, 1]
  expect clock[28..30] == [40, 30]
  expect session.report.probes.size == 128

  with Console = edit stdout { play(game, [], presses) }
  expect stdout.out.utf8_lossy()
    == "scene 0, with the picture 11 ahead\n".repeat(29)
      + "scene 0, with the picture 0 ahead\n".repeat(271)
}

type Title = Int where 0 <= it <= 60

type Fade = Int where 0 <= it <= 175

test "from 29 frames after a fade, the picture has just the steps that were taken" (
  title: Title,
  fade: Fade,
  seed: u32,
) {
  var ordinary = fade_game(title, fade), rng = random.new(seed)
  var session = Session.new(ordinary, scene_address: mode_address)
  for frame in 1..=300 {
    buttons = if rng.below(2) == 0 { right } else { nothing }
    play_frame(edit session, buttons)
    ordinary.advance(buttons)
    if frame >= title + fade + 29 {
      expect session.frame().picture[1] == ordinary.frame().picture[1]
    }
  }

  expect session.machine == ordinary
}

// The moments at which the example measures the level in 300 idle frames, and its last lead.
fn moments_and_lead(title: Int, fade: Int) -> (List<Size>, Size) {
  var session = Session.new(fade_game(title, fade), scene_address: mode_address)
  for _ in 0..300 { play_frame(edit session, nothing) }
  (moments_of(session.report), session.lead)
}

// A fade that outlasts the eighth moment still fools it.
test moments_and_lead {
  0, 12   => ([0, 29, 58, 87, 116, 145, 174, 203], 0)
  28, 175 => ([28, 29, 58, 87, 116, 145, 174, 203], 0)
  28, 187 => ([28, 29, 58, 87, 116, 145, 174, 203], 11)
  29, 187 => ([29, 58, 87, 116, 145, 174, 203, 232], 0)
}

// In the 30th frame in a row that select is held, it saves and lights its third pixel for good.
const hold_to_save = """
  add r8, 1
  jeq r1, button_select, held
  set r8, 0
  held: jne r8, 30, rest
  store r8, screen + 2
  save
  jump top
  """

// Which of 31 frames say "saved", and which give out a save, if select is held for the first few.
fn shown_and_saved(held_for: Int) -> (List<Int>, List<Int>) {
  var session = Session.new(late_game(after_step: hold_to_save))
  var shown = List<Int>()
  var saved = List<Int>()
  session.measure(holding(select, 11, 50, frames: 300))
  expect session.report.probes.size == 208 and session.lead == 3
  for played, buttons in holding(select, 1, held_for, frames: 31) {
    session.advance(buttons)
    if session.frame().picture[2] != 0 { shown.push(played + 1) }
    if session.frame().save is not none { saved.push(played + 1) }
  }

  (shown, saved)
}

test shown_and_saved {
  29 => ([27, 28, 29], [])
  30 => ([27, 28, 29, 30, 31], [30])
}

// From every eighth frame, the game's mode is 1 for so many frames. All 120 moments are measured.
fn measured_with_hits(length: Int, scene_address: u16?) -> Session {
  game = late_game(after_step: """
    jlt r7, 8, rest
    set r0, r7
    band r0, 7
    set r4, 0
    jge r0, {length}, mode
    set r4, 1
    mode: store r4, 0x100
    """)

  var session = Session.new(game, scene_address: scene_address)
  session.measure(List.filled(120, nothing), Sampling { interval: 1 })
  session
}

test "a scene of one frame freezes the picture, which is smooth without the address" {
  var session = measured_with_hits(1, mode_address), whole = measured_with_hits(1, none)
  idle = List.filled(9, nothing)
  expect findings(session) == [(0, 1696, 3), (1, 224, 0)]
  expect samples.play(edit session, idle).clock == [4, 5, 6, 7, 8, 8, 8, 8, 12]
  expect samples.play(edit whole, idle).clock == [4, 5, 6, 7, 8, 9, 10, 11, 12]
}

test "a scene only gets a lead if it lasts longer than the game's delay" {
  (length, lead) = each((3, 0), (4, 3))
  expect measured_with_hits(length, mode_address).lead_of(1) == lead
}
