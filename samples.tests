// Everything that tests in more than one file share.
import random
import ./runahead { Button, Buttons, LagReport, Machine, Probe, Sampling, Session, assemble }

// Buttons and recordings.

pub const nothing = Buttons {}
pub const right = Buttons.of([:right])
pub const start = Buttons.of([:start])
pub const select = Buttons.of([:select])

// The buttons are held from the first frame to the last, counted from 1, and else nothing is.
pub fn holding(buttons: Buttons, first: Int, last: Int, frames: Size) -> List<Buttons> {
  List.filled_by(frames, played => if first <= played + 1 <= last { buttons } else { nothing })
}

pub const pause_recording: List<Buttons> = holding(start, 57, 57, frames: 120)

// It opens the pause game's menu, takes a step there, and closes it.
pub const pause_play: List<Buttons> = [
  nothing,
  start,
  nothing,
  nothing,
  nothing,
  right,
  nothing,
  nothing,
  select,
  select,
]

// A player who takes up any new set of buttons in about one frame of three.
pub fn busy_recording(seed: u32, frames: Size) -> List<Buttons> {
  var rng = random.new(seed), held = nothing
  List.filled_by(frames, _ => {
    if rng.below(3) == 0 { held = Buttons { bits: u8(rng.below(256)) } }
    held
  })
}

// A player who presses or releases a button in about one frame of four.
pub fn random_recording(seed: u32, frames: Size) -> List<Buttons> {
  var rng = random.new(seed), held = nothing, recording = List<Buttons>()
  for _ in 0..frames {
    if rng.below(4) == 0 { held = held.toggled(Button.all[rng.below(8)]) }
    recording.push(held)
  }

  recording
}

// Games.

pub const mode_address: u16 = 0x100

// The delays that tests draw for their games.
pub type Delay = Int where 0 <= it <= 5

// It takes a step three frames after right is held. Its first pixel is a clock that counts frames,
// which is also in r7, and its second counts steps. r1 has this frame's buttons, r2 the last one's,
// and r0 those that it acts on, which `before_step` may change. `after_step` may jump to `rest`.
pub fn late_game(before_step: Str = "", after_step: Str = "") -> Machine {
  Machine.new(assemble("""
    top:
      set r0, r3
      set r3, r2
      set r2, r1
      input r1
      {before_step}
      jne r0, button_right, draw
      add r5, 1
    draw:
      add r7, 1
      store r7, screen
      store r5, screen + 1
      {after_step}
    rest:
      wait
      jump top
    """))
}

// A late game whose mode is 0 in the level, and 1 in the menu, which reacts at once or is a frame
// late. Start opens the menu, and select closes it.
pub fn pause_game(is_menu_late: Bool = false) -> Machine {
  late_game(
    before_step: """
      jeq r4, 0, act
      set r0, {if is_menu_late { "r2" } else { "r1" }}
      act:
      """,
    after_step: """
      jne r0, button_start, close
      set r4, 1
      close: jne r0, button_select, show
      set r4, 0
      show: store r4, {mode_address}
      store r4, screen + 2
      """,
  )
}

// It's three frames late for right, and its first pixel flashes for one frame when A is let go.
// That's in the very frame, or in the next if it's late.
pub fn flash_game(is_late: Bool) -> Machine {
  flash = "store r6, screen"
  Machine.new(assemble("""
    top:
      {if is_late { flash } else { "" }}
      store r3, screen + 1
      set r3, r2
      set r2, r1
      input r0
      set r1, r0
      band r1, button_right
      band r0, button_a
      set r6, 0
      jge r0, r5, draw
      set r6, 255
    draw:
      {if is_late { "" } else { flash }}
      set r5, r0
      wait
      jump top
    """))
}

// A game of random instructions, which reads the buttons, draws, plays tones, saves, and loads and
// stores all over memory. It only jumps forward until its end, which keeps its frames short.
pub fn random_game(seed: u32) -> Machine {
  var rng = random.new(seed), source = ""
  for line in 0..40 {
    a = "r{rng.below(4)}"
    b = "r{rng.below(4)}"
    choices: List<Text> = [
      "input {a}",
      "input {a}",
      "add {a}, {b} + {rng.below(65_536)}",
      "mul {a}, {b} + {rng.below(300)}",
      "bxor {a}, {b}",
      "band {a}, 255",
      "load {a}, {b}",
      "load {a}, {b} + screen",
      "store {a}, {b}",
      "store {a}, {b} + screen",
      "store {a}, screen + {rng.below(2048)}",
      "store {a}, save_page + {rng.below(256)}",
      "jlt {a}, {b}, {min(line + 1 + rng.below(5), 40)}",
      "tone {a}, {b}",
      "wait",
      "save",
    ]

    source.add("{choices[rng.below(choices.size)]}\n")
  }

  Machine.new(assemble("{source}wait\njump 0"))
}

// A game with four scenes, each with a delay and a way out of its own. Time and the buttons both
// move it between them, so its futures leave a scene at different frames, and may come back. It
// draws, plays and saves a sum of all the buttons that it has acted on.
pub fn scene_game(seed: u32) -> Machine {
  var rng = random.new(seed)
  var source = "set r5, r4\nset r4, r3\nset r3, r2\nset r2, r1\ninput r1\nadd r7, 1\n"
  for scene in 0..4 {
    source.add("""
      jne r6, {scene}, after_{scene}
        set r0, r{1 + rng.below(5)}
        add r8, r0
        jge r7, {1 + rng.below(12)}, leave_{scene}
        set r0, r{1 + rng.below(5)}
        band r0, {Button.all[rng.below(8)].mask}
        jeq r0, 0, draw
      leave_{scene}:
        set r6, {rng.below(4)}
        set r7, 0
        jump draw
      after_{scene}:

      """)
  }

  source.add(
    "draw: store r6, 0x100\nstore r8, screen\nstore r8, save_page\ntone r8, 440\nsave\njump 0"
  )
  Machine.new(assemble(source))
}

// Sessions, and what they have found.

// A session that has measured its first moment, with nothing held.
pub fn idle_session(take machine: Machine, max_lead: Size? = none) -> Session {
  var session = Session.new(machine, max_lead)
  session.measure_now(nothing)
  session
}

// A session that has measured the pause recording. Only the interval's five moments are sampled.
pub fn pause_session(
  take game: Machine,
  scene_address: u16? = mode_address,
  max_lead: Size? = none,
) -> Session {
  var session = Session.new(game, max_lead, scene_address)
  session.measure(pause_recording, Sampling { at_changes: false })
  session
}

// A made-up probe, for giving a session any lead.
pub fn probe_with(delay: Size?, scene: u8 = 0) -> Probe {
  Probe { frame: 0, button: :a, is_release: false, delay, scene }
}

// Each scene that has probes, with how many it has and its lead.
pub fn findings(session: Session) -> List<(u8, Size, Size)> {
  session.measured_scenes()
    .map(scene => (scene, session.report_of(scene).probes.size, session.lead_of(scene)))
}

// Each sample moment, as the frames that were played before it.
pub fn moments_of(report: LagReport) -> List<Size> {
  report.probes.chunks(16).map(probes => probes[0].frame)
}

// Checks against ordinary play.

// Returns a whole copy of the machine, after ordinary play with the same buttons in each frame.
pub fn after_holding(take machine: Machine, buttons: Buttons, frames: Int) -> Machine {
  for _ in 0..frames { machine.advance(buttons) }
  machine
}

// The reach, from a whole copy that's played as far as the present scene's lead.
fn plain_frames_ahead(session: Session, take ordinary: Machine, buttons: Buttons) -> Int {
  address = session.scene_address else return session.lead
  present = ordinary.memory()[address]
  expect session.scene == present and session.lead == session.lead_of(present)
  var allowed: Int = session.lead
  for later in 1..=session.lead {
    ordinary.advance(buttons)
    scene = ordinary.memory()[address]
    if scene != present { allowed = min(allowed, later + session.lead_of(scene)) }
  }

  allowed
}

// Plays a frame on both, and compares the session with ordinary play and a whole copy run ahead.
pub fn expect_same_frame(edit session: Session, edit ordinary: Machine, buttons: Buttons) {
  ordinary.advance(buttons)
  session.advance(buttons)
  expect session.frames_ahead == plain_frames_ahead(session, ordinary, buttons)
  future = after_holding(ordinary, buttons, session.frames_ahead)
  frame = session.frame()
  expect frame.picture == future.frame().picture
  expect frame.sound == ordinary.frame().sound and frame.save == ordinary.frame().save
  expect session.machine == ordinary
}

// What each frame of the play showed, and how many emulated frames it cost.
pub data Seen {
  ahead: List<Size> = [],
  clock: List<u8> = [],
  steps: List<u8> = [],
  costs: List<Int> = [],
}

// Plays the frames, and checks each against ordinary play.
pub fn play(edit session: Session, frames: [Buttons]) -> Seen {
  var ordinary = copy session.machine, seen = Seen {}
  for buttons in frames {
    before = session.cost.emulated_frames
    expect_same_frame(edit session, edit ordinary, buttons)
    seen.costs.push(session.cost.emulated_frames - before)
    seen.ahead.push(session.frames_ahead)
    seen.clock.push(session.frame().picture[0])
    seen.steps.push(session.frame().picture[1])
  }

  seen
}
