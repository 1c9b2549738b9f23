// Games and recordings for the other tests.
import random
import ./runahead { Button, Buttons, LagReport, Machine, assemble }

// A game of random instructions, which reads the buttons, draws, plays tones, saves, and loads and
// stores all over memory. It only jumps forward until its end, which keeps its frames short.
pub fn random_game(seed: u32) -> Machine {
  var rng = random.new(seed), source = ""
  for line in 0..40 {
    a = "r{rng.below(4)}"
    b = "r{rng.below(4)}"
    choices: List<Text> = [
      "input {a}",
      "input {a}",
      "add {a}, {b} + {rng.below(65_536)}",
      "mul {a}, {b} + {rng.below(300)}",
      "bxor {a}, {b}",
      "band {a}, 255",
      "load {a}, {b}",
      "load {a}, {b} + screen",
      "store {a}, {b}",
      "store {a}, {b} + screen",
      "store {a}, screen + {rng.below(2048)}",
      "store {a}, save_page + {rng.below(256)}",
      "jlt {a}, {b}, {min(line + 1 + rng.below(5), 40)}",
      "tone {a}, {b}",
      "wait",
      "save",
    ]

    source.add("{choices[rng.below(choices.size)]}\n")
  }

  Machine.new(assemble("{source}wait\njump 0"))
}

// It's three frames late for right, and its first pixel flashes for one frame when A is let go.
// That's in the very frame, or in the next if it's late.
pub fn flash_game(is_late: Bool) -> Machine {
  flash = "store r6, screen"
  Machine.new(assemble("""
    top:
      {if is_late { flash } else { "" }}
      store r3, screen + 1
      set r3, r2
      set r2, r1
      input r0
      set r1, r0
      band r1, button_right
      band r0, button_a
      set r6, 0
      jge r0, r5, draw
      set r6, 255
    draw:
      {if is_late { "" } else { flash }}
      set r5, r0
      wait
      jump top
    """))
}

pub const mode_address: u16 = 0x100

// Its mode is 0 in the level, which is three frames late, and 1 in the menu, which reacts at once
// or is a frame late. Start opens the menu, select closes it, and right takes a step. Its first
// pixel is a clock that counts frames, and its second counts steps.
pub fn pause_game(is_menu_late: Bool = false) -> Machine {
  Machine.new(assemble("""
    mode = 0x100
    top:
      set r0, r3
      set r3, r2
      set r2, r1
      input r1
      jeq r4, 0, act
      set r0, {if is_menu_late { "r2" } else { "r1" }}
    act:
      jne r0, button_right, open
      add r5, 1
    open:
      jne r0, button_start, close
      set r4, 1
    close:
      jne r0, button_select, draw
      set r4, 0
    draw:
      add r7, 1
      store r4, mode
      store r7, screen
      store r5, screen + 1
      store r4, screen + 2
      wait
      jump top
    """))
}

// A game with four scenes, each with a delay and a way out of its own. Time and the buttons both
// move it between them, so its futures leave a scene at different frames, and may come back. It
// draws, plays and saves a sum of all the buttons that it has acted on.
pub fn scene_game(seed: u32) -> Machine {
  var rng = random.new(seed)
  var source = "set r5, r4\nset r4, r3\nset r3, r2\nset r2, r1\ninput r1\nadd r7, 1\n"
  for scene in 0..4 {
    source.add("""
      jne r6, {scene}, after_{scene}
        set r0, r{1 + rng.below(5)}
        add r8, r0
        jge r7, {1 + rng.below(12)}, leave_{scene}
        set r0, r{1 + rng.below(5)}
        band r0, {Button.all[rng.below(8)].mask}
        jeq r0, 0, draw
      leave_{scene}:
        set r6, {rng.below(4)}
        set r7, 0
        jump draw
      after_{scene}:

      """)
  }

  source.add(
    "draw: store r6, 0x100\nstore r8, screen\nstore r8, save_page\ntone r8, 440\nsave\njump 0"
  )
  Machine.new(assemble(source))
}

// A player who takes up any new set of buttons in about one frame of three.
pub fn busy_recording(seed: u32, frames: Size) -> List<Buttons> {
  var rng = random.new(seed), held = Buttons {}
  List.filled_by(frames, _ => {
    if rng.below(3) == 0 { held = Buttons { bits: u8(rng.below(256)) } }
    held
  })
}

// A player who presses or releases a button in about one frame of four.
pub fn random_recording(seed: u32, frames: Size) -> List<Buttons> {
  var rng = random.new(seed), held = Buttons {}, recording = List<Buttons>()
  for _ in 0..frames {
    if rng.below(4) == 0 { held = held.toggled(Button.all[rng.below(8)]) }
    recording.push(held)
  }

  recording
}

// The buttons are held from the first frame to the last, counted from 1, and else nothing is.
pub fn holding(buttons: Buttons, first: Int, last: Int, frames: Size) -> List<Buttons> {
  List.filled_by(frames, played => if first <= played + 1 <= last { buttons } else { Buttons {} })
}

// Each sample moment, as the frames that were played before it.
pub fn moments_of(report: LagReport) -> List<Size> {
  report.probes.chunks(16).map(probes => probes[0].frame)
}

// Returns a whole copy of the machine, after ordinary play with the same buttons in each frame.
pub fn after_holding(take machine: Machine, buttons: Buttons, frames: Int) -> Machine {
  for _ in 0..frames { machine.advance(buttons) }
  machine
}
