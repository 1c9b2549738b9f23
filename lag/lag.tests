import ../games
import ../runahead { Button, LagReport, assemble }
import ../samples {
  after_holding, busy_recording, flash_game, mode_address, pause_game, random_game,
  random_recording, scene_game,
}
import ./sampling { default_horizon }

fn idle_report(machine: Machine, frames: Size, sampling: Sampling = Sampling {}) -> LagReport {
  LagReport { probes: probe_recording(machine, none, List.filled(frames, Buttons {}), sampling) }
}

fn shortest_delay_found(delay: u8, horizon: Size) -> Size? {
  idle_report(Machine.new(games.star_catcher(delay)), 30, Sampling { horizon }).shortest_delay()
}

test shortest_delay_found {
  0, 0     => none
  0, 1     => 0
  3, 16    => 3
  15, 16   => 15
  16, 16   => none
  255, 256 => 255
}

test "a falling star isn't mistaken for a reaction" {
  expect "{idle_report(Machine.new(games.star_catcher(3)), 60)}" == """
    left    3 frames late in 6 of 6 probes
    right   3 frames late in 6 of 6 probes
    up      no reaction in 6 probes
    down    no reaction in 6 probes
    a       no reaction in 6 probes
    b       no reaction in 6 probes
    select  no reaction in 6 probes
    start   no reaction in 6 probes
    """
}

test "a long recording's counts have their thousands grouped" {
  report = idle_report(Machine.new(games.star_catcher(3)), 500, Sampling { interval: 1 })
  expect report.shortest_delay() == 3
  expect "{report}".starts_with("left    3 frames late in 1,000 of 1,000 probes\n")
}

test "a change to memory, sound or a save isn't a reaction" {
  game = assemble("input r0\nstore r0, 5\nstore r0, save_page\ntone r0, 440\nsave\njump 0")
  expect idle_report(Machine.new(game), 30).shortest_delay() is none
}

test "a game that reads its buttons every third frame is sampled all through its cycle" {
  game = assemble("wait\nwait\ninput r0\nstore r0, 0xffff\nwait\njump 0")
  report = idle_report(Machine.new(game), 60)
  expect report.shortest_delay() == 0
  expect "{report}".ends_with("\nstart   0 to 2 frames late in 6 of 6 probes")
}

// It shows a press of A after one frame, and a release after five.
const slow_to_let_go = """
  up:
    input r0
    wait
    jne r0, button_a, up
    store r0, screen
  down:
    input r0
    wait
    jeq r0, button_a, down
    wait
    wait
    wait
    wait
    store r0, screen
    jump up
  """

test "a press isn't taken for a release, nor the reverse, where the recording makes it too" {
  recording = List.filled(20, Buttons.of([:a])) + [Buttons {}]
  machine = Machine.new(assemble(slow_to_let_go))
  probes = probe_recording(machine, none, recording, Sampling { interval: 10 })
  expect probes.filter(probe => probe.button == :a) == [
    Probe { frame: 0, button: :a, is_release: false, delay: 1 },
    Probe { frame: 1, button: :a, is_release: true, delay: 5, is_tap: true },
    Probe { frame: 10, button: :a, is_release: true, delay: 5 },
    Probe { frame: 11, button: :a, is_release: false, delay: 5, is_tap: true },
    Probe { frame: 20, button: :a, is_release: true, delay: 5 },
    Probe { frame: 21, button: :a, is_release: false, delay: 5, is_tap: true },
  ]
}

test "a moment's taps follow its other probes, and start from the frame before" {
  held = each(Buttons {}, Buttons.of([:a]))
  probes = probe_moment(flash_game(is_late: false), none, held, default_horizon)
  expect probes.size == 16
  expect probes[1] == Probe { frame: 0, button: :right, is_release: false, delay: 3 }
  expect probes[4] == Probe { frame: 0, button: :a, is_release: false, delay: none }
  expect probes[9] == Probe { frame: 1, button: :right, is_release: true, delay: 3, is_tap: true }
  expect probes[12] == Probe { frame: 1, button: :a, is_release: true, delay: 0, is_tap: true }
}

test "the tap of a button that's down lets it go, and presses it again" {
  held = Buttons.of([:a])
  probes =
    probe_moment(after_holding(flash_game(is_late: false), held, 1), none, held, default_horizon)
  expect probes[4] == Probe { frame: 1, button: :a, is_release: true, delay: 0 }
  expect probes[12] == Probe { frame: 2, button: :a, is_release: false, delay: none, is_tap: true }
}

test "a tap is compared over the whole horizon, and no further" {
  held = each(Buttons {}, Buttons.of([:right]))
  (horizon, delay): (Size, Size?) = each((0, none), (3, none), (4, 3))
  expect probe_moment(flash_game(is_late: false), none, held, horizon)[9].delay == delay
}

test "an empty recording measures nothing" {
  expect idle_report(Machine.new(games.star_catcher(3)), 0).probes.is_empty()
}

// The delay of a button's probe and of its tap.
fn delays_of(probes: [Probe], button: Button) -> (Size?, Size?) {
  (probes[Int(button)].delay, probes[8 + Int(button)].delay)
}

test "a menu that's about to open isn't taken for a quick level" {
  // The menu opens three frames after start, and would show a step in the frame after that.
  (waited, delays): (Size, (Size?, Size?)) = each((0, (none, none)), (2, (none, none)), (3, (0, 0)))
  machine = after_holding(after_holding(pause_game(), Buttons.of([:start]), 1), Buttons {}, waited)
  probes = probe_moment(machine, mode_address, Buttons {}, default_horizon)
  expect delays_of(probes, :right) == delays
  expect probes.all(probe => probe.scene == u8(waited / 3))
}

// The game is two frames late, and is in another scene after just this one of its frames.
fn delays_when_leaving_in(frame: u16) -> (Size?, Size?) {
  game = assemble("""
    top:
      store r2, screen
      set r2, r1
      input r1
      add r3, 1
      set r4, 0
      jne r3, {frame}, rest
      set r4, 1
    rest:
      store r4, 0x100
      wait
      jump top
    """)

  delays_of(probe_moment(Machine.new(game), mode_address, Buttons {}, default_horizon), :a)
}

// The frame that leaves is the last one compared, even if the game comes straight back.
test delays_when_leaving_in {
  1 => (none, none)
  2 => (none, none)
  3 => (2, none)
  4 => (2, 2)
}

// A is its mode at once, and is shown two frames later.
const mode_first = """
  store r2, screen
  set r2, r1
  input r1
  band r1, button_a
  store r1, 0x100
  wait
  jump 0
  """

test "a change may leave the scene, but a tap may not, even if the recording makes it too" {
  held = each(Buttons {}, Buttons.of([:a]))
  machine = Machine.new(assemble(mode_first))
  expect delays_of(probe_moment(machine, mode_address, held, default_horizon), :a) == (2, none)
  expect delays_of(probe_moment(machine, none, held, default_horizon), :a) == (2, 2)
}

fn plain_scene(machine: Machine, address: u16?) -> u8 { machine.memory()[address else return 0] }

// Runs two whole machines side by side, while the one that keeps its buttons is in the scene.
fn plain_delay(
  take first: Machine,
  address: u16?,
  scene: u8,
  held: Buttons,
  changed: Buttons,
  horizon: Size,
) -> Size? {
  var second = copy first
  for delay in 0..horizon {
    if plain_scene(first, address) != scene { break }
    first.advance(held)
    second.advance(changed)
    if first.frame().picture != second.frame().picture { return delay }
  }

  none
}

test "a long recording is probed at each moment, in order, just as each would be alone" {
  (frames, interval) = each((6, 1), (7, 1), (25, 2), (40, 3), (5, Int.max_value()))
  at_changes = each(false, true)
  recording = random_recording(3, frames)
  var machine = after_holding(random_game(3), Buttons {}, 1), expected = List<Probe>()
  probes = probe_recording(machine, none, recording, Sampling { interval, horizon: 4, at_changes })
  for number, held in recording {
    if number % interval == 0 or (at_changes and held != machine.last_buttons) {
      expected.append(probe_moment(machine, none, held, 4))
    }

    machine.advance(held)
  }

  expect probes == expected
}

fn expect_plain_probes(
  start: Machine,
  address: u16?,
  before: Buttons,
  recording: [Buttons],
  at_changes: Bool,
) {
  var machine = after_holding(start, before, 2), expected = List<Probe>()
  var previous = before
  sampling = Sampling { interval: 7, horizon: 6, at_changes }
  probes = probe_recording(machine, address, recording, sampling)
  for number, held in recording {
    if number is 0 | 7 | 14 or (at_changes and held != previous) {
      scene = plain_scene(machine, address)
      for button in Button.all {
        // In one future the button stays as it was, and in the other it changes.
        is_release = previous.has(button)
        steady = if held.has(button) == is_release { held } else { held.toggled(button) }
        delay = plain_delay(machine, address, scene, steady, steady.toggled(button), 6)
        expected.push(Probe { frame: 2 + number, button, is_release, delay, scene })
      }

      for button in Button.all {
        // For one frame the button is the opposite of what it was, and then it stays or goes back.
        is_release = not previous.has(button)
        tapped = Buttons.of(Button.all.filter(other => if other == button {
          is_release
        } else {
          held.has(other)
        }))

        delay = plain_delay(
          after_holding(machine, tapped, 1),
          address,
          scene,
          tapped,
          tapped.toggled(button),
          6,
        )
        expected.push(Probe { frame: 3 + number, button, is_release, delay, is_tap: true, scene })
      }
    }

    machine.advance(held)
    previous = held
  }

  expect probes == expected
}

test "probes agree with ordinary play on whole copies" (
  seed: u32,
  before: Buttons,
  at_changes: Bool,
) {
  expect_plain_probes(random_game(seed), none, before, random_recording(seed, 15), at_changes)
}

test "probes agree with ordinary play in a game with scenes" (
  seed: u32,
  before: Buttons,
  at_changes: Bool,
) {
  expect_plain_probes(scene_game(seed), mode_address, before, busy_recording(seed, 15), at_changes)
}
