// Sessions that are told where their game keeps its mode.
import random
import ./lag/lag { probe_moment, probe_recording }
import ./runahead { Buttons, Machine, Probe, Sampling, Session, assemble }
import ./samples {
  Seen, after_holding, busy_recording, expect_same_frame, findings, mode_address, moments_of,
  nothing, pause_game, pause_play, pause_recording, pause_session, play, probe_with,
  random_recording, scene_game,
}

fn scenes_in_play(scene_address: u16?) -> List<u8> {
  var session = Session.new(pause_game(), scene_address: scene_address)
  pause_play.map(buttons => {
    session.advance(buttons)
    session.scene
  })
}

test scenes_in_play {
  mode_address => [0, 0, 0, 0, 1, 1, 1, 1, 0, 0]
  0xf800       => [1, 2, 3, 4, 5, 6, 7, 8, 9, 10]
  none         => [0, 0, 0, 0, 0, 0, 0, 0, 0, 0]
}

test "any byte can be the scene, from before the first frame" {
  address = each(u16(0), 0xf700, 0xffff)
  game = assemble("data {address}, 255\nset r0, 7\nstore r0, {address}")
  var session = Session.new(Machine.new(game), scene_address: address)
  expect session.scene == 255
  session.advance(nothing)
  expect session.scene == 7
}

test "the level and the menu each have their own report and lead" {
  session = pause_session(pause_game())
  expect findings(session) == [(0, 48, 3), (1, 32, 0)]
  expect "{session.report_of(0)}".contains("right   3 frames late in 4 of 6 probes\n")
  expect session.report_of(0).probes[32..].all(probe => probe.delay is none)
  expect "{session.report_of(1)}".contains("right   0 frames late in 4 of 4 probes\n")
  expect session.report_of(2).probes.is_empty() and session.lead_of(2) == 0
  expect session.report == session.report_of(0) and session.lead == 3
}

test "a change of buttons is sampled in the scene that it's made in" {
  var session = Session.new(pause_game(is_menu_late: true), scene_address: mode_address)
  session.measure(pause_recording)
  expect moments_of(session.report_of(0)) == [0, 29, 56, 57, 58]
  expect moments_of(session.report_of(1)) == [87, 116]
  expect findings(session) == [(0, 80, 3), (1, 32, 1)]
}

test "the session's report and lead follow the scene, and one that it comes back to has all it had" {
  first = pause_session(pause_game())
  var session = copy first, leads = List<Size>()
  for buttons in pause_play {
    session.advance(buttons)
    leads.push(session.lead)
    expect session.report == first.report_of(session.scene)
    for scene in u8(0)..=2 { expect session.report_of(scene) == first.report_of(scene) }
  }

  expect leads == [3, 3, 3, 3, 0, 0, 0, 0, 3, 3]
}

test "a scene has no probes until it's measured, and measuring it leaves the others alone" {
  var session = Session.new(pause_game(), scene_address: mode_address)
  session.measure(List.filled(120, nothing))
  for buttons in pause_play[..7] { session.advance(buttons) }
  expect findings(session) == [(0, 80, 3)]
  expect session.report.probes.is_empty() and session.lead == 0

  session.measure_now(nothing)
  expect findings(session) == [(0, 80, 3), (1, 16, 0)]
}

test "a scene that lasts one frame has one picture compared, and no tap" {
  session = pause_session(pause_game(), 0xf800)
  expect findings(session) == [(0, 16, 0), (29, 16, 0), (58, 16, 0), (87, 16, 0), (116, 16, 0)]
  expect session.report_of(58).shortest_delay() is none
  expect "{session.report_of(87)}".contains("right   0 frames late in 1 of 2 probes\n")
  expect session.report_of(87).probes.all(probe => not probe.is_tap or probe.delay is none)
}

test "without an address, the menu takes away the level's lead" {
  session = pause_session(pause_game(), none)
  expect findings(session) == [(0, 80, 0)]
  expect "{session.report}".contains("right   0 to 3 frames late in 10 of 10 probes\n")
}

test "all 256 scenes are listed in rising order, whichever was measured first" {
  var session = Session.new(after_holding(pause_game(), nothing, 200), scene_address: 0xf800)
  session.measure(List.filled(512, nothing), Sampling { interval: 1 })
  expect findings(session) == List.filled_by(256, scene => (u8(scene), Size(32), Size(0)))
}

test "the picture waits for the true machine at the menu, and skips ahead back in the level" {
  var session = pause_session(pause_game())
  expect play(edit session, pause_play) == Seen {
    ahead: [3, 3, 2, 1, 0, 0, 0, 0, 3, 3],
    clock: [4, 5, 5, 5, 5, 6, 7, 8, 12, 13],
    steps: [0, 0, 0, 0, 0, 1, 1, 1, 1, 1],
    costs: [4, 4, 3, 1, 1, 1, 1, 1, 4, 2],
  }
}

test "the picture waits at a scene that hasn't been measured" {
  var session = Session.new(pause_game(), scene_address: mode_address)
  session.measure(List.filled(120, nothing))
  seen = play(edit session, pause_play[..7])
  expect seen.ahead == [3, 3, 2, 1, 0, 0, 0] and seen.clock == [4, 5, 5, 5, 5, 6, 7]
  expect seen.steps == [0, 0, 0, 0, 0, 1, 1]
}

test "the picture runs into a menu that's a frame late by just that frame" {
  var session = pause_session(pause_game(is_menu_late: true))
  seen = play(edit session, pause_play)
  expect seen.ahead == [3, 3, 3, 2, 1, 1, 1, 1, 1, 3]
  expect seen.clock == [4, 5, 6, 6, 6, 7, 8, 9, 10, 13]
  expect seen.costs == [4, 4, 4, 1, 1, 2, 2, 2, 2, 4]
}

test "with no lead anywhere, the picture is ordinary play's" {
  var session = pause_session(pause_game(), each(u16(0xf800), none))
  expect play(edit session, pause_play).clock == [1, 2, 3, 4, 5, 6, 7, 8, 9, 10]
}

test "a scene that's measured with a horizon of 0 is listed, and can be measured again" {
  var session = Session.new(pause_game())
  session.measure_now(nothing, horizon: 0)
  expect findings(session) == [(0, 16, 0)]
  session.measure_now(nothing)
  expect findings(session) == [(0, 32, 3)]
}

// The made-up leads are long enough for the picture to be several scenes ahead.
test "in any scenes the picture is as far ahead as it may be, and never goes back" (seed: u32) {
  var rng = random.new(seed), ordinary = scene_game(seed), previous: Buttons? = none
  var session = Session.new(ordinary, scene_address: mode_address)
  for number, buttons in random_recording(seed, 60) {
    if number % 12 == 0 {
      session.add_probes(List.filled_by(3, _ => probe_with(rng.below(14), scene: u8(rng.below(4)))))

      previous = none
    }

    (before, was_ahead) = (session.cost.emulated_frames, session.frames_ahead)
    expect_same_frame(edit session, edit ordinary, buttons)
    cost = session.cost.emulated_frames - before
    expect cost <= 1 + session.frames_ahead
    if previous == buttons {
      expect 1 + session.frames_ahead >= was_ahead
      expect cost <= 2 or session.frames_ahead > was_ahead
    }

    previous = buttons
  }
}

test "measuring during play files each probe under its scene" (seed: u32, is_limited: Bool) {
  max_lead: Size? = if is_limited { 2 } else { none }
  var ordinary = scene_game(seed), session = Session.new(ordinary, max_lead, mode_address)
  var probes = List<Probe>()
  recording = busy_recording(seed, 20)
  for number, buttons in recording {
    picture = copy session.frame().picture
    if number == 5 {
      sampling = Sampling { interval: 6, horizon: 5 }
      probes.append(probe_recording(ordinary, mode_address, recording, sampling))
      session.measure(recording, sampling)
    } else if session.report.probes.is_empty() {
      probes.append(probe_moment(ordinary, mode_address, buttons, 5))
      session.measure_now(buttons, 5)
    }

    expect session.frame().picture == picture
    expect_same_frame(edit session, edit ordinary, buttons)
  }

  expect session.measured_scenes() == Set.of(probes.map(probe => probe.scene)).keys().sorted()
  for scene in u8(0)..=4 {
    own = probes.filter(probe => probe.scene == scene)
    shortest = own.filter_map(probe => probe.delay).min() else 0
    expect session.report_of(scene).probes == own
    expect session.lead_of(scene) == min(shortest, max_lead else shortest)
  }
}

test "quick scenes still play around one whose lead is too long for any journal" {
  var ordinary = scene_game(1), session = Session.new(ordinary, scene_address: mode_address)
  for scene in u8(0)..4 {
    session.add_probes([probe_with(if scene == 0 { 1025 } else { 3 }, scene)])
  }

  for buttons in busy_recording(1, 20) { expect_same_frame(edit session, edit ordinary, buttons) }
}

// A change that went through or copied a report would run out of steps here.
test "a change of scene doesn't slow down as the reports grow" {
  game = assemble("bxor r0, 1\nstore r0, 0x100\nwait\njump 0")
  var session = Session.new(Machine.new(game), scene_address: mode_address)
  session.add_probes(List.filled_by(1_000_000, at => probe_with(3, scene: u8(at % 2))))
  for _ in 0..4000 {
    session.measure([nothing, nothing], Sampling { interval: 1, horizon: 1 })
    session.advance(nothing)
  }

  expect session.frames_ahead == 3 and session.report.probes.size == 564_000
}
