// Sessions that have a limit on their leads, from the start or later.
import random
import ./games
import ./runahead { Buttons, Machine, Session }
import ./samples {
  Seen, expect_same_frame, findings, idle_session, mode_address, nothing, pause_game, pause_play,
  pause_recording, pause_session, play, probe_with, random_game, random_recording, right,
  scene_game, select, start,
}

fn lead_for(delay: u8, max_lead: Size?) -> Size {
  idle_session(Machine.new(games.star_catcher(delay)), max_lead).lead
}

test lead_for {
  0, none => 0
  3, none => 3
  3, 2    => 2
  3, 0    => 0
  3, 9    => 3
  200, 9  => 0
}

test "the limit applies to every scene" {
  expect findings(pause_session(pause_game(), max_lead: 2)) == [(0, 48, 2), (1, 32, 0)]
  expect findings(pause_session(pause_game(is_menu_late: true))) == [(0, 48, 3), (1, 32, 1)]
  expect findings(pause_session(pause_game(is_menu_late: true), max_lead: 0))
    == [(0, 48, 0), (1, 32, 0)]
}

test "the picture keeps to the limit on its way into the menu and out again" {
  var session = pause_session(pause_game(), max_lead: 2)
  seen = play(edit session, pause_play)
  expect seen.ahead == [2, 2, 2, 1, 0, 0, 0, 0, 2, 2]
  expect seen.clock == [3, 4, 5, 5, 5, 6, 7, 8, 11, 12]
}

test "each new limit replaces the last in every scene, and reads back" {
  var session = pause_session(pause_game(is_menu_late: true))
  expect session.max_lead is none and findings(session) == [(0, 48, 3), (1, 32, 1)]
  limits: List<(Size?, Size, Size)> = [
    (2, 2, 1),
    (0, 0, 0),
    (9, 3, 1),
    (none, 3, 1),
    (1 << 56, 3, 1),
  ]
  for (limit, level, menu) in limits {
    session.set_max_lead(limit)
    expect session.max_lead == limit
    expect findings(session) == [(0, 48, level), (1, 32, menu)]
    expect session.lead == level and session.lead_of(2) == 0
  }
}

test "a higher limit leaves the latest frame alone, and the next one follows it" {
  var session = pause_session(pause_game(), max_lead: 1)
  expect session.max_lead == 1
  expect play(edit session, [nothing, nothing]).clock == [2, 3]
  cost = session.cost
  session.set_max_lead(3)
  expect session.frame().picture[0] == 3 and session.frames_ahead == 1 and session.cost == cost
  expect play(edit session, [nothing, nothing])
    == Seen { ahead: [3, 3], clock: [6, 7], steps: [0, 0], costs: [4, 2] }
}

test "removing a limit of 0 needs no measuring" {
  var session = pause_session(pause_game(), max_lead: 0)
  expect play(edit session, [nothing, nothing]).clock == [1, 2]
  session.set_max_lead(none)
  expect play(edit session, [nothing]) is Seen { ahead: [3], clock: [6], .. }
}

test "a lower limit is followed from the next frame" {
  var session = pause_session(pause_game())
  expect play(edit session, [nothing, nothing])
    is Seen { ahead: [3, 3], clock: [4, 5], steps: [0, 0], .. }
  session.set_max_lead(2)
  expect play(edit session, [right, right])
    is Seen { ahead: [2, 2], clock: [5, 6], steps: [0, 1], .. }
  session.set_max_lead(1)
  expect play(edit session, [nothing, nothing])
    is Seen { ahead: [1, 1], clock: [6, 7], steps: [1, 2], .. }
  session.set_max_lead(0)
  expect play(edit session, [right]) is Seen { ahead: [0], clock: [7], steps: [2], .. }
}

test "removing the limit doesn't let the picture run on into the menu" {
  var session = pause_session(pause_game(), max_lead: 1)
  expect play(edit session, [nothing, start, nothing]).clock == [2, 3, 4]
  session.set_max_lead(none)
  seen = play(edit session, [nothing, nothing, right, nothing, nothing, select, select])
  expect seen.ahead == [1, 0, 0, 0, 0, 3, 3] and seen.clock == [5, 5, 6, 7, 8, 12, 13]
}

test "later measuring uses the new limit" {
  var session = Session.new(pause_game())
  session.set_max_lead(2)
  expect play(edit session, [nothing]) is Seen { ahead: [0], clock: [1], .. }
  session.measure_now(nothing)
  expect session.lead == 2
  expect play(edit session, [nothing]).clock == [4]
  session.set_max_lead(none)
  expect play(edit session, [nothing]) is Seen { ahead: [3], clock: [6], .. }
  expect session.report.probes.size == 16
}

// Nothing has been held for two frames, and the clock shows 5.
fn three_ahead() -> Session {
  var session = Session.new(pause_game(), scene_address: each(mode_address, none))
  session.measure_now(nothing)
  expect play(edit session, [nothing, nothing]).clock == [4, 5]
  session
}

test "a limit that's one lower costs no resync while the buttons are held" {
  var session = three_ahead()
  session.set_max_lead(2)
  expect play(edit session, [nothing, nothing])
    is Seen { ahead: [2, 2], clock: [5, 6], costs: [1, 2], .. }
  expect session.cost.resyncs == 1
}

test "under a much lower limit, the picture stands still until the true machine has caught up" {
  var session = three_ahead()
  session.set_max_lead(0)
  expect session.lead == 0 and session.frames_ahead == 3
  for (ahead, clock) in [(2, 5), (1, 5), (0, 5), (0, 6)] {
    expect play(edit session, [nothing]).costs == [1]
    expect session.frames_ahead == ahead and session.frame().picture[0] == clock
    expect session.lead == ahead and session.max_lead == 0
  }
}

test "a change of buttons ends the picture's wait under a lowered limit" {
  var session = three_ahead()
  session.set_max_lead(0)
  _ = play(edit session, List.filled(each(0, 1), nothing))
  expect play(edit session, [right]).ahead == [0]
  expect session.lead == 0
}

test "a limit that's put back before the next frame leaves no trace" {
  var session = three_ahead()
  session.set_max_lead(0)
  session.set_max_lead(each(Size(3), 1 << 56, none))
  expect play(edit session, [nothing, nothing])
    is Seen { ahead: [3, 3], clock: [6, 7], costs: [2, 2], .. }
  expect session.cost.resyncs == 1
}

test "while the picture waits, the leads rise above the limit but max_lead doesn't" {
  var session = Session.new(pause_game(is_menu_late: true), scene_address: mode_address)
  session.measure(pause_recording)
  _ = play(edit session, [nothing, nothing])
  session.set_max_lead(0)
  expect session.lead_of(0) == 0 and session.lead_of(1) == 0
  for (level, menu) in [(2, 1), (1, 1), (0, 0)] {
    expect play(edit session, [nothing]).clock == [5] and session.max_lead == 0
    expect session.lead_of(0) == level and session.lead_of(1) == menu
  }
}

test "a picture that's beyond a lower limit doesn't stay past a reaction that's measured then" {
  var ordinary = random_game(1), session = Session.new(ordinary)
  session.add_probes([probe_with(5)])
  expect_same_frame(edit session, edit ordinary, nothing)
  session.set_max_lead(1)
  session.add_probes([probe_with(2)])
  expect_same_frame(edit session, edit ordinary, nothing)
  expect session.frames_ahead == 1
}

fn random_limit(edit rng: random.Rng) -> Size? {
  if rng.below(4) == 0 { none } else { rng.below(10) }
}

fn expect_leads_under(session: Session, limit: Size?) {
  for scene in u8(0)..=4 {
    shortest = session.report_of(scene).probes.filter_map(probe => probe.delay).min() else 0
    expect session.lead_of(scene) == min(shortest, limit else shortest)
  }

  expect session.lead == session.lead_of(session.scene)
}

// Sets the limit, and checks that nothing else changed but the leads.
fn expect_only_new_leads(edit session: Session, limit: Size?) {
  before = copy session
  session.set_max_lead(limit)
  expect session.frame() == before.frame() and session.machine == before.machine
  expect session.frames_ahead == before.frames_ahead and session.cost == before.cost
  for scene in u8(0)..=4 { expect session.report_of(scene) == before.report_of(scene) }
  expect_leads_under(session, limit)
}

test "play follows any limits as soon as it can without the picture going back" (
  seed: u32,
  has_scenes: Bool,
) {
  var rng = random.new(seed), ordinary = scene_game(seed), previous: Buttons? = none
  var limit = random_limit(edit rng)
  var session = Session.new(ordinary, limit, if has_scenes { mode_address } else { none })
  for number, buttons in random_recording(seed, 60) {
    var has_measured = false
    while rng.below(2) == 0 {
      if rng.below(2) == 0 {
        limit = random_limit(edit rng)
        expect_only_new_leads(edit session, limit)
      } else {
        // The delays shrink as play goes on, so that measuring keeps finding shorter ones.
        delay = (60 - number) / 6 + rng.below(4)
        session.add_probes([probe_with(delay, scene: u8(rng.below(4)))])
        has_measured = true
      }
    }

    (before, was_ahead) = (session.cost.emulated_frames, session.frames_ahead)
    expect_same_frame(edit session, edit ordinary, buttons)
    cost = session.cost.emulated_frames - before
    expect session.max_lead == limit and cost <= 1 + session.frames_ahead
    if limit is some(frames) and session.frames_ahead > frames {
      expect previous == buttons and session.frames_ahead == was_ahead - 1 and cost == 1
      expect_leads_under(session, session.frames_ahead)
    } else {
      expect_leads_under(session, limit)
    }

    if previous == buttons and not has_measured {
      expect 1 + session.frames_ahead >= was_ahead
      expect cost <= 2 or session.frames_ahead > was_ahead
    }

    previous = buttons
  }
}

test "the limit may take a lead to and from one that's too long for any journal" {
  var ordinary = scene_game(1), session = Session.new(ordinary, 2, each(mode_address, none))
  session.add_probes(List.filled_by(4, scene => probe_with(1025, scene: u8(scene))))
  limits: List<(Size?, Size)> = [
    (2, 2),
    (none, 1025),
    (1024, 1024),
    (2, 1023),
    (1024, 1024),
    (0, 1023),
  ]
  for (limit, ahead) in limits {
    expect_only_new_leads(edit session, limit)
    expect_same_frame(edit session, edit ordinary, nothing)
    expect session.frames_ahead == ahead
  }
}
