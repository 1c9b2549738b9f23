// Sessions whose limit is changed after they've started.
import ./runahead { Buttons, Session }
import ./samples {
  Seen, findings, mode_address, nothing, pause_game, pause_recording, pause_session, play, right,
  select, start,
}

test "each new limit replaces the last in every scene, and reads back" {
  var session = pause_session(pause_game(is_menu_late: true))
  expect session.max_lead is none and findings(session) == [(0, 48, 3), (1, 32, 1)]
  limits: List<(Size?, Size, Size)> = [
    (2, 2, 1),
    (0, 0, 0),
    (9, 3, 1),
    (none, 3, 1),
    (1 << 56, 3, 1),
  ]
  for (limit, level, menu) in limits {
    session.set_max_lead(limit)
    expect session.max_lead == limit
    expect findings(session) == [(0, 48, level), (1, 32, menu)]
    expect session.lead == level and session.lead_of(2) == 0
  }
}

test "a higher limit leaves the latest frame alone, and the next one follows it" {
  var session = pause_session(pause_game(), max_lead: 1)
  expect session.max_lead == 1
  expect play(edit session, [nothing, nothing]).clock == [2, 3]
  cost = session.cost
  session.set_max_lead(3)
  expect session.frame().picture[0] == 3 and session.frames_ahead == 1 and session.cost == cost
  expect play(edit session, [nothing, nothing])
    == Seen { ahead: [3, 3], clock: [6, 7], steps: [0, 0], costs: [4, 2] }
}

test "removing a limit of 0 needs no measuring" {
  var session = pause_session(pause_game(), max_lead: 0)
  expect play(edit session, [nothing, nothing]).clock == [1, 2]
  session.set_max_lead(none)
  expect play(edit session, [nothing]) is Seen { ahead: [3], clock: [6], .. }
}

test "a lower limit is followed from the next frame" {
  var session = pause_session(pause_game())
  expect play(edit session, [nothing, nothing])
    is Seen { ahead: [3, 3], clock: [4, 5], steps: [0, 0], .. }
  session.set_max_lead(2)
  expect play(edit session, [right, right])
    is Seen { ahead: [2, 2], clock: [5, 6], steps: [0, 1], .. }
  session.set_max_lead(1)
  expect play(edit session, [nothing, nothing])
    is Seen { ahead: [1, 1], clock: [6, 7], steps: [1, 2], .. }
  session.set_max_lead(0)
  expect play(edit session, [right]) is Seen { ahead: [0], clock: [7], steps: [2], .. }
}

test "removing the limit doesn't let the picture run on into the menu" {
  var session = pause_session(pause_game(), max_lead: 1)
  expect play(edit session, [nothing, start, nothing]).clock == [2, 3, 4]
  session.set_max_lead(none)
  seen = play(edit session, [nothing, nothing, right, nothing, nothing, select, select])
  expect seen.ahead == [1, 0, 0, 0, 0, 3, 3] and seen.clock == [5, 5, 6, 7, 8, 12, 13]
}

test "later measuring uses the new limit" {
  var session = Session.new(pause_game())
  session.set_max_lead(2)
  expect play(edit session, [nothing]) is Seen { ahead: [0], clock: [1], .. }
  session.measure_now(nothing)
  expect session.lead == 2
  expect play(edit session, [nothing]).clock == [4]
  session.set_max_lead(none)
  expect play(edit session, [nothing]) is Seen { ahead: [3], clock: [6], .. }
  expect session.report.probes.size == 16
}

// Nothing has been held for two frames, and the clock shows 5.
fn three_ahead() -> Session {
  var session = Session.new(pause_game(), scene_address: each(mode_address, none))
  session.measure_now(nothing)
  expect play(edit session, [nothing, nothing]).clock == [4, 5]
  session
}

test "a limit that's one lower costs no resync while the buttons are held" {
  var session = three_ahead()
  session.set_max_lead(2)
  expect play(edit session, [nothing, nothing])
    is Seen { ahead: [2, 2], clock: [5, 6], costs: [1, 2], .. }
  expect session.cost.resyncs == 1
}

test "under a much lower one, the picture stands still until the true machine has caught up" {
  var session = three_ahead()
  session.set_max_lead(0)
  expect session.lead == 0 and session.frames_ahead == 3
  for (ahead, clock) in [(2, 5), (1, 5), (0, 5), (0, 6)] {
    expect play(edit session, [nothing]).costs == [1]
    expect session.frames_ahead == ahead and session.frame().picture[0] == clock
    expect session.lead == ahead and session.max_lead == 0
  }
}

test "a change of buttons ends that wait" {
  var session = three_ahead()
  session.set_max_lead(0)
  _ = play(edit session, List.filled(each(0, 1), nothing))
  expect play(edit session, [right]).ahead == [0]
  expect session.lead == 0
}

test "a limit that's put back before the next frame leaves no trace" {
  var session = three_ahead()
  session.set_max_lead(0)
  session.set_max_lead(each(Size(3), 1 << 56, none))
  expect play(edit session, [nothing, nothing])
    is Seen { ahead: [3, 3], clock: [6, 7], costs: [2, 2], .. }
  expect session.cost.resyncs == 1
}

test "while the picture waits, the leads rise above the limit but max_lead doesn't" {
  var session = Session.new(pause_game(is_menu_late: true), scene_address: mode_address)
  session.measure(pause_recording)
  _ = play(edit session, [nothing, nothing])
  session.set_max_lead(0)
  expect session.lead_of(0) == 0 and session.lead_of(1) == 0
  for (level, menu) in [(2, 1), (1, 1), (0, 0)] {
    expect play(edit session, [nothing]).clock == [5] and session.max_lead == 0
    expect session.lead_of(0) == level and session.lead_of(1) == menu
  }
}
