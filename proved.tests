import ./games
import ./runahead { Machine }
import ./samples { busy_recording, mode_address, random_recording, scene_game }

test "the proved rules of true play and the picture hold after any play" (seed: u32) {
  var session = Session.new(Machine.new(games.star_catcher(3)))
  session.measure_now(Buttons {}, horizon: 4)
  for buttons in random_recording(seed, 12) {
    expect plays_as_usual(session, buttons) and shows_the_future(session, buttons)
    session.advance(buttons)
  }
}

test "the proved rules of play and measuring hold in a game with scenes" (
  seed: u32,
  button: Button,
) {
  var session = Session.new(scene_game(seed), scene_address: mode_address)
  for buttons in busy_recording(seed, 12) {
    if session.report.probes.is_empty() {
      expect skips_no_reaction(session, buttons, button, 5)
      expect skips_no_reaction_to_a_tap(session, buttons, button, 5)
      session.measure_now(buttons, horizon: 5)
    }

    expect plays_as_usual(session, buttons) and shows_the_future(session, buttons)
    expect goes_as_far_as_it_may(session, buttons) and holds_steadily(session, buttons, [])
    session.advance(buttons)
  }
}

test "the proved rules of the limit hold as it changes during play" (seed: u32) {
  var session = Session.new(scene_game(seed), scene_address: mode_address)
  for number, buttons in busy_recording(seed, 12) {
    limit = Size.of(3 - number % 5)
    if session.report.probes.is_empty() { session.measure_now(buttons, horizon: 5) }
    expect no_limit_skips_a_reaction(session, limit, session.scene)
    expect holds_steadily(session, buttons, [0, limit])
    session.set_max_lead(limit)
    expect follows_the_limit(session, buttons, session.scene)
    session.advance(buttons)
    session.set_max_lead(none)
    session.advance(buttons)
  }
}

test "any recording is sampled where it should be" (seed: u32, at_changes: Bool) {
  (game, recording) = (scene_game(seed), busy_recording(seed, 12))
  sampling = Sampling { interval: 5, horizon: 1, at_changes }
  for played in -1..=12 {
    expect samples_once(game, mode_address, recording, sampling, played)
  }
}
