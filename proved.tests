import ./games
import ./runahead { Machine }
import ./samples { random_recording }

test "the rules hold after any play" (seed: u32) {
  var session = Session.new(Machine.new(games.star_catcher(3)))
  session.measure_now(Buttons {}, horizon: 4)
  for buttons in random_recording(seed, 12) {
    expect plays_as_usual(session, buttons) and shows_the_future(session, buttons)
    session.advance(buttons)
  }
}
