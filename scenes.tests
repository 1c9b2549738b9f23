// Sessions that are told where their game keeps its mode.
import ./runahead { Buttons, Machine, Session, assemble }
import ./samples { mode_address, pause_game }

// It opens the pause game's menu, takes a step there, and closes it.
fn pause_play() -> List<Buttons> {
  (nothing, select) = (Buttons {}, Buttons.of([:select]))
  (start, right) = (Buttons.of([:start]), Buttons.of([:right]))
  [nothing, start, nothing, nothing, nothing, right, nothing, nothing, select, select]
}

fn scenes_in_play(scene_address: u16?) -> List<u8> {
  var session = Session.new(pause_game(), scene_address: scene_address)
  pause_play().map(buttons => {
    session.advance(buttons)
    session.scene
  })
}

test scenes_in_play {
  mode_address => [0, 0, 0, 0, 1, 1, 1, 1, 0, 0]
  0xf800       => [1, 2, 3, 4, 5, 6, 7, 8, 9, 10]
  none         => [0, 0, 0, 0, 0, 0, 0, 0, 0, 0]
}

test "any byte can be the scene, from before the first frame" {
  address = each(u16(0), 0xf700, 0xffff)
  game = assemble("data {address}, 255\nset r0, 7\nstore r0, {address}")
  var session = Session.new(Machine.new(game), scene_address: address)
  expect session.scene == 255
  session.advance(Buttons {})
  expect session.scene == 7
}
