// Rules about several calls. This file is only here for its claims, and users can't import it.
import ./runahead { Buttons, Session }

// Whatever a session has guessed so far, its next frame has the state, sound and save of ordinary
// play.
pub fn plays_as_usual(take session: Session, buttons: Buttons) -> Bool {
  tested claim result

  var ordinary = copy session.machine
  ordinary.advance(buttons)
  session.advance(buttons)
  session.machine == ordinary
    and session.frame().sound == ordinary.frame().sound
    and session.frame().save == ordinary.frame().save
}

// Its picture is the one that ordinary play would show after the lead, with the same buttons held.
pub fn shows_the_future(take session: Session, buttons: Buttons) -> Bool {
  tested claim result

  session.advance(buttons)
  var ordinary = copy session.machine
  for _ in 0..session.lead { ordinary.advance(buttons) }
  session.frame().picture == ordinary.frame().picture
}

// Returns how many frames are emulated to display one whose buttons are the same as the last one's.
pub fn cost_of_holding(take session: Session, buttons: Buttons) -> Int {
  claim result == if old session.lead == 0 { 1 } else { 2 }

  session.advance(buttons)
  before = session.cost.emulated_frames
  session.advance(buttons)
  session.cost.emulated_frames - before
}
