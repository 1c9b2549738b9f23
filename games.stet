// A toy game to try the package on.

pub module

import ./runahead { Cartridge }

const star_catcher_source: Str = embed "games/star_catcher.asm"

// Left and right move a paddle under falling stars, but only `delay` frames after they're pressed.
// Each catch chimes, and saves the score as the first byte of the save. The score stops at 255.
pub fn star_catcher(delay: u8) -> Cartridge {
  runahead.assemble("delay = {delay}\n{star_catcher_source}") catch _ {
    panic("the game's source assembles with any delay")
  }
}
