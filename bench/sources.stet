// The fuller games that the benchmark plays. The package's tests play them too.
import random

const common: Str = embed "games/common.asm"
const caves_source: Str = embed "games/caves.asm"
const swarm_source: Str = embed "games/swarm.asm"
const garden_source: Str = embed "games/garden.asm"

// Redraws the screen from a scrolling tile map.
pub fn caves() -> Text { "delay = 4\n{caves_source}{common}" }

// Moves and collides 48 sprites.
pub fn swarm() -> Text { "delay = 2\n{swarm_source}{common}{bug_frames()}" }

// Updates a board.
pub fn garden() -> Text { "delay = 6\n{garden_source}{common}" }

// Each of the 64 pictures of a bug is a routine that stores its pixels, as on the old consoles.
fn bug_frames() -> Text {
  var rng = random.new(1), jumps = "bug_frames:\n", routines = ""
  for frame in 0..64 {
    jumps.add("jump bug_{frame}\n")
    routines.add("bug_{frame}:\n")
    for row in 0..4 {
      routines.add("set r0, {32 + rng.below(224)}\n")
      for column in 0..4 {
        if rng.below(4) > 0 { routines.add("store r0, r3 + {row * 128 + column}\n") }
      }
    }

    routines.add("jump r15\n")
  }

  jumps + routines
}
