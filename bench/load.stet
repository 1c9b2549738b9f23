// Times a caller that measures ten minutes of a game, and then plays an hour through a session. The
// answers go to standard output and the times to standard error, so two builds can be compared.
// Name games as arguments to time only those, and add --interval-only to sample no changes.
import random
import runahead { Button, Buttons, Cartridge, Frame, Machine, Sampling, Session, assemble }
import runahead/games
import ./sources

fn main() {
  recording = player(seed: 1, frames: 36_000)
  play = player(seed: 2, frames: 216_000)
  named = Env.args().filter(argument => argument != "--interval-only")
  sampling = Sampling { at_changes: named.size == Env.args().size }
  for name in ["stars", "caves", "swarm", "garden"] {
    if named.is_empty() or named.any(argument => argument == name) {
      time_game(name, recording, sampling, play)
    }
  }
}

fn cartridge_of(name: Str) -> Cartridge {
  match name {
    "caves" => assemble(sources.caves())
    "swarm" => assemble(sources.swarm())
    "garden" => assemble(sources.garden())
    else => games.star_catcher(3)
  }
}

// Presses or releases a direction, A or B about four times a second.
fn player(seed: Int, frames: Size) -> List<Buttons> {
  var rng = random.new(seed), held = Buttons {}
  List.filled_by(frames, _ => {
    if rng.below(15) == 0 { held = held.toggled(Button.all[rng.below(6)]) }
    held
  })
}

fn time_game(name: Str, recording: [Buttons], sampling: Sampling, play: [Buttons]) {
  began = Clock.monotonic()
  var session = Session.new(Machine.new(cartridge_of(name)))
  session.measure(recording, sampling)
  measured = Clock.monotonic()

  var checksum = u64(0)
  for buttons in play {
    session.advance(buttons)
    checksum = (checksum *% 31) +% fingerprint(session.frame())
  }

  played = Clock.monotonic()
  Console.print("{name}\n{session.report}\nlead {session.lead}, {session.cost}, {checksum}")
  Log.line(
    "{name}: measured in {(measured - began).ms()} ms, played in {(played - measured).ms()} ms"
  )
}

// Reads all of a frame's picture, sound and save.
simd fn fingerprint(frame: Frame) -> u64 {
  var pixels = u64(0), sound = u16(0), saved = u64(0)
  for word in 0..frame.picture.size / 8 {
    pixels = pixels +% (frame.picture.load_le64(word * 8) ^ u64(word))
  }

  for at, sample in frame.sound { sound = sound +% (u16.wrap(sample) ^ u16.wrap(at)) }
  if frame.save is some(save) {
    for byte in save { saved = (saved *% 31) +% u64(byte) }
  }

  pixels +% u64(sound) +% saved
}
