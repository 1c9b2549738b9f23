// Times ordinary play of programs that are written in other ways than the load's games, some of
// them with loops that can't be run side by side.
import runahead { Buttons, Machine, assemble }

const styles = embed "styles/"
const frames = 20_000

fn main() {
  for (name, source) in styles {
    var machine = Machine.new(assemble(source.utf8_lossy())), checksum = u64(0)
    began = Clock.monotonic()
    for _ in 0..frames { machine.advance(Buttons {}) }
    micros = F64((Clock.monotonic() - began).micros()) / F64(frames)
    for byte in machine.memory() { checksum = (checksum *% 31) +% u64(byte) }
    Console.print(
      "{name.pad_end(12)}{micros.to_fixed(2).pad_start(8)} us a frame  checksum {checksum}"
    )
  }
}
