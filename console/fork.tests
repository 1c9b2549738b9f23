import ../samples { random_game }
import ./assembler { assemble }

// Each frame writes 1 at the end of the page that the buttons name.
const page_marker = "input r0\nshl r0, 8\nset r1, 1\nstore r1, r0 + 255\nwait\njump 0"

test "a page is copied whichever side changed it, but not if both changed it alike" {
  var machine = Machine.new(assemble(page_marker)), fork = Fork.of(machine)
  for bits in [u8(0), 7] { fork.advance(Buttons { bits }) }
  for bits in [u8(255), 7] {
    machine.advance(Buttons { bits })
    fork.note_frame(machine)
  }

  expect fork.resync(machine) == 2
  expect fork.core == machine.core and not fork.suspect.has(true)
  expect fork.resync(machine) == 0
}

type Step = play(Buttons) | speculate(Buttons) | resync

test "a resync copies exactly the pages that differ" (seed: u32, steps: List<Step>) {
  var machine = random_game(seed), fork = Fork.of(machine)
  for step in steps + [Step.resync] {
    match step {
      :play(buttons) => {
        machine.advance(buttons)
        fork.note_frame(machine)
      }
      :speculate(buttons) => fork.advance(buttons)
      :resync => {
        var differing = 0
        for start in 0..65_536 by 256 {
          page = machine.memory()[start..start + 256]
          if fork.core.memory.bytes.value[start..start + 256] != page { differing += 1 }
        }

        expect fork.resync(machine) == differing
        expect fork.core == machine.core
      }
    }
  }
}

test "any fork of a machine can go to another's snapshot" (
  seed: u32,
  first: List<Buttons>,
  second: List<Buttons>,
) {
  machine = random_game(seed)
  var saver = Fork.of(machine), loader = Fork.of(machine), snapshot = Snapshot.new()
  for buttons in first { saver.advance(buttons) }
  for buttons in second { loader.advance(buttons) }
  saver.save_to(edit snapshot)
  loader.load(machine, snapshot)
  expect loader.core.processor == saver.core.processor
  expect loader.core.memory.bytes == saver.core.memory.bytes

  _ = loader.resync(machine)
  expect loader.core == machine.core
}
