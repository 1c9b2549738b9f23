import random
import ../bench/sources
import ../console/assembler { assemble }
import ../console/core { Core }
import ../games
import ../runahead { Cartridge }
import ../samples { random_recording }
import ./loops
import ./programs

// Plays on an engine and on the plain interpreter, and compares all of their state after each
// frame.
pub fn expect_plain_results(cartridge: Cartridge, recording: [Buttons]) {
  core = Core.new(cartridge)
  expect_same_frames(core, Engine.new(core.program.value), recording)
}

fn expect_same_frames(take plain: Core, take engine: Engine, recording: [Buttons]) {
  var fast = copy plain
  for buttons in recording {
    expect fast.run_frame_on(edit engine, buttons) == plain.run_frame(buttons)
    expect fast.processor == plain.processor
    expect fast.memory.written == plain.memory.written
    expect fast.memory.bytes.value[..] == plain.memory.bytes.value[..]
  }
}

// What an engine has learned, and whatever is left in its scratch space, may only change its speed.
test "an engine in any state does what the plain interpreter does" (
  seed: u32,
  wide: Wide,
  pacers: [Pacer; 3],
  waits: [u16; 3],
  frame: Int,
  processor: Processor,
) {
  source = if seed % 4 == 0 { programs.jumble(seed) } else { loops.program(seed) }
  var plain = Core.new(assemble(source)), engine = Engine.new(plain.program.value)
  plain.restore(Processor { ..processor, counter: processor.counter % 40 }, [false; 256], [])
  (engine.wide, engine.frame) = (Box.of(wide), frame)
  for at, edit pacer in engine.pacers { pacer = pacers[at % 3] }
  for at, edit wait in engine.waits { wait = waits[at % 3] % 4 }
  expect_same_frames(plain, engine, random_recording(seed, 2))
}

test "whole games play as they do on the plain interpreter" {
  cartridge = match each(0..4) {
    0 => games.star_catcher(3)
    1 => assemble(sources.caves())
    2 => assemble(sources.swarm())
    else => assemble(sources.garden())
  }

  expect_plain_results(cartridge, random_recording(1, 60))
}

const styles = embed "../bench/styles/"

test "programs in other styles play as they do on the plain interpreter" {
  (_, source) = styles[each(0..styles.size)]
  expect_plain_results(assemble(source.utf8_lossy()), random_recording(1, 30))
}

test "any instructions at all do what they plainly do" (seed: u32) {
  expect_plain_results(assemble(programs.jumble(seed)), random_recording(seed, 3))
}

test "any arithmetic does what it plainly does" (seed: u32) {
  expect_plain_results(assemble(programs.arithmetic(seed)), random_recording(seed, 2))
}

test "fills and copies do what they plainly do" (seed: u32) {
  expect_plain_results(assemble(programs.spans(seed)), random_recording(seed, 3))
}

test "a loop that fills or copies is found, in each of its usual shapes" {
  source = each(
    "top: store r0, r1\nadd r1, 1\njlt r1, r2 + 64, top",
    "top: set r0, 7\nstore r0, r1\nstore r0, r1 + 1\nadd r1, 2\njne r1, 0, top",
    "top: load r0, r1\nstore r0, r2\nadd r1, 1\nadd r2, 1\nsub r3, 1\njge r3, 1, top",
    "top: jge r3, 8, 6\nset r1, r3\nadd r1, r4\nstore r0, r1\nadd r3, 1\njump top",
  )

  expect Translation.of(Core.new(assemble(source)).program.value).graph.bulks.size == 1
}

test "a loop that only looks like a fill is run as it is" {
  body = each(
    "set r4, r1\nadd r4, r2\nadd r4, r3\nstore r3, r4",
    "store r3, r1\nsub r2, 1",
    "store r3, r1\nadd r4, 1\nadd r5, 2\nadd r6, 3\nadd r7, 4\nadd r8, 5",
    "store r3, r1\n" + "add r4, 1\n".repeat(20_000),
  )

  cartridge = assemble("set r2, 90\nset r3, 7\ntop: {body}\nadd r1, 1\njlt r1, r2, top")
  expect Translation.of(Core.new(cartridge).program.value).graph.bulks.is_empty()
  expect_plain_results(cartridge, random_recording(1, 3))
}

test "a loop of many blocks, or of more accesses than the log holds, does what it plainly does" {
  kind = each(0..3)
  lines = List.filled_by(300, at => match kind {
    0 => "jeq r1, {at % 20}, {2 * at + 2}\nadd r2, r1"
    1 => "load r0, r1 + {at}\nadd r2, r0 + 1"
    else => "store r1, r1 + {at * 32}"
  })

  source = lines.join("\n") + "\nadd r1, 1\njlt r1, 20, 0\nset r1, 0\nwait\njump 0"
  expect_plain_results(assemble(source), random_recording(1, 4))
}

test "loops whose passes may depend on each other do what they plainly do" (seed: u32) {
  expect_plain_results(assemble(loops.program(seed)), random_recording(seed, 4))
}

// The share of a frame's instructions that the engine reckons it saved, once it has settled.
fn percent_saved(source: Str) -> Int {
  var core = Core.new(assemble(source)), engine = Engine.new(core.program.value)
  for _ in 0..3 { _ = core.run_frame_on(edit engine, Buttons {}) }
  var state = State { fuel: instructions_per_frame }, memory = core.memory
  engine.frame += 1
  _ = engine.run_from(0, edit state, edit memory)
  100 * state.saved / (instructions_per_frame - state.fuel)
}

test "independent passes are run side by side" {
  body = each(
    "load r0, r1\nadd r0, r1\nstore r0, r1",
    "load r0, r1\njeq r0, 0, skip\nadd r2, 1\nskip: store r1, r1 + screen",
    "store r1, 5\nload r0, 5\nstore r0, r1 + screen\nset r3, r0",
    "call r15, 8\nstore r0, r1 + screen\nmul r0, r0",
  )

  tail = "add r1, 1\njlt r1, 1000, 1\nwait\njump 0\nset r0, r1\njump r15"
  expect percent_saved("set r1, 0\n{body}\n{tail}") > 60
}

test "a loop whose passes all depend on each other is soon left alone" {
  body = each("mul r0, 5\nadd r0, 1\nstore r0, r1", "load r0, r1\nadd r0, 1\nstore r0, r1 + 1")
  expect percent_saved("set r1, 0\n{body}\nadd r1, 1\njlt r1, 3000, 1\nwait\njump 0") >= -2
}

// Each pass needs the one before, and would call a long routine without it. So the game never makes
// that call, but lanes do. A loop can be followed by a jump into the middle of a block, which
// hands over to the plain interpreter.
fn misleading_loops(count: Int, passes: Int, routine_size: Int, hands_over: Bool = false) -> Text {
  loops = List.filled_by(count, at => """
    set r1, 0
    store r1, 5
    top_{at}: load r0, 5
    jeq r0, r1, skip_{at}
    call r15, routine
    skip_{at}: add r1, 1
    store r1, 5
    jeq r1, {passes}, end_{at}
    jlt r1, 60, top_{at}
    end_{at}: jump r13 + end_{at} + {1 + Int(hands_over)}
    add r4, 1
    """)

  loops.join("\n")
    + "\nwait\njump 0\nroutine:\n"
    + "bxor r2, r3\n".repeat(routine_size)
    + "jump r15"
}

test "a thousand loops that each lose time don't stall a frame" {
  cartridge = assemble(misleading_loops(count: 1000, passes: 2, routine_size: 2000))
  var engine = Engine.new(Core.new(cartridge).program.value), memory = Memory.new()
  var state = State { fuel: instructions_per_frame }
  _ = engine.run_from(0, edit state, edit memory)
  expect state.saved >= -2 * instructions_per_frame
}

test "no frame loses more than two frames' time, however many loops it has" (seed: u32) {
  var rng = random.new(seed)
  source = match rng.below(4) {
    0 => programs.jumble(seed)
    1 => loops.program(seed)
    else => misleading_loops(1 + rng.below(300), 2 + rng.below(10), rng.below(5000), seed % 2 == 0)
  }

  expect_little_loss(source, random_recording(seed, 3))
}

test "what an inner loop has lost doesn't let the outer one lose more" {
  expect_little_loss(loops.program(181_527_107), random_recording(181_527_107, 1))
}

fn expect_little_loss(source: Str, recording: [Buttons]) {
  var core = Core.new(assemble(source)), engine = Engine.new(core.program.value)
  for buttons in recording {
    _ = core.run_frame_on(edit engine, buttons)
    expect engine.saved >= -2 * instructions_per_frame
  }
}

test "a frame runs out at just the same instruction, wherever that falls" {
  padding = "add r5, 1\n".repeat(each(0..9))
  body = each(
    "top: add r0, 1\nshl r0, 1\nadd r0, r1\njlt r0, 99, top\ncall r15, sub\njump top\nsub: jump r15",
    "top: jeq r0, 6665, out\nadd r0, 1\njump top\nout: add r1, 1\nwait\nadd r1, 1",
    "top: add r0, 1\njlt r0, 9997, top\njump 0xffff",
    "top: store r5, r0\nadd r0, 1\njlt r0, 6665, top\nset r0, 0\nadd r5, 1\njump top",
  )

  expect_plain_results(assemble(padding + body), random_recording(1, 4))
}

test "the longest program runs, whether it jumps or not" {
  source = each("add r0, r1 + 1\n", "jeq r0, 1, 0\n").repeat(65_535)
  expect_plain_results(assemble(source), random_recording(1, 5))
}
