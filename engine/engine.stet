// Runs a game's frames with just the results of the plain interpreter in console/core.stet, but
// from a translation of its program. Whatever the translation doesn't cover is left to that
// interpreter.
import ../console/buttons { Buttons }
import ../console/cartridge { Program, register_count }
import ../console/core { Ending, Processor, instructions_per_frame }
import ../console/memory { Memory }
import ./blocks { Graph }
import ./narrow { State }
import ./ops { Layout }

// Every copy of a console shares this.
data Translation { graph: Graph, layout: Layout }

pub type Engine { translation: Frozen<Translation> }

// An engine only changes how soon a frame is done, so it's no part of a machine's value.
Engine is Equal {
  fn equals(self, _other: Engine) -> Bool { true }
}

pub fn Engine.new(program: Program) -> Engine {
  Engine { translation: Frozen.of(Translation.of(program)) }
}

pub spec fn Engine.is_for(self, program: Program) -> Bool {
  @translation.value == Translation.of(program)
}

fn Translation.of(program: Program) -> Translation {
  graph = Graph.of(program)
  Translation { layout: Layout.of(graph), graph }
}

// Runs one frame of the program that the engine was made for.
pub fn Engine.run(
  edit self,
  edit processor: Processor,
  program: Program,
  edit memory: Memory,
  buttons: Buttons,
) -> Ending {
  var fuel = instructions_per_frame
  loop {
    fuel = @run_translated(edit processor, edit memory, buttons, fuel)
    limit = @plain_stretch(processor.counter, fuel)
    ending = processor.run(program, edit memory, buttons, limit)
    fuel -= limit
    if ending is not :out_of_time or fuel == 0 { return ending }
  }
}

// Runs for as long as the translation can, which may be not at all, and returns the fuel that's
// left.
fn Engine.run_translated(
  edit self,
  edit processor: Processor,
  edit memory: Memory,
  buttons: Buttons,
  fuel: Int,
) -> Int {
  if not @translation.covers(processor.counter, fuel) { return fuel }
  var state = State { tone: processor.tone, buttons, fuel }
  for register in 0..register_count { state.registers[register] = processor.registers[register] }
  match narrow.run(
    @translation.layout,
    @translation.graph.bulks,
    processor.counter,
    edit state,
    edit memory,
  ) {
    :instruction(counter) => processor.counter = counter
    :block(id) => {
      block = @translation.graph.blocks[id]
      processor.counter = block.start
      state.fuel += block.run_length
    }
  }

  for register in 0..register_count { processor.registers[register] = state.get(u8(register)) }
  processor.tone = state.tone
  state.fuel
}

fn Translation.covers(self, counter: u16, fuel: Int) -> Bool {
  @layout.landings.get(counter) is some(landing) and 0 < landing.run_length <= fuel
}

// How many instructions to run plainly. That's the rest of the block if it was entered partway or
// is a plain one, and otherwise the frame is about to end.
fn Engine.plain_stretch(self, counter: u16, fuel: Int) -> Int {
  landing = @translation.layout.landings.get(counter) else return fuel
  rest = @translation.graph.blocks[landing.block].end - counter
  if landing.run_length == 0 and rest > 0 { min(Int(rest), fuel) } else { fuel }
}
