// Runs a game's frames with just the results of the plain interpreter in console/core.stet, but
// from a translation of its program. Whatever the translation doesn't cover is left to that
// interpreter. README.md in this folder follows a program through the other files.
import ../console/buttons { Buttons }
import ../console/cartridge { Program, register_count }
import ../console/core { Ending, Processor, instructions_per_frame }
import ../console/memory { Memory }
import ../console/world { Finish, World }
import ./blocks { Block, BlockId, Graph, block_is_right }
import ./effort { Effort }
import ./narrow { Fuel, State }
import ./ops { Layout }
import ./pacing { Pacer }
import ./wide { Wide }

// Every copy of a console shares this.
data Translation { graph: Graph, layout: Layout }

// Changing over takes time. So if the translation stops again within a few instructions, the plain
// interpreter gets a good many.
const short_stay = 32
const long_stay = 500

pub type Engine {
  translation: Frozen<Translation>,
  wide: Box<Wide>,

  // One for each loop.
  pacers: List<Pacer>,

  // For each block that heads a loop, the passes to run one at a time before asking its pacer.
  waits: List<u16>,

  // It's only compared with an earlier value, so it may wrap.
  frame: Int = 0,

  // What the quicker ways have saved in this frame so far. It's negative if they've lost time.
  saved: Effort = 0,
}

// An engine only changes how soon a frame is done, so it's no part of a machine's value.
Engine is Equal {
  fn equals(self, _other: Engine) -> Bool { true }
}

pub fn Engine.new(program: Program) -> Engine {
  translation = Translation.of(program)
  Engine {
    wide: Box.of(Wide.new()),
    pacers: List.filled(translation.graph.loops.size, Pacer.new()),
    waits: List.filled(translation.graph.blocks.size, u16(0)),
    translation: Frozen.of(translation),
  }
}

pub spec fn Engine.is_for(self, program: Program) -> Bool { @is_sound() and @program() == program }

spec fn Engine.program(self) -> Program { @translation.graph.source.program }

spec fn Engine.is_sound(self) -> Bool {
  @translation.layout.is_for(@translation.graph)
    and @translation.graph.is_right()
    and wide.are_for(@translation.layout.landings, @translation.graph)
    and @pacers.size == @translation.graph.loops.size
    and @waits.size == @translation.graph.blocks.size
}

fn Translation.of(program: Program) -> Translation {
  graph = Graph.of(program)
  Translation { layout: Layout.of(graph), graph }
}

// Runs one frame of the program that the engine was made for.
pub fn Engine.run(
  edit self,
  edit processor: Processor,
  program: Program,
  edit memory: Memory,
  buttons: Buttons,
) -> Ending {
  proved require @is_for(program)
  spec start = World.of(old processor, old memory, buttons)
  spec goal = start.finish(program, old processor.counter, instructions_per_frame)
  claim terminates

  claim @is_for(program)
  claim Finish {
    world: World.of(processor, memory, buttons),
    counter: processor.counter,
    ending: result,
  } == goal

  (@frame, @saved) = (@frame +% 1, 0)
  var fuel: Fuel = instructions_per_frame
  loop {
    invariant World.of(processor, memory, buttons).finish(program, processor.counter, fuel) == goal
    decreases fuel

    before = fuel
    fuel = @run_translated(edit processor, edit memory, buttons, fuel)
    limit = if 0 < before - fuel < short_stay {
      min(long_stay, fuel)
    } else {
      @plain_stretch(processor.counter, fuel)
    }

    ending = processor.run(program, edit memory, buttons, limit)
    fuel -= limit
    if ending is not :out_of_time or fuel == 0 { return ending }
  }
}

// Runs for as long as the translation can, which may be not at all, and returns the fuel that's
// left.
fn Engine.run_translated(
  edit self,
  edit processor: Processor,
  edit memory: Memory,
  buttons: Buttons,
  fuel: Fuel,
) -> Fuel {
  proved require @is_sound()

  claim @is_sound() and result <= fuel
  claim World.of(processor, memory, buttons).finish(@program(), processor.counter, result)
    == World.of(old processor, old memory, buttons).finish(@program(), old processor.counter, fuel)

  if not @translation.covers(processor.counter, fuel) { return fuel }
  var state = State { tone: processor.tone, buttons, fuel, saved: @saved }
  for register in 0..register_count { state.registers[register] = processor.registers[register] }
  prove state.world(memory) == World.of(processor, memory, buttons)
  processor.counter = @run_from(processor.counter, edit state, edit memory)
  for register in 0..register_count { processor.registers[register] = state.get(u8(register)) }
  (processor.tone, @saved) = (state.tone, state.saved)
  prove state.world(memory) == World.of(processor, memory, state.buttons)
  state.fuel
}

// Returns the instruction that it stopped at.
fn Engine.run_from(edit self, start: u16, edit state: State, edit memory: Memory) -> u16 {
  proved require @is_sound()
  spec goal = (old state).world(old memory).finish((old self).program(), start, old state.fuel)
  claim terminates

  claim @is_sound() and state.fuel <= old state.fuel
  claim state.world(memory).finish(@program(), result, state.fuel) == goal

  var counter = start
  while @translation.covers(counter, state.fuel) {
    invariant @is_sound() and state.fuel <= old state.fuel
    invariant state.world(memory).finish(@program(), counter, state.fuel) == goal
    decreases state.fuel

    stop = narrow.run(
      @translation.layout,
      @translation.graph,
      counter,
      edit @waits,
      edit state,
      edit memory,
    )
    id = match stop {
      :block(id) => id
      :instruction(next) => return next
    }

    proof block_is_right(@translation.graph, id)
    Block { start: top, run_length, loop_id, .. } = @translation.graph.blocks[id]
    if run_length > state.fuel { return top }
    resume = @run_loop(loop_id else return top, edit state, edit memory)
    proof block_is_right(@translation.graph, resume)
    counter = @translation.graph.blocks[resume].start
  }

  counter
}

// Runs as many of a loop's passes side by side as seem worth it, and returns the block to go on
// from.
fn Engine.run_loop(edit self, id: u16, edit state: State, edit memory: Memory) -> BlockId {
  proved require @is_sound() and id < @translation.graph.loops.size
  spec source = old @translation.graph.source
  spec goal = source.finish(
    (old @translation.graph.loops)[id].head,
    (old state).world(old memory),
    old state.fuel,
  )

  claim @is_sound() and state.fuel <= old state.fuel
  claim result < @translation.graph.blocks.size
    and source.finish(result, state.world(memory), state.fuel) == goal

  graph = @translation.graph
  the_loop = graph.loops[id]
  edit pacer = @pacers[id]
  edit wait = @waits[the_loop.head]
  test = if graph.blocks[the_loop.last].exit is :branch(found, _) { some(found) } else { none }
  loop {
    // The passes that have been run leave the frame's end as it was.
    invariant source.finish(the_loop.head, state.world(memory), state.fuel) == goal
    decreases state.fuel

    fuel = state.fuel
    match pacer.plan(@frame, state, test) {
      :wait(passes) => {
        wait = passes
        return the_loop.head
      }
      :run(passes) => {
        outcome = @wide.value.run(
          graph,
          @translation.layout.landings,
          the_loop,
          pacer.forecast,
          passes,
          edit state,
          edit memory,
        )
        wait = pacer.score(outcome.gain)
        if wait > 0
            or outcome.resume != the_loop.head
            or outcome.passes < passes
            or state.fuel == fuel {
          return outcome.resume
        }
      }
    }
  }
}

fn Translation.covers(self, counter: u16, fuel: Int) -> Bool {
  @layout.landings.get(counter) is some(landing) and 0 < landing.run_length <= fuel
}

// How many instructions to run plainly. That's the rest of the block if it was entered partway or
// is a plain one, and otherwise the frame is about to end.
fn Engine.plain_stretch(self, counter: u16, fuel: Fuel) -> Fuel {
  proved require @is_sound()

  claim min(fuel, 1) <= result <= fuel

  landing = @translation.layout.landings.get(counter) else return fuel
  rest = @translation.graph.blocks[landing.block].end - counter
  if landing.run_length == 0 and rest > 0 { min(Int(rest), fuel) } else { fuel }
}
