// A speculative copy of a machine, which can be rewound to it cheaply.
//
// It holds only a core and an engine to run it, so it makes no sound and gives out no save.
import ../engine/engine { Engine }
import ./buttons { Buttons }
import ./core { Core, after_frame }
import ./journal { Journal }
import ./machine { Machine }
import ./memory { PageCount, PageFlags, every_page, page_count }

// A page is suspect if the fork or its machine has written it since they were last equal.
pub type Fork { pub readonly core: Core, engine: Engine, suspect: PageFlags = [false; page_count] }

// Whether the two run the same program, and every page in which they differ is suspect.
pub spec fn Fork.tracks(self, machine: Machine) -> Bool {
  identical(@core.program, machine.core.program)
    and @core.memory.matches_outside(machine.core.memory, @suspect)
}

// Whether the fork is where the machine will be once it has held these buttons for so many frames.
pub spec fn Fork.is_ahead_of(self, machine: Machine, buttons: Buttons, frames: Int) -> Bool {
  identical(@core, after_frames(machine.core, buttons, frames))
}

spec fn after_frames(core: Core, buttons: Buttons, frames: Int) -> Core {
  if frames <= 0 {
    core
  } else {
    after_frame(after_frames(core, buttons, frames - 1), buttons)
  }
}

// A machine that plays the frame that was guessed is one frame closer to the same future.
pub proof fn right_guess(machine: Machine, buttons: Buttons, frames: Size) {
  claim identical(
    after_frames(after_frame(machine.core, buttons), buttons, frames),
    after_frames(machine.core, buttons, frames + 1),
  )

  if frames > 0 { right_guess(machine, buttons, frames - 1) }
}

pub fn Fork.of(machine: Machine) -> Fork { Fork { core: machine.core, engine: machine.engine } }

pub fn Fork.picture(self) -> [u8] { @core.picture() }

pub fn Fork.advance(edit self, buttons: Buttons) {
  _ = @core.run_frame_on(edit @engine, buttons)  // If the game asks to save, the request ends here.
  add_pages(edit @suspect, @core.memory.written)
}

// Like `advance`, and notes the frame in case the machine comes to play it too.
pub fn Fork.advance_noting(edit self, buttons: Buttons, edit journal: Journal) {
  ending = @core.run_frame_on(edit @engine, buttons)
  journal.record(@core, ending)
  add_pages(edit @suspect, @core.memory.written)
}

// This has to be called after each frame that the machine plays and the fork didn't, or `resync`
// would miss its writes.
pub fn Fork.note_frame(edit self, machine: Machine) {
  add_pages(edit @suspect, machine.core.memory.written)
}

// Makes the fork equal to its machine again, and returns how many pages that copied.
pub fn Fork.resync(edit self, machine: Machine) -> PageCount {
  proved require @tracks(machine)

  claim identical(@core, machine.core)

  copied = @core.resync(machine.core, @suspect)
  @suspect = [false; page_count]
  copied
}

// Makes the fork equal to any core that runs the same program.
pub fn Fork.move_to(edit self, core: Core) {
  @suspect = every_page
  @rewind_to(core)
}

// The same, for a core that hasn't changed since the fork was last equal to it.
pub fn Fork.rewind_to(edit self, core: Core) {
  _ = @core.resync(core, @suspect)
  @suspect = [false; page_count]
}

fn add_pages(edit pages: PageFlags, more: PageFlags) {
  claim every page in 0..page_count { pages[page] == ((old pages)[page] or more[page]) }

  for page in 0..page_count { pages[page] = pages[page] | more[page] }
}
