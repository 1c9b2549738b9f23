// A speculative copy of a machine, which can be rewound to it cheaply.
//
// It holds only a core, so it makes no sound, and it gives out nothing but its picture.
import ./buttons { Buttons }
import ./core { Core }
import ./machine { Machine }
import ./memory { PageCount, PageFlags, page_count }

// A page is suspect if the fork or its machine has written it since they were last equal.
pub type Fork { core: Core, suspect: PageFlags = [false; page_count] }

// Whether every page in which the two differ is suspect.
pub spec fn Fork.tracks(self, machine: Machine) -> Bool {
  @core.memory.matches_outside(machine.core.memory, @suspect)
}

pub fn Fork.of(machine: Machine) -> Fork { Fork { core: machine.core } }

pub fn Fork.picture(self) -> [u8] { @core.picture() }

pub fn Fork.advance(edit self, buttons: Buttons) {
  _ = @core.run_frame(buttons)  // If the game asks to save, the request ends here.
  add_pages(edit @suspect, @core.memory.written)
}

// This has to be called after each frame that the machine plays, or `resync` would miss its writes.
pub fn Fork.note_frame(edit self, machine: Machine) {
  add_pages(edit @suspect, machine.core.memory.written)
}

// Makes the fork equal to its machine again, and returns how many pages that copied.
pub fn Fork.resync(edit self, machine: Machine) -> PageCount {
  proved require @tracks(machine)

  claim @core.memory == machine.core.memory and @core.processor == machine.core.processor

  copied = @core.resync(machine.core, @suspect)
  @suspect = [false; page_count]
  copied
}

fn add_pages(edit pages: PageFlags, more: PageFlags) {
  claim every page in 0..page_count { pages[page] == ((old pages)[page] or more[page]) }

  for page in 0..page_count { pages[page] = pages[page] | more[page] }
}
