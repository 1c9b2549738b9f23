// A speculative copy of a machine, which can be rewound to it cheaply.
//
// It holds only a core and an engine to run it, so it makes no sound and gives out no save.
import ../engine/engine { Engine }
import ./buttons { Buttons }
import ./core { Core, Processor, after_frame, after_frames }
import ./journal { Journal }
import ./machine { Machine }
import ./memory { PageCount, PageFlags, page_count }

// A page is suspect if the fork or its machine has written it since they were last equal.
pub type Fork { core: Core, engine: Engine, suspect: PageFlags = [false; page_count] }
  claim @engine.is_for(@core.program.value)

// Whether the two run the same program, and every page in which they differ is suspect.
pub spec fn Fork.tracks(self, machine: Machine) -> Bool { @core.is_near(machine.core, @suspect) }

// Whether it still tracks any machine that it did.
pub spec fn Fork.tracks_all_of(self, earlier: Fork) -> Bool {
  every machine: Machine {
    if earlier.tracks(machine) { @tracks(machine) }
  }
}

// Whether the fork is where the machine will be once it has held these buttons for so many frames.
pub spec fn Fork.is_ahead_of(self, machine: Machine, buttons: Buttons, frames: Int) -> Bool {
  identical(@core, after_frames(machine.core, buttons, frames))
}

pub spec fn Fork.pages_unlike(self, machine: Machine) -> Int {
  @core.memory.pages_unlike(machine.core.memory, page_count)
}

pub spec fn Fork.is_at(self, core: Core) -> Bool { @core.is_like(core) }

pub fn Fork.of(machine: Machine) -> Fork { Fork { core: machine.core, engine: machine.engine } }

pub fn Fork.picture(self) -> [u8] { @core.picture() }

pub fn Fork.scene(self, address: u16?) -> u8 { @core.scene(address) }

pub fn Fork.advance(edit self, buttons: Buttons) {
  claim @tracks_all_of(old self)
  claim identical(@core, after_frame(old @core, buttons))
  claim every core: Core {
    if (old self).is_at(core) { @is_at(after_frame(core, buttons)) }
  }

  _ = @core.run_frame_on(edit @engine, buttons)  // If the game asks to save, the request ends here.
  add_pages(edit @suspect, @core.memory.written)
}

// Like `advance`, and notes the frame in case the machine comes to play it too.
pub fn Fork.advance_noting(edit self, buttons: Buttons, edit journal: Journal) {
  claim @tracks_all_of(old self)
  claim every frames: Size {
    journal.is_sized_for(frames) == (old journal).is_sized_for(frames)
  }

  claim every start: Core, done: Size {
    if identical(old @core, after_frames(start, buttons, done))
        and (old journal).ends_with(start, buttons, done) {
      journal.ends_with(start, buttons, done + 1)
    }
  }

  claim identical(@core, after_frame(old @core, buttons))

  ending = @core.run_frame_on(edit @engine, buttons)
  journal.record(@core, ending)
  add_pages(edit @suspect, @core.memory.written)
}

// This has to be called after each frame that the machine plays, or `resync` would miss its writes.
pub fn Fork.note_frame(edit self, machine: Machine) {
  add_pages(edit @suspect, machine.core.memory.written)
}

// Makes the fork equal to its machine again, and returns how many pages that copied.
pub fn Fork.resync(edit self, machine: Machine) -> PageCount {
  proved require @tracks(machine)

  claim identical(@core, machine.core)
  claim result == (old self).pages_unlike(machine)

  copied = @core.resync(machine.core, @suspect)
  @suspect = [false; page_count]
  copied
}

// A fork's state, as the pages in which it may differ from its machine. That's usually a small part
// of memory.
pub type Snapshot {
  processor: Processor = Processor {},
  pages: PageFlags = [false; page_count],
  packed: List<u8> = [],
}
  claim memory.packed_size(@pages) <= @packed.size

// Whether this has all that differs between the core and the machine.
pub spec fn Snapshot.holds(self, machine: Machine, core: Core) -> Bool {
  @processor == core.processor
    and core.is_near(machine.core, @pages)
    and core.memory.is_packed_in(@pages, @packed)
}

pub fn Snapshot.new() -> Snapshot { Snapshot {} }

pub fn Fork.save_to(self, edit snapshot: Snapshot) {
  claim every machine: Machine {
    if @tracks(machine) { snapshot.holds(machine, @core) }
  }

  (snapshot.processor, snapshot.pages) = (@core.processor, @suspect)
  snapshot.packed.grow_to(memory.count_pages(@suspect) * memory.page_size, 0)
  @core.memory.export_pages(@suspect, edit snapshot.packed)
}

// Goes to a snapshot of any fork of this machine, which mustn't have played since.
pub fn Fork.load(edit self, machine: Machine, snapshot: Snapshot) {
  claim if (old self).tracks(machine) {
    @tracks(machine) and every core: Core {
      if snapshot.holds(machine, core) { @core.is_like(core) }
    }
  }

  for page in 0..page_count { @suspect[page] = @suspect[page] & (not snapshot.pages[page]) }
  _ = @core.resync(machine.core, @suspect)
  @core.restore(snapshot.processor, snapshot.pages, snapshot.packed)
  @suspect = snapshot.pages
}

fn add_pages(edit pages: PageFlags, more: PageFlags) {
  claim every page in 0..page_count { pages[page] == ((old pages)[page] or more[page]) }

  for page in 0..page_count { pages[page] = pages[page] | more[page] }
}
