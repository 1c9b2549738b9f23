// A whole console, as it's used for ordinary play. Only a machine makes sound and gives out saves.
import ../engine/engine { Engine }
import ./buttons { Buttons }
import ./cartridge { Cartridge }
import ./core { Core, Ending, after_frame, ending_of }
import ./counts { count_is_full, frames_after }
import ./journal { Journal }
import ./memory { save_size, save_start }
import ./speaker { Speaker }

// A copy of a machine is a complete snapshot of it.
pub type Machine {
  internal readonly core: Core,
  internal readonly engine: Engine,
  speaker: Speaker,
  is_saving: Bool,
  pub readonly frames_played: Size,

  // What was held in the latest frame, which is nothing if there hasn't been one.
  pub readonly last_buttons: Buttons,
}
  claim @engine.is_for(@core.program.value)

// The core, for claims outside this folder.
pub spec fn core_of(machine: Machine) -> Core { machine.core }

// What one frame produced.
pub data Frame {
  // A byte for each pixel, row by row from the top, with its bits as RRRGGGBB.
  picture: [u8],
  sound: [i16],

  // The save page, if the game saved in this frame. It's the caller's to store.
  save: [u8]?,
}

pub data WrongSaveSize { size: Size }

WrongSaveSize is Shown {
  fn text(self) -> Text { "a save has {save_size} bytes, and this has {@size}" }
}

pub fn Machine.new(take cartridge: Cartridge) -> Machine {
  claim never panics
  claim terminates

  Machine {
    engine: Engine.new(cartridge.program.value),
    core: Core.new(cartridge),
    speaker: Speaker.new(),
    is_saving: false,
    frames_played: 0,
    last_buttons: Buttons {},
  }
}

// Switches the console on with a save that an earlier frame gave.
pub fn Machine.with_save(take cartridge: Cartridge, save: [u8]) -> Machine fails WrongSaveSize {
  claim never panics
  claim terminates

  if save.size != save_size { fail WrongSaveSize { size: save.size } }
  for offset, byte in save { cartridge.memory.store(u16(save_start + offset), byte) }
  Machine.new(cartridge)
}

// Whether this is `earlier` after one frame of the plain interpreter, with its sound and its save.
pub spec fn Machine.has_played(self, earlier: Machine, buttons: Buttons) -> Bool {
  identical(@core, after_frame(earlier.core, buttons))
    and @speaker == earlier.speaker.after_playing(@core.processor.tone)
    and @is_saving == (ending_of(earlier.core, buttons) == :asked_to_save)
    and @frames_played == earlier.frames_played + 1
    and @last_buttons == buttons
}

// Plays one frame with these buttons held.
pub fn Machine.advance(edit self, buttons: Buttons) {
  claim @core.is_near(old @core, @core.memory.written)
  claim @has_played(old self, buttons)
  claim never panics except [count_is_full]
  claim terminates

  @finish_frame(buttons, @core.run_frame_on(edit @engine, buttons))
}

// Does what `advance` does, by replaying the journal's frame of that age if it was kept. It isn't a
// method, since the package's callers could call that.
pub fn catch_up(edit machine: Machine, journal: Journal, age: Size, buttons: Buttons) {
  proved require age > 0 and journal.has_frame(age, machine.core, buttons)

  claim machine.core.is_near(old machine.core, machine.core.memory.written)
  claim machine.has_played(old machine, buttons)

  ending = journal.replay(age, edit machine.core)
    else machine.core.run_frame_on(edit machine.engine, buttons)
  machine.finish_frame(buttons, ending)
}

fn Machine.finish_frame(edit self, buttons: Buttons, ending: Ending) {
  @last_buttons = buttons
  @is_saving = ending == :asked_to_save
  @speaker.play(@core.processor.tone)
  @frames_played = frames_after(@frames_played, 1)
}

// Returns what the latest frame produced.
pub fn Machine.frame(self) -> Frame {
  save: [u8]? = if @is_saving { @memory()[save_start..save_start + save_size] } else { none }
  Frame { picture: @core.picture(), sound: @speaker.samples, save }
}

pub fn Machine.memory(self) -> [u8] { @core.memory.bytes.value }

// It isn't a method, since the package's callers could call that.
pub fn scene_of(machine: Machine, address: u16?) -> u8 { machine.core.scene(address) }
