// A small game console that hides a game's input lag. A Session measures how many frames the game
// takes to react, and then shows the picture of a speculative copy that's that far ahead.

pub module

must only panic explicitly
must terminate
must be proved

import ./console/assembler
import ./console/buttons
import ./console/cartridge
import ./console/machine
import ./console/memory
import ./console/speaker
import ./cost
import ./lag/report
import ./lag/sampling
import ./session

pub type Interval = sampling.Interval

pub const screen_width = memory.screen_width
pub const screen_height = memory.screen_height
pub const frames_per_second = speaker.frames_per_second
pub const sample_rate = speaker.sample_rate

pub type Button = buttons.Button
pub type Buttons = buttons.Buttons

pub type Cartridge = cartridge.Cartridge
pub type AssemblyError = assembler.AssemblyError
pub type AssemblyProblem = assembler.Problem

pub type Machine = machine.Machine
pub type Frame = machine.Frame
pub type WrongSaveSize = machine.WrongSaveSize

pub type Session = session.Session
pub type Cost = cost.Cost
pub type Sampling = sampling.Sampling
pub type LagReport = report.LagReport
pub type Probe = report.Probe

// Makes a cartridge from a game's source, in the language that GAMES.md describes.
pub fn assemble(source: Str) -> Cartridge fails AssemblyError { assembler.assemble(source) }
