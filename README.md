# runahead

A small game console that hides a game's input lag. It measures how many frames the game takes to show a button press, and then shows a speculative copy that runs that far ahead. Sound and saves still come from the true machine.

Add it to a Stet project with `stet add PATH/TO/THIS/FOLDER local/runahead`.

```stet
import local/runahead { Buttons, Machine, Session }
import local/runahead/games

fn main() {
  var session = Session.new(Machine.new(games.star_catcher(delay: 3)))
  session.measure(List.filled(300, Buttons {}))  // Five idle seconds, played on a copy.
  Console.print("{session.report}\nlead    {session.lead}")

  for _ in 0..60 {
    session.advance(Buttons.of([:right]))
    frame = session.frame()

    // Draw frame.picture and queue frame.sound here. A save is only in the frame that made it.
    if frame.save is some(bytes) { Console.print("store these {bytes.size} bytes") }
  }

  Console.print("60 frames cost {session.cost.emulated_frames}")  // 122
}
```

**Only trust a save that's given out,** as `frame.save`. The picture is a guess that the buttons will stay as they are, so it can say "saved" when no save follows. Take a game that saves in the 30th frame that select is held. With a lead of 3, holding it for 29 frames shows "saved" three times, and saves nothing.

For a fuller example, run `stet build demo/main.stet -o tmp/demo && tmp/demo`.

## Scenes

A game's menu often reacts sooner than its level, and one lead can't serve both. Give the address of the byte in which the game keeps its mode, and each value of that byte is a scene with its own report and lead. Without an address, the whole game is scene 0.

**Choose a byte whose every value lasts longer than the game's delay.** A scene that doesn't is over before it can show a reaction, so it keeps a lead of 0 however much you measure, and the picture freezes on the way into it. If a game is three frames late, and its byte is 1 for a single frame at each hit, a clock on the screen shows 7, 8, 8, 8, 8, 12. It's smooth without the address.

```stet
fn play(game: Machine, recording: [Buttons], presses: [Buttons]) {
  var session = Session.new(game, scene_address: 0x100)
  session.measure(recording)
  for scene in session.measured_scenes() {
    Console.print("scene {scene}\n{session.report_of(scene)}\nlead    {session.lead_of(scene)}")
  }

  for buttons in presses {
    play_frame(edit session, buttons)
    Console.print("scene {session.scene}, with the picture {session.frames_ahead} ahead")
  }
}

fn play_frame(edit session: Session, buttons: Buttons) {
  // Play never measures by itself. A scene with no probes has a lead of 0, so measure it at once.
  // It may still be fading in then, so measure it again about twice a second, for a while.
  probes = session.report.probes.size
  is_due = session.machine.frames_played % 29 == 0 and probes < 128
  if probes == 0 or is_due { session.measure_now(buttons) }

  session.advance(buttons)
}
```

A scene that ignores its buttons as it fades in looks like one that's late, which is why the example measures again. That has its limits:
- **The lead is too long until a moment after the fade is measured.** A level that starts the game, ignores its buttons for 12 frames and then has no lag is 11 ahead for its first 29 frames. A tap there can show 12 steps, and snap back to 1.
- **The picture may jump back as the lead is corrected.** In that level, it goes from the game's 40th frame to its 30th.
- **A longer fade still fools it.** It stops at 128 probes, which are eight moments, so a new scene's last one is 175 to 203 frames after its first. A fade that outlasts that leaves a lead that's too long, or none at all. A recording's probes count toward the 128 too.

The picture is as far ahead as two limits allow. One is the present scene's lead. The other is N plus the lead of any scene that holding the same buttons would bring the game into after N more frames. So the picture waits for the true machine at a quicker scene, or at one that hasn't been measured, and skips ahead once the true machine is in a slower one.

## Changing the limit

A player can choose how far the console runs ahead, between any two frames or before the first. The leads come from the reports that the session already has, so nothing is measured again.

```stet
fn change_setting(edit session: Session) {
  session.set_max_lead(0)  // Ordinary play.
  session.set_max_lead(none)  // As far ahead as each scene's report allows.
  session.set_max_lead(2)
  if session.max_lead is some(frames) { Console.print("at most {frames} frames ahead") }
}
```

The leads change at once, and play follows them from the next frame, with one exception. The picture never goes back while you hold the same buttons, so if it's two or more frames beyond the new limit, it stands still until the true machine has caught up or the buttons change. From 3 ahead, a limit of 0 gives 2, 1 and then 0. In those frames the *limit in force*, which the leads go by, is how far ahead the picture still is. `max_lead` is always what you set.

## The calls

| Call | What it does |
|-|-|
| `assemble(source)` | Makes a cartridge, or fails with the line and the problem. |
| `Machine.new(cartridge)`, `Machine.with_save(cartridge, bytes)` | Switches a console on. Its own `advance` and `frame` are ordinary play, `memory()` reads its memory, and `last_buttons` is what its latest frame held. |
| `Session.new(machine, max_lead, scene_address)` | Wraps a machine. The other two are optional, and `max_lead` applies to every scene. |
| `session.measure(recording, sampling)` | Measures a recording of buttons. By default it samples every 29 frames (`interval`) and before each change of buttons (`at_changes`), and compares 16 pictures (`horizon`). |
| `session.measure_now(held, horizon)` | Measures just the present moment, as you might on entering a new scene. |
| `session.set_max_lead(limit)`, `session.max_lead` | Sets the limit for every scene, as a number of frames or none, and reads it back. |
| `session.advance(buttons)` | Plays a frame. |
| `session.frame()` | Lends that frame's `picture` (64 by 32 bytes, RRRGGGBB), `sound` (800 samples at 48 kHz) and `save` (256 bytes, or none). |
| `session.scene`, `.report`, `.lead` | The true machine's scene, every probe so far of that scene, and its lead in frames. |
| `session.measured_scenes()`, `.report_of(scene)`, `.lead_of(scene)` | The scenes that have probes, in rising order, and any scene's report and lead. |
| `session.frames_ahead`, `.cost`, `.machine` | How far ahead the latest picture is, the frames and resyncs that play has taken, and the true machine. |

## How it works

**Measuring.** A recording is sampled before its first frame, at each interval from there, and before each frame whose buttons differ from the frame before's. No moment is sampled twice, and they're reported in order of time. `Sampling { at_changes: false }` samples just the interval's moments.

At a sample moment the console is forked, and run on with the buttons as they are. It's then run again with each button pressed or released. That probe's delay is the number of pictures that stay the same.

Those eight probes are followed by eight taps, in the same order, so that each button is both pressed and released. A tap plays one frame with its button the opposite of what it was in the frame before, and the others as they are at the moment. It then compares keeping those buttons with changing that one back, over the whole horizon. Its `is_tap` is true, and its `frame`, `is_release` and `delay` are those of the change back, a frame after the moment. Three moments of a recording are probed at once, on separate cores if there are any.

All 16 probes go to the scene that the game is in at their moment, which is their `scene`. So that a menu that's about to open can't shorten the level's lead, a probe stops comparing once the future that keeps its buttons has left that scene. The frame that leaves is the last one compared, and a tap whose one frame leaves has no reaction. The scene of the future that changes the button doesn't matter, even if the recording makes that change too.

A scene's lead is the shortest of its delays, and only covers the moments that you measured. A quicker reaction that no probe saw has its first frames skipped, and a short one may never be seen. A reaction that needs a longer hold than a tap's, or two buttons, still needs a recording that has it. So measure a recording of real play if you have one, and leave `at_changes` on.

`measure_now` is just one moment, so it can overstate the delay of a game that doesn't read its buttons in every frame. For such a game, measure several frames in a row, at least as many as it takes from one reading to the next:

```stet
session.measure(List.filled(4, held), Sampling { interval: 1 })
```

**Playing.** The copy guesses that the buttons will stay as they are. While they do, the true machine plays one frame, and the copy plays on as far as the limits allow, which is usually one frame too. The copy has already played the true machine's, so the true machine takes the pages that it wrote from a journal, and runs no instructions. When the buttons change, the true machine runs its own frame, and the copy is resynchronized and runs all the way ahead again. Both machines mark the pages that they write, and only the marked pages that really differ are copied. A wrong guess can be on the screen until the buttons change, but it's never heard or saved.

**Running a frame.** console/core.stet has a plain interpreter, which says what each instruction means. Machines get the same results sooner from engine/, which translates the program when the console is switched on. It merges instructions, and does a loop that fills or copies in one go. It runs up to 64 passes of any other loop side by side in vector lanes, and keeps those that turn out not to depend on each other. It learns as it plays which loops are worth that, and stops trying for the rest of a frame that has lost too much time.

## Speed

bench/load.stet measures a ten-minute recording and then plays an hour, with four changes of buttons a second. These times are from four cores with AVX-512, and are about a fifth longer with just AVX2. The whole run peaks at 4.8 MB.

| Game | Lead | Measuring | With `at_changes: false` | A displayed frame |
|-|-:|-:|-:|-:|
| Star catcher | 3 | 0.35 s | 0.12 s | 1 µs |
| A scrolling tile map | 4 | 3.1 s | 1.1 s | 10 µs |
| 48 colliding sprites | 2 | 5.8 s | 2.2 s | 23 µs |
| A board of Life | 6 | 4.4 s | 1.7 s | 18 µs |

Measuring takes about as long for each moment, and that recording has 3,512 of them, or 1,242 without its changes. One that changes its buttons in every frame costs as much as an interval of 1. An hour of that takes star catcher 27 s and about 110 MB.

With a scene address, a frame also goes through the scenes that the picture is ahead by. That takes 0.05 ns for each frame of lead, or 2 ns if the scene changes on the way. A recording that has several scenes holds its probes twice while they're sorted into reports.

A game whose loops can't be run side by side, because each pass needs the one before, takes about 1 ns for each instruction. bench/styles.stet times some of those, and bench/main.stet compares a session with ordinary play and with making a new copy in each frame.

## Writing a game

```
; Lights the first pixel one frame after A is pressed.
white = 0xff
top:
  store r1, screen
  input r0
  band r0, button_a
  set r1, 0
  jeq r0, 0, rest
  set r1, white
rest:
  wait
  jump top
```

The console has sixteen 16-bit registers, `r0` to `r15`, and 64 KiB of memory in pages of 256 bytes. The save page is at `save_page` (0xf700), and the screen at `screen` (0xf800). A program is outside memory, and has up to 65,535 instructions. It halts if it runs past its end. A frame ends after 20,000 instructions at most, and the game carries on in the next.

A line ends with CR, LF or CR LF, in any mix. Below, R is a register. X is a sum of numbers, names and at most one register, such as `r2 + screen + 0x40`.

| Line | What it does |
|-|-|
| `set`, `add`, `sub`, `mul`, `band`, `bor`, `bxor`, `shl` or `shr`, then `R, X` | Changes R, and keeps the low 16 bits. |
| `load R, X`, `store R, X` | Reads or writes the byte at address X. |
| `jump X`, `call R, X` | Goes to instruction X. A call puts the place to return to in R. |
| `jeq`, `jne`, `jlt` or `jge`, then `R, X, label` | Jumps if R is =, ≠, < or ≥ X, without a sign. |
| `input R` | Reads the buttons. From the lowest bit, they're `button_left`, `_right`, `_up`, `_down`, `_a`, `_b`, `_select` and `_start`. |
| `tone R, X` | Plays a square wave of X hertz from this frame on. R's low byte is the volume. It's silent if X is 0 or above 24,000. |
| `wait` | Ends the frame. |
| `save` | Ends the frame, and gives out the save page. |
| `label:`, `name = X` | Names the next instruction, or a constant. A constant can only use the names above it. A label is refused if its next statement is `data`, on the same line or a later one, so give data's address a constant. |
| `data address, byte, …` | Sets what memory holds at the start. A line is refused if an earlier one gave any of its addresses, even the same byte. The error names the lowest such address, and the line that gave it. |

games/star_catcher.asm is a whole game.

## What's proved

These hold for every game, any buttons, and any scene address or none:
- **The engine is exact.** A frame leaves the registers, memory, tone and page marks that the plain interpreter would, and ends in the same way. Every page that it changes is marked (`Core.run_frame_on`).
- **True play is exact.** After each frame, the true machine's memory, sound and save are those of ordinary play, whether it ran that frame or took it from the journal. So nothing that was only guessed is heard or saved (`plays_as_usual`).
- **The picture is right.** After each frame, it's the one that ordinary play would show after `frames_ahead` more frames, with the same buttons held (`shows_the_future`).
- **It's as far ahead as the two limits under [Scenes](#scenes) allow,** after each frame, and no further. Without an address, that's the lead (`goes_as_far_as_it_may`, `Session.advance`).
- **It never goes back** to an earlier frame of the game, while you hold the same buttons and measure nothing, whatever limits you set (`holds_steadily`).
- **The report is the game's.** At each sample moment, measuring adds a probe and a tap for each button to the report of that moment's scene. Each changes just its own button, and is called a release if that was down in the frame before. Its delay is where ordinary play's pictures first differ, with and without the change. It has none if they're the same until the horizon, or until the future without the change has left the scene. The true machine and the earlier probes stay as they were (`Session.measure`, `skips_no_reaction`, `skips_no_reaction_to_a_tap`).
- **Each moment is sampled once.** A recording's moments are the interval's, and each change of its buttons unless you switch that off. There are no others, none is sampled twice, and they're in order of time (`samples_once`, `Session.measure`).
- **Each button is tried both ways.** Every sample moment has exactly one press and one release of each button (`tries_once`).
- **A scene's lead is the shortest delay in its report,** or the limit in force if that's less. It's zero if that report has no reaction. It may still skip a quicker reaction that no probe saw. Play changes no report, and `measured_scenes` lists just the scenes that have probes, in rising order (`Session`, `no_limit_skips_a_reaction`).
- **Setting the limit changes only the leads.** It runs no frame, and leaves the true machine, every report, the latest frame, `frames_ahead` and `cost` as they were. No other call changes `max_lead` (`Session.set_max_lead`).
- **Your limit is in force as soon as you set it, but the picture may take several frames to come back within it.** A frame only leaves the picture beyond your limit if the buttons were the same as before and the picture stood still. After such a frame, any scene's lead may be above your limit too. After every other frame, the leads go by your limit (`follows_the_limit`).
- **A steady frame costs two.** While you hold the same buttons and measure nothing, a frame costs at most two emulated frames. The exception is one whose picture is further ahead than the last one was, as after raising the limit or entering a slower scene. With no address and a limit that's never changed, it costs exactly two, or one if there's no lead (`holds_steadily`, `cost_of_holding`).
- **No frame costs more than one plus how far ahead its picture is,** and none allocates. `cost` counts every frame that play runs, each resync, and just the pages that differed (`Session.advance`).
- **No game can crash or hang its caller.** Assembling, switching on, measuring, setting the limit and playing always end. They only panic if a count of frames or pages is full, which takes at least 2^55 frames, or if memory runs out, as it can with a huge horizon.

The proofs stop at the plain interpreter, which is taken to say what each instruction means. console/world.stet restates it for proofs, and both it and the engine are proved to follow that. The lemmas are in console/proofs/ and engine/proofs/.

`stet add` still lists three calls of `panic` and six loops, since it doesn't count what claims prove about those. The loops are proved to end. One `panic` is the full count, one is proved unreachable, and one is in `games.star_catcher`.

The first `stet add` on a machine proves much of this again, and so does your own project's first `stet prove` or release. Each takes about three minutes on four cores. After changing a proof here, run slow/as-a-user.sh to see that it still passes that way.

## What's only tested

- What ordinary play does: that the instructions are as described above, the sound's wave, which bytes make up a picture and a save, loading a save, and what the assembler makes of a source, including its line endings and its data.
- `Buttons.of`, the report's text, and that a session doesn't slow down as its report grows.
- That measuring only costs the next frame a resync if it changes a lead, or finds a new shortest delay that's less than how far ahead the picture is.
- That star catcher assembles, which is tried for all 256 delays, and what its catches save, which is tried from all 256 scores.
- That a resync spends no copy on a page that's already equal. Only its count of pages is proved.
- That the engine really does take its quicker ways, and that trying them never stalls a frame. One that left everything to the plain interpreter would meet every claim.
