# runahead

A game that takes three frames to show a button press feels slow. This Stet package measures that lag, and hides it by showing the picture of a copy of the game that runs three frames ahead. Sound and saves still come from the true machine, so the game itself doesn't change. The package has a small console of its own, and doesn't wrap other emulators.

## Getting started

Add the package to a project. **The first `stet add` on a machine takes about three minutes** on four cores, because it proves much of the package again. So does your project's first `stet prove` or release.

```sh
stet new player tool empty
cd player
stet add PATH/TO/THIS/FOLDER local/runahead
```

Put this in src/main.stet. It measures a toy game that's three frames late, and then plays it for a second.

```stet
import local/runahead { Buttons, Machine, Session }
import local/runahead/games

fn main() {
  var session = Session.new(Machine.new(games.star_catcher(delay: 3)))
  session.measure(List.filled(300, Buttons {}))  // Five idle seconds, played on a copy.
  Console.print("{session.report}\nlead    {session.lead}")

  for _ in 0..60 {
    session.advance(Buttons.of([:right]))
    frame = session.frame()

    // Draw frame.picture and queue frame.sound here. A save is only in the frame that made it.
    if frame.save is some(bytes) { Console.print("store these {bytes.size} bytes") }
  }

  Console.print("60 frames cost {session.cost.emulated_frames}")
}
```

`stet run` prints the report, how many frames ahead the picture will be, and how many frames were emulated to display 60:

```text
left    3 frames late in 22 of 22 probes
right   3 frames late in 22 of 22 probes
up      no reaction in 22 probes
down    no reaction in 22 probes
a       no reaction in 22 probes
b       no reaction in 22 probes
select  no reaction in 22 probes
start   no reaction in 22 probes
lead    3
60 frames cost 122
```

The report's words are used all through this page:
- A **moment** is a point between two frames at which the game is measured.
- A **probe** is one experiment at a moment. It plays copies of the game with and without a change of one button, and compares their pictures. Only a change in the picture is a reaction.
- A probe's **delay** is the number of pictures that stay the same, so a reaction in the same frame is a delay of 0.
- The **lead** is how many frames ahead the picture may run. It's the shortest delay that was measured, or 0 if no reaction was found.

For a fuller example, run `stet build demo/main.stet -o tmp/demo && tmp/demo` in this folder. To write a game of your own, see [GAMES.md](GAMES.md).

## Playing

The copy guesses that the buttons will stay as they are. While they do, a displayed frame usually costs two emulated frames, one for each machine. When they change, the copy is *resynchronized*: it takes the pages of memory that differ from the true machine's, and runs all the way ahead again. A wrong guess can be on the screen until then, but it's never heard or saved.

**Only trust a save that's given out,** as `frame.save`, since the picture can say "saved" when no save follows. Take a game that saves in the 30th frame that select is held. With a lead of 3, holding it for 29 frames shows "saved" three times, and saves nothing.

## Measuring

`measure` plays a recording, which is a list of each frame's buttons, on a copy of the game. Its moments are before the first frame, every 29 frames from there (`interval`), and before each change of buttons (`at_changes`). A probe compares up to 16 pictures (`horizon`). Pass a `Sampling` to change any of those.

Each moment has 16 probes, so that every button is both pressed and released. The first eight each change a button and keep it that way. The other eight are *taps*, which change a button for one frame and then measure changing it back. A tap's `is_tap` is true, and its `frame`, `is_release` and `delay` are those of the change back.

**The lead only covers the moments that you measured.** A quicker reaction that no probe saw has its first frames skipped, and a short one may never be seen. A reaction that needs two buttons, or a longer hold than a tap's, needs a recording that has it. So measure a recording of real play if you have one, and leave `at_changes` on.

**One moment can overstate the delay** of a game that doesn't read its buttons in every frame. For such a game, don't use `measure_now`, which measures just the present moment. Measure at least as many frames in a row as it takes from one reading to the next:

```stet
session.measure(List.filled(4, held), Sampling { interval: 1 })
```

## Scenes

A game's menu often reacts sooner than its level, and one lead can't serve both. Give the address of the byte in which the game keeps its mode, and each value of that byte is a **scene** with its own report and lead. Without an address, the whole game is scene 0.

```stet
fn play(game: Machine, recording: [Buttons], presses: [Buttons]) {
  var session = Session.new(game, scene_address: 0x100)
  session.measure(recording)
  for scene in session.measured_scenes() {
    Console.print("scene {scene}\n{session.report_of(scene)}\nlead    {session.lead_of(scene)}")
  }

  for buttons in presses {
    play_frame(edit session, buttons)
    Console.print("scene {session.scene}, with the picture {session.frames_ahead} ahead")
  }
}

fn play_frame(edit session: Session, buttons: Buttons) {
  // Play never measures by itself. A scene with no probes has a lead of 0, so measure it at once.
  // It may still be fading in then, so measure it again about twice a second, for a while.
  probes = session.report.probes.size
  is_due = session.machine.frames_played % 29 == 0 and probes < 128
  if probes == 0 or is_due { session.measure_now(buttons) }

  session.advance(buttons)
}
```

A probe belongs to the scene of its moment. It stops comparing once the copy that keeps its buttons has left that scene, so a menu that's about to open can't shorten the level's lead.

The picture is never further ahead than the present scene's lead. Nor is it further than N plus the lead of a scene that holding the same buttons would reach in N frames. So it waits for the true machine at a quicker scene, or at one that hasn't been measured, and skips ahead once the true machine is in a slower one.

**Choose a byte whose every value lasts longer than the game's delay.** A briefer scene keeps a lead of 0 however much you measure, and the picture freezes on the way into it. If a game is three frames late, and its byte is 1 for a single frame at each hit, a clock on the screen shows 7, 8, 8, 8, 8, 12. It's smooth without the address.

**A scene that ignores its buttons as it fades in looks late,** which is why the example measures again. That isn't a full cure:
- The lead is too long until a moment after the fade is measured. A level that starts the game, ignores its buttons for 12 frames and then has no lag is 11 ahead for its first 29 frames. A tap there can show 12 steps, and snap back to 1.
- The picture may jump back as the lead is corrected. In that level, it goes from the game's 40th frame to its 30th.
- The example stops at 128 probes, counting a recording's, so a new scene's last moment is 175 to 203 frames after its first. A fade that outlasts that leaves a lead that's too long, or none at all.

## Limiting the lead

A player can set a **limit** on every scene's lead, between any two frames or before the first. Nothing is measured again.

```stet
fn change_setting(edit session: Session) {
  session.set_max_lead(0)  // Ordinary play.
  session.set_max_lead(none)  // As far ahead as each scene's report allows.
  session.set_max_lead(2)
  if session.max_lead is some(frames) { Console.print("at most {frames} frames ahead") }
}
```

The leads change at once, and play follows them from the next frame, with one exception. The picture never goes back while you hold the same buttons, so if it's two or more frames beyond the new limit, it stands still until the true machine has caught up or the buttons change. From 3 ahead, a limit of 0 gives 2, 1 and then 0. In those frames, the leads are capped at how far ahead the picture still is, and not at your limit.

**A settings screen should show `max_lead`,** which is always what you set, because `lead` can rise again after a lowered limit. In the case above, `lead` reads 0 as soon as the limit is set, and then 2, 1 and 0.

## The calls

| Call | What it does |
|-|-|
| `assemble(source)` | Makes a cartridge. A game has 64 KiB of memory and up to 65,535 instructions, and runs at most 20,000 in a frame. |
| `Machine.new(cartridge)`, `Machine.with_save(cartridge, bytes)` | Switches a console on. Its own `advance` and `frame` are *ordinary play*, with no running ahead. It also has `memory()`, `frames_played` and `last_buttons`. |
| `Session.new(machine, max_lead, scene_address)` | Wraps a machine. The other two are optional. |
| `session.measure(recording, sampling)`, `.measure_now(held, horizon)` | Measures a recording, or just the present moment. The second argument is optional. |
| `session.set_max_lead(limit)`, `.max_lead` | Sets the limit, as a number of frames or none, and reads it back. |
| `session.advance(buttons)` | Plays a frame. |
| `session.frame()` | Lends that frame's `picture` (64 by 32 bytes, RRRGGGBB), `sound` (800 samples at 48 kHz) and `save` (256 bytes, or none). |
| `session.scene`, `.report`, `.lead` | Give the true machine's scene, with its probes so far and its lead. |
| `session.measured_scenes()`, `.report_of(scene)`, `.lead_of(scene)` | Give the scenes that have probes, in rising order, and any scene's report and lead. |
| `session.frames_ahead`, `.cost`, `.machine` | Give how far ahead the latest picture is, the work that play has taken, and the true machine. |

## Speed

bench/load.stet measures a ten-minute recording and then plays an hour, with four changes of buttons a second. These times are from four cores with AVX-512, and are about a fifth longer with just AVX2. The whole run peaks at 4.8 MB.

| Game | Lead | Measuring | With `at_changes: false` | A displayed frame |
|-|-:|-:|-:|-:|
| Star catcher | 3 | 0.35 s | 0.12 s | 1 µs |
| A scrolling tile map | 4 | 3.1 s | 1.1 s | 10 µs |
| 48 colliding sprites | 2 | 5.8 s | 2.2 s | 23 µs |
| A board of Life | 6 | 4.4 s | 1.7 s | 18 µs |

- **A JavaScript build is a hundred or more times slower, and a Wasm build isn't,** so build for Wasm on the web. In JavaScript, `measure_now` stops the three larger games for 130 to 220 ms. In Wasm it takes at most 3 ms.
- Each moment takes about as long to measure, and that recording has 3,512 of them, or 1,242 without its changes. An hour that changes its buttons in every frame takes star catcher 27 s and about 110 MB.
- A recording that has several scenes holds its probes twice while they're sorted into reports.
- A scene address adds 0.05 ns to a frame for each frame of lead, or 2 ns if the scene changes on the way.
- The [engine](engine/README.md) gets most of its speed by running a loop's passes side by side. A game whose passes each need the one before takes about 1 ns for each instruction.

## What's proved

These hold for every game, any buttons, and any scene address or none. The names are where to find the claims.

- **Your game doesn't change.** After each frame, the true machine's memory, sound and save are those of ordinary play, so nothing that was only guessed is heard or saved (`plays_as_usual`).
- **The picture is right.** After each frame, it's the one that ordinary play would show after `frames_ahead` more frames with the same buttons (`shows_the_future`).
- **The picture is as far ahead as the [scenes](#scenes) allow** after each frame, and no further. Without an address, that's the lead (`goes_as_far_as_it_may`, `Session.advance`).
- **The picture never goes back** while you hold the same buttons and measure nothing, whatever limits you set (`holds_steadily`).
- **The report is the game's.** A recording's moments are just those under [Measuring](#measuring), once each and in order. Each adds one press and one release of every button to its scene's report, with the delays that ordinary play would show within the horizon and the scene. Measuring leaves the true machine and the earlier probes alone (`Session.measure`, `samples_once`, `tries_once`, `skips_no_reaction`, `skips_no_reaction_to_a_tap`).
- **A scene's lead is the shortest delay in its report,** unless it's capped lower, and is 0 if the report has no reaction. It may still skip a reaction that no probe saw. Play changes no report, and `measured_scenes` lists just the scenes that have probes (`Session`, `no_limit_skips_a_reaction`).
- **Setting the limit runs no frame, and caps the leads at once.** The true machine, the reports, the latest frame, `frames_ahead` and `cost` stay as they were, and no other call changes `max_lead` (`Session.set_max_lead`).
- **A frame only leaves the picture beyond your limit if the buttons were the same and the picture stood still.** After every other frame, the leads go by your limit (`follows_the_limit`).
- **A steady frame costs at most two,** while you hold the same buttons and measure nothing, unless its picture is further ahead than the last one was. With no address and a limit that's never changed, it costs exactly two, or one if there's no lead (`holds_steadily`, `cost_of_holding`).
- **No frame costs more than one plus how far ahead its picture is,** and none allocates. `cost` counts every frame that play runs, each resync, and just the pages that differed (`Session.advance`).
- **The engine is exact.** Each frame has the result that the plain interpreter in console/core.stet would give (`Core.run_frame_on`). The proofs stop at that interpreter, which is taken to say what each instruction means.
- **No game can crash or hang your program.** Assembling, switching on, measuring, setting the limit and playing always end. They only panic if a count of frames or pages is full, which takes at least 2^55 frames, or if memory runs out, as it can with a huge horizon.

`stet add` still lists three calls of `panic` and six loops, since it doesn't count what claims prove about those. The loops are proved to end. One `panic` is the full count, one is proved unreachable, and one is in `games.star_catcher`.

## What's only tested

- Ordinary play is only tested: the instructions, the sound's wave, which bytes make up a picture and a save, loading a save, and what the assembler makes of a source.
- So are `Buttons.of`, the report's text, and that a session doesn't slow down as its report grows.
- Tests show that measuring only costs the next frame a resync if it changes a lead, or finds a new shortest delay that's less than how far ahead the picture is.
- Star catcher is assembled with all 256 delays, and its saves are tried from all 256 scores.
- A resync's count of pages is proved, but it's only tested that an equal page isn't copied.
- It's only tested that the engine takes its quicker ways, and that trying them never stalls a frame. One that left everything to the plain interpreter would meet every claim.

To work on the package, start with [AGENTS.md](AGENTS.md).
