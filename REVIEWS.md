# Reviews

## 2027-01-08, at 908222e

**No bug found.** Everything was tried from a separate project that added the package.

- 3,988 drawn games (460,000 frames) against an interpreter and a model of NOTES.md's rules, written outside Stet. Each had four modes with known delays, and drawn loops, saves and sound. Buttons, limits from 0 to 2^56 and both ways of measuring were mixed at random. Every probe, lead and count of emulated frames agreed, as did checksums of the picture, sound, save and memory.
- Empty recordings, a horizon of 0, the largest interval, and a scene that changes in every frame.
- Two dozen odd sources, including an empty one, CR LF, names like operations, numbers and data past their limits, and 65,535 and 65,536 instructions.
- Times: the largest programs switch on in 0.05 s, and the slowest frame of eight awkward games took 0.2 ms on average. Measuring every frame of an hour took 5 s, and so did playing an hour with a delay of 255 and a new limit in each frame. 20,000 calls of `measure_now` didn't slow down.
- The demo and slow/as-a-user.sh both work.

### For the owner to decide

README.md or NOTES.md allows each of these, but a user could be hurt by it. The worst is first.

1. **README's scene example takes a fade-in for lag.** It measures a scene once, on entering it. Take a level that ignores its buttons for its first 12 frames, and then steps at once in each frame that right is held. Its lead is 10, and stays so. A one-frame tap then shows 11 steps and snaps back to 1, where ordinary play shows 1. Measuring four frames in a row gives 7, and measuring again after the fade gives 0. Should the example measure again later?
2. **A recording that has a two-button reaction may not be enough.** Take a game that's three frames late, but flashes at once as A and B go down together. Measure 120 frames that hold both in frames 36 to 45, with the default sampling. No sample moment is near, so the lead is 3 and the flash is never shown. An interval of 1 gives a lead of 0, and shows it. Should measuring also sample where the recording's buttons change?
3. **A lowered limit isn't always followed from the next frame,** though the ticket asks for that. This is NOTES.md's open question. With the same buttons held, a limit of 0 stops the picture for as many frames as it was ahead, while the sound goes on. That's up to 15 with the default horizon, and 255 for star catcher with a delay of 255 and a horizon of 300. Meanwhile other scenes' leads are above the limit too. In the ticket's first case, play two idle frames and set 0: the leads read 0 and 0, and after the next frame 2 and 1. If the menu is only measured at that point, it also gets 1, and the next frame takes the clock back from 5 to 4. Would you rather have the picture jump back as soon as the limit is lowered?
4. **A long horizon takes all its memory even if the scene ends at once.** In the pause game with the clock's address, `measure_now` with a horizon of 1,000,000 compares one picture for each button, and takes 2 GB. So passing a huge horizon to mean "until the scene ends" would run out of memory.

## 2027-01-08, at a4afc41

**No bug found.** This review looked where the one above didn't: at engine/, other ways of building, restarts, copies of a session, and sessions that run at once.

- 5,000 drawn games made to stress the engine (600,000 frames), against an interpreter written outside Stet. They had nested loops of about 32, 64 and 128 passes, computed calls, and fills and copies that overlap or wrap around memory. Each started from a save, and its session was rewound to a copy three times. Checksums of memory, sound and saves agreed, and each picture was ordinary play's future. That held in a user's release, in plain, `--dev`, `--min`, `--no-avx512` and Wasm builds, and on one core, where the slowest emulated frame took 0.2 ms. The first 100 games agreed in JavaScript too. ARM couldn't be built here.
- 1,000 copies of one session, measuring, playing and changing their limits in parallel and in tasks. They gave the same answers as one at a time.
- 300 restarts of star catcher, each from the last one's save, and saves of the wrong size.
- A second of each of the 65,536 pitches, and 18 more odd sources, including one with a byte order mark.
- All three benchmarks run, and their times are about README's or better.

### For the owner to decide

These are in addition to the four above. The worst is first.

1. **The picture can say that the game has saved when it never does.** README allows a wrong guess on the screen. Take a game whose steps are three frames late, and which saves and lights a "saved" pixel in the 30th frame that select is held. Measure 300 frames that hold select in frames 11 to 50, with the default sampling. The lead is 3. Holding select for 29 frames then shows "saved" in frames 27 to 29, and no save is given out. So a player who lets go at once has no save. An interval of 1 gives a lead of 0, and no false picture. Should the picture wait for the true machine at a frame that saves?
2. **A brief scene freezes the picture each time, however much it's measured.** Take a game that's three frames late throughout, and whose mode is 1 in every eighth frame, as it might be for a hit. With that address, scene 1 still has a lead of 0 after 1,184 probes, by rule 11. The clock shows 4, 5, 6, 7, 8, 8, 8, 8, 12, so three pictures in eight are never seen, and a tap in frame 6 shows in frame 9. Without the address, play is smooth and the tap shows at once. Should README warn of this, or the caller be able to treat several values as one scene?
3. **Built as JavaScript, it's 130 to 200 times slower,** and README doesn't say so. A displayed frame of the three larger games takes 0.6 to 1.8 ms, and `measure_now` takes 130 to 220 ms, which is a visible stop in README's scene example. The plain interpreter alone would be 4 to 13 times quicker there. In Wasm, `measure_now` takes at most 3 ms. Should README tell JavaScript users to build for Wasm?
4. **The assembler accepts two likely mistakes without a word.** If `data` lines overlap, as `data screen, 1, 2` and `data screen, 7` do, the later one wins. And a source that starts with a comment, and ends its lines with just CR, assembles as an empty game. Should either be refused?
