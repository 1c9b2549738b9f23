# Reviews

## 2027-01-08, at 908222e

**No bug found.** Everything was tried from a separate project that added the package.

- 3,988 drawn games (460,000 frames) against an interpreter and a model of NOTES.md's rules, written outside Stet. Each had four modes with known delays, and drawn loops, saves and sound. Buttons, limits from 0 to 2^56 and both ways of measuring were mixed at random. Every probe, lead and count of emulated frames agreed, as did checksums of the picture, sound, save and memory.
- Empty recordings, a horizon of 0, the largest interval, and a scene that changes in every frame.
- Two dozen odd sources, including an empty one, CR LF, names like operations, numbers and data past their limits, and 65,535 and 65,536 instructions.
- Times: the largest programs switch on in 0.05 s, and the slowest frame of eight awkward games took 0.2 ms on average. Measuring every frame of an hour took 5 s, and so did playing an hour with a delay of 255 and a new limit in each frame. 20,000 calls of `measure_now` didn't slow down.
- The demo and slow/as-a-user.sh both work.

### For the owner to decide

README.md or NOTES.md allows each of these, but a user could be hurt by it. The worst is first.

1. **README's scene example takes a fade-in for lag.** It measures a scene once, on entering it. Take a level that ignores its buttons for its first 12 frames, and then steps at once in each frame that right is held. Its lead is 10, and stays so. A one-frame tap then shows 11 steps and snaps back to 1, where ordinary play shows 1. Measuring four frames in a row gives 7, and measuring again after the fade gives 0. Should the example measure again later?
2. **A recording that has a two-button reaction may not be enough.** Take a game that's three frames late, but flashes at once as A and B go down together. Measure 120 frames that hold both in frames 36 to 45, with the default sampling. No sample moment is near, so the lead is 3 and the flash is never shown. An interval of 1 gives a lead of 0, and shows it. Should measuring also sample where the recording's buttons change?
3. **A lowered limit isn't always followed from the next frame,** though the ticket asks for that. This is NOTES.md's open question. With the same buttons held, a limit of 0 stops the picture for as many frames as it was ahead, while the sound goes on. That's up to 15 with the default horizon, and 255 for star catcher with a delay of 255 and a horizon of 300. Meanwhile other scenes' leads are above the limit too. In the ticket's first case, play two idle frames and set 0: the leads read 0 and 0, and after the next frame 2 and 1. If the menu is only measured at that point, it also gets 1, and the next frame takes the clock back from 5 to 4. Would you rather have the picture jump back as soon as the limit is lowered?
4. **A long horizon takes all its memory even if the scene ends at once.** In the pause game with the clock's address, `measure_now` with a horizon of 1,000,000 compares one picture for each button, and takes 2 GB. So passing a huge horizon to mean "until the scene ends" would run out of memory.
