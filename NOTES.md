# Notes

## Open questions
None.

## Rules that must always hold
1. Running ahead never changes my game: its memory and its sound are exactly those of ordinary play.
2. Nothing that was only guessed is ever saved. I get the saves of ordinary play, in the same frames.
3. The lead is the shortest delay that was measured, or my limit if that's less, and it's zero if no reaction was found. Each delay in the report, a tap's too, is one that ordinary play would show.
4. The picture that I see is the one that ordinary play would show after the lead, if I kept holding the same buttons. A wrong guess leaves no trace.
5. While I hold the same buttons, a displayed frame costs at most two emulated frames. When I change them, only pages that changed are copied.
6. No game that assembles can crash or hang my program.
7. Every sample moment has one press and one release of each button.
8. Measuring never changes my game, its sound or its saves.

## Other rules
- The package has a small console of its own, with an assembler for its games. It doesn't wrap other emulators.
- A delay is the number of pictures that don't yet show the change, so a reaction in the same frame is a delay of 0. A lead equal to the delay removes all of the lag and skips none of the reaction.
- The caller picks the sample moments, as an interval in a recording or by asking during play. Play never samples by itself, and `measure_now` is one moment.
- After a right guess the true machine may take that frame's result from the copy, and still makes the sound and gives out the save itself. `cost.emulated_frames` counts such a frame like any other.
- Only a change in the picture is a reaction. A change in sound, memory or a save isn't.
- A session keeps every probe, so once a reaction has been found, its lead can only get shorter. To measure afresh, start a new session from `session.machine`.
- Every number in the report's text has its thousands grouped.
- A new lead takes effect at the next `advance`.
- The horizon has no limit. Measuring holds 2 KiB for each frame of it, for each of up to three moments at once, so an hour's takes 1.3 GB. Measuring uses other cores if there are any, and its report is the same without them.
- Measuring or playing panics if a count of frames or pages is full, which takes at least 2^55 frames.
- Star catcher's score stops at 255. A catch still chimes and saves then.
