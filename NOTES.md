# Notes

## Open questions
- When the recording itself presses or releases a button at a sample moment, which future of that button's probe is the one that "keeps its buttons"? I took it to be the one in which the button stays as it was in the frame before, since the probe is reported as that press or release. So the probe finds the same whether or not the recording made the change. The other reading is the future that holds the recording's buttons. The ticket's cases fit both.

## Rules that must always hold
1. Running ahead never changes my game: its memory and its sound are exactly those of ordinary play.
2. Nothing that was only guessed is ever saved. I get the saves of ordinary play, in the same frames.
3. A scene's lead is the shortest delay that was measured in it, or my limit if that's less, and it's zero if no reaction was found there. Each delay in the report, a tap's too, is one that ordinary play would show.
4. The picture that I see is the one that ordinary play would show after `frames_ahead` more frames, if I kept holding the same buttons. A wrong guess leaves no trace.
5. A displayed frame never costs more emulated frames than one plus how far ahead its picture is. While I hold the same buttons and measure nothing, it costs at most two, unless its picture is further ahead than the last one was. A resync copies only pages that changed, and play allocates nothing.
6. No game that assembles can crash or hang my program.
7. Every sample moment has one press and one release of each button.
8. Neither measuring nor scenes ever change my game, its sound or its saves.
9. After each frame, the picture is as far ahead as two limits allow, and never further. One is the present scene's lead. The other is N plus the lead of any scene that holding the same buttons would bring the game into after N more frames.
10. While I hold the same buttons and measure nothing, the picture never goes back to an earlier frame of the game.
11. All 16 probes of a moment go to the scene that the game is in at that moment. A probe stops comparing once the future that keeps its buttons has left that scene, and the frame that leaves is the last one compared. A tap whose one frame leaves the scene has no reaction.

## Other rules
- The package has a small console of its own, with an assembler for its games. It doesn't wrap other emulators.
- A delay is the number of pictures that don't yet show the change, so a reaction in the same frame is a delay of 0. A lead equal to the delay removes all of the lag and skips none of the reaction.
- The caller picks the sample moments, as an interval in a recording or by asking during play. Play never samples by itself, and `measure_now` is one moment.
- After a right guess the true machine may take that frame's result from the copy, and still makes the sound and gives out the save itself. `cost.emulated_frames` counts such a frame like any other.
- Only a change in the picture is a reaction. A change in sound, memory or a save isn't.
- A session keeps every probe, so once a reaction has been found in a scene, that scene's lead can only get shorter. To measure afresh, start a new session from `session.machine`.
- Every number in the report's text has its thousands grouped.
- A new lead takes effect at the next `advance`. If measuring changed any scene's lead, that frame costs as much as a change of buttons.
- Before the first frame, the present scene is the byte that the machine starts with, and the picture is 0 frames ahead.
- The horizon has no limit. Measuring holds 2 KiB for each frame of it, for each of up to three moments at once, so an hour's takes 1.3 GB. Measuring uses other cores if there are any, and its report is the same without them.
- Measuring or playing panics if a count of frames or pages is full, which takes at least 2^55 frames.
- Star catcher's score stops at 255. A catch still chimes and saves then.
