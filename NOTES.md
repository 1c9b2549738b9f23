# Notes

## Open questions
None.

## Rules that must always hold
1. Running ahead never changes my game: its memory and its sound are exactly those of ordinary play.
2. Nothing that was only guessed is ever saved. I get the saves of ordinary play, in the same frames.
3. A scene's lead is the shortest delay that was measured in it, or the limit in force (rule 13) if that's less, and it's zero if no reaction was found there. Each delay in the report, a tap's too, is one that ordinary play would show.
4. The picture that I see is the one that ordinary play would show after `frames_ahead` more frames, if I kept holding the same buttons. A wrong guess leaves no trace.
5. A displayed frame never costs more emulated frames than one plus how far ahead its picture is. While I hold the same buttons and measure nothing, it costs at most two, unless its picture is further ahead than the last one was. A resync copies only pages that changed, and play allocates nothing.
6. No game that assembles can crash or hang my program.
7. Every sample moment has one press and one release of each button.
8. Measuring, scenes and changing the limit never change my game, its sound or its saves.
9. After each frame, the picture is as far ahead as two limits allow, and never further. One is the present scene's lead. The other is N plus the lead of any scene that holding the same buttons would bring the game into after N more frames.
10. While I hold the same buttons and measure nothing, the picture never goes back to an earlier frame of the game.
11. All 16 probes of a moment go to the scene that the game is in at that moment. A probe stops comparing once the future that keeps its buttons has left that scene, and the frame that leaves is the last one compared. That future is the one in which the probe's button stays as it was in the frame before, even if the recording changes it. A tap whose one frame leaves the scene has no reaction.
12. Setting the limit plays no frame and measures nothing. Every report, the latest frame's picture, sound and save, how far ahead it is, and the costs so far stay as they are.
13. The limit that I last set, or else the one that the session started with, is the one that I read back. It's in force for every scene as soon as it's set, and in later measuring. It gives way only in a frame where it would break rule 10, and then the limit in force is just enough for the picture to stand still. So after I lower it, the picture waits and doesn't go back.
14. Unless I switch it off, each change of buttons in a measured recording is sampled exactly once, just before the frame that changes them. So is each of the interval's moments, and nothing else is. Moments are reported in order of time.
15. A source gives the same game or error whether its lines end in CR, LF or CR LF, in any mix.
16. A game starts with every byte that its data lines gave, except that a save which I load replaces the save page.

## Other rules
- The package has a small console of its own, with an assembler for its games. It doesn't wrap other emulators.
- A delay is the number of pictures that don't yet show the change, so a reaction in the same frame is a delay of 0. A lead equal to the delay removes all of the lag and skips none of the reaction.
- The caller picks the sample moments, by giving a recording (rule 14) or by asking during play. Play never samples by itself, and `measure_now` is one moment.
- After a right guess the true machine may take that frame's result from the copy, and still makes the sound and gives out the save itself. `cost.emulated_frames` counts such a frame like any other.
- Only a change in the picture is a reaction. A change in sound, memory or a save isn't.
- A session keeps every probe, so once a reaction has been found in a scene, measuring can only shorten that scene's lead. To measure afresh, start a new session from `session.machine`.
- Every number in the report's text has its thousands grouped.
- A new lead takes effect at the next `advance`. If measuring changed any scene's lead, that frame costs as much as a change of buttons. So it does if the limit was just lowered, and measuring cuts a scene's shortest delay to less than how far ahead the picture is. Either way, a lower limit is followed at once.
- Setting the limit keeps the frames that the copy has already played, so a next frame with the same buttons needs no resync for it, unless the picture was 0 ahead. Like measuring, it may allocate.
- Before the first frame, the present scene is the byte that the machine starts with, and the picture is 0 frames ahead.
- The horizon has no limit. Measuring holds 2 KiB for each frame of it, for each of up to three moments at once, so an hour's takes 1.3 GB. Measuring uses other cores if there are any, and its report is the same without them.
- Measuring or playing panics if a count of frames or pages is full, which takes at least 2^55 frames.
- A data line that overlaps an earlier one and has another mistake too is refused for that other mistake.
- Star catcher's score stops at 255. A catch still chimes and saves then.
