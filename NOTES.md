# Notes

## Open questions
None.

## Rules that must always hold
1. Running ahead, measuring, scenes and changing the limit never change my game. Its memory, its sound and its saves are exactly those of ordinary play, in the same frames, so nothing that was only guessed is ever heard or saved.
2. The picture that I see is the one that ordinary play would show after `frames_ahead` more frames, if I kept holding the same buttons. A wrong guess leaves no trace.
3. After each frame, the picture is as far ahead as the scenes allow, and never further. It may not go beyond the present scene's lead, nor beyond N plus the lead of any scene that holding the same buttons would bring the game into after N more frames.
4. A scene's lead is the shortest delay that was measured in it, or the cap (rule 5) if that's less, and it's zero if no reaction was found there. Each delay in the report, a tap's too, is one that ordinary play would show.
5. The limit that I last set, or else the one that the session started with, is the one that I read back. It's the cap on every scene's lead as soon as it's set, and in later measuring, except as rule 6 says. Setting it plays no frame and measures nothing: every report, the latest frame's picture, sound and save, how far ahead it is, and the costs so far stay as they are.
6. While I hold the same buttons and measure nothing, the picture never goes back to an earlier frame of the game. In a frame where my limit would take it back, the cap is instead just enough for the picture to stand still.
7. A displayed frame never costs more emulated frames than one plus how far ahead its picture is. While I hold the same buttons and measure nothing, it costs at most two, unless its picture is further ahead than the last one was. A resync copies only pages that changed, and play allocates nothing.
8. A measured recording is sampled at each of the interval's moments and, unless I switch it off, just before each frame that changes its buttons. Each of those is sampled exactly once, nothing else is, and they're reported in order of time.
9. Every sample moment has one press and one release of each button, and all 16 of its probes go to the scene that the game is in at that moment.
10. A probe stops comparing once the future that keeps its buttons has left the moment's scene, and the frame that leaves is the last one compared. That future is the one in which the probe's button stays as it was in the frame before, even if the recording changes it. A tap whose one frame leaves the scene has no reaction.
11. No game that assembles can crash or hang my program.
12. A source gives the same game or error whether its lines end in CR, LF or CR LF, in any mix.
13. A game starts with every byte that its data lines gave, except that a save which I load replaces the save page.

## Other rules
- A probe's button changes from what it was in the frame before the moment, which is what `is_release` goes by. The other buttons are as they are at the moment. A moment's probes are in the order of `Button.all`, and so are its taps, which are compared over the whole horizon.
- `cost.emulated_frames` counts a frame whose result the true machine took from the copy like any other.
- A session keeps every probe, so once a reaction has been found in a scene, measuring can only shorten that scene's lead. To measure afresh, start a new session from `session.machine`.
- Every number in the report's text has its thousands grouped.
- A new lead takes effect at the next `advance`. If measuring changed any scene's lead, that frame costs as much as a change of buttons. So it does if the limit was just lowered, and measuring cuts a scene's shortest delay to less than how far ahead the picture is. Either way, a lower limit is followed at once.
- Setting the limit keeps the frames that the copy has already played, so a next frame with the same buttons needs no resync for it, unless the picture was 0 ahead. Like measuring, it may allocate.
- Before the first frame, the present scene is the byte that the machine starts with, and the picture is 0 frames ahead.
- The horizon has no limit. Measuring holds 2 KiB for each frame of it, for each of up to three moments at once, so an hour's takes 1.3 GB. That's so even if the scene ends at once.
- Measuring uses other cores if there are any, and its report is the same without them.
- A data line that overlaps an earlier one and has another mistake too is refused for that other mistake.
- Star catcher's score stops at 255. A catch still chimes and saves then.
