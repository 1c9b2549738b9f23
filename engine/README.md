# The engine

The engine runs a game's frames sooner than the plain interpreter in console/core.stet does, and is proved to get just the same results. Start reading at `Engine.new` and `Engine.run` in engine.stet.

## From a program to a translation

`Engine.new` translates the program once, when the console is switched on.

1. **blocks.stet** cuts the program into *blocks*, which are only entered at the top and left at the bottom, and finds the loops among them. The result is a `Graph`.
2. **steps.stet** rewrites each block's instructions as *steps*, each of which does the work of one or more of them.
3. **bulk.stet** finds the loops that only fill or copy memory. Such a loop is a *bulk*, and all of its passes are done at once.
4. **ops.stet** lays the blocks out as one list of *operations*, with the commonest steps in pairs. The result is a `Layout`.

## From a translation to a frame

`Engine.run` plays a frame. Its *fuel* is the number of instructions that the frame may still run.

1. **narrow.stet** runs the operations one at a time. Now and then it stops at the top of a loop.
2. **pacing.stet** then decides whether that loop is worth running side by side. It first watches one pass, and makes a `Forecast` (**forecast.stet**) of what each pass adds to each register.
3. **wide.stet** runs up to 64 passes side by side, one in each *lane* of a vector (**rows.stet**). Each lane guesses its registers from the forecast.
   - wide/one_block.stet runs a block in a group of lanes, by wide/one_step.stet for its steps and wide/spans.stet for its fills and copies.
   - wide/turns.stet sends the lanes on from there, and queues those that part.
   - **accesses.stet** logs their loads and stores, so that memory doesn't change yet.
   - wide/keeping.stet checks the guesses and the log, and keeps the passes before the first wrong one.
4. The plain interpreter runs whatever is left: `wait` and `save`, a jump into the middle of a block, and the last instructions of a frame whose fuel is running out.

The pacer goes by estimates of time, which are in **effort.stet**. They only choose between ways that give the same results. It rests a loop that loses time, and stops trying for the rest of a frame that has lost too much.

## Proofs and tests

console/world.stet restates the plain interpreter for proofs, and the lemmas that tie each stage to it are in proofs/. engine.tests compares the two on whole games, and on the random programs of programs.tests and loops.tests.
