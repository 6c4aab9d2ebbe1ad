# Notes

## Open questions
- **Should the robot go on once it can't beat its route?** The spec speaks of about a million frames, but doesn't say when the search ends. Here it ends when no branch is left that could win sooner, and the maze is sized so that this takes about a million frames.
- **Should a small archive still find the shortcut?** A full archive drops its oldest save. So `--archive 13` wins in 125 frames, but 14, 15 and 17 find no route, and 24 takes 218 frames with no warning. The robot could choose what to drop more carefully, or say when it dropped a save early.
- **Should "Played" count only the frames that were worked out?** It counts each branch in full, which makes 1,223,864. A longer hold goes on from the shorter one, so only 656,320 are worked out.

## Rules that must always hold
1. Restoring a state and repeating the same inputs gives identical memory.
2. Every reported route wins when it's replayed from power-on, in exactly the frames claimed.
3. Branching never alters the parent state.
4. A state is kept only if some address shows a value that was never seen there before.
5. The archive never holds more states than its limit.
6. The reported route is the fastest win that the robot found.
7. With the default archive, the robot finishes the maze, and finds the slip through a wall, knowing only the buttons, the memory and the win signal.

## Other rules
- The robot looks for new values only where a hold ends without winning. A value that comes and goes within a hold hasn't been seen.
- A win counts even if its memory shows nothing new. It isn't saved, since the console stops there.
- Of two wins that take the same number of frames, the one found first is reported.
- The search uses no randomness, so the same options always print the same thing.
- A replay stops at the frame that wins, and ignores any holds after it.
- One word holds buttons for 1 to 999 frames. A longer hold takes several words.
- Holding several directions at once moves the player nowhere, and the outer wall can't be slipped through.
- In the drawing, an arrow is the way that the player last left a tile, `**` is a wall that they slipped through, and `@` is where a route that didn't win ends. `S` and `G` are always shown, so a route that ends on the start has no `@`.
- A wall that's slipped through more than once counts as one wall.
- If the output can't be written, the exit code is 101.
- A frame is cut off after 1,024 instructions, so no cartridge can hang the console.
