# Notes

## Open questions
- **Should the robot go on once it can't beat its route?** The spec speaks of about a million frames, but doesn't say when the search ends. Here it ends when no branch is left that could win sooner, and the maze is sized so that this takes about a million frames.

## Rules that must always hold
1. Restoring a state and repeating the same inputs gives identical memory.
2. Every reported route wins when it's replayed from power-on, in exactly the frames claimed.
3. Branching never alters the parent state.
4. A state is kept only if some address shows a value that was never seen there before.
5. The archive never holds more states than its limit.
6. The reported route is the fastest win that the robot found.
7. The robot finishes the maze, and finds the slip through a wall, knowing only the buttons, the memory and the win signal.

## Other rules
- A win counts even if its memory shows nothing new. It isn't saved, since the console stops there.
- Of two wins that take the same number of frames, the one found first is reported.
- The search uses no randomness, so the same options always print the same thing.
- A replay stops at the frame that wins, and ignores any holds after it.
- One word holds buttons for 1 to 999 frames. A longer hold takes several words.
- Holding several directions at once moves the player nowhere, and the outer wall can't be slipped through.
- In the drawing, an arrow is the way that the player last left a tile, `**` is a wall that they slipped through, and `@` is where a route that didn't win ends.
- A frame is cut off after 1,024 instructions, so no cartridge can hang the console.
