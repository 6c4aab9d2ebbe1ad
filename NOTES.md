# Notes

## Open questions
None.

## Rules that must always hold
These are for any maze, either edition, and both `search` and `solve`, unless they say otherwise.
1. Restoring a state and repeating the same inputs gives identical memory.
2. Every reported route wins when it's replayed from power-on, on that maze and edition, in exactly the frames claimed.
3. Branching never alters the parent state.
4. `search` keeps a state only if some address shows a value that was never seen there before.
5. The archive never holds more states than its limit.
6. The reported route is the fastest win that the robot found.
7. The robot knows only the buttons, the memory and the win signal. With the default archive, it finishes the built-in maze, and finds the slip through a wall.
8. No inputs win sooner than the route that `solve` reports, and it says "No route wins." only when none does, whatever the archive's size. With an opening, both speak only of routes with that opening, and the reported route has it too.
9. The number of states that `search` kept is never less than the number that it held at once. The state at power-on counts as kept.
10. Whenever `search` reports a route without saying that its archive filled up, no larger archive would change what it prints.

## Other rules
- `search` ends when no branch is left that could win sooner. Its full archive drops the oldest save.
- "Played" counts each branch in full, even where a longer hold goes on from a shorter one.
- `search` looks for new values only where a hold ends without winning. A value that comes and goes within a hold hasn't been seen.
- A win counts even if its memory shows nothing new. It isn't saved, since the console stops there.
- Of two wins that take the same number of frames, `search` reports the one that it found first.
- `solve`'s limit counts the saves still to be branched from, and not its record of seen states. However long an opening is, only the state at its end counts.
- A finish keeps the opening's momentum, and may go back through states that the opening passed.
- A bad hold is refused even if it comes after the opening has won. A bad maze file is reported before a bad hold.
- Once a new state doesn't fit in `solve`'s archive, it keeps no more, but still branches from the saves that it has. A win from one of those is sure to be the right answer. Without one, it couldn't finish.
- The robot uses no randomness, so the same options always print the same thing.
- A route's heading has no comma in its number, as in "Best route, 1200 frames:", though the verdict has one.
- Unless a maze file is too large, its bad row is reported before a wrong number of rows, or a missing `S` or `G`. A blank line is a row, even at the end. A byte-order mark is a bad symbol, and so is a CR with no LF after it.
- If `--maze` is given twice, the last one counts. It refuses `-`, but takes /dev/stdin or a pipe.
- A replay stops at the frame that wins, and ignores any holds after it.
- One word holds buttons for 1 to 999 frames. A longer hold takes several words.
- Holding several directions at once moves the player nowhere, and the outer wall can't be slipped through.
- In the drawing, an arrow is the way that the player last left a tile, `**` is a wall that they slipped through, and `@` is where a route that didn't win ends. `S` and `G` are always shown, so a route that ends on the start has no `@`.
- A wall that's slipped through more than once counts as one wall.
- If the output can't be written, the exit code is 101.
- A frame is cut off after 1,024 instructions, so no cartridge can hang the console.
