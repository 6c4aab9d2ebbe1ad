# Notes

## Rules that must always hold
These are for any maze, either edition, and both `search` and `solve`, unless they say otherwise.
1. Restoring a state and repeating the same inputs gives identical memory, and branching never alters the parent state.
2. Every reported route wins when it's replayed from power-on, on that maze and edition, in exactly the frames claimed.
3. The robot knows only the buttons, the memory and the win signal. With the default archive, it finishes the built-in maze, and finds the slip through a wall.
4. The archive never holds more states than its limit, and `search` never holds more at once than the number that it kept. The state at power-on counts as kept.
5. `search` keeps a state only if some address shows a value that was never seen there before.
6. `search` reports the fastest win that it found. Whenever it reports a route without saying that its archive filled up, no larger archive would change what it prints.
7. No inputs win sooner than the route that `solve` reports, and it says "No route wins." only when none does, whatever the archive's size. With an opening, both speak only of routes with that opening, and the reported route has it too.

## Other rules
SPEC.md and README.md give the rest.

### Searching and solving
- `search` looks for new values only where a hold ends without winning, so a value that comes and goes within a hold hasn't been seen. A win counts even if its memory shows nothing new, and it isn't saved.
- Of two wins that take the same number of frames, `search` reports the one that it found first.
- Once a new state doesn't fit in `solve`'s archive, it keeps no more, but still branches from the saves that it has. A win from one of those is sure to be the right answer. Without one, it couldn't finish.
- A finish may go back through states that its opening passed.
- The robot uses no randomness, so the same options always print the same thing.

### The console and the game
- Holding several directions at once moves the player nowhere, and the outer wall can't be slipped through.
- A frame is cut off after 1,024 instructions, so no cartridge can hang the console.

### What's read
- One word holds buttons for 1 to 999 frames. A longer hold takes several words.
- Holds after the frame that wins are ignored, but a bad one is still refused.
- If `--maze` is given twice, the last one counts. It refuses `-`, but takes /dev/stdin or a pipe.
- Of several faults, the first of these is reported: a maze file that's too large, a bad row, a wrong number of rows or a missing `S` or `G`, and a bad hold.
- In a maze file, a blank line is a row, even at the end. A byte-order mark is a bad symbol, and so is a CR with no LF after it.

### What's printed
- A route's heading has no comma in its number, as in "Best route, 1200 frames:", though the verdict has one.
- In the drawing, `@` is where a route that didn't win ends. `S` and `G` are always shown, so a route that ends on the start has no `@`. A wall that's slipped through more than once counts as one wall.
- If the output can't be written, the exit code is 101.
