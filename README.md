# speedrun

A robot that hunts for shortcuts in a console game, knowing only the console's buttons, its memory and a signal that the game is won. It plays about 1.2 million frames, which takes about half a millisecond, and then prints its best route and draws the path.

    stet build -o tmp/speedrun
    tmp/speedrun                                     # search
    tmp/speedrun --patched                           # the same, with the game's flaw fixed
    tmp/speedrun search --archive 64                 # hold at most 64 save states, and not 1,024
    tmp/speedrun replay down:8 right+b:10            # play your own route from power-on
    tmp/speedrun replay $(tmp/speedrun | grep '^ ')  # play the robot's

It exits with 0 if the game was won, 1 if it wasn't, and 2 for a bad command line. `right+b:10` holds right and B for 10 frames, and `wait:2` holds nothing for 2.

```text
Played 1,223,864 frames in 337,856 branches.
Kept 1,398 states, at most 217 at once.

Best route, 116 frames:
  down+a:3 right+a:1 right+a+b:5 down+a:4 left+a:2 left+a+b:4
  down+a:4 right:1 right+a:2 down+a:4 left:1 left+a:2
  down+a:4 right:1 right+a:2 down+a:4 left:1 left+a:2
  down+a+b:9 right+a:1 right+a+b:13 right+b:2 right+a+b:8 up:1
  up+a+b:8 right+a:4 up+a:3 left+a:3 up+a:4 right+a:2
  right+a+b:4 up+a:1 up+a+b:6

██████████████████████████████████████████████████████████████████████████████
██S ██          ██              ██      ██  ██              ██              ██
██↓ ██████████  ██  ██  ██████  ██  ██  ██  ██  ██████  ██  ██████  ██████  ██
██→ → → → ↓ ██      ██  ██  ██      ██  ██  ██  ██  ██  ██          ██      ██
██████████↓ ██  ██████  ██  ██████████  ██  ██  ██  ██  ██████████████  ██████
██↓ ← ← ← ← ██      ██  ██  ██          ██      ██  ██    G ██      ██      ██
██↓ ██████████████████  ██  ██  ██████████  ██████  ██████↑ ██  ██  ██████  ██
██→ → ↓ ██          ██  ██  ██          ██  ██          ██↑ ██  ██      ██  ██
██████↓ ██  ██████  ██  ██  ██████████  ██  ██  ██████████↑ ██████████  ██  ██
██↓ ← ← ██  ██  ██  ██  ██          ██  ██      ██→ → → → ↑ ██          ██  ██
██↓ ██████  ██  ██  ██  ██  ██  ██████  ██████  ██↑ ██████████  ██████████  ██
██→ → ↓ ██  ██      ██  ██  ██      ██  ██  ██  ██↑ ← ← ██      ██          ██
██████↓ ██  ██████  ██  ██████████  ██  ██  ██  ██████↑ ██████  ██  ██████████
██↓ ← ← ██      ██      ██      ██      ██      ██→ → ↑ ██      ██  ██      ██
██↓ ██████████  ██████████  ██  ██  ██████████████↑ ██████  ██████  ██  ██  ██
██↓ ██          ██      ██  ██  ██              ██↑ ██              ██  ██  ██
██↓ ██  ██████████  ██  ██  ██  ██████████████  ██↑ ██  ██████████████  ██  ██
██↓ ██              ██      ██      ██      ██  ██↑ ██                  ██  ██
██↓ ██████████████████████████████  ██  ██████  ██↑ ██████████████████████  ██
██→ → → → → → → → → → → → → → → → → **→ → → → → → ↑ ██                      ██
██████████████████████████████████████████████████████████████████████████████
Won in 116 frames, slipping through 1 wall (**).
```

## The console and the game
The console (src/machine.stet) has a pad, A and B, 256 bytes of memory and 17 instructions. Only its memory and its win signal last from one frame to the next, so those are the whole save state.

The maze cartridge (src/maze.stet) is built by calls to a small assembler. Tiles are 4 pixels wide. Holding one direction walks a pixel a frame. With B, that grows by a pixel every 4 frames, up to 4, until you turn, let go of B or hit a wall. A adds one more pixel.

The flaw is that the game only looks for a wall where a step lands, so a 5-pixel step from a wall's very edge goes through it. With that patched, the robot needs 294 frames.

## The search
The robot restores each save, and holds each of the 64 choices of buttons for 8, 4, 2 and 1 frames. It saves the result only if some address shows a value that was never seen there before. Branches are tried in order of the frame at which they end, so each value is credited to the quickest branch that shows it. A save is dropped once all of its branches have been tried, or when it's the oldest in a full archive. The search ends when no branch is left that could win sooner. Its route needn't be the fastest possible.

## How it's made fast
src/search.stet is the search written plainly. The command runs src/fast_search.stet, which finds the same route with the same counts.

- As the program is built, each edition's cartridge is translated into a circuit with no jumps (src/circuit.stet), which is compiled into straight code. The search itself still knows nothing about the game, and runs afresh each time.
- A save's 64 choices of buttons are played at once, in the lanes of a vector (src/lanes.stet). Each hold goes on from where the shorter one stopped, and the frames that are reported count each branch in full.
- A save holds only the bytes that a later frame can depend on, which are four in the maze (src/fans.stet). Only what a branch wrote is looked up for new values, for all lanes together (src/sieve.stet).

A cartridge has a circuit if its code has no loops, its indexed stores stay clear of the addresses that it names, and it's within the sizes in src/circuit.stet. If an edit to the maze breaks that, the build fails.

The sweep of 34 searches and their 34 replays takes 24 ms with AVX-512, of which starting the 68 processes is 9. With only AVX2 it takes about 60 ms, and the plain search takes 6 to 7 s. The compiler decides whether to make the AVX-512 version, so after changing the search, see that `stet build -v` still lists it.

## What's proved
These are proved of the plain search and the plain replay, for any cartridge. The command runs the fast ones, and it's only tested that they agree with the plain ones.
- A route that the search returns wins in its last frame, and not before, when it's played from power-on. The replay then reports a win in exactly that many frames.
- Every state in the archive is exactly what its route gives from power-on, and a frame's result depends only on the state, the cartridge and the buttons. So restoring a state and repeating the same inputs gives identical memory.
- A branch alters no save that stays in the archive, including its parent.
- A branch is saved only if it shows a value that isn't yet in the table of seen values. Recording a memory adds exactly its values to that table, and loses none.
- The archive never holds more states than its limit.
- A branch never replaces the best route with a slower one.

## What's only tested
- That the fast search and replay give the plain ones' answers, which are the two `tested` claims in src/editions.stet. They're compared on the maze, and the search and the circuits also on generated games. test/sweep.sh checks all that the built program prints at 23 archive sizes against checksums from the plain search.
- That the plain search ends, keeps every new branch and reports the fastest win that it met. It's compared with a version that has no save states, on generated games.
- That the robot finishes the maze and finds the slip. The built program's printed routes are replayed.
- What each instruction does, and that the cartridge follows the rules above.
- Writing and reading a route as words, and the drawing.
