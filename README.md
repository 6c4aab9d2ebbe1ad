# speedrun

This is a robot that hunts for shortcuts on behalf of speedrunners. It plays a maze game on an invented console, knowing only the console's buttons, its memory and a signal that the game is won. Then it prints the fastest route that it found, and draws the path. It can also find the fastest route there is, finish an opening of your own, replay a route, and play a maze of your own.

## Words used here
- A **frame** is one tick of the game, and routes are timed in frames.
- A **hold** is some buttons held down for a number of frames. `right+b:10` holds right and B for 10 frames, and `wait:2` holds nothing for 2. The buttons are `up`, `down`, `left`, `right`, `a` and `b`.
- A **route** is a list of holds that's played from power-on.
- A **slip** is a step that goes through a wall. The game has a flaw that allows one at top speed. The **original** edition of the game has that flaw, and the **patched** edition doesn't.
- A **save** is a copy of the game's state. To try a **branch**, the robot restores a save and plays one hold from it.
- The **archive** is where the robot stores the saves that it has yet to branch from. It has a limit, which `--archive` sets.

## Running it
From the project's top folder, build the program and run it:

    stet build -o tmp/speedrun
    tmp/speedrun

The second command searches the built-in maze, and prints this:

```text
Played 1,223,864 frames in 337,856 branches.
Kept 1,399 states, at most 217 at once.

Best route, 116 frames:
  down+a:3 right+a:1 right+a+b:5 down+a:4 left+a:2 left+a+b:4
  down+a:4 right:1 right+a:2 down+a:4 left:1 left+a:2
  down+a:4 right:1 right+a:2 down+a:4 left:1 left+a:2
  down+a+b:9 right+a:1 right+a+b:13 right+b:2 right+a+b:8 up:1
  up+a+b:8 right+a:4 up+a:3 left+a:3 up+a:4 right+a:2
  right+a+b:4 up+a:1 up+a+b:6

██████████████████████████████████████████████████████████████████████████████
██S ██          ██              ██      ██  ██              ██              ██
██↓ ██████████  ██  ██  ██████  ██  ██  ██  ██  ██████  ██  ██████  ██████  ██
██→ → → → ↓ ██      ██  ██  ██      ██  ██  ██  ██  ██  ██          ██      ██
██████████↓ ██  ██████  ██  ██████████  ██  ██  ██  ██  ██████████████  ██████
██↓ ← ← ← ← ██      ██  ██  ██          ██      ██  ██    G ██      ██      ██
██↓ ██████████████████  ██  ██  ██████████  ██████  ██████↑ ██  ██  ██████  ██
██→ → ↓ ██          ██  ██  ██          ██  ██          ██↑ ██  ██      ██  ██
██████↓ ██  ██████  ██  ██  ██████████  ██  ██  ██████████↑ ██████████  ██  ██
██↓ ← ← ██  ██  ██  ██  ██          ██  ██      ██→ → → → ↑ ██          ██  ██
██↓ ██████  ██  ██  ██  ██  ██  ██████  ██████  ██↑ ██████████  ██████████  ██
██→ → ↓ ██  ██      ██  ██  ██      ██  ██  ██  ██↑ ← ← ██      ██          ██
██████↓ ██  ██████  ██  ██████████  ██  ██  ██  ██████↑ ██████  ██  ██████████
██↓ ← ← ██      ██      ██      ██      ██      ██→ → ↑ ██      ██  ██      ██
██↓ ██████████  ██████████  ██  ██  ██████████████↑ ██████  ██████  ██  ██  ██
██↓ ██          ██      ██  ██  ██              ██↑ ██              ██  ██  ██
██↓ ██  ██████████  ██  ██  ██  ██████████████  ██↑ ██  ██████████████  ██  ██
██↓ ██              ██      ██      ██      ██  ██↑ ██                  ██  ██
██↓ ██████████████████████████████  ██  ██████  ██↑ ██████████████████████  ██
██→ → → → → → → → → → → → → → → → → **→ → → → → → ↑ ██                      ██
██████████████████████████████████████████████████████████████████████████████
Won in 116 frames, slipping through 1 wall (**).
```

The first two lines count the robot's work, and the route's holds come next. In the drawing, the player goes from `S` to `G`. Each arrow is the way that they last left a tile, and `**` is a wall that they slipped through.

These are the other things that it can do:

    tmp/speedrun --patched                           # search the patched edition
    tmp/speedrun --archive 64                        # search with room for 64 saves, and not 1,024
    tmp/speedrun solve                               # find the fastest route there is
    tmp/speedrun solve down:8 right+b:10             # find the fastest that opens with these holds
    tmp/speedrun replay down:8 right+b:10            # play your own route from power-on
    tmp/speedrun replay $(tmp/speedrun | grep '^ ')  # play the robot's route

The commands are `search`, `solve` and `replay`, and with no command it searches. Options may stand before the command or after it. If `--archive` is given twice, the last one counts. `replay` has no archive, and refuses that option.

It exits with 0 if the game was won, 1 if it wasn't, and 2 for a bad command line or maze file.

## The console and the game
The console (src/machine.stet) has a pad, A and B, 256 bytes of memory and 17 instructions. Only its memory and its win signal last from one frame to the next, so those are the whole save state.

The maze cartridge (src/maze.stet) is built by calls to a small assembler. Tiles are 4 pixels wide. Holding one direction walks a pixel a frame. With B, that grows by a pixel every 4 frames, up to 4, until you turn, let go of B or hit a wall. A adds one more pixel.

The flaw is that the game only looks for a wall where a step lands, so a 5-pixel step from a wall's very edge goes through it. With that patched, the robot needs 294 frames.

## Your own maze
`--maze FILE` works with every command and both editions. These commands write a maze that only a slip can win, and solve it:

    printf '%s\n' '##############' '#S........#.G#' '##############' > tmp/level.txt
    tmp/speedrun --maze tmp/level.txt solve

The second one prints this:

```text
Fastest route, 14 frames:
  right:1 right+b:2 right+a+b:10 right+b:1

████████████████████████████
██S → → → → → → → → **→ G ██
████████████████████████████
Won in 14 frames, slipping through 1 wall (**).
```

Each line of the file is a row of `#` (wall), `.` (floor), `S` (start) and `G` (goal), and ends in LF or CRLF, though the last needn't end. There are 3 to 64 rows, all of one length from 3 to 64. The whole border is wall, and there's exactly one `S` and at least one `G`. Landing on any `G` wins, and jumping over one doesn't. Any other file is refused, with its name, its fault and the line of its first bad row.

A file or pipe of more than 1,000,000 bytes is refused as "too large to be a maze", without being read to its end. But if its first 1,000,000 bytes hold anything other than those four symbols, CR and LF, it's refused for its first bad row.

## The search
The robot (src/search.stet) restores each save, and holds each of the 64 choices of buttons for 8, 4, 2 and 1 frames. It saves the result only if some address shows a value that was never seen there before. Branches are tried in order of the frame at which they end, so each value is credited to the quickest branch that shows it. A save is dropped once all of its branches have been tried, or when it's the oldest in a full archive. The search ends when no branch is left that could win sooner. Its route needn't be the fastest possible. The count of frames played has each branch in full, though a longer hold really goes on from a shorter one.

A small archive can give a much slower route, or none, and a slightly larger one isn't always better. In the built-in maze, any size from 71 up finds the 116 frames. In other mazes the search may be far from the fastest route, or find none. If it finds none, it suggests a larger archive if its own reached the limit, and otherwise `solve`.

If it finds a route and its archive reached the limit, it prints "The archive filled up. A larger --archive may find a faster route." under the counts. Without that line, no larger archive would change what it prints.

## Solve
`solve` (src/solver.stet) tries every choice of buttons in every frame, breadth first, and keeps each state that it hasn't seen. Two states count as one if they agree on all the memory that a later frame can depend on. It finds 108 frames in the built-in maze, or 293 with the flaw patched.

Equally fast routes are compared at the first frame where they differ. Fewer buttons go first, and then the lower sum, with up 1, down 2, left 4, right 8, a 16 and b 32.

If the game can't be won, it prints "No route wins." If its archive is too small for it to be sure, it prints "Couldn't finish. Try a larger --archive." Both exit with 1. The limit is 2,000,000 unless `--archive` sets it, and counts the saves that are still to be branched from. The record of which states were seen isn't counted, and is most of the memory.

The built-in maze takes 0.4 s. An open room of 64 by 64 with its goal sealed off has 12.6 million states, of which about 410,000 are in the archive at once. That takes 20 s and 600 MB with AVX-512.

### Your own opening
Give `solve` holds, written as for `replay`, and it plays them from power-on and finds the fastest finish from where they end, with the momentum kept. It prints "Fastest route with this opening, N frames:" and the whole route, opening included. If no finish wins, it prints "No route wins with this opening." and exits with 1. An opening that wins by itself is reported as far as the frame that wins, with exit code 0 and no remark.

Only the state at the opening's end counts against the limit. Playing the opening takes about a second for every 3 million frames.

## What's proved and what's tested
You can trust a route that this program prints. It's proved that the route wins on this console, in exactly the number of frames that's claimed. It's also proved that nothing beats a route from `solve` (with the same opening, if you gave one), and that `solve` only says that no route wins when that's true. A route from `search` has no such promise, and there may be a faster one.

The proofs take it for granted that your command line and maze file were read correctly, and they don't promise that the program will reach an answer. Those things are only tested, and so are the drawing and the counts of frames and branches. The rest of this section gives the details.

### What's proved
These are proved of the code that the command runs, for any maze, both editions and any archive size. "The console" is the plain one in src/machine.stet, and the game is the cartridge that src/maze.stet builds. The proofs take those two as the definition. The main claims are in src/engine.stet, src/commands.stet and src/main.stet. The terms that they use are defined in src/playback.stet and src/rules.stet.

Of both `search` and `solve`:
- **Every reported route wins from power-on, in its last frame and not before.** The heading gives that many frames, and the words under it read back as just that route.
- **Restoring a state and repeating the same inputs gives identical memory.** A save holds only the bytes that a later frame can depend on, but play goes on from it just as it would on the console.
- **Branching never alters the parent.** Each branch gives what it would from the untouched parent, and a save stays right for as long as it's in the archive.
- The archive never holds more states than its limit. That doesn't limit memory, since it leaves out the record of what was seen, and the one hold that's kept for each state to rebuild routes from.

Of `solve`:
- **No inputs win sooner than its route, and it says "No route wins." only when none does.**
- **Given an opening, its route begins with that opening, and no route that does so wins sooner. It says "No route wins with this opening." only when none does.** If the opening wins by itself, the route is the opening up to that frame.
- Of equally fast routes (with the opening, if there is one), it reports the one that the rule for ties puts first.
- The heading is exactly "Fastest route, N frames:", or given an opening, "Fastest route with this opening, N frames:", with "1 frame" for one.

So any answer that `solve` gives is right. That it says "Couldn't finish." only when its archive is too small is only tested.

Of `search`:
- Above its holds it prints a blank line and then exactly "Best route, N frames:", with "1 frame" for one.
- When it reports a route, a warning stands between the counts and that blank line just if the number of states that it held at once reached the limit.
- It never holds more states at once than it kept. The state at power-on counts as kept.
- A branch is kept only if it shows a value that no state kept before it showed at that address.
- No hold of 1, 2, 4 or 8 frames from a kept state wins sooner than the reported route. If no route is reported, no such hold wins. Other inputs may still win, or win sooner.
- Each value that such a hold ends with is shown by some kept state, unless the hold wins or starts too late to beat the route.

Those last two leave out a hold if a full archive dropped its state by the frame at which the hold would end. In your own maze, even the default archive can fill up.

Of the rest of the program:
- A replay stops at the first frame that wins on the console, or else at the route's end. Its verdict says whether it won, and after how many frames.
- Each command exits with 0 if the game was won, and with 1 if it wasn't.
- Once more than 1,000,000 bytes have been taken from a file or pipe, no more are asked for.
- Whenever a cartridge has a circuit, that gives the console's next state, for any memory and any buttons.

The plain search, which only tests run, has less proved: a route that it reports wins, its saves are right and stay so, it keeps its limit, and it misses no win or new value in a branch that it tries.

### Where the proofs stop
- Apart from the limit on reading, they start once the command line and the maze file have been read. That the maze, the options and the holds are the ones that you gave is only tested.
- They're about runs that finish. It isn't proved that a command ends or that it never panics, though `slow/every_size.sh` runs every search of the built-in maze.
- That a maze has a circuit isn't proved, but checked as the program is built, or for your own maze, as it runs. Only the start and the edition change the cartridge's code, and a test tries them all.
- They're about the source. The vector instructions that the compiler makes from it are only tested, on the processor that runs the scripts.

### What's only tested
- That the command's search ends with the plain one's very route and counts, which is the `tested` claim in src/engine.stet. So the counts of frames and branches, and which of two equally fast routes is reported, are only tested. The two are compared on generated games and small mazes, and test/plain.stet compares the built program with the plain search at a spread of archive sizes. `slow/every_size.sh` does that at every size that makes a difference, but is only run by hand. The plain search is itself compared with a version that has no save states.
- That no larger archive would change a route that has no warning, or anything printed with it. That's tried on drawn mazes.
- That `solve` gives an answer whenever its archive is large enough, however long the opening is. With and without an opening, it's compared with a slow solver on generated games, and with a model of the game's rules on drawn mazes. `slow/open_room.sh` solves the largest room at the default limit, but is only run by hand.
- Reading a maze file: which files are refused and why, and that the cartridge has the file's tiles and start.
- That the robot finishes the built-in maze and finds the slip. The built program's printed routes are replayed.
- That each instruction does what src/machine.stet's comments say, and that the cartridge follows the rules above.
- Reading the command line: which command, maze, edition, archive size and holds it gives, and which words are refused.
- That neighboring frames with the same buttons are written as one hold, of up to 999 frames.
- The drawing, the number of walls slipped through, the lines of counts, the warning's words, and the advice after a search that fails. test/sweep.sh checks all that's printed at 23 archive sizes against checksums.

## How it's made fast
The command runs src/search.stet. It finds the same route, with the same counts, as the plain search in src/model, which is far simpler and slower.

- As the program is built, each edition's cartridge is translated into a circuit with no jumps (src/circuit.stet), which is compiled into straight code. The search itself still knows nothing about the game, and runs afresh each time.
- Any other maze is translated as the program runs, and its gates are then interpreted, which is slower. `solve` always works that way.
- A save's 64 choices of buttons are played at once, in the lanes of a vector (src/lanes.stet). Each hold goes on from where the shorter one stopped.
- A save holds only the bytes that a later frame can depend on, which are four in the maze (src/fans.stet). Only what a branch wrote is looked up for new values, for all lanes together (src/sieve.stet).

A cartridge has a circuit only if its code has no loops, its indexed stores stay clear of the addresses that it names, and it's within the sizes in src/circuit.stet. If an edit to the maze's code breaks that, the build fails.

With AVX-512, a whole run of the default search takes 1 to 2 ms, from the start of the process to its exit. Starting the process is about half of that. The search is about three times as slow with only AVX2, and the plain search is hundreds of times as slow. The compiler decides whether to make the AVX-512 version, so after changing the search, see that `stet build -v` still lists it.

## Finding your way in the code
| Where | What's there |
|-|-|
| src/main.stet, command_line.stet, commands.stet, report.stet | These read the command line, run each command and word its answer. |
| src/engine.stet | This is the way in to searching, solving and replaying, on any maze. |
| src/search.stet, fans.stet, sieve.stet | These are the search, its archive and its record of values. |
| src/solver.stet, steps.stet, visits.stet | These are the solver, its saves and its record of states. |
| src/machine.stet, assembler.stet, maze.stet, layout.stet | These are the console, the game and the maze's file format. |
| src/circuit.stet, lanes.stet | These translate a cartridge, and play it on 64 consoles at once. |
| src/route.stet, drawing.stet | These write a route as holds, and draw its path. |
| src/terms.stet | The search, the solver and the plain search share these types and lists. |
| src/playback.stet, rules.stet, wiring.stet, src/proofs/ | These define what the claims say, and prove them. |
| src/model/ | These are slow, plain models for the tests and claims to compare with. The command never runs them. |
| src/end_to_end/ | These test the whole command, by subject. A module's own tests are beside it. |
| test/, slow/ | These scripts try the built program. |

A change has to pass `stet prove --thorough` and `stet test --thorough --scripts`. The scripts in slow/ are run by hand. NOTES.md has the rules that must always hold.
