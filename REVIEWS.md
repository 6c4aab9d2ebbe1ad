# Reviews

## 2027-01-06, independent review
**No bug was found.**

### What was tried
- A model of the game, the search and the drawing, written apart from the program. It gave the same output and exit code for both editions at every archive size from 1 to 230, which is past the size at which the archive never fills. It did so with AVX-512, and without it under valgrind. No run hung or panicked.
- 6,000 generated replays against that model, through both ways of reading a command line. They were drawn from the robot's routes, routes to each slip and to random states, cut short or with more holds after them.
- Every state that the model's game can reach. The patched edition has no slip. The fastest possible routes take 108 and 293 frames, where the robot finds 116 and 294.
- Odd command lines: options repeated or out of place, numbers at and past their limits, and words that are empty, aren't UTF-8 or hold control characters. A replay of 140 million frames took 2 s. Output went to a full device and to a closed one.

### What the claims permitted
These slips were planted, and passed every proof and test. Each is now caught.

| Slip | Now caught by |
|-|-|
| A replay with holds after its win counts them in its time | a claim and a test |
| That replay is called a loss | a claim and a test |
| A winning replay exits with 1 if the general parser read it | a claim and a test |
| Two slips are reported as one | a test |
| The default archive isn't 1,024 | a test |

Two more get past the proofs:
- The plain search's claims allow it to give up at once. Tests catch that, and README.md now says that they cover only the branches that it tries.
- A replay could drop the words past some limit. Tests catch that only for a limit under 5,000 words. The program has no such limit.

### For the owner to decide
The first two are open questions in NOTES.md.
1. **A small archive can lose the shortcut, and a larger one can do worse.** In the original edition, sizes 1 to 9, 14, 15 and 17 find no route, and say so. Sizes 10, 11, 24, 26 and 27 report 217 to 348 frames with no warning, where 12 finds 127. The spec doesn't ask for the fastest route, and the default size isn't affected.
2. **"Played 1,223,864 frames" counts shared frames again for each branch.** Only 656,320 are worked out.
3. **A route that ends on the start has no `@`,** as in `replay down:8 up:8`. Tests ask for that, so NOTES.md was corrected and the drawing was left alone.

## 2027-01-06, review of `--maze`, `solve` and openings
**No bug was found.**

### What was tried
- A separate model of the game, `search`, `solve` and the drawing. It gave the same output and exit code in 7,000 runs on 1,000 generated mazes with sides of 3 to 64, and in 1,050 more without AVX-512, under valgrind. They mixed both editions, archives from 1 up, and options among the holds. Openings were random, or the start of a found route, and some won by themselves.
- 12,000 maze files, most of them damaged, cut short, doubled or at the size limits, from a file and from a pipe. Each was accepted or refused as the rules say, with the right line. Also links, a slow pipe, odd file names, and the program's own output as a maze.
- Odd command lines: bad holds, `--`, repeated options, and numbers at and past their limits.
- The largest inputs. Open rooms of 64 by 64 took `solve` at most 18 s and 607 MB, with or without an opening. An opening of 10 million frames took 3 s, and one of 100,000 words took 0.5 s.

### What the claims permitted
These slips were planted in a copy, and passed every proof. The program has neither, and README.md now says that only tests guard against them.
- `solve` says "Couldn't finish." after one state, with its archive nearly empty.
- `solve` is handed only the first of the holds that were typed.

### For the owner to decide
1. **In your own maze, `search`'s default archive can fill up and cost time, with no warning.** In an open room of 64 by 64, with `S` at row and column 33 and `G` in the bottom right corner, it reports 67 frames. With `--archive 100000` it reports 58, as `solve` does. Dropping the oldest save is settled, but a larger archive is only suggested when no route is found.
2. **An opening that wins before its own end is cut short, with no word of it.** On README.md's small maze, `solve right:1 right+b:2 right+a+b:10 right+b:9 left:5` reports 14 frames for an opening of 27. This is the open question in NOTES.md, and the answer seems right, since the route has to win in exactly the frames claimed.

## 2027-01-06, review of exact edges, shaped mazes and the running process
**No bug was found.** This one looked where the review above didn't.

### What was tried
In the first four, a new model of the game, `solve` and the drawing gave the same output and exit code as `solve`. Where `search` was run too, its routes won on that model in their last frame.
- Every start tile of a 64 by 64 maze, in both editions. Each was solved with the smallest archive that should do, and with one less, which always gave "Couldn't finish."
- 400 openings and replays that run at full speed toward each border, in mazes with a side of 31 to 33, 63 or 64, where a step can wrap around. These and the starts were also run on the build from `stet release`.
- Eight shapes of 64 by 64, from two starts and in both editions, such as a snake, stairs, rings, pillars and closed rooms that take several slips. The longest route had 4,570 frames. None needed an archive over 410,000, or took over 21 s.
- 100 mazes of winding corridors, with sides up to 63. Given the start of its own route as an opening, `solve` gave that route again. It did so for every cut of both built-in routes too.
- `search` on the built-in maze, and on the same maze by `--maze`, at archives of 1 to 300 and six larger ones up to 2^63 - 1. The two printed the same, and each size from 71 up found the 116 frames, as README.md says.
- The running process: SIGINT, SIGTERM and SIGHUP while reading and while solving, a stop and resume while reading, a maze typed at a terminal, a pipe that stalls twice for over a minute, slow non-blocking output, no environment, a 128 KB stack and one processor.
- Files far too large. A maze of 10,001 by 10,001 was refused in 0.3 s. A file of nothing but maze symbols is read whole first, so 1 GB of them took 7 s and 1 GB of memory.

### For the owner to decide
1. **The bare command suggests an option that it refuses.** `speedrun --maze FILE` can end with "A larger --archive may help." Adding `--archive 100000` to that line gives "unknown option --archive (see --help)", and `--help` doesn't list it. It works only after the word `search`, which is how README.md writes it. To see this, take a 64 by 64 room, count from 0, make every twelfth row and column wall, and put `S` at (1, 1) and `G` at (61, 61). `search --archive 100000` then finds 108 frames.
