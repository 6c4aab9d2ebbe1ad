# Reviews

## 2027-01-06, independent review
**No bug was found.**

### What was tried
- A model of the game, the search and the drawing, written apart from the program. It gave the same output and exit code for both editions at every archive size from 1 to 230, which is past the size at which the archive never fills. It did so with AVX-512, and without it under valgrind. No run hung or panicked.
- 6,000 generated replays against that model, through both ways of reading a command line. They were drawn from the robot's routes, routes to each slip and to random states, cut short or with more holds after them.
- Every state that the model's game can reach. The patched edition has no slip. The fastest possible routes take 108 and 293 frames, where the robot finds 116 and 294.
- Odd command lines: options repeated or out of place, numbers at and past their limits, and words that are empty, aren't UTF-8 or hold control characters. A replay of 140 million frames took 2 s. Output went to a full device and to a closed one.

### What the claims permitted
These slips were planted, and passed every proof and test. Each is now caught.

| Slip | Now caught by |
|-|-|
| A replay with holds after its win counts them in its time | a claim and a test |
| That replay is called a loss | a claim and a test |
| A winning replay exits with 1 if the general parser read it | a claim and a test |
| Two slips are reported as one | a test |
| The default archive isn't 1,024 | a test |

Two more get past the proofs:
- The plain search's claims allow it to give up at once. Tests catch that, and README.md now says that they cover only the branches that it tries.
- A replay could drop the words past some limit. Tests catch that only for a limit under 5,000 words. The program has no such limit.

### For the owner to decide
The first two are open questions in NOTES.md.
1. **A small archive can lose the shortcut, and a larger one can do worse.** In the original edition, sizes 1 to 9, 14, 15 and 17 find no route, and say so. Sizes 10, 11, 24, 26 and 27 report 217 to 348 frames with no warning, where 12 finds 127. The spec doesn't ask for the fastest route, and the default size isn't affected.
2. **"Played 1,223,864 frames" counts shared frames again for each branch.** Only 656,320 are worked out.
3. **A route that ends on the start has no `@`,** as in `replay down:8 up:8`. Tests ask for that, so NOTES.md was corrected and the drawing was left alone.
