// The tests in this folder run the real main on a simulated machine, with a file for each subject.
// These are their helpers and mazes.
import server/scenarios { CommandResult }
import /src/main

pub fn with_tool(scene: fn()) { scenarios.run(main.main, autostart: false, scene) }

pub fn last_line(result: CommandResult) -> Text { result.stdout.lines().last() else "" }

// A lunge to the right wins in the first frame.
pub const one_frame_maze = "####\n#SG#\n####\n"

// No save is dropped before this is won, so all that were kept are held at once.
pub const tiny_maze = "####\n#GS#\n####\n"

// Only a slip can win this.
pub const walled_off_maze = "##############\n#S........#.G#\n##############\n"

// A slip to the right leads into a pocket, which has no room for a run-up to get out.
pub const pocket_maze =
  "#############\n#S........#.#\n#.###########\n#G###########\n#############\n"

// This has a slip that `solve` finds and the search misses.
pub const winding_maze = """
  ###############
  #.#...#.......#
  #.#.###.###.###
  #.#.......#..G#
  #.###########.#
  #...#.......#.#
  ###.#S#####.#.#
  #.#...#.....#.#
  #.#####.#####.#
  #.............#
  ###############

  """
