// Reads the command line, and the maze file that it names.
//
// speedrun [--patched] [--maze FILE] [--archive N] [search | solve [HOLD...]]
// speedrun [--patched] [--maze FILE] replay HOLD...
//
// The comments on `Options` and `Command` are the text of --help.
import cli
import ./layout { BadMaze }
import ./maze { Level }
import ./route { Route }
import ./terms { Capacity }

// Hunts for a fast route through a maze game on an invented console.
data Options {
  patched: Bool,    // play the edition whose collision flaw is fixed
  maze: cli.File?,  // play this maze, whose lines are rows of #, ., S and G
  // the most save states to hold at once in search (1024 by default) or solve (2000000 by default),
  // but not in replay
  archive: Capacity?,
  command: Command?,
} where archive is none or command is not some(:replay(_)), "replay doesn't take --archive"

type Command =
  | search                     // look for a route, which is the default
  | solve(holds: List<Text>)   // find the fastest route there is, after any holds
  | replay(holds: List<Text>)  // play holds such as right+b:8 from power-on

Options is cli.Cli {
  maze as "--maze FILE", archive as "--archive STATES", command as "COMMAND"
}

pub const default_search_archive: Capacity = 1024
pub const default_solve_archive: Capacity = 2_000_000

// What the command line asks for, with its defaults filled in.
pub type Job =
  | search(level: Level, capacity: Capacity)
  | solve(level: Level, opening: Route, capacity: Capacity)
  | replay(level: Level, inputs: Route)

pub type BadMazeFile { file: cli.File, fault: BadMaze }

BadMazeFile is Shown {
  fn text(self) -> LogLine { "{@file}: {@fault}" }
}

// A bad option is reported first, then a bad maze file, and then a bad hold.
pub fn read() -> Job {
  if simple_replay() is some(job) { return job }

  options = cli.read<Options>("speedrun")
  var level = built_in_level(options.patched)
  if options.maze is some(file) {
    level.layout = layout.read(file.path()) catch BadMaze(fault) {
      fail BadMazeFile { file, fault }
    }
  }

  match options.command else :search {
    :search => :search(level, options.archive else default_search_archive)
    :solve(holds) =>
      :solve(level, route.from_words(holds), options.archive else default_solve_archive)
    :replay(holds) => :replay(level, route.from_words(holds))
  }
}

// Reads `[--patched] replay HOLD...`, since `cli.read` takes longer over a route's many words than
// playing them does. Any other command line, and any mistake, is left to that.
fn simple_replay() -> Job? {
  args = Env.args()
  is_patched = (try args.first()) == "--patched"
  command_at = Int(is_patched)
  if (try args.get(command_at)) != "replay" { return none }

  inputs = route.from_words(args[command_at + 1..].map(word => copy Str(word))) catch _ {
    return none
  }

  :replay(built_in_level(is_patched), inputs)
}

fn built_in_level(is_patched: Bool) -> Level {
  maze.built_in(if is_patched { :patched } else { :original })
}
