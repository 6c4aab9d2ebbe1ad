// speedrun [--patched] [--maze FILE] [--archive N] [search | solve [HOLD...]]
// speedrun [--patched] [--maze FILE] replay HOLD...
import cli
import io
import ./commands
import ./layout
import ./maze { Edition }
import ./route
import ./terms { Capacity }

// Hunts for a fast route through a maze game on an invented console.
data Options {
  patched: Bool,    // play the edition whose collision flaw is fixed
  maze: cli.File?,  // play this maze, whose lines are rows of #, ., S and G
  // the most save states to hold at once in search (1024 by default) or solve (2000000 by default),
  // but not in replay
  archive: Capacity?,
  command: Command?,
} where archive is none or command is not some(:replay(_)), "replay doesn't take --archive"

type Command =
  | search                     // look for a route, which is the default
  | solve(holds: List<Text>)   // find the fastest route there is, after any holds
  | replay(holds: List<Text>)  // play holds such as right+b:8 from power-on

Options is cli.Cli {
  maze as "--maze FILE", archive as "--archive STATES", command as "COMMAND"
}

const default_search_archive: Capacity = 1024
const default_solve_archive: Capacity = 2_000_000

const exit_bad_usage: u8 = 2

// Nothing reads on in a file or a pipe once it has had more than 1,000,000 bytes of it. The
// number is spelled out apart from `max_file_size` in src/layout.stet, so that a slip there is
// caught. These claims are here since only this file's cover the whole program.
claim before io.Reader.next(input) { input.position() <= 1_000_000 }
claim never uses files except [io.reader, io.Reader.next]
claim never uses Stdin except [io.Reader.next]

fn main() -> u8 {
  // However the command line is read, the exit code is the command's own.
  claim every commands.run_search(_, _) returned code { result == code }
  claim every commands.run_solve(_, _, _) returned code { result == code }
  claim every commands.run_replay(_, _) returned code { result == code }

  if simple_replay() is some((edition, inputs)) {
    return commands.run_replay(maze.built_in(edition), inputs)
  }

  run_options()
}

// Reads `[--patched] replay HOLD...`, since `cli.read` takes longer over a route's many words than
// playing them does. Any other command line, and any mistake, is left to that.
fn simple_replay() -> (Edition, route.Route)? {
  args = Env.args()
  is_patched = (try args.first()) == "--patched"
  command_at = Int(is_patched)
  if (try args.get(command_at)) != "replay" { return none }

  inputs = route.from_words(args[command_at + 1..].map(word => copy Str(word))) catch _ {
    return none
  }

  (if is_patched { :patched } else { :original }, inputs)
}

fn run_options() -> u8 {
  options = cli.read<Options>("speedrun") catch e { return cli.report(e) }
  edition: Edition = if options.patched { :patched } else { :original }
  var level = maze.built_in(edition)
  if options.maze is some(file) {
    level.layout = layout.read(file.path()) catch e {
      return match e {
        io.Error(error) => io.report(exit_bad_usage, "speedrun: {error}")
        layout.BadMaze(fault) => io.report(exit_bad_usage, "speedrun: {file}: {fault}")
      }
    }
  }

  match options.command else :search {
    :search => commands.run_search(level, options.archive else default_search_archive)
    :solve(holds) =>
      commands.run_solve(level, route.from_words(holds), options.archive else default_solve_archive)
    :replay(holds) => commands.run_replay(level, route.from_words(holds))
  } catch e {
    io.report(exit_bad_usage, "speedrun: {e}")
  }
}
