// speedrun [--patched] [--maze FILE] [--archive N] [search | solve [HOLD...]]
// speedrun [--patched] [--maze FILE] replay HOLD...
import cli
import io
import ./engine
import ./layout
import ./maze { Edition, Level }
import ./playback { wins_exactly }
import ./route
import ./rules { is_fastest, is_unwinnable, wins_ties }
import ./terms { Capacity }

// Hunts for a fast route through a maze game on an invented console.
data Options {
  patched: Bool,    // play the edition whose collision flaw is fixed
  maze: cli.File?,  // play this maze, whose lines are rows of #, ., S and G
  // the most save states to hold at once in search (1024 by default) or solve (2000000 by default),
  // but not in replay
  archive: Capacity?,
  command: Command?,
} where archive is none or command is not some(:replay(_)), "replay doesn't take --archive"

type Command =
  | search                     // look for a route, which is the default
  | solve(holds: List<Text>)   // find the fastest route there is, after any holds
  | replay(holds: List<Text>)  // play holds such as right+b:8 from power-on

Options is cli.Cli {
  maze as "--maze FILE", archive as "--archive STATES", command as "COMMAND"
}

const default_search_archive: Capacity = 1024
const default_solve_archive: Capacity = 2_000_000

const exit_won: u8 = 0
const exit_not_won: u8 = 1
const exit_bad_usage: u8 = 2

// Nothing reads on in a file or a pipe once it has had more than 1,000,000 bytes of it. The
// number is spelled out apart from `max_file_size` in src/layout.stet, so that a slip there is
// caught. These claims are here since only this file's cover the whole program.
claim before io.Reader.next(input) { input.position() <= 1_000_000 }
claim never uses files except [io.reader, io.Reader.next]
claim never uses Stdin except [io.Reader.next]

fn main() -> u8 {
  // However the command line is read, the exit code is the command's own.
  claim every show_search(_, _) returned code { result == code }
  claim every show_solve(_, _, _) returned code { result == code }
  claim every show_replay(_, _) returned code { result == code }

  if simple_replay() is some((edition, inputs)) {
    return show_replay(maze.built_in(edition), inputs)
  }

  run_options()
}

// Reads `[--patched] replay HOLD...`, since `cli.read` takes longer over a route's many words than
// playing them does. Any other command line, and any mistake, is left to that.
fn simple_replay() -> (Edition, route.Route)? {
  args = Env.args()
  is_patched = (try args.first()) == "--patched"
  command_at = Int(is_patched)
  if (try args.get(command_at)) != "replay" { return none }

  inputs = route.from_words(args[command_at + 1..].map(word => copy Str(word))) catch _ {
    return none
  }

  (if is_patched { :patched } else { :original }, inputs)
}

fn run_options() -> u8 {
  options = cli.read<Options>("speedrun") catch e { return cli.report(e) }
  edition: Edition = if options.patched { :patched } else { :original }
  var level = maze.built_in(edition)
  if options.maze is some(file) {
    level.layout = layout.read(file.path()) catch e {
      return match e {
        io.Error(error) => io.report(exit_bad_usage, "speedrun: {error}")
        layout.BadMaze(fault) => io.report(exit_bad_usage, "speedrun: {file}: {fault}")
      }
    }
  }

  match options.command else :search {
    :search => show_search(level, options.archive else default_search_archive)
    :solve(holds) =>
      show_solve(level, route.from_words(holds), options.archive else default_solve_archive)
    :replay(holds) => show_replay(level, route.from_words(holds))
  } catch e {
    io.report(exit_bad_usage, "speedrun: {e}")
  }
}

const full_warning = "The archive filled up. A larger --archive may find a faster route."

fn show_search(level: Level, capacity: Capacity) -> u8 {
  claim before show_route(_, shown) { wins_exactly(maze.cartridge(level), shown) }
  claim before show_replay(replayed, inputs) {
    replayed == level and last show_route(_, shown) returned _ and shown == inputs
  }

  // A route comes with a warning just if the archive had no room to spare.
  claim before show_route(_, _) {
    last engine.explore(_, _) returned findings
      and io.printed() is some(printed)
      and if findings.effort.most_archived < capacity {
        printed.ends_with(" at once.\n\n")
      } else {
        printed.ends_with(" at once.\n{full_warning}\n\n")
      }
  }

  // Then come a blank line, exactly this heading and the holds, and the replay.
  claim before show_replay(_, best) {
    io.printed() is some(printed) and printed.ends_with("\n\n" + listing("Best route", best))
  }

  claim any engine.explore(searched, limit) returned findings {
    searched == level
      and limit == capacity
      and if findings.best is some(best) {
        result == exit_won and show_route(_, best) called and show_replay(level, best) called
      } else {
        result == exit_not_won
      }
  }

  findings = engine.explore(level, capacity)
  effort = findings.effort
  Console.print(
    "Played {effort.frames.with_commas()} frames in {effort.branches.with_commas()} branches."
  )
  Console.print(
    "Kept {effort.kept.with_commas()} states, at most {effort.most_archived.with_commas()} at once."
  )
  was_full = effort.most_archived == capacity
  best = findings.best else {
    advice = if was_full { "A larger --archive may help." } else { "Try solve." }
    Console.print("Found no winning route. {advice}")
    return exit_not_won
  }

  if was_full { Console.print(full_warning) }
  Console.print("")
  show_route("Best route", best)
  show_replay(level, best)
}

// With no holds, the opening is empty, and isn't mentioned.
fn show_solve(level: Level, opening: route.Route, capacity: Capacity) -> u8 {
  spec cartridge = maze.cartridge(level)
  claim before show_route(_, shown) {
    is_fastest(cartridge, opening, shown) and wins_ties(cartridge, opening, shown)
  }

  claim before show_replay(replayed, inputs) {
    replayed == level and last show_route(_, shown) returned _ and shown == inputs
  }

  claim before show_replay(_, best) {
    if opening.is_empty() {
      io.printed() == listing("Fastest route", best)
    } else {
      io.printed() == listing("Fastest route with this opening", best)
    }
  }

  claim any engine.solve(solved, start, limit) returned answer {
    solved == level and start == opening and limit == capacity and match answer {
      :fastest(best) =>
        result == exit_won and show_route(_, best) called and show_replay(level, best) called
      :unwinnable => result == exit_not_won
        and is_unwinnable(cartridge, opening)
        and if opening.is_empty() {
          io.printed() == "No route wins.\n"
        } else {
          io.printed() == "No route wins with this opening.\n"
        }
      :unfinished =>
        result == exit_not_won and io.printed() == "Couldn't finish. Try a larger --archive.\n"
    }
  }

  scope = if opening.is_empty() { "" } else { " with this opening" }
  match engine.solve(level, opening, capacity) {
    :fastest(best) => {
      show_route("Fastest route{scope}", best)
      return show_replay(level, best)
    }
    :unwinnable => Console.print("No route wins{scope}.")
    :unfinished => Console.print("Couldn't finish. Try a larger --archive.")
  }

  exit_not_won
}

// A route's heading, its holds and a blank line. The words are spelled out apart from `heading`, so
// that a slip there is caught.
spec fn listing(title: Str, best: route.Route) -> [u8] {
  holds = route.to_lines(best).flat_map(line => "  {line}\n".bytes)
  if best.size == 1 { return "{title}, 1 frame:\n" + holds + "\n" }
  "{title}, {best.size} frames:\n" + holds + "\n"
}

fn show_route(title: Str, best: route.Route) {
  claim io.printed() == listing(title, best)

  Console.print(heading(title, best.size))
  for line in route.to_lines(best) { Console.print("  {line}") }
  Console.print("")
}

// `with_noun` would put commas in the number.
fn heading(title: Str, frames: Size) -> Text {
  if frames == 1 { "{title}, 1 frame:" } else { "{title}, {frames} frames:" }
}

fn show_replay(level: Level, inputs: route.Route) -> u8 {
  spec cartridge = maze.cartridge(level)
  claim Console.print.calls.size == 1
  claim result == if playback.played(cartridge, inputs).has_won { exit_won } else { exit_not_won }

  // A win is timed at the frame that it comes, whatever holds follow it.
  claim before Console.print(text) {
    every won_at in 1..=inputs.size {
      if wins_exactly(cartridge, inputs[..won_at]) {
        text.contains("Won in {won_at.with_noun("frame", "frames")}")
      }
    }
  }

  claim before Console.print(text) {
    playback.played(cartridge, inputs).has_won
      or text.contains("Not won after {inputs.size.with_noun("frame", "frames")}")
  }

  played = engine.replay(level, inputs)
  ending = played.ending
  proof playback.a_win_is_reported(ending, cartridge, inputs)
  path = played.trail.draw()
  has_won = ending.state.has_won
  frames = ending.frames.with_noun("frame", "frames")
  outcome = if has_won { "Won in {frames}" } else { "Not won after {frames}" }
  slips = if path.slips > 0 { "{path.slips.with_noun("wall", "walls")} (**)" } else { "no walls" }
  Console.print("{path.picture}{outcome}, slipping through {slips}.")
  if has_won { exit_won } else { exit_not_won }
}
