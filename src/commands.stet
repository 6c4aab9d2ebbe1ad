// Runs each command: it has src/engine.stet do the work and src/report.stet print the answer, and
// returns the exit code. The claims here tie what's printed to what the engine proves.
import io
import ./engine
import ./maze { Level }
import ./playback { played, wins_exactly }
import ./report { full_warning, listing, print_route }
import ./route { Route }
import ./rules { is_fastest, is_unwinnable, wins_ties }
import ./terms { Capacity }

const exit_won: u8 = 0
const exit_not_won: u8 = 1

pub fn run_search(level: Level, capacity: Capacity) -> u8 {
  claim before print_route(_, shown) { wins_exactly(maze.cartridge(level), shown) }
  claim before run_replay(replayed, inputs) {
    replayed == level and last print_route(_, shown) returned _ and shown == inputs
  }

  // A route comes with a warning just if the archive had no room to spare.
  claim before print_route(_, _) {
    last engine.explore(_, _) returned findings
      and io.printed() is some(printed)
      and if findings.effort.most_archived < capacity {
        printed.ends_with(" at once.\n\n")
      } else {
        printed.ends_with(" at once.\n{full_warning}\n\n")
      }
  }

  // Then come a blank line, exactly this heading and the holds, and the replay.
  claim before run_replay(_, best) {
    io.printed() is some(printed) and printed.ends_with("\n\n" + listing("Best route", best))
  }

  claim any engine.explore(searched, limit) returned findings {
    searched == level
      and limit == capacity
      and if findings.best is some(best) {
        result == exit_won and print_route(_, best) called and run_replay(level, best) called
      } else {
        result == exit_not_won
      }
  }

  findings = engine.explore(level, capacity)
  was_full = findings.effort.most_archived == capacity
  report.print_counts(findings.effort)
  best = findings.best else {
    report.print_none_found(was_full)
    return exit_not_won
  }

  report.print_best(best, was_full)
  run_replay(level, best)
}

// With no holds, the opening is empty.
pub fn run_solve(level: Level, opening: Route, capacity: Capacity) -> u8 {
  spec cartridge = maze.cartridge(level)
  claim before print_route(_, shown) {
    is_fastest(cartridge, opening, shown) and wins_ties(cartridge, opening, shown)
  }

  claim before run_replay(replayed, inputs) {
    replayed == level and last print_route(_, shown) returned _ and shown == inputs
  }

  claim before run_replay(_, best) {
    if opening.is_empty() {
      io.printed() == listing("Fastest route", best)
    } else {
      io.printed() == listing("Fastest route with this opening", best)
    }
  }

  claim any engine.solve(solved, start, limit) returned answer {
    solved == level and start == opening and limit == capacity and match answer {
      :fastest(best) =>
        result == exit_won and print_route(_, best) called and run_replay(level, best) called
      :unwinnable => result == exit_not_won
        and is_unwinnable(cartridge, opening)
        and if opening.is_empty() {
          io.printed() == "No route wins.\n"
        } else {
          io.printed() == "No route wins with this opening.\n"
        }
      :unfinished =>
        result == exit_not_won and io.printed() == "Couldn't finish. Try a larger --archive.\n"
    }
  }

  match engine.solve(level, opening, capacity) {
    :fastest(best) => {
      report.print_fastest(best, opening)
      return run_replay(level, best)
    }
    :unwinnable => report.print_unwinnable(opening)
    :unfinished => report.print_unfinished()
  }

  exit_not_won
}

pub fn run_replay(level: Level, inputs: Route) -> u8 {
  spec cartridge = maze.cartridge(level)
  claim Console.print.calls.size == 1
  claim result == if played(cartridge, inputs).has_won { exit_won } else { exit_not_won }

  // A win is timed at the frame that it comes, whatever holds follow it.
  claim before Console.print(text) {
    every won_at in 1..=inputs.size {
      if wins_exactly(cartridge, inputs[..won_at]) {
        text.contains("Won in {won_at.with_noun("frame", "frames")}")
      }
    }
  }

  claim before Console.print(text) {
    played(cartridge, inputs).has_won
      or text.contains("Not won after {inputs.size.with_noun("frame", "frames")}")
  }

  replay = engine.replay(level, inputs)
  proof playback.a_win_is_reported(replay.ending, cartridge, inputs)
  report.print_replay(replay.trail.draw(), replay.ending)
  if replay.ending.state.has_won { exit_won } else { exit_not_won }
}
