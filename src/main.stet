// The command starts here. src/command_line.stet says what to do, and src/commands.stet does it.
// Its tests are in src/end_to_end.
import cli
import io
import ./command_line
import ./commands

const exit_bad_usage: u8 = 2

// Nothing reads on in a file or a pipe once it has had more than 1,000,000 bytes of it. The
// number is spelled out apart from `max_file_size` in src/layout.stet, so that a slip there is
// caught. These claims are here since only this file's cover the whole program.
claim before io.Reader.next(input) { input.position() <= 1_000_000 }
claim never uses files except [io.reader, io.Reader.next]
claim never uses Stdin except [io.Reader.next]

fn main() -> u8 {
  // However the command line is read, the exit code is the command's own.
  claim every commands.run_search(_, _) returned code { result == code }
  claim every commands.run_solve(_, _, _) returned code { result == code }
  claim every commands.run_replay(_, _) returned code { result == code }

  job = command_line.read() catch e {
    return match e {
      cli.Error(error) => cli.report(error)
      else => io.report(exit_bad_usage, "speedrun: {e}")
    }
  }

  match job {
    :search(level, capacity) => commands.run_search(level, capacity)
    :solve(level, opening, capacity) => commands.run_solve(level, opening, capacity)
    :replay(level, inputs) => commands.run_replay(level, inputs)
  }
}
