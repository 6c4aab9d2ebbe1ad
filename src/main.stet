// speedrun [--patched] replay HOLD...
import cli
import io
import ./drawing
import ./machine { Cartridge }
import ./maze
import ./route

// Plays a maze game on an invented console.
data Options {
  patched: Bool,  // play the edition whose collision flaw is fixed
  command: Command,
}

type Command =
  | replay(holds: List<Text>)  // play holds such as right+b:8 from power-on

Options is cli.Cli { command as "COMMAND" }

const exit_won: u8 = 0
const exit_not_won: u8 = 1
const exit_bad_usage: u8 = 2

fn main() -> u8 {
  options = cli.read<Options>("speedrun") catch e { return cli.report(e) }
  cartridge = maze.cartridge(if options.patched { :patched } else { :original })
  match options.command {
    :replay(holds) => {
      inputs = route.from_words(holds) catch e { return io.report(exit_bad_usage, "speedrun: {e}") }
      show_replay(cartridge, inputs)
    }
  }
}

fn show_replay(cartridge: Cartridge, inputs: route.Route) -> u8 {
  states = route.replay(cartridge, inputs)
  path = drawing.draw(states)
  has_won = states.last()?.has_won else false
  frames = states.size.with_noun("frame", "frames")
  outcome = if has_won { "Won in {frames}" } else { "Not won after {frames}" }
  slips = if path.slips > 0 { "{path.slips.with_noun("wall", "walls")} (**)" } else { "no walls" }
  Console.print("{path.picture}{outcome}, slipping through {slips}.")
  if has_won { exit_won } else { exit_not_won }
}
