// Compares what the built program, $PROGRAM, prints with the plain search. It tries the smallest
// and the largest archives, and every tenth size between, or every $STRIDE-th if that's set.
import cores
import error
import exec
import /src/maze { Edition }
import /src/model/plain_search
import /src/route
import /src/terms { Capacity, Findings }

fn main() {
  program = Env.get("PROGRAM") else fail error.other("PROGRAM isn't set")
  stride = Env.get("STRIDE")?.to_int() else 10
  for edition in Edition.all {
    // An archive that never fills acts like any larger one, so there's no case beyond this.
    cartridge = maze.cartridge(maze.built_in(edition))
    roomy = plain_search.explore(cartridge, Int.max_value()).effort.most_archived + 1
    sizes = List
      .filled_by(roomy, at => Capacity(at + 1))
      .filter(size => size <= 8 or size % stride == 0 or size >= roomy - 2)
    for at, expected in cores.map(sizes, size => plain_search.explore(cartridge, size)) {
      size = sizes[at]
      command: Command = match edition {
        :original => "{program} search --archive {size}"
        :patched => "{program} --patched search --archive {size}"
      }

      printed = exec.run(command, timeout: 10s).unchecked_output.utf8_lossy()
      if not matches(printed, expected) {
        fail error.other(
          "{edition}, with an archive of {size}: expected {expected.effort}, but got {printed}"
        )
      }
    }
  }
}

fn matches(printed: Str, expected: Findings) -> Bool {
  lines = printed.lines()
  effort = expected.effort
  counts = printed.replace(",", "").words().filter_map(word => word.to_int()).first_items(4)
  words = lines
    .filter(line => line.starts_with("  "))
    .flat_map(line => line.words().map(word => copy word))
  counts == [effort.frames, effort.branches, effort.kept, effort.most_archived]
    and route.from_words(words) == (expected.best else [])
}
