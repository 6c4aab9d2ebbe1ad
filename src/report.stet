// Words and prints the answers of `search`, `solve` and `replay`.
import io
import ./drawing { Drawing }
import ./playback { Ending }
import ./route { Route }
import ./terms { Effort }

pub const full_warning = "The archive filled up. A larger --archive may find a faster route."

pub fn print_counts(effort: Effort) {
  Console.print(
    "Played {effort.frames.with_commas()} frames in {effort.branches.with_commas()} branches."
  )
  Console.print(
    "Kept {effort.kept.with_commas()} states, at most {effort.most_archived.with_commas()} at once."
  )
}

pub fn print_best(best: Route, was_full: Bool) {
  if was_full { Console.print(full_warning) }
  Console.print("")
  print_route("Best route", best)
}

pub fn print_none_found(was_full: Bool) {
  advice = if was_full { "A larger --archive may help." } else { "Try solve." }
  Console.print("Found no winning route. {advice}")
}

pub fn print_fastest(best: Route, opening: Route) {
  print_route("Fastest route{scope_of(opening)}", best)
}

pub fn print_unwinnable(opening: Route) { Console.print("No route wins{scope_of(opening)}.") }

pub fn print_unfinished() { Console.print("Couldn't finish. Try a larger --archive.") }

// An empty opening isn't mentioned.
fn scope_of(opening: Route) -> Str {
  if opening.is_empty() { "" } else { " with this opening" }
}

// A route's heading, its holds and a blank line. The words are spelled out apart from `heading`, so
// that a slip there is caught.
pub spec fn listing(title: Str, best: Route) -> [u8] {
  holds = route.to_lines(best).flat_map(line => "  {line}\n".bytes)
  if best.size == 1 { return "{title}, 1 frame:\n" + holds + "\n" }
  "{title}, {best.size} frames:\n" + holds + "\n"
}

pub fn print_route(title: Str, best: Route) {
  claim io.printed() == listing(title, best)

  Console.print(heading(title, best.size))
  for line in route.to_lines(best) { Console.print("  {line}") }
  Console.print("")
}

// `with_noun` would put commas in the number.
fn heading(title: Str, frames: Size) -> Text {
  if frames == 1 { "{title}, 1 frame:" } else { "{title}, {frames} frames:" }
}

pub fn print_replay(path: Drawing, ending: Ending) {
  frames = ending.frames.with_noun("frame", "frames")
  outcome = if ending.state.has_won { "Won in {frames}" } else { "Not won after {frames}" }
  slips = if path.slips > 0 { "{path.slips.with_noun("wall", "walls")} (**)" } else { "no walls" }
  Console.print("{path.picture}{outcome}, slipping through {slips}.")
}
