// These tests run the real main on a simulated machine.
import server/scenarios { CommandResult, run_command }
import ./layout

fn with_tool(scene: fn()) { scenarios.run(main, autostart: false, scene) }

fn last_line(result: CommandResult) -> Text { result.stdout.lines().last() else "" }

test "a replay that doesn't win says so, and exits with 1" with scenarios {
  with_tool(() => {
    result = run_command("replay down:8 right+b:3")
    expect result.exit_code == 1
    expect result.stdout.lines()[3].starts_with("██→ @ ")
    expect last_line(result) == "Not won after 11 frames, slipping through no walls."
    expect last_line(run_command("replay")) == "Not won after 0 frames, slipping through no walls."
  })
}

test "a replay is the same however its command line is written" with scenarios {
  with_tool(() => {
    // Only the original edition's lunges add to top speed, which the last corridor leaves room for.
    holds = "down:8 right:16 down:8 left:16 down:8 right:8 down:8 left:8 down:8 right:8 down:8"
      + " left:8 down:24 right+a+b:14"
    original = run_command("replay {holds}")
    patched = run_command("--patched replay {holds}")
    expect original.exit_code == 1 and original != patched
    expect run_command("replay -- {holds}") == original
    expect run_command("--patched replay -- {holds}") == patched
  })
}

// The route that an archive of this size leads to, in the original edition.
fn found_holds(archive: Int) -> Text {
  printed = run_command("search --archive {archive}").stdout
  printed.lines().filter(line => line.starts_with("  ")).map(line => line.trim()).join(" ")
}

test "a replay that wins gives its time and its slips, and ignores later holds" with scenarios {
  with_tool(() => {
    (archive, walls, verdict) = each(
      (10, 0, "Won in 348 frames, slipping through no walls."),
      (16, 1, "Won in 123 frames, slipping through 1 wall (**)."),
      (24, 2, "Won in 218 frames, slipping through 2 walls (**)."),
    )

    holds = found_holds(archive)
    result = run_command("replay {holds}")
    expect result.exit_code == 0 and last_line(result) == verdict
    expect result.stdout.lines()[..layout.built_in.rows.size].sum(line => line.count("**")) == walls
    expect run_command("replay {holds} down:9 left:9") == result
    expect run_command("replay -- {holds} down:9 left:9") == result
  })
}

// `simple_replay` takes the first form, and the `--` leaves the second to `cli.read`.
test "both ways of reading a replay accept and refuse the same words" with scenarios {
  with_tool(() => {
    word =
      each("down:999", "wait:1", "b+down+down:07", "down:0", "down:1000", "down", "replay", "é")
    edition = each("", "--patched ")
    expect run_command("{edition}replay down:2 {word} right:9")
      == run_command("{edition}replay -- down:2 {word} right:9")
  })
}

test "a bad hold is refused" with scenarios {
  with_tool(() => {
    result = run_command("replay down:8 jump:2")
    expect result.exit_code == 2 and result.stdout == ""
    expect result.stderr
      == "speedrun: \"jump:2\" isn't a hold, such as right+b:8 or wait:2, of 1 to 999 frames\n"
  })
}

test "an archive has to have room for a state" with scenarios {
  with_tool(() => {
    result = run_command("search --archive 0")
    expect result.exit_code == 2 and result.stdout == "" and result.stderr.contains("--archive")
  })
}

test "the archive holds 1,024 states unless it's told otherwise" with scenarios {
  with_tool(() => {
    expect run_command("search --help").stdout.contains("(1024 by default)")
  })
}

test "a search that loses its way says so, and exits with 1" with scenarios {
  with_tool(() => {
    result = run_command("search --archive 1")
    expect result.exit_code == 1
    expect result.stdout.lines()[1].ends_with("at most 1 at once.")
    expect last_line(result) == "Found no winning route. A larger --archive may help."
  })
}
