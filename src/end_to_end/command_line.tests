// How holds, options and --help are read. `--archive` is tested in archive.tests.
import server/scenarios { CommandResult, run_command, write_file }
import ./setup { tiny_maze, with_tool }

fn options_named(text: Str) -> Set<Text> {
  words = text.words().filter(word => word.starts_with("--"))
  Set.of(words.map(word => copy word.trim_suffix(".")))
}

test "a bad hold is refused" with scenarios {
  with_tool(() => {
    result = run_command("replay down:8 jump:2")
    expect result.exit_code == 2 and result.stdout == ""
    expect result.stderr
      == "speedrun: \"jump:2\" isn't a hold, such as right+b:8 or wait:2, of 1 to 999 frames\n"
  })
}

test "solve refuses a bad hold as replay does, and search takes no holds" with scenarios {
  with_tool(() => {
    word = each("right:0", "down:1000", "jump:2", "down", "é")
    result = run_command("solve down:8 {word}")
    expect result.exit_code == 2 and result.stdout == "" and result.stderr.contains(word)
    expect result == run_command("replay down:8 {word}")
    expect run_command("search down:8") == CommandResult {
      exit_code: 2,
      stderr: "speedrun: it doesn't take any operands (see --help)\n",
    }
  })
}

test "a replay is the same however its command line is written" with scenarios {
  with_tool(() => {
    // Only the original edition's lunges add to top speed, which the last corridor leaves room for.
    holds = "down:8 right:16 down:8 left:16 down:8 right:8 down:8 left:8 down:8 right:8 down:8"
      + " left:8 down:24 right+a+b:14"
    original = run_command("replay {holds}")
    patched = run_command("--patched replay {holds}")
    expect original.exit_code == 1 and original != patched
    expect run_command("replay -- {holds}") == original
    expect run_command("--patched replay -- {holds}") == patched
  })
}

// `simple_replay` takes the first form, and the `--` leaves the second to `cli.read`.
test "both ways of reading a replay accept and refuse the same words" with scenarios {
  with_tool(() => {
    word =
      each("down:999", "wait:1", "b+down+down:07", "down:0", "down:1000", "down", "replay", "é")
    edition = each("", "--patched ")
    expect run_command("{edition}replay down:2 {word} right:9")
      == run_command("{edition}replay -- down:2 {word} right:9")
  })
}

test "--help lists every option that a command's help or advice names" with scenarios {
  with_tool(() => {
    write_file("level.txt", tiny_maze)
    named = options_named(
      run_command(
        each(
          "search --help",
          "solve --help",
          "replay --help",
          "search --archive 1",
          "solve --archive 1",
          "--maze level.txt search --archive 36",
        )
      ).stdout
    )
    expect not named.is_empty() and options_named(run_command("--help").stdout).has_all(named)
  })
}
