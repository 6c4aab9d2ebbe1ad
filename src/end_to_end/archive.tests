// The `--archive` option: how it's read, and what `search` and `solve` do at its limit.
import random
import server/scenarios { CommandResult, run_command, write_file }
import /src/command_line { default_search_archive, default_solve_archive }
import /src/samples { SmallCapacity, drawn_maze }
import ./setup { last_line, one_frame_maze, tiny_maze, walled_off_maze, with_tool }

const filled_up = "The archive filled up. A larger --archive may find a faster route."
const could_not_finish = "Couldn't finish. Try a larger --archive.\n"

// The most states that a search says it held at once.
fn most_held(result: CommandResult) -> Int {
  count = result.stdout.lines()[1].words().get(5) else panic("there's no line of counts")
  count.replace(",", "").to_int() else panic("that isn't a count")
}

// Reading the option.

test "an archive has to have room for a state" with scenarios {
  with_tool(() => {
    result = run_command("{each("search", "solve")} --archive 0")
    expect result.exit_code == 2 and result.stdout == "" and result.stderr.contains("--archive")
  })
}

test "--help lists --archive with both defaults" with scenarios {
  with_tool(() => {
    help = run_command(each("--help", "search --help", "solve --help")).stdout
    line = help.lines().first_where(line => line.contains("--archive STATES")) else ""
    expect line.contains("search (1024 by default)") and line.contains("solve (2000000 by default)")

    // The help's numbers are written by hand.
    expect default_search_archive == 1024 and default_solve_archive == 2_000_000
  })
}

test "a search takes --archive before its command, or with none" with scenarios {
  with_tool(() => {
    write_file("level.txt", tiny_maze)
    expect run_command("--maze level.txt --archive 36")
      == run_command("--maze level.txt search --archive 36")
    expect run_command("--archive 37 --maze level.txt search")
      == run_command("--maze level.txt search --archive 37")
  })
}

test "solve takes --archive before its command, and the last one counts" with scenarios {
  with_tool(() => {
    expect run_command("--archive 1 solve down:8")
      == CommandResult { exit_code: 1, stdout: could_not_finish }

    write_file("level.txt", walled_off_maze)
    result = run_command("--archive 1 --maze level.txt solve --archive 5000")
    expect result.exit_code == 0 and result == run_command("--maze level.txt solve")
  })
}

test "options mean the same wherever they stand, and the last --archive counts" (
  seed: u32,
  first: SmallCapacity,
  last: SmallCapacity,
) with scenarios {
  with_tool(() => {
    write_file("level.txt", tiny_maze)
    var rng = random.new(seed)
    command = each("", "search", "solve", "solve right:1 left:1")
    var parts = command.words().map(word => copy word)
    for option in ["--patched", "--maze level.txt"] {
      parts.insert(rng.below(parts.size + 1), option)
    }

    last_at = rng.below(parts.size + 1)
    parts.insert(last_at, "--archive {last}")
    if rng.chance(0.5) { parts.insert(rng.below(last_at + 1), "--archive {first}") }

    spelled_out = if command.is_empty() { "search" } else { command }
    expected = run_command("--patched --maze level.txt {spelled_out} --archive {last}")
    expect expected.stderr == "" and run_command(parts.join(" ")) == expected
  })
}

test "replay refuses --archive, before it reads the maze" with scenarios {
  with_tool(() => {
    result = run_command(
      each(
        "--archive 5 replay down:8",
        "replay --archive 5 down:8",
        "--patched replay down:8 --archive=1024",
        "--maze lost.txt replay --archive 5",
      )
    )
    expect result.exit_code == 2 and result.stdout == "" and result.stderr.contains("--archive")
  })
}

// The search's limit.

test "a search that loses its way says so, and exits with 1" with scenarios {
  with_tool(() => {
    result = run_command("search --archive 1")
    expect result.exit_code == 1
    expect result.stdout.lines()[1].ends_with("at most 1 at once.")
    expect last_line(result) == "Found no winning route. A larger --archive may help."
  })
}

test "a search that fails suggests solve, unless its archive reached the limit" with scenarios {
  with_tool(() => {
    write_file("level.txt", walled_off_maze)
    (command, advice) = each(
      ("--patched --maze level.txt search", "Try solve."),
      ("--patched --maze level.txt search --archive 75", "Try solve."),
      ("--patched --maze level.txt search --archive 74", "A larger --archive may help."),
      ("--patched --archive 74 --maze level.txt", "A larger --archive may help."),
    )

    stdout = """
      Played 96,960 frames in 25,856 branches.
      Kept 101 states, at most 74 at once.
      Found no winning route. {advice}

      """
    expect run_command(command) == CommandResult { exit_code: 1, stdout }
  })
}

test "an archive has filled up once it reaches its limit" with scenarios {
  with_tool(() => {
    write_file("level.txt", tiny_maze)
    (limit, warning) = each((36, "{filled_up}\n"), (37, ""))
    stdout = """
      Played 14,628 frames in 6,336 branches.
      Kept 36 states, at most 36 at once.
      {warning}
      Best route, 2 frames:
        left+a:2

      ████████
      ██G S ██
      ████████
      Won in 2 frames, slipping through no walls.

      """
    expect run_command("--maze level.txt search --archive {limit}") == CommandResult { stdout }
  })
}

test "a route with no warning is what any larger archive would print" (
  is_patched: Bool,
  seed: u32,
  small: SmallCapacity,
) with scenarios {
  with_tool(() => {
    write_file("level.txt", drawn_maze(seed, 6).rows.join("\n"))
    search = "{if is_patched { "--patched" } else { "" }} --maze level.txt search --archive"
    unlimited = run_command("{search} {Int.max_value()}")
    needed = most_held(unlimited)
    for limit in [small, needed - 1, needed, needed + 1] {
      result = run_command("{search} {limit}")
      is_warned = result.stdout.contains(filled_up)
      if result.exit_code == 0 and not is_warned { expect result == unlimited }
      expect is_warned == (result.exit_code == 0 and limit <= needed)
    }
  })
}

// The solver's limit.

test "solve says when its archive is too small to be sure" with scenarios {
  with_tool(() => {
    expect run_command("solve --archive {each(1, 100)}")
      == CommandResult { exit_code: 1, stdout: could_not_finish }
  })
}

test "the smallest archive is enough to solve a maze in 1 frame" with scenarios {
  with_tool(() => {
    write_file("level.txt", one_frame_maze)
    result = run_command("--maze level.txt solve --archive 1")
    expect result.exit_code == 0
      and result.stdout.starts_with("Fastest route, 1 frame:\n  right+a:1\n\n")
  })
}

test "a long opening takes one place in the archive" with scenarios {
  with_tool(() => {
    write_file("level.txt", walled_off_maze)
    stdout = """
      Fastest route with this opening, 1014 frames:
        wait:999 wait:1 right:1 right+b:2 right+a+b:10 right+b:1

      ████████████████████████████
      ██S → → → → → → → → **→ G ██
      ████████████████████████████
      Won in 1,014 frames, slipping through 1 wall (**).

      """
    expect run_command(
      "--maze level.txt solve --archive 1 wait:999 wait:1 right:1 right+b:2 right+a+b:10"
    ) == CommandResult { stdout }
    expect run_command("solve --archive 1 down:8")
      == CommandResult { exit_code: 1, stdout: could_not_finish }
  })
}
