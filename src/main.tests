// These tests run the real main on a simulated machine.
import random
import server/scenarios { CommandResult, run_command, write_file }
import ./layout
import ./samples { SmallCapacity, drawn_maze }

fn with_tool(scene: fn()) { scenarios.run(main, autostart: false, scene) }

fn last_line(result: CommandResult) -> Text { result.stdout.lines().last() else "" }

test "a replay that doesn't win says so, and exits with 1" with scenarios {
  with_tool(() => {
    result = run_command("replay down:8 right+b:3")
    expect result.exit_code == 1
    expect result.stdout.lines()[3].starts_with("██→ @ ")
    expect last_line(result) == "Not won after 11 frames, slipping through no walls."
    expect last_line(run_command("replay")) == "Not won after 0 frames, slipping through no walls."
  })
}

test "a replay is the same however its command line is written" with scenarios {
  with_tool(() => {
    // Only the original edition's lunges add to top speed, which the last corridor leaves room for.
    holds = "down:8 right:16 down:8 left:16 down:8 right:8 down:8 left:8 down:8 right:8 down:8"
      + " left:8 down:24 right+a+b:14"
    original = run_command("replay {holds}")
    patched = run_command("--patched replay {holds}")
    expect original.exit_code == 1 and original != patched
    expect run_command("replay -- {holds}") == original
    expect run_command("--patched replay -- {holds}") == patched
  })
}

// The route that an archive of this size leads to, in the original edition.
fn found_holds(archive: Int) -> Text {
  printed = run_command("search --archive {archive}").stdout
  printed.lines().filter(line => line.starts_with("  ")).map(line => line.trim()).join(" ")
}

test "a replay that wins gives its time and its slips, and ignores later holds" with scenarios {
  with_tool(() => {
    (archive, walls, verdict) = each(
      (10, 0, "Won in 348 frames, slipping through no walls."),
      (16, 1, "Won in 123 frames, slipping through 1 wall (**)."),
      (24, 2, "Won in 218 frames, slipping through 2 walls (**)."),
    )

    holds = found_holds(archive)
    result = run_command("replay {holds}")
    expect result.exit_code == 0 and last_line(result) == verdict
    expect result.stdout.lines()[..layout.built_in.rows.size].sum(line => line.count("**")) == walls
    expect run_command("replay {holds} down:9 left:9") == result
    expect run_command("replay -- {holds} down:9 left:9") == result
  })
}

// `simple_replay` takes the first form, and the `--` leaves the second to `cli.read`.
test "both ways of reading a replay accept and refuse the same words" with scenarios {
  with_tool(() => {
    word =
      each("down:999", "wait:1", "b+down+down:07", "down:0", "down:1000", "down", "replay", "é")
    edition = each("", "--patched ")
    expect run_command("{edition}replay down:2 {word} right:9")
      == run_command("{edition}replay -- down:2 {word} right:9")
  })
}

test "a bad hold is refused" with scenarios {
  with_tool(() => {
    result = run_command("replay down:8 jump:2")
    expect result.exit_code == 2 and result.stdout == ""
    expect result.stderr
      == "speedrun: \"jump:2\" isn't a hold, such as right+b:8 or wait:2, of 1 to 999 frames\n"
  })
}

test "an archive has to have room for a state" with scenarios {
  with_tool(() => {
    result = run_command("search --archive 0")
    expect result.exit_code == 2 and result.stdout == "" and result.stderr.contains("--archive")
  })
}

test "the archive holds 1,024 states unless it's told otherwise" with scenarios {
  with_tool(() => {
    expect run_command("search --help").stdout.contains("(1024 by default)")
  })
}

test "a search that loses its way says so, and exits with 1" with scenarios {
  with_tool(() => {
    result = run_command("search --archive 1")
    expect result.exit_code == 1
    expect result.stdout.lines()[1].ends_with("at most 1 at once.")
    expect last_line(result) == "Found no winning route. A larger --archive may help."
  })
}

const winding_maze = """
  ###############
  #.#...#.......#
  #.#.###.###.###
  #.#.......#..G#
  #.###########.#
  #...#.......#.#
  ###.#S#####.#.#
  #.#...#.....#.#
  #.#####.#####.#
  #.............#
  ###############

  """

test "a runner's own maze is searched" with scenarios {
  with_tool(() => {
    write_file("level.txt", winding_maze)
    stdout = """
      Played 361,446 frames in 96,896 branches.
      Kept 380 states, at most 111 at once.

      Best route, 42 frames:
        up+a:2 right+a:1 right+a+b:6 right+b:2 down+a:3 left+a:2
        left+a+b:4 down+a:4 right:1 right+a+b:8 up:1 up+a+b:8

      ██████████████████████████████
      ██  ██      ██              ██
      ██  ██  ██████  ██████  ██████
      ██  ██              ██    G ██
      ██  ██████████████████████↑ ██
      ██      ██→ → → → → → ↓ ██↑ ██
      ██████  ██S ██████████↓ ██↑ ██
      ██  ██      ██↓ ← ← ← ← ██↑ ██
      ██  ██████████↓ ██████████↑ ██
      ██            → → → → → → ↑ ██
      ██████████████████████████████
      Won in 42 frames, slipping through no walls.

      """
    expect run_command("--maze level.txt") == CommandResult { stdout }
  })
}

test "a runner's own maze is replayed, wherever --maze is given" with scenarios {
  with_tool(() => {
    write_file("level.txt", "#######\r\n#G....#\r\n###.#.#\r\n#G..#S#\r\n#######")
    holds = "up+a:4 left+a:4 down+a:4 left:9 up:3"
    stdout = """
      ██████████████
      ██G   ↓ ← ← ██
      ██████↓ ██↑ ██
      ██G ← ← ██S ██
      ██████████████
      Won in 19 frames, slipping through no walls.

      """
    expect run_command("--maze level.txt replay {holds}") == CommandResult { stdout }
    expect run_command("replay --maze level.txt {holds}") == CommandResult { stdout }
    expect run_command("--patched replay {holds} --maze=level.txt") == CommandResult { stdout }
  })
}

test "the built-in maze prints the same from a file" with scenarios {
  with_tool(() => {
    write_file("level.txt", layout.built_in.rows.join("\r\n"))
    command = each("search --archive 16", "--patched replay down:8 right+b:9")
    expect run_command("--maze level.txt {command}") == run_command(command)
  })
}

test "a bad maze is refused, with its file and its fault" with scenarios {
  with_tool(() => {
    (file, fault) = each(
      ("#####\n#S..#\n#..G.\n#####\n", "line 3: the border has to be all wall"),
      ("####\n#Sé#\n####\n", "line 2: a row may only have the symbols #, ., S and G"),
      ("###\n#S#\n###\n", "there's no G to win on"),
      ("", "a maze has 3 to 64 rows, but this has 0"),
    )

    write_file("level.txt", file)
    expect run_command("--maze level.txt {each("search", "solve", "replay up:1")}")
      == CommandResult { exit_code: 2, stderr: "speedrun: level.txt: {fault}\n" }
  })
}

test "a file of more than 1,000,000 bytes is too large to be a maze" with scenarios {
  with_tool(() => {
    (rows, more, fault) = each(
      (70, "", "a maze has 3 to 64 rows, but this has 70"),
      (200_000, "", "a maze has 3 to 64 rows, but this has 200000"),
      (200_000, "#", "too large to be a maze"),
    )

    write_file("level.txt", "####\n#GS#\n" + "####\n".repeat(rows - 2) + more)
    expect run_command("--maze level.txt")
      == CommandResult { exit_code: 2, stderr: "speedrun: level.txt: {fault}\n" }
  })
}

test "a file is too large just if it goes on after 1,000,000 bytes that a maze may have"
    with scenarios {
  with_tool(() => {
    size = each(1_000_000, 1_000_001, 1_200_000)
    var file = ("#".repeat(49) + "\n").repeat(24_000).into_bytes()
    file.truncate(size)

    // A lone CR makes a bad row, though it's a byte that a maze may have.
    has_lone_cr = each(false, true)
    if has_lone_cr { file[70] = '\r' }
    stray_at = each(170, 999_999, 1_000_000, Int.max_value())
    if stray_at < size { file[stray_at] = 'x' }

    bad_symbol = "a row may only have the symbols #, ., S and G"
    fault = if size > 1_000_000 and stray_at >= 1_000_000 {
      "too large to be a maze"
    } else if has_lone_cr {
      "line 2: {bad_symbol}"
    } else if stray_at < size {
      "line {stray_at / 50 + 1}: {bad_symbol}"
    } else {
      "a maze has 3 to 64 rows, but this has 20000"
    }

    write_file("level.txt", file)
    expect run_command("--maze level.txt")
      == CommandResult { exit_code: 2, stderr: "speedrun: level.txt: {fault}\n" }
  })
}

test "a maze that can't be read is refused" with scenarios {
  with_tool(() => {
    expect run_command("--maze lost.txt")
      == CommandResult { exit_code: 2, stderr: "speedrun: \"lost.txt\": no such file or folder\n" }
  })
}

// Only a slip can win this.
const walled_off_maze = "##############\n#S........#.G#\n##############\n"

test "a search that fails suggests solve, unless its archive reached the limit" with scenarios {
  with_tool(() => {
    write_file("level.txt", walled_off_maze)
    (limit, advice) = each(
      ("", "Try solve."),
      ("--archive 75", "Try solve."),
      ("--archive 74", "A larger --archive may help."),
    )

    stdout = """
      Played 96,960 frames in 25,856 branches.
      Kept 101 states, at most 74 at once.
      Found no winning route. {advice}

      """
    expect run_command("--patched --maze level.txt search {limit}")
      == CommandResult { exit_code: 1, stdout }
  })
}

// No save is dropped before this is won, so all that were kept are held at once.
const tiny_maze = "####\n#GS#\n####\n"

test "the state at power-on counts as kept" with scenarios {
  with_tool(() => {
    write_file("level.txt", tiny_maze)
    expect run_command("--maze level.txt").stdout.lines()[1]
      == "Kept 36 states, at most 36 at once."
  })
}

const filled_up = "The archive filled up. A larger --archive may find a faster route."

test "an archive has filled up once it reaches its limit" with scenarios {
  with_tool(() => {
    write_file("level.txt", tiny_maze)
    (limit, warning) = each((36, "{filled_up}\n"), (37, ""))
    stdout = """
      Played 14,628 frames in 6,336 branches.
      Kept 36 states, at most 36 at once.
      {warning}
      Best route, 2 frames:
        left+a:2

      ████████
      ██G S ██
      ████████
      Won in 2 frames, slipping through no walls.

      """
    expect run_command("--maze level.txt search --archive {limit}") == CommandResult { stdout }
  })
}

// The most states that a search says it held at once.
fn most_held(result: CommandResult) -> Int {
  count = result.stdout.lines()[1].words().get(5) else panic("there's no line of counts")
  count.replace(",", "").to_int() else panic("that isn't a count")
}

test "a route with no warning is what any larger archive would print" (
  is_patched: Bool,
  seed: u32,
  small: SmallCapacity,
) with scenarios {
  with_tool(() => {
    write_file("level.txt", drawn_maze(seed, 6).rows.join("\n"))
    search = "{if is_patched { "--patched" } else { "" }} --maze level.txt search --archive"
    unlimited = run_command("{search} {Int.max_value()}")
    needed = most_held(unlimited)
    for limit in [small, needed - 1, needed, needed + 1] {
      result = run_command("{search} {limit}")
      is_warned = result.stdout.contains(filled_up)
      if result.exit_code == 0 and not is_warned { expect result == unlimited }
      expect is_warned == (result.exit_code == 0 and limit <= needed)
    }
  })
}

test "a search takes --archive before its command, or with none" with scenarios {
  with_tool(() => {
    write_file("level.txt", tiny_maze)
    expect run_command("--maze level.txt --archive 36")
      == run_command("--maze level.txt search --archive 36")
    expect run_command("--archive 37 --maze level.txt search")
      == run_command("--maze level.txt search --archive 37")

    write_file("level.txt", walled_off_maze)
    stdout = """
      Played 96,960 frames in 25,856 branches.
      Kept 101 states, at most 74 at once.
      Found no winning route. A larger --archive may help.

      """
    expect run_command("--patched --archive 74 --maze level.txt")
      == CommandResult { exit_code: 1, stdout }
  })
}

test "solve takes --archive before its command, and the last one counts" with scenarios {
  with_tool(() => {
    expect run_command("--archive 1 solve down:8")
      == CommandResult { exit_code: 1, stdout: "Couldn't finish. Try a larger --archive.\n" }

    write_file("level.txt", walled_off_maze)
    result = run_command("--archive 1 --maze level.txt solve --archive 5000")
    expect result.exit_code == 0 and result == run_command("--maze level.txt solve")
  })
}

test "replay refuses --archive, before it reads the maze" with scenarios {
  with_tool(() => {
    result = run_command(
      each(
        "--archive 5 replay down:8",
        "replay --archive 5 down:8",
        "--patched replay down:8 --archive=1024",
        "--maze lost.txt replay --archive 5",
      )
    )
    expect result.exit_code == 2 and result.stdout == "" and result.stderr.contains("--archive")
  })
}

test "--help lists --archive with both defaults" with scenarios {
  with_tool(() => {
    help = run_command("--help").stdout
    line = help.lines().first_where(line => line.contains("--archive STATES")) else ""
    expect line.contains("search (1024 by default)") and line.contains("solve (2000000 by default)")

    // The help's numbers are written by hand.
    expect command_line.default_search_archive == 1024
    expect command_line.default_solve_archive == 2_000_000
  })
}

fn options_named(text: Str) -> Set<Text> {
  words = text.words().filter(word => word.starts_with("--"))
  Set.of(words.map(word => copy word.trim_suffix(".")))
}

test "--help lists every option that a command's help or advice names" with scenarios {
  with_tool(() => {
    write_file("level.txt", tiny_maze)
    named = options_named(
      run_command(
        each(
          "search --help",
          "solve --help",
          "replay --help",
          "search --archive 1",
          "solve --archive 1",
          "--maze level.txt search --archive 36",
        )
      ).stdout
    )
    expect not named.is_empty() and options_named(run_command("--help").stdout).has_all(named)
  })
}

test "options mean the same wherever they stand, and the last --archive counts" (
  seed: u32,
  first: SmallCapacity,
  last: SmallCapacity,
) with scenarios {
  with_tool(() => {
    write_file("level.txt", tiny_maze)
    var rng = random.new(seed)
    command = each("", "search", "solve", "solve right:1 left:1")
    var parts = command.words().map(word => copy word)
    for option in ["--patched", "--maze level.txt"] {
      parts.insert(rng.below(parts.size + 1), option)
    }

    last_at = rng.below(parts.size + 1)
    parts.insert(last_at, "--archive {last}")
    if rng.chance(0.5) { parts.insert(rng.below(last_at + 1), "--archive {first}") }

    spelled_out = if command.is_empty() { "search" } else { command }
    expected = run_command("--patched --maze level.txt {spelled_out} --archive {last}")
    expect expected.stderr == "" and run_command(parts.join(" ")) == expected
  })
}

test "a heading says 1 frame for one" with scenarios {
  with_tool(() => {
    write_file("level.txt", "####\n#SG#\n####\n")
    expect run_command("--maze level.txt").stdout.lines()[3] == "Best route, 1 frame:"
  })
}

test "solve finds a shortcut that the search missed" with scenarios {
  with_tool(() => {
    write_file("level.txt", winding_maze)
    stdout = """
      Fastest route, 19 frames:
        up:1 up+a:1 right:1 right+b:10 right+a+b:2 up+a:4

      ██████████████████████████████
      ██  ██      ██              ██
      ██  ██  ██████  ██████  ██████
      ██  ██              ██    G ██
      ██  ██████████████████████↑ ██
      ██      ██→ → → → → → → **↑ ██
      ██████  ██S ██████████  ██  ██
      ██  ██      ██          ██  ██
      ██  ██████████  ██████████  ██
      ██                          ██
      ██████████████████████████████
      Won in 19 frames, slipping through 1 wall (**).

      """
    expect run_command("--maze level.txt solve") == CommandResult { stdout }
  })
}

test "solve slips into a walled-off goal, unless the flaw is patched" with scenarios {
  with_tool(() => {
    write_file("level.txt", walled_off_maze)
    stdout = """
      Fastest route, 14 frames:
        right:1 right+b:2 right+a+b:10 right+b:1

      ████████████████████████████
      ██S → → → → → → → → **→ G ██
      ████████████████████████████
      Won in 14 frames, slipping through 1 wall (**).

      """
    expect run_command("solve --maze level.txt") == CommandResult { stdout }
    expect run_command("--patched --maze level.txt solve")
      == CommandResult { exit_code: 1, stdout: "No route wins.\n" }
  })
}

test "solve says when its archive is too small to be sure" with scenarios {
  with_tool(() => {
    expect run_command("solve --archive {each(1, 100)}")
      == CommandResult { exit_code: 1, stdout: "Couldn't finish. Try a larger --archive.\n" }
    expect run_command("solve --archive 0").exit_code == 2
    expect run_command("solve --help").stdout.contains("(2000000 by default)")
  })
}

test "the smallest archive is enough to solve a maze in 1 frame" with scenarios {
  with_tool(() => {
    write_file("level.txt", "####\n#SG#\n####\n")
    result = run_command("--maze level.txt solve --archive 1")
    expect result.exit_code == 0
      and result.stdout.starts_with("Fastest route, 1 frame:\n  right+a:1\n\n")
  })
}

test "a finish keeps the opening's momentum, and joins its last hold" with scenarios {
  with_tool(() => {
    write_file("level.txt", walled_off_maze)
    stdout = """
      Fastest route with this opening, 14 frames:
        right:1 right+b:2 right+a+b:10 right+b:1

      ████████████████████████████
      ██S → → → → → → → → **→ G ██
      ████████████████████████████
      Won in 14 frames, slipping through 1 wall (**).

      """
    expect run_command("--maze level.txt solve right:1 right+b:2 right+a+b:3 a+b+right:4")
      == CommandResult { stdout }
  })
}

test "a finish may go back over the opening's ground" with scenarios {
  with_tool(() => {
    write_file("level.txt", walled_off_maze)
    stdout = """
      Fastest route with this opening, 53 frames:
        right+b:30 left+a:1 left+a+b:8 right:1 right+b:11 right+a+b:1
        right+b:1

      ████████████████████████████
      ██S → → → → → → → → **→ G ██
      ████████████████████████████
      Won in 53 frames, slipping through 1 wall (**).

      """
    expect run_command("solve right+b:30 --maze level.txt") == CommandResult { stdout }
  })
}

// A slip to the right leads into a pocket, which has no room for a run-up to get out.
const pocket_maze = "#############\n#S........#.#\n#.###########\n#G###########\n#############\n"

test "solve says when no finish wins, though another opening would" with scenarios {
  with_tool(() => {
    write_file("level.txt", pocket_maze)
    expect run_command("--maze level.txt solve right:1 right+b:2 right+a+b:10")
      == CommandResult { exit_code: 1, stdout: "No route wins with this opening.\n" }
    expect run_command("--maze level.txt solve").exit_code == 0
  })
}

test "an opening is finished in the patched edition" with scenarios {
  with_tool(() => {
    write_file("level.txt", pocket_maze)
    stdout = """
      Fastest route with this opening, 28 frames:
        right+b:13 wait:2 left:1 left+a+b:9 down+a:3

      ██████████████████████████
      ██S ← ← ← ← ← ← ←   ██  ██
      ██↓ ██████████████████████
      ██G ██████████████████████
      ██████████████████████████
      Won in 28 frames, slipping through no walls.

      """
    expect run_command("--patched --maze level.txt solve right+b:13 wait:2 left:1")
      == CommandResult { stdout }
  })
}

test "a long opening takes one place in the archive" with scenarios {
  with_tool(() => {
    write_file("level.txt", walled_off_maze)
    stdout = """
      Fastest route with this opening, 1014 frames:
        wait:999 wait:1 right:1 right+b:2 right+a+b:10 right+b:1

      ████████████████████████████
      ██S → → → → → → → → **→ G ██
      ████████████████████████████
      Won in 1,014 frames, slipping through 1 wall (**).

      """
    expect run_command(
      "--maze level.txt solve --archive 1 wait:999 wait:1 right:1 right+b:2 right+a+b:10"
    ) == CommandResult { stdout }
    expect run_command("solve --archive 1 down:8")
      == CommandResult { exit_code: 1, stdout: "Couldn't finish. Try a larger --archive.\n" }
  })
}

test "an opening that wins is reported as far as the frame that wins" with scenarios {
  with_tool(() => {
    write_file("level.txt", "####\n#SG#\n####\n")
    stdout = """
      Fastest route with this opening, 1 frame:
        right+a:1

      ████████
      ██S G ██
      ████████
      Won in 1 frame, slipping through no walls.

      """
    holds = each("right+a:1", "right+a:5", "right+a:1 left:9")
    expect run_command("--maze level.txt solve --archive 1 {holds}") == CommandResult { stdout }
  })
}

test "solve refuses a bad hold as replay does, and search takes no holds" with scenarios {
  with_tool(() => {
    word = each("right:0", "down:1000", "jump:2", "down", "é")
    result = run_command("solve down:8 {word}")
    expect result.exit_code == 2 and result.stdout == "" and result.stderr.contains(word)
    expect result == run_command("replay down:8 {word}")
    expect run_command("search down:8") == CommandResult {
      exit_code: 2,
      stderr: "speedrun: it doesn't take any operands (see --help)\n",
    }
  })
}
