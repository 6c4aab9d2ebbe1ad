// What `replay` prints, and its exit code.
import server/scenarios { CommandResult, run_command, write_file }
import /src/layout
import ./setup { last_line, with_tool }

// The route that an archive of this size leads to, in the original edition.
fn found_holds(archive: Int) -> Text {
  printed = run_command("search --archive {archive}").stdout
  printed.lines().filter(line => line.starts_with("  ")).map(line => line.trim()).join(" ")
}

test "a replay that doesn't win says so, and exits with 1" with scenarios {
  with_tool(() => {
    result = run_command("replay down:8 right+b:3")
    expect result.exit_code == 1
    expect result.stdout.lines()[3].starts_with("██→ @ ")
    expect last_line(result) == "Not won after 11 frames, slipping through no walls."
    expect last_line(run_command("replay")) == "Not won after 0 frames, slipping through no walls."
  })
}

test "a replay that wins gives its time and its slips, and ignores later holds" with scenarios {
  with_tool(() => {
    (archive, walls, verdict) = each(
      (10, 0, "Won in 348 frames, slipping through no walls."),
      (16, 1, "Won in 123 frames, slipping through 1 wall (**)."),
      (24, 2, "Won in 218 frames, slipping through 2 walls (**)."),
    )

    holds = found_holds(archive)
    result = run_command("replay {holds}")
    expect result.exit_code == 0 and last_line(result) == verdict
    expect result.stdout.lines()[..layout.built_in.rows.size].sum(line => line.count("**")) == walls
    expect run_command("replay {holds} down:9 left:9") == result
    expect run_command("replay -- {holds} down:9 left:9") == result
  })
}

test "a runner's own maze is replayed, wherever --maze is given" with scenarios {
  with_tool(() => {
    write_file("level.txt", "#######\r\n#G....#\r\n###.#.#\r\n#G..#S#\r\n#######")
    holds = "up+a:4 left+a:4 down+a:4 left:9 up:3"
    stdout = """
      ██████████████
      ██G   ↓ ← ← ██
      ██████↓ ██↑ ██
      ██G ← ← ██S ██
      ██████████████
      Won in 19 frames, slipping through no walls.

      """
    expect run_command("--maze level.txt replay {holds}") == CommandResult { stdout }
    expect run_command("replay --maze level.txt {holds}") == CommandResult { stdout }
    expect run_command("--patched replay {holds} --maze=level.txt") == CommandResult { stdout }
  })
}

test "waiting or holding two directions moves the player nowhere" with scenarios {
  with_tool(() => {
    stdout = """
      ██████████████████████████████████████████████████████████████████████████████
      ██S ██          ██              ██      ██  ██              ██              ██
      ██↓ ██████████  ██  ██  ██████  ██  ██  ██  ██  ██████  ██  ██████  ██████  ██
      ██→ → → → @ ██      ██  ██  ██      ██  ██  ██  ██  ██  ██          ██      ██
      ██████████  ██  ██████  ██  ██████████  ██  ██  ██  ██  ██████████████  ██████
      ██          ██      ██  ██  ██          ██      ██  ██    G ██      ██      ██
      ██  ██████████████████  ██  ██  ██████████  ██████  ██████  ██  ██  ██████  ██
      ██      ██          ██  ██  ██          ██  ██          ██  ██  ██      ██  ██
      ██████  ██  ██████  ██  ██  ██████████  ██  ██  ██████████  ██████████  ██  ██
      ██      ██  ██  ██  ██  ██          ██  ██      ██          ██          ██  ██
      ██  ██████  ██  ██  ██  ██  ██  ██████  ██████  ██  ██████████  ██████████  ██
      ██      ██  ██      ██  ██  ██      ██  ██  ██  ██      ██      ██          ██
      ██████  ██  ██████  ██  ██████████  ██  ██  ██  ██████  ██████  ██  ██████████
      ██      ██      ██      ██      ██      ██      ██      ██      ██  ██      ██
      ██  ██████████  ██████████  ██  ██  ██████████████  ██████  ██████  ██  ██  ██
      ██  ██          ██      ██  ██  ██              ██  ██              ██  ██  ██
      ██  ██  ██████████  ██  ██  ██  ██████████████  ██  ██  ██████████████  ██  ██
      ██  ██              ██      ██      ██      ██  ██  ██                  ██  ██
      ██  ██████████████████████████████  ██  ██████  ██  ██████████████████████  ██
      ██                                  ██              ██                      ██
      ██████████████████████████████████████████████████████████████████████████████
      Not won after 22 frames, slipping through no walls.

      """
    expect run_command("replay down:8 up+right:3 wait:2 b+right:9")
      == CommandResult { exit_code: 1, stdout }
  })
}

test "the robot's route doesn't win once the flaw is patched" with scenarios {
  with_tool(() => {
    holds = "down+a:3 right+a:1 right+a+b:5 down+a:4 left+a:2 left+a+b:4 down+a:4 right:1"
      + " right+a:2 down+a:4 left:1 left+a:2 down+a:4 right:1 right+a:2 down+a:4 left:1"
      + " left+a:2 down+a+b:9 right+a:1 right+a+b:13 right+b:2 right+a+b:8 up:1 up+a+b:8"
      + " right+a:4 up+a:3 left+a:3 up+a:4 right+a:2 right+a+b:4 up+a:1 up+a+b:6"
    stdout = """
      ██████████████████████████████████████████████████████████████████████████████
      ██S ██          ██              ██      ██  ██              ██              ██
      ██↓ ██████████  ██  ██  ██████  ██  ██  ██  ██  ██████  ██  ██████  ██████  ██
      ██→ → → → ↓ ██      ██  ██  ██      ██  ██  ██  ██  ██  ██          ██      ██
      ██████████↓ ██  ██████  ██  ██████████  ██  ██  ██  ██  ██████████████  ██████
      ██↓ ← ← ← ← ██      ██  ██  ██          ██      ██  ██    G ██      ██      ██
      ██↓ ██████████████████  ██  ██  ██████████  ██████  ██████  ██  ██  ██████  ██
      ██→ → ↓ ██          ██  ██  ██          ██  ██          ██  ██  ██      ██  ██
      ██████↓ ██  ██████  ██  ██  ██████████  ██  ██  ██████████  ██████████  ██  ██
      ██↓ ← ← ██  ██  ██  ██  ██          ██  ██      ██          ██          ██  ██
      ██↓ ██████  ██  ██  ██  ██  ██  ██████  ██████  ██  ██████████  ██████████  ██
      ██→ → ↓ ██  ██      ██  ██  ██      ██  ██  ██  ██      ██      ██          ██
      ██████↓ ██  ██████  ██  ██████████  ██  ██  ██  ██████  ██████  ██  ██████████
      ██↓ ← ← ██      ██      ██      ██      ██      ██      ██      ██  ██      ██
      ██↓ ██████████  ██████████  ██  ██  ██████████████  ██████  ██████  ██  ██  ██
      ██↓ ██          ██      ██  ██  ██              ██  ██              ██  ██  ██
      ██↓ ██  ██████████  ██  ██  ██  ██████████████  ██  ██  ██████████████  ██  ██
      ██↓ ██              ██      ██  → @ ██      ██  ██  ██                  ██  ██
      ██↓ ██████████████████████████████↑ ██  ██████  ██  ██████████████████████  ██
      ██→ → → → → → → → → → → → → → → → ↑ ██              ██                      ██
      ██████████████████████████████████████████████████████████████████████████████
      Not won after 116 frames, slipping through no walls.

      """
    expect run_command("--patched replay {holds}") == CommandResult { exit_code: 1, stdout }
  })
}

test "a wall that's slipped through twice counts once, and the start hides the @" with scenarios {
  with_tool(() => {
    maze = """
      ######################
      #S........#..........#
      ###################.G#
      ######################

      """
    write_file("level.txt", maze)
    holds = "right:1 right+b:2 right+a+b:10 right+b:9 left+a+b:40 left:4"
    stdout = """
      ████████████████████████████████████████████
      ██S ← ← ← ← ← ← ← ← **← ← ← ← ← ← ← ← ← ← ██
      ██████████████████████████████████████  G ██
      ████████████████████████████████████████████
      Not won after 66 frames, slipping through 1 wall (**).

      """
    expect run_command("--maze level.txt replay {holds}") == CommandResult { exit_code: 1, stdout }
  })
}
