// What `search` prints. Its archive's limit is tested in archive.tests.
import server/scenarios { CommandResult, run_command, write_file }
import ./setup { one_frame_maze, tiny_maze, winding_maze, with_tool }

test "a runner's own maze is searched" with scenarios {
  with_tool(() => {
    write_file("level.txt", winding_maze)
    stdout = """
      Played 361,446 frames in 96,896 branches.
      Kept 380 states, at most 111 at once.

      Best route, 42 frames:
        up+a:2 right+a:1 right+a+b:6 right+b:2 down+a:3 left+a:2
        left+a+b:4 down+a:4 right:1 right+a+b:8 up:1 up+a+b:8

      ██████████████████████████████
      ██  ██      ██              ██
      ██  ██  ██████  ██████  ██████
      ██  ██              ██    G ██
      ██  ██████████████████████↑ ██
      ██      ██→ → → → → → ↓ ██↑ ██
      ██████  ██S ██████████↓ ██↑ ██
      ██  ██      ██↓ ← ← ← ← ██↑ ██
      ██  ██████████↓ ██████████↑ ██
      ██            → → → → → → ↑ ██
      ██████████████████████████████
      Won in 42 frames, slipping through no walls.

      """
    expect run_command("--maze level.txt") == CommandResult { stdout }
  })
}

test "the state at power-on counts as kept" with scenarios {
  with_tool(() => {
    write_file("level.txt", tiny_maze)
    expect run_command("--maze level.txt").stdout.lines()[1]
      == "Kept 36 states, at most 36 at once."
  })
}

test "a heading says 1 frame for one" with scenarios {
  with_tool(() => {
    write_file("level.txt", one_frame_maze)
    expect run_command("--maze level.txt").stdout.lines()[3] == "Best route, 1 frame:"
  })
}
