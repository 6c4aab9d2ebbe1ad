// What `solve` prints with no opening. Its archive's limit is tested in archive.tests.
import server/scenarios { CommandResult, run_command, write_file }
import ./setup { walled_off_maze, winding_maze, with_tool }

test "solve finds a shortcut that the search missed" with scenarios {
  with_tool(() => {
    write_file("level.txt", winding_maze)
    stdout = """
      Fastest route, 19 frames:
        up:1 up+a:1 right:1 right+b:10 right+a+b:2 up+a:4

      ██████████████████████████████
      ██  ██      ██              ██
      ██  ██  ██████  ██████  ██████
      ██  ██              ██    G ██
      ██  ██████████████████████↑ ██
      ██      ██→ → → → → → → **↑ ██
      ██████  ██S ██████████  ██  ██
      ██  ██      ██          ██  ██
      ██  ██████████  ██████████  ██
      ██                          ██
      ██████████████████████████████
      Won in 19 frames, slipping through 1 wall (**).

      """
    expect run_command("--maze level.txt solve") == CommandResult { stdout }
  })
}

test "solve slips into a walled-off goal, unless the flaw is patched" with scenarios {
  with_tool(() => {
    write_file("level.txt", walled_off_maze)
    stdout = """
      Fastest route, 14 frames:
        right:1 right+b:2 right+a+b:10 right+b:1

      ████████████████████████████
      ██S → → → → → → → → **→ G ██
      ████████████████████████████
      Won in 14 frames, slipping through 1 wall (**).

      """
    expect run_command("solve --maze level.txt") == CommandResult { stdout }
    expect run_command("--patched --maze level.txt solve")
      == CommandResult { exit_code: 1, stdout: "No route wins.\n" }
  })
}
