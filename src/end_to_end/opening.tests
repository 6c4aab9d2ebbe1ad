// What `solve` prints when it's given an opening.
import server/scenarios { CommandResult, run_command, write_file }
import ./setup { one_frame_maze, pocket_maze, walled_off_maze, with_tool }

test "a finish keeps the opening's momentum, and joins its last hold" with scenarios {
  with_tool(() => {
    write_file("level.txt", walled_off_maze)
    stdout = """
      Fastest route with this opening, 14 frames:
        right:1 right+b:2 right+a+b:10 right+b:1

      ████████████████████████████
      ██S → → → → → → → → **→ G ██
      ████████████████████████████
      Won in 14 frames, slipping through 1 wall (**).

      """
    expect run_command("--maze level.txt solve right:1 right+b:2 right+a+b:3 a+b+right:4")
      == CommandResult { stdout }
  })
}

test "a finish may go back over the opening's ground" with scenarios {
  with_tool(() => {
    write_file("level.txt", walled_off_maze)
    stdout = """
      Fastest route with this opening, 53 frames:
        right+b:30 left+a:1 left+a+b:8 right:1 right+b:11 right+a+b:1
        right+b:1

      ████████████████████████████
      ██S → → → → → → → → **→ G ██
      ████████████████████████████
      Won in 53 frames, slipping through 1 wall (**).

      """
    expect run_command("solve right+b:30 --maze level.txt") == CommandResult { stdout }
  })
}

test "solve says when no finish wins, though another opening would" with scenarios {
  with_tool(() => {
    write_file("level.txt", pocket_maze)
    expect run_command("--maze level.txt solve right:1 right+b:2 right+a+b:10")
      == CommandResult { exit_code: 1, stdout: "No route wins with this opening.\n" }
    expect run_command("--maze level.txt solve").exit_code == 0
  })
}

test "an opening is finished in the patched edition" with scenarios {
  with_tool(() => {
    write_file("level.txt", pocket_maze)
    stdout = """
      Fastest route with this opening, 28 frames:
        right+b:13 wait:2 left:1 left+a+b:9 down+a:3

      ██████████████████████████
      ██S ← ← ← ← ← ← ←   ██  ██
      ██↓ ██████████████████████
      ██G ██████████████████████
      ██████████████████████████
      Won in 28 frames, slipping through no walls.

      """
    expect run_command("--patched --maze level.txt solve right+b:13 wait:2 left:1")
      == CommandResult { stdout }
  })
}

test "an opening that wins is reported as far as the frame that wins" with scenarios {
  with_tool(() => {
    write_file("level.txt", one_frame_maze)
    stdout = """
      Fastest route with this opening, 1 frame:
        right+a:1

      ████████
      ██S G ██
      ████████
      Won in 1 frame, slipping through no walls.

      """
    holds = each("right+a:1", "right+a:5", "right+a:1 left:9")
    expect run_command("--maze level.txt solve --archive 1 {holds}") == CommandResult { stdout }
  })
}

test "an opening is cut short within a later hold, but a bad hold is still refused" with scenarios {
  with_tool(() => {
    write_file("level.txt", walled_off_maze)
    command = "--maze level.txt solve right:1 right+b:2 right+a+b:10 right+b:9 left:5"
    stdout = """
      Fastest route with this opening, 14 frames:
        right:1 right+b:2 right+a+b:10 right+b:1

      ████████████████████████████
      ██S → → → → → → → → **→ G ██
      ████████████████████████████
      Won in 14 frames, slipping through 1 wall (**).

      """
    expect run_command(command) == CommandResult { stdout }

    refused = run_command("{command} down:1000")
    expect refused.exit_code == 2 and refused.stdout == "" and refused.stderr.contains("down:1000")
  })
}
