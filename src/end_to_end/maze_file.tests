// Which files `--maze` takes, and how it refuses the others. src/layout.tests has more of the
// format.
import server/scenarios { CommandResult, run_command, write_file }
import /src/layout
import ./setup { with_tool }

test "the built-in maze prints the same from a file" with scenarios {
  with_tool(() => {
    write_file("level.txt", layout.built_in.rows.join("\r\n"))
    command = each("search --archive 16", "--patched replay down:8 right+b:9")
    expect run_command("--maze level.txt {command}") == run_command(command)
  })
}

test "a bad maze is refused, with its file and its fault" with scenarios {
  with_tool(() => {
    (file, fault) = each(
      ("#####\n#S..#\n#..G.\n#####\n", "line 3: the border has to be all wall"),
      ("####\n#Sé#\n####\n", "line 2: a row may only have the symbols #, ., S and G"),
      ("###\n#S#\n###\n", "there's no G to win on"),
      ("", "a maze has 3 to 64 rows, but this has 0"),
      ("####\n#GS#\n" + "####\n".repeat(68), "a maze has 3 to 64 rows, but this has 70"),
    )

    write_file("level.txt", file)
    expect run_command("--maze level.txt {each("search", "solve", "replay up:1")}")
      == CommandResult { exit_code: 2, stderr: "speedrun: level.txt: {fault}\n" }
  })
}

test "a file is too large just if it goes on after 1,000,000 bytes that a maze may have"
    with scenarios {
  with_tool(() => {
    size = each(1_000_000, 1_000_001, 1_200_000)
    var file = ("#".repeat(49) + "\n").repeat(24_000).into_bytes()
    file.truncate(size)

    // A lone CR makes a bad row, though it's a byte that a maze may have.
    has_lone_cr = each(false, true)
    if has_lone_cr { file[70] = '\r' }
    stray_at = each(170, 999_999, 1_000_000, Int.max_value())
    if stray_at < size { file[stray_at] = 'x' }

    bad_symbol = "a row may only have the symbols #, ., S and G"
    fault = if size > 1_000_000 and stray_at >= 1_000_000 {
      "too large to be a maze"
    } else if has_lone_cr {
      "line 2: {bad_symbol}"
    } else if stray_at < size {
      "line {stray_at / 50 + 1}: {bad_symbol}"
    } else {
      "a maze has 3 to 64 rows, but this has 20000"
    }

    write_file("level.txt", file)
    expect run_command("--maze level.txt")
      == CommandResult { exit_code: 2, stderr: "speedrun: level.txt: {fault}\n" }
  })
}

test "a maze that can't be read is refused" with scenarios {
  with_tool(() => {
    expect run_command("--maze lost.txt")
      == CommandResult { exit_code: 2, stderr: "speedrun: \"lost.txt\": no such file or folder\n" }
  })
}

test "the last --maze counts, and its fault is reported before a bad hold" with scenarios {
  with_tool(() => {
    write_file("level.txt", "#####\n#S.G#\n#..S#\n#####\n")
    expect run_command("--maze lost.txt --maze level.txt replay jump:2")
      == CommandResult { exit_code: 2, stderr: "speedrun: level.txt: line 3: there's a second S\n" }
  })
}
