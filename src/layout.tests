import random

// An open room with the start in its first corner, and the goal in its last.
fn room(width: Size, height: Size) -> List<List<u8>> {
  var rows = List.filled(height, List.filled(width, u8('#')))
  for edit row in rows[1..height - 1] { row[1..width - 1].fill('.') }
  rows[1][1] = 'S'
  rows[height - 2][width - 2] = 'G'
  rows
}

fn file_of(rows: [List<u8>]) -> List<u8> { rows.flat_map(row => row + ['\n']) }

test "lines end in LF or CRLF, and the last needn't end" {
  (first, second, last) = (each("\n", "\r\n"), each("\n", "\r\n"), each("", "\n", "\r\n"))
  expect parse("######{first}#G.SG#{second}######{last}")
    == Layout { rows: ["######", "#G.SG#", "######"], start: (3, 1) }
}

test "each side is from 3 to 64 tiles" {
  (width, height) = each((3, 4), (4, 3), (3, 64), (64, 3), (64, 64))
  rows = room(width, height)
  expect parse(file_of(rows)).rows == rows.map(row => row.utf8_lossy())
  expect parse(file_of(room(65, 3))) fails :row(1, :length)
  expect parse("##\n##\n##\n") fails :row(1, :length)
  expect parse(file_of(room(3, 65))) fails :row_count(65)
  expect parse("###\n###\n") fails :row_count(2)
  expect parse("") fails :row_count(0)
}

test "the first bad row is named" {
  expect parse("####\n#S G\n###\n") fails :row(2, :symbol)
  expect parse("####\n#S.G#\n#####\n") fails :row(2, :uneven)
  expect parse("#.##\n#SG#\n####\n") fails :row(1, :border)
  expect parse("####\nS.G#\n####\n") fails :row(2, :border)
  expect parse("####\n#S.G\n#x##\n") fails :row(2, :border)
  expect parse("####\n#SG#\n##G#") fails :row(3, :border)
  expect parse("#####\n#SGS#\n#####\n") fails :row(2, :second_start)
  expect parse("####\n#SG#\n#..#\n#.S#\n####\n") fails :row(4, :second_start)
}

test "a bad row comes before a wrong number of rows" {
  expect parse("####\n#SG#\n") fails :row(2, :border)
  expect parse(file_of(room(3, 70) + [['#']])) fails :row(71, :uneven)
}

test "nothing is trimmed from a file" {
  expect parse("\u{feff}####\n#SG#\n####\n") fails :row(1, :symbol)
  expect parse("\n####\n#SG#\n####\n") fails :row(1, :length)
  expect parse("####\n#SG#\n####\n\n") fails :row(4, :uneven)
  expect parse("####\n#SG#\n####\r") fails :row(3, :symbol)
  expect parse("####\n#SG#\r\r\n####\n") fails :row(2, :symbol)
}

test "a maze needs a start and a goal" {
  expect parse("###\n#G#\n###\n") fails :no_start
  expect parse("###\n#S#\n###\n") fails :no_goal
}

// The format's rules, a tile at a time.
fn first_bad_line(rows: [List<u8>]) -> Int? {
  var starts = 0
  for y, row in rows {
    if row.size != rows[0].size or row.size < 3 { return y + 1 }
    for x, symbol in row {
      starts += Int(symbol == 'S')
      is_inside = 0 < x < row.size - 1 and 0 < y < rows.size - 1
      is_allowed = symbol == '#' or (is_inside and symbol is '.' | 'S' | 'G')
      if not is_allowed or starts > 1 { return y + 1 }
    }
  }

  none
}

test "a damaged maze is refused at the line that breaks a rule, or else read" (seed: u32) {
  var rng = random.new(seed), rows = room(rng.between(3, 7), rng.between(4, 7))
  bytes: List<u8> = ['#', '#', '.', '.', 'S', 'G', 'g', 0, 255]
  for _ in 0..rng.below(3) {
    edit row = rows[rng.below(rows.size)]
    row[rng.below(row.size)] = bytes[rng.below(bytes.size)]
    if rng.chance(0.1) { _ = row.remove(1) }
  }

  file = file_of(rows)
  found = parse(file) catch e {
    match e {
      :row(line, _) => expect first_bad_line(rows) == line
      else => {
        expect first_bad_line(rows) is none
        expect if file.has('S') { e is :no_goal and not file.has('G') } else { e is :no_start }
      }
    }

    return
  }

  expect first_bad_line(rows) is none and file.has('G')
  expect found.rows == rows.map(row => row.utf8_lossy())
  expect rows[found.start.1][found.start.0] == 'S'
}
