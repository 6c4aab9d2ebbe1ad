// A maze's tiles, and the file format that they're read from.
import io

const min_side = 3
const max_side = 64
const max_file_size = 1_000_000

const symbols = ascii_set("#.SG")
const file_bytes = ascii_set("#.SG\r\n")

// A column and a row.
pub type Tile = (Int, Int)

// The rows are all of one length, with wall all round them, one S and at least one G.
pub type Layout { pub readonly rows: List<Text>, pub readonly start: Tile }
  claim min_side <= @rows.size <= max_side and every row in @rows { row.size <= max_side }
  claim 0 <= @start.0 < max_side and 0 <= @start.1 < max_side

pub fn Layout.width(self) -> Size { @rows[0].size }

pub const built_in: Layout = parse(built_in_file) catch _ { panic("the built-in maze is bad") }

const built_in_file = """
  #######################################
  #S#.....#.......#...#.#.......#.......#
  #.#####.#.#.###.#.#.#.#.###.#.###.###.#
  #.....#...#.#.#...#.#.#.#.#.#.....#...#
  #####.#.###.#.#####.#.#.#.#.#######.###
  #.....#...#.#.#.....#...#.#..G#...#...#
  #.#########.#.#.#####.###.###.#.#.###.#
  #...#.....#.#.#.....#.#.....#.#.#...#.#
  ###.#.###.#.#.#####.#.#.#####.#####.#.#
  #...#.#.#.#.#.....#.#...#.....#.....#.#
  #.###.#.#.#.#.#.###.###.#.#####.#####.#
  #...#.#...#.#.#...#.#.#.#...#...#.....#
  ###.#.###.#.#####.#.#.#.###.###.#.#####
  #...#...#...#...#...#...#...#...#.#...#
  #.#####.#####.#.#.#######.###.###.#.#.#
  #.#.....#...#.#.#.......#.#.......#.#.#
  #.#.#####.#.#.#.#######.#.#.#######.#.#
  #.#.......#...#...#...#.#.#.........#.#
  #.###############.#.###.#.###########.#
  #.................#.......#...........#
  #######################################
  """

// What's wrong with a file. Lines are counted from 1.
pub type BadMaze = row(line: Int, fault: RowFault) | row_count(Int) | no_start | no_goal | too_large

pub table RowFault | message: LogLine {
  symbol           | "a row may only have the symbols #, ., S and G"
  length           | "a row's length has to be from 3 to 64"
  uneven           | "the row's length isn't the same as the first row's"
  border           | "the border has to be all wall"
  second_start     | "there's a second S"
}

BadMaze is Shown {
  fn text(self) -> LogLine {
    match self {
      :row(line, fault) => "line {line}: {fault.message}"
      :row_count(count) => "a maze has {min_side} to {max_side} rows, but this has {count}"
      :no_start => "there's no S to start on"
      :no_goal => "there's no G to win on"
      :too_large => "too large to be a maze"
    }
  }
}

// A file that's over the limit is too large, unless a byte within the limit is one that no maze
// has, which makes a bad row. Reading stops past the limit or after such a byte, since what follows
// can't change why the file is refused.
pub fn read(path: Path) -> Layout {
  var reader = io.reader(path), file = List<u8>()
  while reader.next() is some(chunk) {
    within_limit = chunk.first_items(max_file_size - file.size)
    file.extend(chunk)
    if not within_limit.all(byte => file_bytes.has(byte)) { break }
    if file.size > max_file_size { fail BadMaze.too_large }
  }

  parse(file)
}

// A bad row is reported before any fault of the whole maze.
pub fn parse(file: [u8]) -> Layout {
  var rows = List<Text>(), start: Tile? = none, count = 0
  var rest = file
  while not rest.is_empty() {
    invariant count >= 0 and rows.size == min(count, max_side)

    (line, after) = first_line(rest)
    rest = after
    count += 1
    row = line.utf8() else fail BadMaze.row(count, :symbol)
    width = rows.first()?.size else row.size
    is_edge = count == 1 or rest.is_empty()
    if fault_of(row, width, is_edge, has_start: start is not none) is some(fault) {
      fail BadMaze.row(count, fault)
    }

    if row.find('S') is some(column) { start = (column, count - 1) }
    if count <= max_side { rows.push(row) }
  }

  if not (min_side <= count <= max_side) { fail BadMaze.row_count(count) }
  found = start else fail BadMaze.no_start
  if not rows.any(row => row.has('G')) { fail BadMaze.no_goal }
  Layout { rows, start: found }
}

// Returns the first line without its LF or CRLF, and all that follows it.
fn first_line(file: [u8]) -> ([u8], [u8]) {
  (line, some(rest)) = file.cut('\n') else return (file, [])
  (line.strip_suffix("\r") else line, rest)
}

fn fault_of(row: [u8], width: Size, is_edge: Bool, has_start: Bool) -> RowFault? {
  if not row.all(symbol => symbols.has(symbol)) { return :symbol }
  if row.size != width { return :uneven }
  if not (min_side <= row.size <= max_side) { return :length }
  if row.first() != '#' or row.last() != '#' { return :border }
  if is_edge and row.any(symbol => symbol != '#') { return :border }
  if Int(has_start) + row.count(symbol => symbol == 'S') > 1 { return :second_start }
  none
}
