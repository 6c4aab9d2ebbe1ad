// The maze cartridge.
//
// The player is one pixel in a maze of 4 by 4 pixel tiles. One direction of the pad walks, at a
// pixel a frame. Holding B runs, which builds up to 4 pixels a frame, and A lunges one pixel
// further.
//
// The flaw: the game only looks for a wall at the spot where a step lands. That's safe for a step
// of up to a tile, but a lunge at top speed is 5 pixels, and from a wall's very edge it lands on
// the other side.
import ./assembler { Assembler }
import ./layout { Layout }
import ./machine { Address, Button, Cartridge, Instruction, Memory, page_size }

pub const tile_pixels = 4
const top_momentum = 12

// A place in the maze, in pixels from the top left.
pub data Position { x: Int, y: Int }

// In the patched edition, a lunge adds nothing at top speed.
pub type Edition = original | patched

// A maze, and the edition of the game that it's played in.
pub data Level { layout: Layout, edition: Edition }

pub fn built_in(edition: Edition) -> Level { Level { layout: layout.built_in, edition } }

// What the cartridge keeps in memory.
const player_x: Address = 0  // 0 until the first frame, since nobody can stand there
const player_y: Address = 1
const last_heading: Address = 2
const momentum: Address = 3
const step: Address = 4
const landing_x: Address = 5
const landing_y: Address = 6

// The player leaves footprints: the last x in each row of tiles, and the last y in each column. The
// robot needs them, since it looks at one address at a time. With only player_x and player_y, a
// corridor would look old to it once each of its xs and ys had been seen somewhere else.
const row_footprints: Address = 64
const column_footprints: Address = 128

// Each row of tiles is a page of data. A wall is 0, so all that's outside the maze is wall too. In
// the largest maze, a step past the border wraps around, and lands in the border on the other side.
const wall: u8 = 0
const floor: u8 = 1
const goal: u8 = 2

// The memory has to be from after the first frame.
pub fn position(memory: Memory) -> Position {
  Position { x: memory[player_x], y: memory[player_y] }
}

pub fn cartridge(level: Level) -> Cartridge {
  var program = Assembler.new()
  place_player(edit program, start_of(level.layout))
  build_momentum(edit program)
  measure_step(edit program, level.edition)
  find_landing(edit program)
  move_player(edit program)
  program.finish(tile_pages(level.layout.rows))
}

// The player starts in the middle of the S.
fn start_of(layout: Layout) -> Position {
  (column, row) = layout.start
  Position { x: column * tile_pixels + tile_pixels / 2, y: row * tile_pixels + tile_pixels / 2 }
}

fn place_player(edit program: Assembler, start: Position) {
  program.emit([:load(player_x)])
  program.if_zero((edit first_frame) => {
    first_frame.emit([:set(u8(start.x)), :store(player_x), :set(u8(start.y)), :store(player_y)])
  })
}

// Momentum grows in each frame of running, and is lost by turning or letting go of B.
fn build_momentum(edit program: Assembler) {
  pad = Button.up.bit | Button.down.bit | Button.left.bit | Button.right.bit
  program.emit([:load(momentum), minus(top_momentum)])
  program.unless_zero((edit slow) => slow.emit([:load(momentum), :add_number(1), :store(momentum)]))
  program.emit([:read_buttons, :mask(pad), :subtract(last_heading)])
  program.unless_zero((edit turned) => turned.emit([:set(0), :store(momentum)]))
  program.emit([:read_buttons, :mask(pad), :store(last_heading)])
  program.emit([:read_buttons, :mask(Button.b.bit)])
  program.if_zero((edit walking) => walking.emit([:store(momentum)]))
}

// A step is 1 + momentum / 4 pixels, and one more for a lunge.
fn measure_step(edit program: Assembler, edition: Edition) {
  lunge: List<Instruction> = [:load(step), :add_number(1), :store(step)]
  program.emit([:load(momentum), :halve, :halve, :add_number(1), :store(step)])
  program.emit([:read_buttons, :mask(Button.a.bit)])
  program.unless_zero((edit lunging) => match edition {
    :original => lunging.emit(lunge)
    :patched => {
      lunging.emit([:load(step), minus(tile_pixels)])
      lunging.unless_zero((edit short) => short.emit(lunge))
    }
  })
}

// The player stays put unless exactly one direction is held.
fn find_landing(edit program: Assembler) {
  program.emit([:load(player_x), :store(landing_x), :load(player_y), :store(landing_y)])
  if_heading(edit program, :up, [:load(player_y), :subtract(step), :store(landing_y)])
  if_heading(edit program, :down, [:load(player_y), :add(step), :store(landing_y)])
  if_heading(edit program, :left, [:load(player_x), :subtract(step), :store(landing_x)])
  if_heading(edit program, :right, [:load(player_x), :add(step), :store(landing_x)])
}

fn if_heading(edit program: Assembler, direction: Button, instructions: [Instruction]) {
  program.emit([:load(last_heading), minus(direction.bit)])
  program.if_zero((edit heading) => heading.emit(instructions))
}

// A step that would land in a wall isn't taken, and costs all momentum.
fn move_player(edit program: Assembler) {
  read_landing_tile(edit program)
  program.if_zero((edit blocked) => blocked.emit([:store(momentum), :end_frame]))
  program.emit([:load(landing_x), :store(player_x), :load(landing_y), :store(player_y)])
  program.emit([:halve, :halve, :set_index, :load(player_x), :store_indexed(row_footprints)])
  program.emit([:halve, :halve, :set_index, :load(player_y), :store_indexed(column_footprints)])
  read_landing_tile(edit program)
  program.emit([minus(goal)])
  program.if_zero((edit arrived) => arrived.emit([:win]))
}

fn read_landing_tile(edit program: Assembler) {
  program.emit([:load(landing_y), :halve, :halve, :set_index])
  program.emit([:load(landing_x), :halve, :halve, :read_data])
}

fn minus(number: u8) -> Instruction { :add_number(0 -% number) }

fn tile_pages(rows: [Text]) -> List<u8> {
  var pages = List.filled(rows.size * page_size, wall)
  for row, line in rows {
    for column, symbol in line.bytes {
      pages[row * page_size + column] = match symbol {
        '#' => wall
        'G' => goal
        else => floor
      }
    }
  }

  pages
}
