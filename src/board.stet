// Draws the zoo, with two characters for each cell.
import extra/tui { Color, Frame, Style }
import ./grid { Cell, cell_count }
import ./zoo { Zoo }

pub const width = grid.columns * 2

const night: Color = :numbered(233)

data Tile { left: Char, right: Char, style: Style }

fn plain_tile(left: Char, right: Char, color: u8, background: Color = night) -> Tile {
  Tile { left, right, style: Style { color: :numbered(color), background } }
}

fn pen_letter(letter: u8) -> Char {
  if letter == ',' { '░' } else { Char(letter) }
}

fn ground_tile(zoo: Zoo, cell: Cell) -> Tile {
  (left, right) = zoo.lettering[cell]
  match zoo.ground[cell] {
    :path => plain_tile(' ', ' ', 250)
    :gateway => plain_tile('[', ']', 214)
    :hedge => plain_tile('█', '█', 22)
    :pen => plain_tile(pen_letter(left), pen_letter(right), 150, :numbered(58))
    :pond => plain_tile('~', '~', 75, :numbered(24))
  }
}

pub fn draw(edit frame: Frame, zoo: Zoo) {
  for cell in 0..cell_count {
    tile = ground_tile(zoo, cell)
    frame.put(grid.column_of(cell) * 2, grid.row_of(cell), "{tile.left}{tile.right}", tile.style)
  }
}
