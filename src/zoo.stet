// The parts of a zoo that never change: its walls, paths and gateways.
import ./grid { Cell, Layer, cell_count }

// Hedges, pens and ponds are all walls. Gates are barred, so even a closed one can be seen through.
pub table Ground | is_wall: Bool | blocks_sight: Bool {
  path           | false         | false
  gateway        | false         | false
  hedge          | true          | true
  pen            | true          | true
  pond           | true          | false
}

pub type Zoo {
  pub readonly ground: [Ground; cell_count],
  // The two characters that each cell was drawn with, which spell the names on the pens.
  pub readonly lettering: [(u8, u8); cell_count],
  // Where the staff start.
  pub readonly entrance: Cell,
}
  claim @ground[@entrance] is :path

table ground_for(mark: u8) -> Ground {
  ' ' or '@' => :path
  '['        => :gateway
  '#'        => :hedge
  '~'        => :pond
  else       => :pen
}

// Reads one of the program's own drawings, which have two characters for each cell: "##" is a
// hedge, "~~" a pond, "[]" a gateway, "@@" the entrance, two spaces a path, and anything else part
// of a pen. Cells beyond the drawing are hedge.
pub fn Zoo.new(drawing: Str) -> Zoo {
  var ground = [Ground.hedge; cell_count], lettering = [(u8('#'), u8('#')); cell_count]
  var entrance: Cell? = none
  for row, line in drawing.lines() {
    for column in 0..line.size / 2 {
      invariant if entrance is some(at) { ground[at] is :path and at < row * grid.columns + column }

      cell = grid.cell_at(column, row)
      mark = line[column * 2]
      ground[cell] = ground_for(mark)
      lettering[cell] = (mark, line[column * 2 + 1])
      if mark == '@' { entrance = cell }
    }
  }

  Zoo { ground, lettering, entrance: entrance else panic("a zoo needs an entrance") }
}

pub fn Zoo.is_wall(self, cell: Cell) -> Bool {
  claim result == (@ground[cell] is :hedge | :pen | :pond)

  @ground[cell].is_wall
}

// Whether somebody who has no keys can stand on this cell, when the gates in `closed` are closed.
pub spec fn is_open(zoo: Zoo, closed: Layer, cell: Cell) -> Bool {
  zoo.ground[cell] is :path | :gateway and not closed[cell]
}

pub fn Zoo.admits(self, closed: Layer, cell: Cell) -> Bool {
  claim result == is_open(self, closed, cell)

  not @is_wall(cell) and not closed[cell]
}

test "a drawing has two characters for each cell" {
  zoo = Zoo.new("##@@  []~~OX")
  expect zoo.ground[..7] == [:hedge, :path, :path, :gateway, :pond, :pen, :hedge]
  expect zoo.entrance == 1 and zoo.lettering[5] == ('O', 'X')
}
