// Draws the zoo and its stripes, with two characters for each cell.
import extra/tui { Color, Frame, Style }
import ./grid { Cell, Layer, cell_count }
import ./scene { Scene }
import ./staff { Role }
import ./zoo { Zoo }

pub const width = grid.columns * 2

// The right half of a striped cell is always this, whatever else is drawn there, and no other
// cell's is. So a player can count them.
pub const stripe: Char = '\u{2571}'

// How long ground stays red after the stripes have flowed back over it.
const flowed_back_seconds = 4

const bare_ground: Color = :numbered(237)
pub const watched_style = Style { color: :numbered(222), background: :numbered(101) }
pub const striped_style = Style { color: :numbered(231), background: :numbered(16), bold: true }

pub const flowed_back_style = Style {
  ..striped_style,
  color: :numbered(203),
  background: :numbered(52),
}

pub const open_style = Style { color: :numbered(16), background: :numbered(214), bold: true }
pub const closed_style = Style { color: :numbered(231), background: :numbered(160), bold: true }

// For the ! that marks a leak or a slip, on the map and under the chart.
pub const alert_style = Style { color: :numbered(16), background: :numbered(226) }

// Rows for a legend, each with a sample from the map and its meaning.
pub const striped_row = ("//", striped_style, "she could be here")
pub const watched_row = ("· ", watched_style, "watched")

pub const ground_legend = [
  striped_row,
  ("//", flowed_back_style, "just leaked back"),
  watched_row,
  ("[]", open_style, "open gate"),
  ("XX", closed_style, "closed gate"),
]

// It's in reverse video so that it shows on a terminal without colors too.
const cursor_style = Style { color: :numbered(226), background: :numbered(16), reverse: true }

// Something that's drawn over the ground, such as a person or a route. On a striped cell there's
// no room for its label. Without a label, it leaves the right half of a gate showing.
pub data Mark { glyph: Char, label: u8 = ' ', color: Color, background: Color? = none }

pub data Tile { left: Char, right: Char, style: Style }

pub table role_color(role: Role) -> Color {
  :patrol  => :numbered(51)
  :lookout => :numbered(219)
}

table role_letter(role: Role) -> Char {
  :patrol  => 'P'
  :lookout => 'L'
}

pub fn styled_mark(glyph: Char, style: Style) -> Mark {
  Mark { glyph, color: style.color, background: style.background }
}

pub fn member_mark(index: Size, role: Role) -> Mark {
  Mark {
    glyph: role_letter(role),
    label: u8('1' + index),
    color: :numbered(16),
    background: role_color(role),
  }
}

pub fn mark_route(edit marks: Map<Cell, Mark>, zoo: Zoo, route: [Cell], role: Role) {
  for cell in route {
    if zoo.ground[cell] is :path { marks[cell] = Mark { glyph: '•', color: role_color(role) } }
  }
}

pub fn mark_team(edit marks: Map<Cell, Mark>, scene: Scene) {
  for index, member in scene.team { marks[member.at] = member_mark(index, member.role) }
}

fn scenery(left: Char, right: Char, color: u8, background: u8) -> Tile {
  Tile { left, right, style: Style { color: :numbered(color), background: :numbered(background) } }
}

fn pen_letter(letter: u8) -> Char {
  if letter == ',' { ' ' } else { Char(letter) }
}

fn path_tile(scene: Scene, cell: Cell) -> Tile {
  if scene.striped[cell] {
    has_flowed_back =
      scene.last_clear[cell] is some(second) and scene.second - second <= flowed_back_seconds
    Tile {
      left: stripe,
      right: ' ',
      style: if has_flowed_back { flowed_back_style } else { striped_style },
    }
  } else if scene.watched[cell] {
    Tile { left: '·', right: ' ', style: watched_style }
  } else {
    Tile { left: ' ', right: ' ', style: Style { background: bare_ground } }
  }
}

// A gate that's about to swing has the new color, and half of each shape.
table gate_tile(is_closed: Bool, is_padlocked: Bool) -> Tile {
  false | false => Tile { left: '[', right: ']', style: open_style }
  false | true  => Tile { left: 'X', right: ']', style: closed_style }
  true  | true  => Tile { left: 'X', right: 'X', style: closed_style }
  true  | false => Tile { left: '[', right: 'X', style: open_style }
}

// A gateway's right half is an X just when it's closed, unless a stripe or a label is there.
spec fn shows_gate(tile: Tile, zoo: Zoo, scene: Scene, cell: Cell, mark: Mark?) -> Bool {
  has_label = mark is some(over) and over.label != ' '
  if zoo.ground[cell] is :gateway and not scene.striped[cell] and not has_label {
    (tile.right == 'X') == scene.closed[cell]
  }
}

fn tile_at(zoo: Zoo, scene: Scene, padlocked: Layer, cell: Cell, mark: Mark?) -> Tile {
  claim (result.right == stripe) == scene.striped[cell]
  claim shows_gate(result, zoo, scene, cell, mark)

  (left, right) = zoo.lettering[cell]
  var tile = match zoo.ground[cell] {
    :path => path_tile(scene, cell)
    :gateway => gate_tile(scene.closed[cell], padlocked[cell])
    :hedge => scenery('▒', '▒', 28, 22)
    :pen if left == ',' and right == ',' => scenery('░', '░', 64, 22)
    :pen => scenery(pen_letter(left), pen_letter(right), 150, 22)
    :pond => scenery('~', '~', 75, 24)
  }

  if mark is some(over) {
    background = over.background else tile.style.background
    style = Style { color: over.color, background, bold: true }
    beside = if over.label == ' ' { tile.right } else { Char(over.label) }
    tile = Tile { left: over.glyph, right: beside, style }
  }

  if scene.striped[cell] { tile.right = stripe }
  tile
}

// Returns what to draw in each cell.
pub fn tiles(zoo: Zoo, scene: Scene, padlocked: Layer, marks: Map<Cell, Mark>) -> List<Tile> {
  claim result.size == cell_count
  claim every cell in 0..cell_count { (result[cell].right == stripe) == scene.striped[cell] }
  claim result.count(tile => tile.right == stripe) == scene.striped_count()
  claim every cell in 0..cell_count { shows_gate(result[cell], zoo, scene, cell, marks.get(cell)) }

  var drawn = List<Tile>()
  for cell in 0..cell_count {
    drawn.push(tile_at(zoo, scene, padlocked, cell, marks.get(cell)))
  }

  drawn
}

// Draws the tiles from this row of the frame down.
pub fn draw(edit frame: Frame, top: Int, drawn: [Tile], cursor: Cell? = none) {
  for cell in 0..cell_count {
    tile = drawn[cell]
    frame.put(
      grid.column_of(cell) * 2,
      top + grid.row_of(cell),
      "{tile.left}{tile.right}",
      if cell == cursor { cursor_style } else { tile.style },
    )
  }
}
