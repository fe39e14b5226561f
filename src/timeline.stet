// A chart below the zoo of how the count has shrunk and grown.
import extra/tui { Frame, Style }
import ./board
import ./grid
import ./page

const top = page.board_top + grid.rows
const last_column = board.width - 1
const bars = ["_", "▁", "▂", "▃", "▄", "▅", "▆", "▇"]

// Returns the chart for a drill of `length` seconds, as far as `now`. Only a count of 0 has no bar.
fn chart(length: Size, now: Size, count_at: fn(Size) -> Size) -> Text {
  seconds = List.filled_by(board.width, column => column * length / last_column)
  counts = seconds.filter(second => second <= now).map(second => count_at(second))
  highest = max(counts.max() else 0, 1)
  counts.map(count => bars[(count * (bars.size - 1)).ceil_div(highest)]).join("")
}

pub fn draw(edit frame: Frame, length: Size, now: Size, count_at: fn(Size) -> Size) {
  frame.put(0, top, "·".repeat(board.width), page.dim)
  frame.put(0, top, chart(length, now, count_at), Style { color: :numbered(245) })
  frame.put(page.panel_left, top, "stripes over time", page.dim)
}

// Draws a mark below one second of the chart.
pub fn point_at(edit frame: Frame, length: Size, second: Size, mark: Str, style: Style) {
  column = if length == 0 { 0 } else { second * last_column / length }
  frame.put(column, top + 1, mark, style)
}

test "the chart goes as far as the drill has, and is scaled to its highest count" {
  expect chart(last_column, 3, second => [80, 40, 1, 0][second]) == "▇▄▁_"
  expect chart(0, 0, _ => 5) == "▇".repeat(board.width)
}
