// A chart below the zoo of how the count has shrunk and grown, and the keys that play and seek it.
import extra/term_ui as ui
import extra/tui { Frame, Style }
import ./board
import ./grid
import ./page
import ./playback { Control, Playback }

const top = page.board_top + grid.rows
const last_column = board.width - 1
const bars = ["_", "▁", "▂", "▃", "▄", "▅", "▆", "▇"]
const stride = 10

// How long one second takes to play.
const beat = 120ms

// The help for the keys that work the same way in every playback.
pub const keys = [("Space", "play/pause"), ("Left Right", "seek (Shift: far)")]

// Returns what a key asks of the playback, or else the timer while it's playing.
pub fn requested(playback: Playback) -> Control? {
  if playback.is_playing and ui.every("playback", beat) { return :advance }

  for (arrow, letter, capital, sign) in [(tui.Key.left, 'h', 'H', -1), (:right, 'l', 'L', 1)] {
    if ui.is_pressed(arrow) or ui.is_pressed(:char(letter)) { return :seek(playback.at + sign) }
    if ui.is_pressed(arrow, mods: :shift) or ui.is_pressed(:char(capital)) {
      return :seek(playback.at + sign * stride)
    }
  }

  if ui.is_pressed(:home) { return :seek(0) }
  if ui.is_pressed(:end) { return :seek(playback.last) }
  if ui.is_pressed(:char('n')) { return :next_mark }
  if ui.is_pressed(:char(' ')) { return :toggle_play }
  none
}

// Returns the second that each bar stands for, in a drill of `length` seconds, as far as `now`.
pub fn seconds(length: Size, now: Size) -> List<Size> {
  all = List.filled_by(board.width, column => Size(column * length / last_column))
  all.filter(second => second <= now)
}

// Only a count of 0 has no bar.
fn chart(counts: [Size]) -> Text {
  highest = max(counts.max() else 0, 1)
  counts.map(count => bars[(count * (bars.size - 1)).ceil_div(highest)]).join("")
}

// Takes the count at each of `seconds`.
pub fn draw(edit frame: Frame, counts: [Size]) {
  frame.put(0, top, "·".repeat(board.width), page.dim)
  frame.put(0, top, chart(counts), Style { color: :numbered(245) })
  frame.put(page.panel_left, top, "stripes over time", page.dim)
}

// Draws the whole of a playback's chart, with a ! for each mark and a ^ for the second that's
// showing. Later marks cover earlier ones.
pub fn draw_playback(
  edit frame: Frame,
  playback: Playback,
  marks: [(Size, Style)],
  count_at: fn(Size) -> Size,
) {
  length = playback.last
  draw(edit frame, seconds(length, length).map(second => count_at(second)))
  for (second, style) in marks { point_at(edit frame, length, second, "!", style) }
  point_at(edit frame, length, playback.at, "^", page.bold)
}

// Draws a mark below the first bar for this second, or for the nearest earlier one that has a bar.
pub fn point_at(edit frame: Frame, length: Size, second: Size, mark: Str, style: Style) {
  column = seconds(length, second).find_max_by(charted => charted) else panic("0 has a bar")
  frame.put(column, top + 1, mark, style)
}

test "the chart goes as far as the drill has, and is scaled to its highest count" {
  expect chart(seconds(last_column, 3).map(second => [80, 40, 1, 0][second])) == "▇▄▁_"
  expect chart(seconds(0, 0).map(_ => 5)) == "▇".repeat(board.width)
}

test "a mark is under the bar for its second, or else for the nearest earlier one that has a bar" (
  size: u16,
  position: u16,
) {
  length = Size(size % each(60, 601))
  second = Size(position % (length + 1))
  var frame = Frame.new((page.columns, page.rows))
  point_at(edit frame, length, second, "^", page.plain)
  column = frame.text().lines()[top + 1].find('^') else panic("there's no mark")

  charted = seconds(length, length)
  expect charted[column] <= second and not charted.any(other => charted[column] < other <= second)
}
